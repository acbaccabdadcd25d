// Notices the rescans and inserts that have no word to say so, such as p12b, p12-2 and p12 (1).
import ./names { Reading, Side }

data Ending { side: Side?, words: List<Text> }

// Beside p1, names such as p1-2 and "p1 (2)" are further shots, however many pages have them. A
// longer number may be a date or a counter, so that's only a shot if plain names are as common.
pub fn mark_further_shots(take originals: List<Reading>) -> List<Reading> {
  var counts = Map<List<Text>, Int>()
  for reading in originals {
    counts.increment(names.pattern_of(reading.tail_without_side()))
  }

  for edit reading in originals {
    tail = reading.tail_without_side()
    last = tail.last() else continue
    plain_count = counts.get(names.pattern_of(tail[..tail.size - 1])) else continue
    if last[0].is_digit() and (last.size == 1 or plain_count >= counts[names.pattern_of(tail)]) {
      reading.is_rescan = true
    }
  }

  originals
}

// Takes the files of a run, or of one side of its leaves. A name that ends unlike most of them is
// marked as a rescan, so that it can't pass for the page's original.
pub fn mark_odd(take readings: List<Reading>) -> List<Reading> {
  groups = readings.filter(reading => not reading.is_rescan).group_by(reading => ending_of(reading))
  usual = groups.entry_list().max_by(entry => { (entry.value.size, -entry.key.words.size) })
    else return readings
  usual_numbers = Set.of(usual.value.map(reading => reading.number))

  var odd = Set<Ending>()
  for ending, group in groups {
    is_rare = group.size * 2 <= usual.value.size
    repeats_a_page = group.any(reading => usual_numbers.has(reading.number))
    if ending != usual.key and (is_rare or repeats_a_page) { odd.add(ending) }
  }

  for edit reading in readings {
    if odd.has(ending_of(reading)) { reading.is_rescan = true }
  }

  readings
}

fn ending_of(reading: Reading) -> Ending {
  Ending { side: reading.side, words: names.pattern_of(reading.tail) }
}
