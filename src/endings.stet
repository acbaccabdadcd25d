// Notices the rescans and inserts that have no word to say so, such as p12b, p12-2 and p12 (1).
import ./names { Reading, Side }

data Ending { side: Side?, words: List<Text> }

// Takes the files of a run, or of one side of its leaves. A name that ends unlike most of them is
// marked as a rescan, so that it can't pass for the page's original.
pub fn mark_odd(take readings: List<Reading>) -> List<Reading> {
  groups = readings.filter(reading => not reading.is_rescan).group_by(reading => ending_of(reading))
  usual = groups.entry_list().max_by(entry => { (entry.value.size, -entry.key.words.size) })
    else return readings
  usual_numbers = Set.of(usual.value.map(reading => reading.number))

  var odd = Set<Ending>()
  for ending, group in groups {
    is_rare = group.size * 2 <= usual.value.size
    repeats_a_page = group.any(reading => usual_numbers.has(reading.number))
    if ending != usual.key and (is_rare or repeats_a_page) { odd.add(ending) }
  }

  for edit reading in readings {
    if odd.has(ending_of(reading)) { reading.is_rescan = true }
  }

  readings
}

fn ending_of(reading: Reading) -> Ending {
  Ending { side: reading.side, words: reading.tail_pattern() }
}
