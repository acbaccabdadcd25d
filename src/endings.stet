// Notices the rescans and inserts that have no word to say so, such as p12b, p12-2 and p12 (1).
import ./names { Reading, Side }

data Ending { side: Side?, words: List<Text> }

// Beside p1, names such as p1-2 and "p1 (2)" are further shots, however many pages have them. A
// longer number may be a date or a counter, so that's only a shot if plain names are as common.
pub fn mark_further_shots(take originals: List<Reading>) -> List<Reading> {
  var counts = Map<List<Text>, Int>()
  for reading in originals {
    counts.increment(names.pattern_of(reading.tail_without_side()))
  }

  for edit reading in originals {
    tail = reading.tail_without_side()
    last = tail.last() else continue
    plain_count = counts.get(names.pattern_of(tail[..tail.size - 1])) else continue
    if last[0].is_digit() and (last.size == 1 or plain_count >= counts[names.pattern_of(tail)]) {
      reading.is_rescan = true
    }
  }

  originals
}

// Takes the files of a run, or of one side of its leaves. A name that ends unlike most of them is
// marked as a rescan, so that it can't pass for the page's original.
pub fn mark_odd(take readings: List<Reading>) -> List<Reading> {
  originals = readings.filter(reading => not reading.is_rescan)
  has_takes = originals.count(reading => is_first_take(reading.tail)) * 2 > originals.size
  groups = originals.group_by(reading => ending_of(reading, has_takes))
  odd = odd_endings(groups)
  for edit reading in readings {
    if odd.has(ending_of(reading, has_takes)) { reading.is_rescan = true }
  }

  readings
}

// Two endings can both be right, as in 1_left 2_right, if each is common, they share no page, and
// neither just adds to the other.
fn odd_endings(groups: Map<Ending, List<Reading>>) -> Set<Ending> {
  var odd = Set<Ending>()
  for ending, group in groups {
    if groups.any((plain, others) => ending.adds_a_word_to(plain) and not is_rare(others, group)) {
      odd.add(ending)
    }
  }

  usual = groups.entry_list()
      .filter(entry => not odd.has(entry.key))
      .max_by(entry => { (entry.value.size, -entry.key.words.size) })
    else return odd
  usual_numbers = names.pages_of(usual.value)
  for ending, group in groups {
    repeats_a_page = names.pages_of(group).any(page => usual_numbers.has(page))
    if ending != usual.key and (is_rare(group, usual.value) or repeats_a_page) { odd.add(ending) }
  }

  odd
}

fn is_rare(group: [Reading], beside: [Reading]) -> Bool { group.size * 2 <= beside.size }

fn Ending.adds_a_word_to(self, plain: Ending) -> Bool {
  @words.get(plain.words.size) is some(added)
    and added is not "#" | "1"
    and @words[..plain.words.size] == plain.words
}

// As in p7-1 and p7_v1, but not p7_vol1 or p7_2027-3-1
fn is_first_take(tail: [Text]) -> Bool {
  tail.last() == "1"
    and (tail.size == 1 or tail[tail.size - 2] is "v" | "ver" | "version" | "take" | "shot")
}

// Where most names are first takes, a later take has another ending.
fn ending_of(reading: Reading, has_takes: Bool) -> Ending {
  var words = names.pattern_of(reading.tail)
  if has_takes and is_first_take(reading.tail) { words[words.size - 1] = "1" }
  Ending { side: reading.side, words }
}
