// Finds the endings that are odd in a run, as those of p12b and p12_plate are among names like p12.
import ./names { Reading, Side }
import ./numbering
import ./shares
import ./takes

data Ending { side: Side?, words: List<Text> }

pub type Odd { endings: Set<Ending>, has_takes: Bool }

// Takes the originals of a run, or of one side of its leaves.
pub fn find_odd(originals: [Reading]) -> Odd {
  first_takes = originals.count(reading => takes.is_first(reading))
  has_takes = shares.is_over_half(first_takes, originals.size)
  groups = originals.group_by(reading => ending_of(reading, has_takes))
  Odd { endings: odd_endings(groups), has_takes }
}

pub fn Odd.has(self, reading: Reading) -> Bool { @endings.has(ending_of(reading, @has_takes)) }

// Two endings can both be right, as in 1_left 2_right, if each is common, they share no page, and
// neither just adds to the other.
fn odd_endings(groups: Map<Ending, List<Reading>>) -> Set<Ending> {
  var odd = Set<Ending>()
  for ending, group in groups {
    if groups.any((plain, others) => ending.adds_a_word_to(plain) and not is_rare(others, group)) {
      odd.add(ending)
    }
  }

  usual = groups.entry_list()
      .filter(entry => not odd.has(entry.key))
      .max_by(entry => { (entry.value.size, -entry.key.words.size) })
    else return odd
  usual_numbers = numbering.pages_of(usual.value)
  for ending, group in groups {
    repeats_a_page = numbering.pages_of(group).any(page => usual_numbers.has(page))
    if ending != usual.key and (is_rare(group, usual.value) or repeats_a_page) { odd.add(ending) }
  }

  odd
}

fn is_rare(group: [Reading], beside: [Reading]) -> Bool {
  not shares.is_over_half(group.size, beside.size)
}

fn Ending.adds_a_word_to(self, plain: Ending) -> Bool {
  @words.get(plain.words.size) is some(added)
    and added is not "#" | "1"
    and @words[..plain.words.size] == plain.words
}

// Where most names are first takes, a later take has another ending.
fn ending_of(reading: Reading, has_takes: Bool) -> Ending {
  var words = names.pattern_of(reading.tail)
  if has_takes and takes.is_first(reading) { words[words.size - 1] = "1" }
  Ending { side: reading.side, words }
}
