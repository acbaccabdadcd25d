// Follows a scanner's counter, which gives every shot a number of its own, even a rescan.
import ./names { PageNumber, Reading }
import ./shares

const min_shots = 3  // Two numbers that differ are as likely to be two volumes.

// `at` is the counter's place among a name's other numbers.
pub type Counter { at: Size, first_shot: Int, first_page: PageNumber, last_page: PageNumber }

// Finds a number, other than the page, that's different in nearly every one of the originals.
pub fn find(originals: [Reading]) -> Counter? {
  if originals.size < min_shots { return none }

  others = originals.map(reading => reading.other_numbers())
  pages = originals.flat_map(reading => reading.pages()).sorted()
  for at in 0..others[0].size {
    shots = Set.of(others.filter_map(numbers => numbers.get(at))).keys().sorted()
    if shares.is_nearly_all(shots.size, originals.size) {
      return Counter {
        at,
        first_shot: shots[0],
        first_page: pages[0],
        last_page: pages[pages.size - 1],
      }
    }
  }

  none
}

// Whether the numbers before their pages are the same, apart from the counter.
pub fn Counter.is_same_section(self, a: Reading, b: Reading) -> Bool {
  if a.section.size != b.section.size { return false }
  for at, number in a.section {
    if at != @at and number != b.section[at] { return false }
  }

  true
}

// How well a rescan fits the counter's run. It most likely belongs to one that has its page number,
// and of those, to the last that was begun before it was shot.
pub fn Counter.fit(self, rescan: Reading) -> (Int, Int) {
  pages_outside = max(max(@first_page - rescan.number, rescan.number - @last_page), 0)
  was_begun = rescan.other_numbers().get(@at) is some(shot) and @first_shot <= shot
  (-pages_outside, if was_begun { @first_shot } else { -1 })
}
