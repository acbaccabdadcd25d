// Sums up the page numbers of several names.
import ./names { PageNumber, Place, Reading }

const max_step = 3  // Numbers still count upward if a leaf is lost here and there.

// Whether pages that count upward could go from the one place to the other.
pub fn is_step_up(from: Place, to: Place) -> Bool { from < to and to.0 - from.0 <= max_step }

// A spread has one number here, though it has two pages.
pub fn count_numbers(readings: [Reading]) -> Size {
  Set.of(readings.map(reading => reading.number)).size
}

pub fn pages_of(readings: [Reading]) -> Set<PageNumber> {
  Set.of(readings.flat_map(reading => reading.pages()))
}
