// Decides whether a run numbers its pages or its leaves.
import ./gaps { Position }
import ./names { PageNumber, Reading, Side }

// With fewer numbers than this, every leaf could have lost a side by chance.
const min_numbered_sides = 4

pub type Unit =
  | page
  | leaf       // Each number has a front and a back.
  | half_leaf  // The names speak of sides, but only one side is ever there.

pub fn unit_of(originals: [Reading]) -> Unit {
  marked = originals.filter(reading => reading.side is not none)
  are_most_marked = names.count_numbers(marked) * 2 > names.pages_of(originals).size
  if not are_most_marked and not marks_only_versos(marked) { return :page }
  if sides_have_own_numbers(marked) { return :page }

  has_fronts = originals.any(reading => reading.side != :back)
  has_backs = originals.any(reading => reading.side == :back)
  if has_fronts and has_backs { :leaf } else { :half_leaf }
}

// Where only backs are marked, each lost back is a lost mark. But "b" may mean a second shot, so
// just a few marks are only believed if they say "verso".
fn marks_only_versos(marked: [Reading]) -> Bool {
  versos = marked.filter(reading => reading.tail.last() is some(word) and word is "v" | "verso")
  names.count_numbers(versos) > 1 and marked.all(reading => reading.side == :back)
}

// In 1r 2v 3r 4v, each side has a number of its own.
fn sides_have_own_numbers(marked: [Reading]) -> Bool {
  (fronts, backs) = (numbers_with(marked, :front), numbers_with(marked, :back))
  not fronts.is_empty()
    and not backs.is_empty()
    and not fronts.has_any(backs)
    and fronts.size + backs.size >= min_numbered_sides
}

// Where each side has its own number, fronts and backs take turns. A side that follows its like may
// be a second shot, and otherwise the side between them was lost.
pub fn mark_out_of_turn(take readings: List<Reading>) -> List<Reading> {
  marked = readings.filter(reading => not reading.is_rescan and reading.side is not none)
  if not sides_have_own_numbers(marked) { return readings }

  places = Set.of(marked.map(reading => reading.place()))
  for edit reading in readings {
    if reading.side is none or reading.number == 0 { continue }
    if places.has((reading.number - 1, reading.side == :back)) { reading.is_rescan = true }
  }

  readings
}

fn numbers_with(readings: [Reading], side: Side) -> Set<PageNumber> {
  Set.of(readings.filter(reading => reading.side == side).map(reading => reading.number))
}

pub fn Unit.position(self, number: PageNumber, side: Side) -> Position {
  claim @number_at(result) == number
  claim if self == :leaf { side_at(result) == side }

  if self != :leaf { number } else if side == :front { number * 2 } else { number * 2 + 1 }
}

pub fn Unit.number_at(self, position: Position) -> Int {
  if self == :leaf { position / 2 } else { position }
}

// This is for a run of leaves.
pub fn side_at(position: Position) -> Side {
  if position % 2 == 0 { :front } else { :back }
}
