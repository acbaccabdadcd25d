// Decides whether a run numbers its pages or its leaves.
import ./gaps { Position }
import ./names { PageNumber, Place, Reading, Side }

// With fewer numbers than this, every leaf could have lost a side by chance.
const min_numbered_sides = 4

pub type Unit =
  | page
  | leaf       // Each number has a front and a back.
  | half_leaf  // The names speak of sides, but only one side is ever there.

pub fn unit_of(originals: [Reading]) -> Unit {
  with_sides = originals.filter(reading => reading.side is not none)
  most_have_sides = names.count_numbers(with_sides) * 2 > names.pages_of(originals).size
  if not most_have_sides and not marks_only_versos(with_sides) { return :page }
  if have_own_numbers(with_sides.map(reading => reading.place())) { return :page }

  has_fronts = originals.any(reading => reading.side != :back)
  has_backs = originals.any(reading => reading.side == :back)
  if has_fronts and has_backs { :leaf } else { :half_leaf }
}

// Where only backs are marked, each lost back is a lost mark. But "b" may mean a second shot, so
// just a few marks are only believed if they say "verso".
fn marks_only_versos(with_sides: [Reading]) -> Bool {
  versos = with_sides.filter(reading => reading.tail.last() is some(word) and word is "v" | "verso")
  names.count_numbers(versos) > 1 and with_sides.all(reading => reading.side == :back)
}

// In 1r 2v 3r 4v, each side has a number of its own. Takes the places of the names that have a
// side.
pub fn have_own_numbers(places: [Place]) -> Bool {
  (fronts, backs) = (numbers_on(places, are_backs: false), numbers_on(places, are_backs: true))
  not fronts.is_empty()
    and not backs.is_empty()
    and not fronts.has_any(backs)
    and fronts.size + backs.size >= min_numbered_sides
}

fn numbers_on(places: [Place], are_backs: Bool) -> Set<PageNumber> {
  Set.of(places.filter(place => place.1 == are_backs).map(place => place.0))
}

pub fn Unit.position(self, number: PageNumber, side: Side) -> Position {
  claim @number_at(result) == number
  claim if self == :leaf { side_at(result) == side }

  if self != :leaf { number } else if side == :front { number * 2 } else { number * 2 + 1 }
}

pub fn Unit.number_at(self, position: Position) -> Int {
  if self == :leaf { position / 2 } else { position }
}

// This is for a run of leaves.
pub fn side_at(position: Position) -> Side {
  if position % 2 == 0 { :front } else { :back }
}
