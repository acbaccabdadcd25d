// Finds the sides that one name can't show by itself, and decides whether a run numbers its pages
// or its leaves.
import ./gaps { Position }
import ./names { PageNumber, Place, Reading, Side }
import ./numbering
import ./roman { Roman }
import ./shares

// With fewer numbers than this, every leaf could have lost a side by chance.
const min_own_numbers = 4

// Finds the sides that only the other names in the series can show.
pub fn settle(edit series: [Reading]) {
  find_roman_backs(edit series)
  find_numbered_sides(edit series)
}

// Beside "ir", "iv" is the back of leaf i and not the number 4. That doesn't go for a section that
// has pages such as "iii", and no such fronts of its own.
fn find_roman_backs(edit series: [Reading]) {
  if series[0].series.numerals != :roman { return }
  with_fronts = sections_where(series, reading => reading.digits.ends_with("r"))
  with_pages =
    sections_where(series, reading => reading.side is none and not reading.digits.ends_with("v"))
  if with_fronts.is_empty() { return }

  for edit reading in series {
    is_among_pages = with_pages.has(reading.section) and not with_fronts.has(reading.section)
    if reading.side is not none or reading.is_spread() or is_among_pages { continue }
    numeral = roman.text(Roman(reading.number))
    if numeral.strip_suffix("v") is some(stem) and roman.parse(stem) is some(leaf) {
      reading.number = leaf
      reading.side = :back
    }
  }
}

fn sections_where(series: [Reading], holds: fn(Reading) -> Bool) -> Set<List<Int>> {
  Set.of(series.filter(reading => holds(reading)).map(reading => reading.section))
}

// Beside 12_r2, the v in 12_v2 is a side and not a version.
fn find_numbered_sides(edit series: [Reading]) {
  if not has_numbered_sides(series) { return }
  for edit reading in series { reading.side = reading.side else numbered_side(reading) }
}

pub fn has_numbered_sides(series: [Reading]) -> Bool {
  sides = series.filter_map(reading => numbered_side(reading))
  sides.has(:front) and sides.has(:back)
}

// With a number, these letters are more likely a paper size or an aperture, as in A4 and f8.
pub fn numbered_side(reading: Reading) -> Side? {
  if reading.side is not none { return none }
  reading.tail
    .filter(word => word is not "a" | "b" | "f")
    .filter_map(word => names.side_named(word))
    .first()
}

pub type Unit =
  | page
  | leaf       // Each number has a front and a back.
  | half_leaf  // The names speak of sides, but only one side is ever there.

pub fn unit_of(originals: [Reading]) -> Unit {
  with_sides = originals.filter(reading => reading.side is not none)
  most_have_sides =
    shares.is_over_half(numbering.count_numbers(with_sides), numbering.pages_of(originals).size)
  if not most_have_sides and not marks_only_versos(with_sides) { return :page }
  if have_own_numbers(with_sides.map(reading => reading.place())) { return :page }

  has_fronts = originals.any(reading => reading.side != :back)
  has_backs = originals.any(reading => reading.side == :back)
  if has_fronts and has_backs { :leaf } else { :half_leaf }
}

// Where only backs are marked, each lost back is a lost mark. But "b" may mean a second shot, so
// just a few marks are only believed if they say "verso".
fn marks_only_versos(with_sides: [Reading]) -> Bool {
  versos = with_sides.filter(reading => reading.tail.last() is some(word) and word is "v" | "verso")
  numbering.count_numbers(versos) > 1 and with_sides.all(reading => reading.side == :back)
}

// In 1r 2v 3r 4v, each side has a number of its own. Takes the places of the names that have a
// side.
pub fn have_own_numbers(places: [Place]) -> Bool {
  (fronts, backs) = (numbers_on(places, are_backs: false), numbers_on(places, are_backs: true))
  not fronts.is_empty()
    and not backs.is_empty()
    and not fronts.has_any(backs)
    and fronts.size + backs.size >= min_own_numbers
}

fn numbers_on(places: [Place], are_backs: Bool) -> Set<PageNumber> {
  Set.of(places.filter(place => place.1 == are_backs).map(place => place.0))
}

pub fn Unit.position(self, number: PageNumber, side: Side) -> Position {
  claim @number_at(result) == number
  claim if self == :leaf { side_at(result) == side }

  if self != :leaf { number } else if side == :front { number * 2 } else { number * 2 + 1 }
}

pub fn Unit.number_at(self, position: Position) -> Int {
  if self == :leaf { position / 2 } else { position }
}

// This is for a run of leaves.
pub fn side_at(position: Position) -> Side {
  if position % 2 == 0 { :front } else { :back }
}
