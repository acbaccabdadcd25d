// Finds where a number other than the page skips. The names can't settle whether pages were lost
// there, so these are only doubts, and they change no run.
import ./gaps { Position }
import ./items { Break, ItemRun }
import ./names { Reading }
import ./order { File }
import ./rescans { Member, Role }
import ./shares

// There's no file before a number that skips its first values.
pub data Skip { before: File?, after: File }

// A file of a run, with its final role and where it is. Only a spread has a second position.
pub data Placed { reading: Reading, role: Role, position: Position, second_position: Position? }

// Takes the files of one run, in page order.
pub fn within(run: [Placed]) -> List<Skip> {
  pages = run.chunks_by(each => each.position).filter(page => page.size > 1)
  beside_pages(run) + pages.flat_map(page => inside_page(page.map(each => each.reading)))
}

// A page number with no label may really be a counter, and a number that keeps step with it the
// page. One that starts higher is more likely a camera's, which skips each shot that's thrown away.
fn beside_pages(run: [Placed]) -> List<Skip> {
  series = run[0].reading.series
  if series.numerals != :arabic or series.is_labeled() { return [] }

  originals = run
    .filter(each => each.role == :original)
    .sorted_by(each => (each.position, each.reading.other_numbers()))
  first = originals.first() else return []
  others = originals.map(each => each.reading.other_numbers())
  var steps = Set<Size>()  // Each is the index of the original after a skip.
  for place, start in others[0] {
    values = others.map(numbers => numbers.get(place))
    if start > first.reading.number or not mostly_rises_by_one(values) { continue }

    taken = Taken(run.filter_map(each => each.reading.other_numbers().get(place)))
    for at in 1..values.size {
      if values[at - 1] is some(low) and values[at] is some(high) and taken.has_hole(low, high) {
        steps.add(at)
      }
    }
  }

  // A hole in the positions is already told as a gap.
  positions = Taken(
    run.map(each => Int(each.position)) + run.filter_map(each => Int(try each.second_position))
  )
  steps.keys()
    .sorted()
    .filter(at => not positions.has_hole(originals[at - 1].position, originals[at].position))
    .map(at => Skip { before: originals[at - 1].reading.file, after: originals[at].reading.file })
}

fn mostly_rises_by_one(values: [Int?]) -> Bool {
  var rises = 0
  for at in 1..values.size {
    if values[at - 1] is some(low) and values[at] is some(high) and high - low == 1 { rises += 1 }
  }

  shares.is_over_half(rises, values.size - 1)
}

// The values that some file has, each with how many are below it.
type Taken { ranks: Map<Int, Size> }

fn Taken.new(values: [Int]) -> Taken {
  var ranks = Map<Int, Size>()
  for rank, value in Set.of(values).keys().sorted() { ranks[value] = rank }
  Taken { ranks }
}

// Whether no file has some value above `low` and below `high`, both of which are taken.
fn Taken.has_hole(self, low: Int, high: Int) -> Bool { high - low > @ranks[high] - @ranks[low] }

// One of the files that count as one page, with a number that's labeled as its own page.
data Part { file: File, number: Int, is_rescan: Bool }

// What was read as the page may really be an item, with pages of its own, as in deed7_p3.
fn inside_page(readings: [Reading]) -> List<Skip> {
  labeled = readings.filter(reading => reading.other_labels().has(:page))
  plainest = labeled.map(reading => reading.tail.size).min() else return []
  var by_place = Map<Size, List<Part>>()
  for reading in labeled {
    // The run takes most of an item's later pages for rescans, so this ignores their roles.
    is_rescan = reading.is_marked() or reading.tail.size > plainest
    labels = reading.other_labels()
    for at, number in reading.other_numbers() {
      if labels[at] != :page { continue }
      place = labels[..at].count(label => label == :page)
      by_place.get_or_insert(place, []).push(Part { file: reading.file, number, is_rescan })
    }
  }

  Set.of(by_place.values().flat_map(parts => among_parts(parts))).keys()
}

fn among_parts(take parts: List<Part>) -> List<Skip> {
  parts.sort_by(part => (part.number, part.is_rescan))
  parts.dedup_by(part => part.number)

  var skips = List<Skip>(), original: Size? = none  // The latest since a number was skipped
  for at, part in parts {
    if at > 0 and part.number - parts[at - 1].number > 1 {
      skips.push(Skip { before: parts[at - 1].file, after: part.file })
      original = none
    }

    if part.is_rescan { continue }

    // Rescans that make the count come out right don't hide a skip.
    if original is some(earlier) and earlier < at - 1 {
      skips.push(Skip { before: parts[earlier].file, after: part.file })
    }

    original = at
  }

  skips
}

// A file from a run's first section and one from its last, since a run can carry on through
// several. `members` has all its files.
pub type Extent { first: Reading, last: Reading, members: List<Member> }

// Takes the files of one run. It was drawn from the unmarked ones, whatever their roles are now.
pub fn Extent.new(readings: [Reading], placed: [Placed]) -> Extent {
  unmarked = readings.filter(reading => not reading.is_marked())
  Extent {
    first: unmarked.min_by(reading => section_of(reading)) else panic("a run has such a file"),
    last: unmarked.max_by(reading => section_of(reading)) else panic("a run has such a file"),
    members: placed.map(each => Member { reading: each.reading, role: each.role }),
  }
}

// The numbers before the page, and any after it that name a section, as in p1_vol2.
fn section_of(reading: Reading) -> List<Int> {
  var section = List<Int>()
  labels = reading.other_labels()
  for at, number in reading.other_numbers() {
    if at < reading.section.size or labels[at] == :section { section.push(number) }
  }

  section
}

// Finds each skip in a section's or an item's number.
pub fn between(runs: [Extent]) -> List<Break> {
  in_order = List
    .filled_by(runs.size, at => at)
    .sorted_by(at => (section_of(runs[at].first), runs[at].first.item?.number else 0))
  var breaks = Set<Break>()
  for _, alike in in_order.group_by(at => runs[at].first.series.words) {
    var furthest = alike[0]
    for at in alike[1..] {
      if skips_a_section(runs[furthest].last, runs[at].first) {
        breaks.add(Break { earlier: furthest, later: at })
      }

      if section_of(runs[at].last) >= section_of(runs[furthest].last) { furthest = at }
    }

    breaks.extend(items.breaks(alike.filter_map(at => ItemRun {
      at,
      first: try runs[at].first.item,
      last: try runs[at].last.item,
      members: runs[at].members,
    })))
  }

  breaks.keys()
}

// Whether a section's number skips, while every other number before the page stays the same.
fn skips_a_section(earlier: Reading, later: Reading) -> Bool {
  (from, to) = (section_of(earlier), section_of(later))
  for at, low in from {
    high = to.get(at) else break
    if high == low { continue }
    if high - low <= 1 { return false }
    return at >= earlier.section.size
      or (earlier.other_labels()[at] == :section
        and (items.change_with_section(earlier)
          or earlier.section[at + 1..] == later.section[at + 1..]))
  }

  false
}
