// Measures how each number in the names behaves across the batch, to show which is the page.
import ./counters
import ./names { PageNumber, Place, Reading, Series }
import ./numbering
import ./shares

// A page keeps up with a counter if it takes fewer shots than this to rise, on average. That still
// holds if every page was shot twice.
const shots_per_step = 3

pub data Behavior {
  distinct_numbers: Size,
  lowest: PageNumber,
  counts_upward: Bool,
  keeps_up_with_counter: Bool,
  section_sizes: List<Size>,  // How many values it has in each section, fewest first
  mostly_starts_over: Bool,  // Most of those sections begin at 0 or 1.
  total: Int,  // The sum of those sizes
  is_like_counter: Bool,  // It skips no number, and none comes again after different ones.
  has_both_sides: Bool,  // It's directly followed by recto in some names, and by verso in others.
  has_spreads: Bool,  // Some files are spreads, and nearly all have a number of their own.
}

pub type Behaviors = Map<Series, Behavior>

// Takes every possible reading of every file.
pub fn measure(all: [Reading]) -> Behaviors {
  var behaviors = Map<Series, Behavior>()
  for series, readings in all.group_by(reading => reading.series) {
    behaviors[series] = behavior_of(readings)
  }

  behaviors
}

fn behavior_of(readings: [Reading]) -> Behavior {
  // Marked rescans repeat their pages' numbers, and would make a counter look more like the page.
  has_unmarked = readings.any(reading => not reading.is_marked())
  unmarked = readings.filter(reading => not (has_unmarked and reading.is_marked()))
  var places =
    unmarked.map(reading => (reading.section, reading.place(), reading.last_place())).sorted()
  places.dedup()

  shots = unmarked
    .map(reading => (reading.other_numbers(), reading.place(), reading.last_place()))
    .sorted()
  numbers = Set.of(readings.map(reading => reading.number)).keys().sorted()
  sections = unmarked.group_by(reading => reading.section).values()
  starting_count = sections.count(section => section.any(each => each.number <= 1))
  Behavior {
    // Without a label, a pair such as 1914-1915 doesn't vary just by having two numbers.
    distinct_numbers: if readings[0].series.is_labeled() {
      numbering.pages_of(readings).size
    } else {
      numbers.size
    },
    lowest: numbers[0],
    counts_upward: shares.is_over_half(steps_up(places), places.size) or are_roman_pages(unmarked),
    keeps_up_with_counter: steps_up(shots) * shots_per_step > shots.size
      and has_unmarked
      and counters.find(unmarked) is not none,
    section_sizes: sections.map(section => numbering.count_numbers(section)).sorted(),
    mostly_starts_over: shares.is_over_half(starting_count, sections.size),
    total: sections.sum(section => numbering.count_numbers(section)),
    is_like_counter: numbers[numbers.size - 1] - numbers[0] + 1 == numbers.size
      and Set.of(readings.map(reading => (reading.section, reading.number))).size == numbers.size,
    has_both_sides: has_side(readings, "r", "recto") and has_side(readings, "v", "verso"),
    has_spreads: unmarked.any(reading => reading.is_spread())
      and are_nearly_all_different(unmarked),
  }
}

fn are_nearly_all_different(readings: [Reading]) -> Bool {
  shares.is_nearly_all(numbering.count_numbers(readings), readings.size)
}

// Numerals that are nearly all different are pages, however far apart, unless they may be letters.
fn are_roman_pages(readings: [Reading]) -> Bool {
  readings[0].series.numerals == :roman
    and readings.size > 1
    and are_nearly_all_different(readings)
    and readings.any(reading => reading.digits.size > 1)
}

fn has_side(readings: [Reading], letter: Str, word: Str) -> Bool {
  readings.any(reading => {
    reading.side is not none and (reading.tail.first() == letter or reading.tail.first() == word)
  })
}

// Each entry has the numbers that order a file, and then its first and last places.
fn steps_up(places: [(List<Int>, Place, Place)]) -> Int {
  var count = 0
  for at in 1..places.size {
    (_, _, earlier) = places[at - 1]
    (_, later, _) = places[at]
    if numbering.is_step_up(earlier, later) { count += 1 }
  }

  count
}

pub fn Behavior.varies_in_a_section(self) -> Bool {
  @section_sizes.last() is some(longest) and longest > 1
}

// Counts the sections in which it has several values, but those are far outnumbered by this many.
pub fn Behavior.short_sections(self, many: Int) -> Int {
  several = @section_sizes[@section_sizes.partition_point(size => size <= 1)..]
  several.partition_point(size => shares.far_outnumbers(many, size))
}

// Whether this counts the shots of those pages. It does if they have nearly as many numbers as it
// has, since a chapter's number would have far fewer.
pub fn Behavior.counts_shots_of(self, page: Behavior) -> Bool {
  @is_like_counter
    and page.lowest <= @lowest
    and page.distinct_numbers < @distinct_numbers
    and shares.is_nearly_all(page.distinct_numbers, @distinct_numbers)
}
