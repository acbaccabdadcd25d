// Picks the page number in a name that has several numbers, such as ms7_v2_0041_300dpi.tif, by how
// each behaves across the batch.
import ./bare_pages
import ./counters
import ./names { Item, PageNumber, Place, Reading, Series }
import ./takes

data Behavior {
  distinct_numbers: Size,
  lowest: PageNumber,
  counts_upward: Bool,
  keeps_up_with_counter: Bool,
  section_sizes: List<Size>,  // How many values it has in each section, fewest first
  mostly_starts_over: Bool,  // Most of those sections begin at 0 or 1.
  total: Int,  // The sum of those sizes
  is_like_counter: Bool,  // It skips no number, and none comes again after different ones.
  has_both_sides: Bool,  // It's directly followed by recto in some names, and by verso in others.
  has_spreads: Bool,  // Some originals are spreads, and nearly all have a number of their own.
}

// Takes the possible readings of each file, from left to right, and returns one for each file.
pub fn choose(options: [List<Reading>]) -> List<Reading> {
  all = options.flat_map(each => each)
  starting_over = bare_pages.find(all)
  var behaviors = Map<Series, Behavior>()
  for series, readings in all.group_by(reading => reading.series) {
    behaviors[series] = behavior_of(readings)
  }

  options.map(readings => {
    candidates = after_sections(readings, behaviors)
    at = best(candidates, behaviors, starting_over)
    var page = page_before(candidates[at], readings, behaviors)
      else page_after(candidates[at], candidates[at + 1..], behaviors)
      else with_item(candidates[at], candidates[..at], behaviors)
    page.series.starts_over_before_counter = starting_over.has(page.series)
    page
  })
}

// Many short chapters count upward better than their pages do, so a chapter's number is passed over
// if a later one varies.
fn after_sections(readings: [Reading], behaviors: Map<Series, Behavior>) -> List<Reading> {
  for at, reading in reverse readings {
    later = readings[at + 1..]
    if reading.series.names_a_section()
        and later.any(each => behaviors[each.series].distinct_numbers > 1) {
      return later
    }
  }

  readings
}

// Three takes or volumes count upward as well as pages do. If that's what `rival` counts, this
// returns the page that comes before it.
fn page_before(rival: Reading, readings: [Reading], behaviors: Map<Series, Behavior>) -> Reading? {
  later = behaviors[rival.series]
  is_named = takes.are_counted_by(rival.series) or rival.series.names_a_division()

  // After a counter, each section has just one value.
  if not is_named or later.sections_over(1) == 0 { return none }

  page = try readings.last_where(reading => {
    earlier = behaviors[reading.series]

    // In map3_part2, the part may well be the page.
    margin = if reading.follows_a_word() { 3 } else { 1 }
    reading.start() < rival.start()
      and not (reading.series.names_a_section() or takes.are_counted_by(reading.series))
      and earlier.counts_upward
      and earlier.distinct_numbers >= later.distinct_numbers * margin
  })

  volume = readings.first_where(reading => {
    reading.start() > page.start()
      and reading.series.names_a_division()
      and behaviors[reading.series].counts_upward
  })

  Reading { ..page, item: volume.map(reading => Item { kind: :volume, number: reading.number }) }
}

// Many short items vary far more than their pages do. If that's what `rival` counts, this returns
// the labeled page that comes after it.
fn page_after(rival: Reading, later: [Reading], behaviors: Map<Series, Behavior>) -> Reading? {
  page = try later.last_where(reading => counts_items_of(rival, reading, behaviors))
  Reading { ..page, item: Item { kind: :one_of_many, number: rival.number } }
}

// Returns the page, with its item if a word names one.
fn with_item(page: Reading, earlier: [Reading], behaviors: Map<Series, Behavior>) -> Reading {
  item = earlier.last_where(reading => {
    counts_items_of(reading, page, behaviors)
      and behaviors[reading.series].counts_upward
      and reading.series.words.last() is some(word)
      and word != "#"
  }) else return page

  Reading { ..page, item: Item { kind: :one_of_several, number: item.number } }
}

// Whether at least half the items have over one page, and at most a third as many as there are
// items.
fn counts_items_of(item: Reading, page: Reading, behaviors: Map<Series, Behavior>) -> Bool {
  if item.series.is_labeled() or not page.series.is_labeled() { return false }
  items = behaviors[item.series]
  pages = behaviors[page.series]
  short_count = pages.sections_over(1) - pages.sections_over(items.total / 3)
  pages.mostly_starts_over
    and not items.has_both_sides
    and short_count * 2 >= max(items.total, pages.section_sizes.size)
}

// Counts the sections in which it has more values than this.
fn Behavior.sections_over(self, size: Int) -> Int {
  @section_sizes.size - @section_sizes.partition_point(each => each <= size)
}

fn behavior_of(readings: [Reading]) -> Behavior {
  // Rescans repeat their pages' numbers, and would make a counter look more like the page.
  has_originals = readings.any(reading => not reading.is_marked())
  originals = readings.filter(reading => not (has_originals and reading.is_marked()))
  var places =
    originals.map(reading => (reading.section, reading.place(), reading.last_place())).sorted()
  places.dedup()

  shots = originals
    .map(reading => (reading.other_numbers(), reading.place(), reading.last_place()))
    .sorted()
  numbers = Set.of(readings.map(reading => reading.number)).keys().sorted()
  sections = originals.group_by(reading => reading.section).values()
  Behavior {
    // Without a label, a pair such as 1914-1915 doesn't vary just by having two numbers.
    distinct_numbers: if readings[0].series.is_labeled() {
      names.pages_of(readings).size
    } else {
      numbers.size
    },
    lowest: numbers[0],
    counts_upward: steps_up(places) * 2 > places.size or are_roman_pages(originals),
    // This still holds if every page was shot twice.
    keeps_up_with_counter: steps_up(shots) * 3 > shots.size
      and has_originals
      and counters.find(originals) is not none,
    section_sizes: sections.map(section => names.count_numbers(section)).sorted(),
    mostly_starts_over: sections.count(section => section.any(each => each.number <= 1)) * 2
      > sections.size,
    total: sections.sum(section => names.count_numbers(section)),
    is_like_counter: numbers[numbers.size - 1] - numbers[0] + 1 == numbers.size
      and Set.of(readings.map(reading => (reading.section, reading.number))).size == numbers.size,
    has_both_sides: has_side(readings, "r", "recto") and has_side(readings, "v", "verso"),
    has_spreads: originals.any(reading => reading.is_spread())
      and names.count_numbers(originals) * 4 > originals.size * 3,
  }
}

// Numerals that are nearly all different are pages, however far apart, unless they may be letters.
fn are_roman_pages(readings: [Reading]) -> Bool {
  readings[0].series.numerals == :roman
    and readings.size > 1
    and names.count_numbers(readings) * 4 > readings.size * 3
    and readings.any(reading => reading.digits.size > 1)
}

fn has_side(readings: [Reading], letter: Str, word: Str) -> Bool {
  readings.any(reading => {
    reading.side is not none and (reading.tail.first() == letter or reading.tail.first() == word)
  })
}

// Whether this counts the shots of those pages. It does if it has just a few more numbers than they
// have, since a chapter's number would have far fewer.
fn Behavior.counts_shots_of(self, page: Behavior) -> Bool {
  @is_like_counter
    and page.lowest <= @lowest
    and page.distinct_numbers < @distinct_numbers
    and page.distinct_numbers * 4 > @distinct_numbers * 3
}

// Each item has the numbers that order a file, and then its first and last places.
fn steps_up(places: [(List<Int>, Place, Place)]) -> Int {
  var count = 0
  for at in 1..places.size {
    (_, _, earlier) = places[at - 1]
    (_, later, _) = places[at]
    if names.is_step_up(earlier, later) { count += 1 }
  }

  count
}

fn best(readings: [Reading], behaviors: Map<Series, Behavior>, starting_over: Set<Series>) -> Size {
  seen = readings.map(reading => behaviors[reading.series])
  most = seen.map(each => each.distinct_numbers).max() else panic("a file here has a reading")

  // A label or a side is believed unless its number hardly varies, as when p2_041.tif is in part 2.
  for at, each in reverse seen {
    varies = each.distinct_numbers > 1 and each.distinct_numbers * 3 > most
    is_named = readings[at].series.is_labeled() or each.has_both_sides
    if is_named and (varies or each.keeps_up_with_counter) { return at }
  }

  if readings.find_last_where(each => starting_over.has(each.series)) is some(at) { return at }

  // A counter has one number for each shot, so spreads that keep up with it are the pages.
  for at, each in reverse seen {
    if each.has_spreads and each.keeps_up_with_counter { return at }
  }

  // Chapters and a scanner's counter go up too, but they usually come before the page.
  last = seen.find_last_where(each => each.counts_upward)
    else seen.find_last_where(each => each.distinct_numbers == most)
    else panic("one of them has the most")
  seen[..last].find_last_where(each => seen[last].counts_shots_of(each)) else last
}
