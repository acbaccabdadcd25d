// Picks the page number in a name that has several numbers, such as ms7_v2_0041_300dpi.tif, by how
// each behaves across the batch.
import ./bare_pages
import ./behavior { Behaviors }
import ./items
import ./names { Reading, Series }
import ./shares
import ./takes

// Takes the possible readings of each file, from left to right, and returns one for each file.
pub fn choose(options: [List<Reading>]) -> List<Reading> {
  all = options.flat_map(each => each)
  starting_over = bare_pages.find(all)
  behaviors = behavior.measure(all)
  options.map(readings => {
    candidates = after_sections(readings, behaviors)
    at = best(candidates, behaviors, starting_over)
    var page = match page_before(candidates[at], readings, behaviors) {
      some(earlier) => items.in_volume(earlier, readings, behaviors)
      none => items.in_short_item(candidates, at, behaviors)
    }

    page.series.starts_over_before_counter = starting_over.has(page.series)
    page
  })
}

// Many short chapters count upward better than their pages do, so a chapter's number is passed over
// if a later one varies.
fn after_sections(readings: [Reading], behaviors: Behaviors) -> List<Reading> {
  for at, reading in reverse readings {
    later = readings[at + 1..]
    if reading.series.names_a_section()
        and later.any(each => behaviors[each.series].distinct_numbers > 1) {
      return later
    }
  }

  readings
}

// Three takes or volumes count upward as well as pages do. If that's what `rival` counts, this
// returns the page that comes before it.
fn page_before(rival: Reading, readings: [Reading], behaviors: Behaviors) -> Reading? {
  later = behaviors[rival.series]
  is_named = takes.are_counted_by(rival.series) or rival.series.names_a_division()

  // After a counter, each section has just one value.
  if not is_named or not later.varies_in_a_section() { return none }

  readings.last_where(reading => {
    earlier = behaviors[reading.series]

    // In map3_part2, the part may well be the page.
    has_enough_values = if reading.follows_a_word() {
      shares.far_outnumbers(earlier.distinct_numbers, later.distinct_numbers)
    } else {
      earlier.distinct_numbers >= later.distinct_numbers
    }

    reading.start() < rival.start()
      and not (reading.series.names_a_section() or takes.are_counted_by(reading.series))
      and earlier.counts_upward
      and has_enough_values
  })
}

fn best(readings: [Reading], behaviors: Behaviors, starting_over: Set<Series>) -> Size {
  seen = readings.map(reading => behaviors[reading.series])
  most = seen.map(each => each.distinct_numbers).max() else panic("a file here has a reading")

  // A label or a side is believed unless its number hardly varies, as when p2_041.tif is in part 2.
  for at, each in reverse seen {
    varies = each.distinct_numbers > 1 and not shares.far_outnumbers(most, each.distinct_numbers)
    is_named = readings[at].series.is_labeled() or each.has_both_sides
    if is_named and (varies or each.keeps_up_with_counter) { return at }
  }

  if readings.find_last_where(each => starting_over.has(each.series)) is some(at) { return at }

  // A counter has one number for each shot, so spreads that keep up with it are the pages.
  for at, each in reverse seen {
    if each.has_spreads and each.keeps_up_with_counter { return at }
  }

  // Chapters and a scanner's counter go up too, but they usually come before the page.
  last = seen.find_last_where(each => each.counts_upward)
    else seen.find_last_where(each => each.distinct_numbers == most)
    else panic("one of them has the most")
  seen[..last].find_last_where(each => seen[last].counts_shots_of(each)) else last
}
