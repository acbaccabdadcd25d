// Finds the page numbers that have no label, but show themselves by starting over before a
// scanner's unbroken counter, as in 1_01 2_02 1_03.
import ./names { Reading, Series }
import ./numbering

// A reading, and a later number in its name that may be the counter's.
data Shot { reading: read Reading, count: Int }

// Takes every possible reading of every file.
pub fn find(readings: [Reading]) -> Set<Series> {
  var alike = Map<(List<Text>, List<Int>), List<Size>>()
  var across_words = Map<(List<Int>, Size), List<Size>>()
  var across_numbers = Map<(Size, Size), List<Size>>()
  later = readings.map(reading => names.numbers_in(reading.tail))
  for at, reading in readings {
    if later[at].is_empty() { continue }
    alike.get_or_insert((reading.series.words, reading.section), []).push(at)
    across_words.get_or_insert((reading.section, later[at].size), []).push(at)
    across_numbers.get_or_insert((reading.section.size, later[at].size), []).push(at)
  }

  // A counter may run through just the names that are alike, or on through sections that have other
  // words or numbers.
  var found = Set<Series>()
  repeats = Set.of(alike.values().flat_map(group => further_shots(group, readings, later)))
  for group in alike.values() + across_words.values() + across_numbers.values() {
    if group.all(at => repeats.has(at)) { continue }
    for place in 0..later[group[0]].size {
      shots =
        group.filter_map(at => Shot { reading: readings[at], count: try later[at].get(place) })
      found.extend(pages_in(shots))
    }
  }

  found
}

// Returns the names like "1_07 (2)" in a group that's alike. By themselves, a few of these can seem
// to have an unbroken counter.
fn further_shots(group: [Size], readings: [Reading], later: [List<Int>]) -> List<Size> {
  sizes = Set.of(group.map(at => later[at].size))
  group.filter(
    at => sizes.has(later[at].size - 1)
      and readings[at].tail.last() is some(word)
      and word.size == 1
      and word[0].is_digit()
  )
}

fn pages_in(shots: [Shot]) -> List<Series> {
  var originals = shots.filter(shot => not shot.reading.is_marked()).sorted_by(shot => shot.count)

  // A shot may be saved twice, as in two formats.
  originals.dedup_by(shot => (shot.count, shot.reading.prefix[..], shot.reading.number))
  if not (is_unbroken(originals, shots) and counts_up_and_starts_over(originals)) { return [] }

  // The year in map_1890_07 is still no page.
  originals
    .group_by(shot => shot.reading.series)
    .values()
    .filter(
      all => all[0].reading.number == 1 or Set.of(all.map(shot => shot.reading.number)).size > 1
    )
    .map(all => all[0].reading.series)
}

// Each original has a count of its own, and rescans have any that come between them.
fn is_unbroken(originals: [Shot], shots: [Shot]) -> Bool {
  if originals.is_empty() { return false }
  (first, last) = (originals[0].count, originals[originals.size - 1].count)
  taken = Set.of(shots.map(shot => shot.count))
  Set.of(originals.map(shot => shot.count)).size == originals.size
    and taken.count(count => first < count <= last) == last - first
}

fn counts_up_and_starts_over(shots: [Shot]) -> Bool {
  steps = List.filled_by(shots.size - 1, at => step(shots[at].reading, shots[at + 1].reading))
  rises = steps.count(each => each == :rises)
  others = steps.count(each => each == :other)
  if rises == 0 or not steps.has(:starts_over) { return false }
  if shots.all(shot => are_alike(shot.reading, shots[0].reading)) { return rises >= others }

  // A chapter's number also starts over where the names change, so there it takes more to tell.
  rises > others + steps.count(each => each == :stays_at_one)
}

type Step = rises | starts_over | stays_at_one | other

fn step(earlier: Reading, later: Reading) -> Step {
  if numbering.is_step_up(earlier.last_place(), later.place()) { return :rises }
  if later.number != 1 { return :other }
  is_same_section = earlier.series == later.series and earlier.section == later.section
  if is_same_section and earlier.number == 1 { :stays_at_one } else { :starts_over }
}

fn are_alike(a: Reading, b: Reading) -> Bool {
  a.series.words == b.series.words and a.section == b.section
}
