// Real spreads seldom share a page, so overlap is a sign that a pair of numbers is something else.
// It's used in two ways, and neither can do the other's job.
// - `count_suspects` feeds the vote on whether a series is named in spreads. It's quick to suspect,
//   since the vote rules no pair out by itself. So it can compare names that end differently, as in
//   0-1_0901 1-2_0901 2-3_0902, and pairs that aren't candidates.
// - `find_counted` rules pairs out. That's needed where a label settles the page whatever the vote
//   says, as in p1-2 p2-3 p3-4. A mistake here calls a page missing, so it only compares names that
//   are otherwise the same, and most of those have to overlap.
import ./names { Reading }
import ./shapes { Shape, count_different, shape_of }
import ./shares

// Counts the candidates that overlap another in their section, as 1-2 does beside 2-3, or begin as
// one of the other pairs does, as 1-2 does beside 1-3.
pub fn count_suspects(candidates: [Reading], other_pairs: [Reading]) -> Size {
  paired = Set.of(other_pairs.map(each => each.number))
  candidates.group_by(each => (each.section, each.division())).values().sum(section => {
    starts = Set.of(section.map(each => Int(each.number)))
    count_different(section.filter(each => {
      paired.has(each.number) or starts.has(each.number - 1) or starts.has(each.number + 1)
    }))
  })
}

// Takes a series' candidates and its other names. Returns the candidates whose second number is a
// counter's.
//
// Spreads also overlap in a minute that ends one run and begins the next. So names that differ just
// by a number with no label have to agree.
pub fn find_counted(readings: [Reading]) -> List<Reading> {
  pairs = readings.group_by(each => each.section).values().flat_map(each => overlapping_pairs(each))
  unmarked = readings
    .filter(each => each.is_spread() and not each.is_marked())
    .group_by(each => each.labeled_section())
  pairs.group_by(pair => pair.labeled_section()).values().flat_map(found => {
    kinds = Set.of(found.map(pair => kind_of(pair)))
    alike = unmarked[found[0].labeled_section()].count(each => kinds.has(kind_of(each)))
    agreeing = found.count(pair => not pair.is_marked())
    if shares.is_over_half(agreeing, alike) { found } else { [] }
  })
}

fn kind_of(reading: Reading) -> (Shape, Text?, Text) {
  (shape_of(reading), reading.division(), reading.extension)
}

// Takes one section's candidates and single pages. Where most names that are otherwise alike
// overlap, as in p1-2 p2-3 p3-4, the second number is a counter. So it is in their rescans.
fn overlapping_pairs(section: [Reading]) -> List<Reading> {
  groups = section.group_by(reading => reading.surroundings()).values()
  largest = groups.filter(alike => mostly_overlap(alike)).max_by(alike => alike.size) else return []
  groups
    .filter(alike => {
      adds_to_ending = alike[0].tail.first_items(largest[0].tail.size) == largest[0].tail
      are_rescans = alike[0].is_marked() or not shares.is_at_least_half(alike.size, largest.size)
      mostly_overlap(alike) or (adds_to_ending and are_rescans)
    })
    .flat_map(alike => alike.filter(reading => reading.is_spread()))
}

// Marked rescans can't show this by themselves.
fn mostly_overlap(alike: [Reading]) -> Bool {
  pairs = alike.filter(reading => reading.is_spread() and not reading.is_marked())
  by_number = pairs.group_by(pair => Int(pair.number))
  overlapping = pairs.filter(pair => [pair.number - 1, pair.number + 1].any(number => {
    by_number.get(number) is some(neighbors)
      and neighbors.any(each => each.may_be_padded_like(pair))
  }))

  shares.is_over_half(count_different(overlapping), count_different(alike))
}
