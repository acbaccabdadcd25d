// Finds the spreads, which are images of two pages, such as p020-021. Other numbers can come one
// after the other by chance, so each such name is only a candidate until the batch bears it out.
import ./choice
import ./names { Reading, Series }
import ./overlaps
import ./shapes { Shape, count_different, hyphen_number, next_number, shape_of }
import ./sides

// Takes the possible readings of each file, from left to right. Where a spread shows which is the
// page, just that one is kept.
pub fn settle(take options: List<List<Reading>>) -> List<List<Reading>> {
  var candidates = options.map(readings => candidates_in(readings))
  if candidates.all(each => each.is_empty()) { return options }

  namings = namings_of(options, candidates)
  for edit each in candidates {
    each.retain(spread => not namings[spread.series].rules_out(spread))
  }

  // A candidate is only a spread if it's where the page is, and that takes a trial choice.
  trial = choice.choose(List.filled_by(options.size, at => {
    joined(options[at], candidates[at].filter(each => namings[each.series].favors_spreads))
  }))

  narrowed(options, trial, confirm(trial, candidates))
}

// A spread settles where the page is, in its own name and in those like it. With just that reading
// left, a name could no longer show its item, so it keeps the one from the trial.
fn narrowed(options: [List<Reading>], trial: [Reading], found: [Reading?]) -> List<List<Reading>> {
  spread_shapes = Set.of(found.filter_map(spread => shape_of(try spread)))
  List.filled_by(options.size, at => {
    settled = found[at] else options[at].first_where(each => spread_shapes.has(shape_of(each)))
    if settled is some(page) { [Reading { ..page, item: trial[at].item }] } else { options[at] }
  })
}

// Returns each file's spread, if it has a candidate in the place of its page number.
fn confirm(pages: [Reading], candidates: [List<Reading>]) -> List<Reading?> {
  page_shapes = Set.of(pages.map(page => shape_of(page)))
  List.filled_by(pages.size, at => candidates[at].first_where(each => {
    page = pages[at]
    if page.start() == each.start() {
      // In 1-02 2-03 1-04, the second number is the counter.
      page.is_spread() or not page.series.starts_over_before_counter
    } else {
      // In 1-1 1-2 1-3, it's the page itself.
      page.end() != each.end() and page_shapes.has(shape_of(each))
    }
  }))
}

// Returns the readings of one name, with each of these spreads in place of its two numbers.
fn joined(readings: [Reading], spreads: [Reading]) -> List<Reading> {
  var others = readings.filter(reading => {
    not spreads.any(spread => spread.start() <= reading.start() < spread.end())
  })

  // An earlier reading sees a spread as one number, just as in a single page's name.
  for spread in spreads {
    for edit other in others {
      if other.start() < spread.start() {
        other.tail.remove(other.tail.size - spread.tail.size - 1)
      }
    }
  }

  (others + spreads).sorted_by(reading => reading.start())
}

// Takes the readings of one name, and returns each way to read it as a spread.
fn candidates_in(readings: [Reading]) -> List<Reading> {
  var found = List<Reading>()
  for at in 1..readings.size {
    (first, second) = (readings[at - 1], readings[at])
    if second.number == first.number + 1
        and second.series.numerals == first.series.numerals
        and first.file.name[first.end()..second.start()] == "-"
        and second.side is none {
      // The first may have taken the v in iv-v for its side.
      found.push(Reading { ..first, side: none, second_digits: second.digits, tail: second.tail })
    }
  }

  found
}

// What the names of one series show about its candidates.
data Naming {
  favors_spreads: Bool,  // Most of them make sense as spreads or single pages.
  shots: Set<Int>,       // The numbers after its hyphens, if those are takes or a counter's
  shapes: Set<Shape>,    // Those of its names that can't be spreads
  counted: Set<Size>,    // The ranks of the files that overlap too much to be spreads
  has_versos: Bool,
  has_numbered_sides: Bool,
}

fn namings_of(options: [List<Reading>], candidates: [List<Reading>]) -> Map<Series, Naming> {
  all = options.flat_map(each => each).group_by(reading => reading.series)
  var namings = Map<Series, Naming>()
  for series, own in candidates.flat_map(each => each).group_by(spread => spread.series) {
    namings[series] = Naming(all[series], own)
  }

  namings
}

fn Naming.new(readings: [Reading], candidates: [Reading]) -> Naming {
  others = readings.filter(reading => next_number(reading) != reading.number + 1)
  witnesses = Witnesses(others, candidates)
  favors_spreads = witnesses.favor_spreads(candidates)
  Naming {
    favors_spreads,
    shots: if not favors_spreads and witnesses.mostly_have_hyphens() {
      Set.of(readings.filter_map(each => hyphen_number(each)))
    } else {
      Set()
    },
    shapes: Set.of(others.map(reading => shape_of(reading))),
    counted: Set.of(overlaps.find_counted(others + candidates).map(pair => pair.file.rank)),
    has_versos: others.any(
      reading => reading.side is not none and reading.tail.first() is some("r" | "v")
    ),
    has_numbered_sides: sides.has_numbered_sides(readings),
  }
}

// Whether the candidate really has a take, a counter or a side.
fn Naming.rules_out(self, candidate: Reading) -> Bool {
  fits_shots = @shots.has(candidate.last_page() - 1) or @shots.has(candidate.last_page() + 1)

  // Beside p1-1, the take in p2-3-1 comes after the spread.
  has_own_shot = hyphen_number(candidate) is not none and @shapes.has(shape_of(candidate))
  ((fits_shots or @counted.has(candidate.file.rank)) and not has_own_shot)
    or (@has_versos and candidate.second_digits == "v")
    or (@has_numbered_sides and sides.numbered_side(candidate) is not none)
}

// The names that can't be spreads, by what they suggest about a candidate such as 4-5.
data Witnesses {
  single_pages: List<Reading> = [],  // 3 is named as a page beside that spread would be.
  hyphen_pairs: List<Reading> = [],  // 4-7 shows that a hyphen may come before any number.
  other_pairs: List<Reading> = [],   // 4_7 shows that the names have two numbers anyway.
}

fn Witnesses.new(others: [Reading], candidates: [Reading]) -> Witnesses {
  candidate_shapes = Set.of(candidates.map(each => shape_of(each)))
  var witnesses = Witnesses {}
  for reading in others {
    if hyphen_number(reading) is not none {
      witnesses.hyphen_pairs.push(reading)
    } else if candidate_shapes.has(shape_of(reading)) {
      witnesses.single_pages.push(reading)
    } else if next_number(reading) is not none {
      witnesses.other_pairs.push(reading)
    }
  }

  witnesses
}

// Single pages vote for spreads, and so do the candidates, unless they're suspect. Pairs of either
// kind vote against.
fn Witnesses.favor_spreads(self, candidates: [Reading]) -> Bool {
  pairs = @hyphen_pairs + @other_pairs
  suspects = overlaps.count_suspects(candidates, pairs)
  count_different(@single_pages) + count_different(candidates) - suspects
    > count_different(pairs) + suspects
}

fn Witnesses.mostly_have_hyphens(self) -> Bool {
  count_different(@hyphen_pairs) > count_different(@single_pages)
}
