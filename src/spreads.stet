// Finds the spreads, which are images of two pages, such as p020-021. Other numbers can come one
// after the other by chance, so each such name is only a candidate until the batch bears it out.
import ./choice
import ./names { Numerals, Reading, Series }
import ./roman

// Takes the possible readings of each file, from left to right, and returns one for each file.
pub fn choose(options: [List<Reading>]) -> List<Reading> {
  var candidates = options.map(readings => candidates_in(readings))
  if candidates.all(each => each.is_empty()) { return choice.choose(options) }

  all = options.flat_map(each => each).group_by(reading => reading.series)
  var namings = Map<Series, Naming>()
  for series, spreads in candidates.flat_map(each => each).group_by(spread => spread.series) {
    namings[series] = Naming(all[series], spreads)
  }

  for edit each in candidates {
    each.retain(spread => not namings[spread.series].rules_out(spread))
  }

  pages = choice.choose(List.filled_by(options.size, at => {
    joined(options[at], candidates[at].filter(each => namings[each.series].has_spreads))
  }))

  found = confirm(pages, candidates)

  // A spread settles where the page is, in its own name and in those like it. With none, this is
  // just the usual choice.
  shapes = Set.of(found.filter_map(spread => shape_of(try spread)))
  choice.choose(List.filled_by(options.size, at => {
    settled = found[at] else options[at].first_where(reading => shapes.has(shape_of(reading)))
    if settled is some(page) { [Reading { ..page, item: pages[at].item }] } else { options[at] }
  }))
}

// Returns each file's spread, if it has a candidate in the place of its page number.
fn confirm(pages: [Reading], candidates: [List<Reading>]) -> List<Reading?> {
  shapes = Set.of(pages.map(page => shape_of(page)))
  List.filled_by(pages.size, at => candidates[at].first_where(each => {
    page = pages[at]
    if page.start() == each.start() {
      // In 1-02 2-03 1-04, the second number is the counter.
      page.is_spread() or not page.series.starts_over_before_counter
    } else {
      // In 1-1 1-2 1-3, it's the page itself.
      page.end() != each.end() and shapes.has(shape_of(each))
    }
  }))
}

// Returns the readings of one name, with each of these spreads in place of its two numbers.
fn joined(readings: [Reading], spreads: [Reading]) -> List<Reading> {
  var others = readings.filter(reading => {
    not spreads.any(spread => spread.start() <= reading.start() < spread.end())
  })

  // An earlier reading sees a spread as one number, just as in a single page's name.
  for spread in spreads {
    for edit other in others {
      if other.start() < spread.start() {
        other.tail.remove(other.tail.size - spread.tail.size - 1)
      }
    }
  }

  (others + spreads).sorted_by(reading => reading.start())
}

// Takes the readings of one name, and returns each way to read it as a spread.
fn candidates_in(readings: [Reading]) -> List<Reading> {
  var found = List<Reading>()
  for at in 1..readings.size {
    (first, second) = (readings[at - 1], readings[at])
    if second.number == first.number + 1
        and second.series.numerals == first.series.numerals
        and first.file.name[first.end()..second.start()] == "-"
        and second.side is none {
      // The first may have taken the v in iv-v for its side.
      found.push(Reading { ..first, side: none, second_digits: second.digits, tail: second.tail })
    }
  }

  found
}

// What a spread has in common with the single pages that are named like it.
data Shape { words: List<Text>, numerals: Numerals, tail: List<Text>, has_hyphen_number: Bool }

fn shape_of(reading: Reading) -> Shape {
  Shape {
    words: reading.series.words,
    numerals: reading.series.numerals,
    tail: names.pattern_of(reading.tail),
    has_hyphen_number: hyphen_number(reading) is not none,
  }
}

// The number that comes straight after the page, if it's in the same numerals.
fn next_number(reading: Reading) -> Int? {
  word = try reading.tail.first()
  match reading.series.numerals {
    :arabic => word.to_int()
    // Its padding is a word of its own.
    :roman => Int(try roman.parse(if word.to_int() == 0 { try reading.tail.get(1) } else { word }))
  }
}

pub fn hyphen_number(reading: Reading) -> Int? {
  if reading.file.name.get(reading.end()) == '-' { next_number(reading) } else { none }
}

// What the names of one series show about its candidates.
data Naming {
  has_spreads: Bool,       // Most of them make sense as spreads or single pages.
  shots: Set<Int>,         // The numbers after its hyphens, if those are takes or a counter's
  shapes: Set<Shape>,      // Those of its names that can't be spreads
  overlapping: Set<Size>,  // The ranks of the files that overlap too much to be spreads
  has_versos: Bool,
  has_numbered_sides: Bool,
}

fn Naming.new(readings: [Reading], candidates: [Reading]) -> Naming {
  shapes = Set.of(candidates.map(each => shape_of(each)))
  others = readings.filter(reading => next_number(reading) != reading.number + 1)
  singles =
    others.filter(reading => hyphen_number(reading) is none and shapes.has(shape_of(reading)))
  hyphenated = others.filter(reading => hyphen_number(reading) is not none)
  pairs = others.filter(reading => {
    hyphen_number(reading) is not none
      or (next_number(reading) is not none and not shapes.has(shape_of(reading)))
  })

  by_chance = count_by_chance(candidates, pairs)
  has_spreads = count_different(singles) + count_different(candidates) - by_chance
    > count_different(pairs) + by_chance
  counts_shots = not has_spreads and count_different(hyphenated) > count_different(singles)
  Naming {
    has_spreads,
    shots: if counts_shots {
      Set.of(readings.filter_map(each => hyphen_number(each)))
    } else {
      Set()
    },
    shapes: Set.of(others.map(reading => shape_of(reading))),
    overlapping: Set.of(counted_pairs(others + candidates).map(pair => pair.file.rank)),
    has_versos: others.any(
      reading => reading.side is not none and reading.tail.first() is some("r" | "v")
    ),
    has_numbered_sides: names.has_numbered_sides(readings),
  }
}

// Whether the candidate really has a take, a counter or a side.
fn Naming.rules_out(self, candidate: Reading) -> Bool {
  fits_shots = @shots.has(candidate.last_page() - 1) or @shots.has(candidate.last_page() + 1)

  // Beside p1-1, the take in p2-3-1 comes after the spread.
  has_own_shot = hyphen_number(candidate) is not none and @shapes.has(shape_of(candidate))
  ((fits_shots or @overlapping.has(candidate.file.rank)) and not has_own_shot)
    or (@has_versos and candidate.second_digits == "v")
    or (@has_numbered_sides and names.numbered_side(candidate) is not none)
}

// Spreads also overlap in a minute that ends one run and begins the next. So names that differ just
// by a number with no label have to agree.
fn counted_pairs(readings: [Reading]) -> List<Reading> {
  pairs = readings.group_by(each => each.section).values().flat_map(each => overlapping_pairs(each))
  all = readings.filter(each => each.is_spread() and not each.is_marked())
  originals = all.group_by(each => each.labeled_section())
  pairs.group_by(pair => pair.labeled_section()).values().flat_map(found => {
    kinds = Set.of(found.map(pair => kind_of(pair)))
    alike = originals[found[0].labeled_section()].count(each => kinds.has(kind_of(each)))
    if found.count(pair => not pair.is_marked()) * 2 > alike { found } else { [] }
  })
}

fn kind_of(reading: Reading) -> (Shape, Text?, Text) {
  (shape_of(reading), reading.division(), reading.extension)
}

// Takes one section's candidates and single pages. Where most names that are otherwise alike
// overlap, as in p1-2 p2-3 p3-4, the second number is a counter. So it is in their rescans.
fn overlapping_pairs(section: [Reading]) -> List<Reading> {
  groups = section.group_by(reading => reading.surroundings()).values()
  largest = groups.filter(alike => mostly_overlap(alike)).max_by(alike => alike.size) else return []
  groups
    .filter(alike => {
      adds_to_ending = alike[0].tail.first_items(largest[0].tail.size) == largest[0].tail
      mostly_overlap(alike)
        or (adds_to_ending and (alike[0].is_marked() or alike.size * 2 < largest.size))
    })
    .flat_map(alike => alike.filter(reading => reading.is_spread()))
}

// Marked rescans can't show this by themselves.
fn mostly_overlap(alike: [Reading]) -> Bool {
  pairs = alike.filter(reading => reading.is_spread() and not reading.is_marked())
  by_number = pairs.group_by(pair => Int(pair.number))
  overlapping = pairs.filter(pair => [pair.number - 1, pair.number + 1].any(number => {
    by_number.get(number) is some(neighbors)
      and neighbors.any(each => each.may_be_padded_like(pair))
  }))

  count_different(overlapping) * 2 > count_different(alike)
}

// Counts the candidates that overlap a neighbor, as 1-2 does beside 1-3 or 2-3.
fn count_by_chance(candidates: [Reading], pairs: [Reading]) -> Size {
  paired = Set.of(pairs.map(each => each.number))
  candidates.group_by(each => (each.section, each.division())).values().sum(section => {
    starts = Set.of(section.map(each => Int(each.number)))
    count_different(section.filter(each => {
      paired.has(each.number) or starts.has(each.number - 1) or starts.has(each.number + 1)
    }))
  })
}

// Names with the same numbers count once, so that rescanning them changes nothing.
fn count_different(readings: [Reading]) -> Size {
  Set.of(readings.map(each => (each.section, each.number, next_number(each)))).size
}
