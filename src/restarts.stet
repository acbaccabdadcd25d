// Finds where the numbering starts over within one series. Left as one run, two sections would fill
// each other's gaps.
import ./names { PageNumber, Reading }

// All that two names in a series can differ by, apart from their numbers and sides.
data Style { padding: Size, prefix: List<u8>, tail: List<Text>, extension: Text, has_side: Bool }

// Tells a change of style partway through, as in p98 p99 p0100, from a new section, as in p01 p02
// p001 p002. Returns the originals of each run.
pub fn split_by_style(originals: [Reading]) -> List<List<Reading>> {
  var runs = List<List<Reading>>(), taken = List<Set<PageNumber>>()
  for strand in strands(originals) {
    numbers = Set.of(strand.map(reading => reading.number))
    if taken.find_where(other => not starts_over(numbers, other)) is some(at) {
      runs[at].extend(strand)
      taken[at].add_all(numbers)
    } else {
      runs.push(strand)
      taken.push(numbers)
    }
  }

  runs
}

// Groups the files by style, with the commonest first.
fn strands(originals: [Reading]) -> List<List<Reading>> {
  paddings = Set.of(originals.filter_map(reading => reading.padding())).keys()
  marks_fronts = originals.any(reading => reading.side == :front)
  by_style = originals.group_by(reading => Style {
    padding: padding_of(reading, paddings),
    prefix: reading.prefix.bytes.filter(byte => not byte.is_digit()),
    tail: reading.tail.filter(word => names.side_named(word) is none),
    extension: reading.extension,
    has_side: marks_fronts and reading.side is not none,
  })

  by_style.values().sorted_by(strand => -strand.size)
}

// 100 has no zeros to show its padding, and belongs with 099 sooner than with 09 or 9.
fn padding_of(reading: Reading, paddings: [Size]) -> Size {
  paddings.filter(width => width <= reading.digits.size).max() else 1
}

// A new section covers most numbers from 1 to its last, and mostly repeats those already taken.
// Rescans are scattered, and a change of padding brings new numbers.
fn starts_over(numbers: Set<PageNumber>, taken: Set<PageNumber>) -> Bool {
  numbers.size > 1
    and numbers.all(number => number < numbers.size * 2)
    and numbers.count(number => taken.has(number)) * 2 >= numbers.size
}
