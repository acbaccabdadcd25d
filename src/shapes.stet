// Describes what's around a name's page number, so that what may be a spread can be compared with
// the names like it.
import ./names { Numerals, Reading }
import ./roman

// What a spread has in common with the single pages that are named like it.
pub data Shape { words: List<Text>, numerals: Numerals, tail: List<Text>, has_hyphen_number: Bool }

pub fn shape_of(reading: Reading) -> Shape {
  Shape {
    words: reading.series.words,
    numerals: reading.series.numerals,
    tail: names.pattern_of(reading.tail),
    has_hyphen_number: hyphen_number(reading) is not none,
  }
}

// The number that comes straight after the page, if it's in the same numerals.
pub fn next_number(reading: Reading) -> Int? {
  word = try reading.tail.first()
  match reading.series.numerals {
    :arabic => word.to_int()
    // Its padding is a word of its own.
    :roman => Int(try roman.parse(if word.to_int() == 0 { try reading.tail.get(1) } else { word }))
  }
}

pub fn hyphen_number(reading: Reading) -> Int? {
  if reading.file.name.get(reading.end()) == '-' { next_number(reading) } else { none }
}

// Names with the same numbers count once, so that rescanning them changes nothing.
pub fn count_different(readings: [Reading]) -> Size {
  Set.of(readings.map(each => (each.section, each.number, next_number(each)))).size
}
