// Reads the operator's description of what the book holds.
import ./names { Numerals, PageNumber }
import ./patterns { Pattern }
import ./roman

const max_digits = 18

pub data Range { first: PageNumber, last: PageNumber } where first <= last

pub data Section {
  line: Text,  // As the operator wrote it, but trimmed
  pattern: Pattern,
  numerals: Numerals,
  range: Range,
  lacks: List<Range>,
}

// Whether the book has this page or leaf.
pub fn Section.has(self, number: Int) -> Bool {
  @range.first <= number <= @range.last
    and not @lacks.any(lack => lack.first <= number <= lack.last)
}

pub data Description { sections: List<Section>, extras: List<Text> }

pub table Mistake | text: Str {
  no_name         | "an extra needs a name"
  no_colon        | "expected a pattern, a colon and a range"
  bad_pattern     | "a pattern needs exactly one #"
  bad_number      | "expected a number of at most 18 digits, or a Roman numeral"
  mixed_numerals  | "its numbers have to be all digits or all Roman"
  falling_range   | "a range can't end before it begins"
  lacks_outside   | "what a section lacks has to be inside its range"
}

pub type DescriptionError = bad_line(line_number: Int, Mistake) | no_section

pub fn parse(lines: [Text]) -> Description {
  var description = Description { sections: [], extras: [] }
  for at, line in lines {
    description.add(line.trim()) catch mistake { fail DescriptionError.bad_line(at + 1, mistake) }
  }

  if description.sections.is_empty() { fail DescriptionError.no_section }
  description
}

fn Description.add(edit self, line: Str) {
  if line.is_empty() { return }
  if line.cut(':') is (keyword, some(name)) and keyword.trim() == "extra" {
    if name.trim().is_empty() { fail Mistake.no_name }
    @extras.push_unique(name.trim())
  } else {
    @sections.push(parse_section(line))
  }
}

pub fn parse_section(line: Str) -> Section {
  // A pattern may have colons of its own, as in C:\scans\p#.
  (start, some(numbers)) = line.cut_last(':') else fail Mistake.no_colon
  pattern = patterns.parse(start.trim()) else fail Mistake.bad_pattern

  (whole, lacking) = numbers.cut_text("lacks")
  numerals = parse_number(whole.cut('-').0).0
  range = parse_range(whole, numerals)
  lacks = lacking?.split(',').map(part => parse_range(part, numerals)) else []
  if lacks.any(lack => lack.first < range.first or lack.last > range.last) {
    fail Mistake.lacks_outside
  }

  Section { line, pattern, numerals, range, lacks }
}

fn parse_range(text: Str, numerals: Numerals) -> Range {
  (from, to) = text.cut('-')
  (first_kind, first) = parse_number(from)
  (last_kind, last) = parse_number(to else from)
  if first_kind != numerals or last_kind != numerals { fail Mistake.mixed_numerals }
  if last < first { fail Mistake.falling_range }
  Range { first, last }
}

fn parse_number(text: Str) -> (Numerals, PageNumber) {
  word = text.trim()
  if roman.parse(word.lower_ascii()) is some(number) { return (:roman, number) }
  if word.size > max_digits { fail Mistake.bad_number }
  (:arabic, PageNumber(word.bytes.parse_digits(10) else fail Mistake.bad_number))
}
