pub fn described(text: Str) -> Description { parse(text.lines().map(line => "{line}")) }

fn numbers_in(line: Str) -> Text {
  section = parse_section(line)
  ranges = ([section.range] + section.lacks).map(range => "{range.first}..{range.last}")
  "{section.numerals} {ranges.join(" ")}"
}

test numbers_in {
  "p#: 7"                           => "arabic 7..7"
  "p#: 007-7"                       => "arabic 7..7"
  "p#: 0-999999999999999999"        => "arabic 0..999999999999999999"
  "p#: 301-610 lacks 415-416, 500"  => "arabic 301..610 415..416 500..500"
  "p#:1 - 9\tlacks  9 ,1- 4 , 3 -5" => "arabic 1..9 9..9 1..4 3..5"
  "p#: i-XL lacks iV"               => "roman 1..40 4..4"
}

test "a description has sections and extras, in its own order" {
  found = described("extra : b #1: 2 \n\n  C:\\b 7\\p# : 1-2  \nextra:a\nextra#: i\nextra: a")
  expect found.extras == ["b #1: 2", "a"]
  expect found.sections.map(section => section.line) == ["C:\\b 7\\p# : 1-2", "extra#: i"]
}

fn mistake_in(line: Str) -> Mistake? {
  _ = described("p#: 1\n \n{line}\nnor is this a section") catch e {
    if e is :bad_line(3, mistake) { return mistake }
  }

  none
}

test mistake_in {
  "extra:"                  => :no_name
  "extra"                   => :no_colon
  "p# 1-3"                  => :no_colon
  "Extra: cover.tif"        => :bad_pattern
  "p: 1-3"                  => :bad_pattern
  "ch#_p#: 1-3"             => :bad_pattern
  "p#:"                     => :bad_number
  "p#: -3"                  => :bad_number
  "p#: 1-"                  => :bad_number
  "p#: +1"                  => :bad_number
  "p#: 1-2-3"               => :bad_number
  "p#: 1-3, 5"              => :bad_number
  "p#: 1r-3v"               => :bad_number
  "p#: i-iiii"              => :bad_number
  "p#: 1000000000000000000" => :bad_number
  "p#: 0000000000000000001" => :bad_number
  "p#: lacks 2"             => :bad_number
  "p#: 1-5 lacks"           => :bad_number
  "p#: 1-5 lacks 2,"        => :bad_number
  "p#: 1-5 lacks 2 3"       => :bad_number
  "p#: 1-5 lacks 2 lacks 3" => :bad_number
  "p#: i-5"                 => :mixed_numerals
  "p#: 1-5 lacks ii"        => :mixed_numerals
  "p#: 3-2"                 => :falling_range
  "p#: i-v lacks iv-ii"     => :falling_range
  "p#: 2-5 lacks 1-2"       => :lacks_outside
  "p#: 2-5 lacks 3, 5-6"    => :lacks_outside
}

test "a description needs a section" {
  expect described(each("", " \n", "extra: cover.tif")) fails :no_section
}
