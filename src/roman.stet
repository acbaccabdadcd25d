// Roman numerals in lower case, which front matter is numbered with.

pub type Roman = Int where 1 <= it <= 3999

const symbols: List<(Text, Int)> = [
  ("m", 1000),
  ("cm", 900),
  ("d", 500),
  ("cd", 400),
  ("c", 100),
  ("xc", 90),
  ("l", 50),
  ("xl", 40),
  ("x", 10),
  ("ix", 9),
  ("v", 5),
  ("iv", 4),
  ("i", 1),
]

pub fn text(number: Roman) -> Text {
  var numeral = "", left: Int = number
  for (symbol, value) in symbols {
    numeral.add(symbol.repeat(left / value))
    left %= value
  }

  numeral
}

// Only the usual spelling is accepted, so that words such as "civil" aren't numbers.
pub fn parse(word: Str) -> Roman? {
  var rest = word, total = 0
  for (symbol, value) in symbols {
    while rest.strip_prefix(symbol) is some(after) {
      rest = after
      total += value
    }
  }

  number = try Roman.of(total)
  if text(number) == word { number } else { none }
}

test parse {
  "iv"    => 4
  "xlix"  => 49
  "mcmxc" => 1990
  ""      => none
  "iiii"  => none
  "civil" => none
}

test "every numeral reads back" {
  for number in 1..=3999 { expect parse(text(number)) == number }
}
