// Settles the numbers that are spelled so that they can be read in two ways. 000v is page v or the
// back of leaf 0, and foli is fol i or fo li.
import ./names { Reading }

const forty = 40  // Below this, a numeral has only i, v and x, so it's hardly a word or an insert.

const max_distance = 10  // A higher numeral needs another this near it.

// Takes the possible readings of each file, and keeps one for each number in its name.
pub fn settle(options: [List<Reading>]) -> List<List<Reading>> {
  var habits = Map<List<Text>, Habits>()
  for readings in options {
    for ways in readings.chunks_by(reading => reading.prefix.size) {
      for way in ways {
        habits.get_or_insert(way.series.words, Habits {}).note(way, ways.size == 1)
      }
    }
  }

  options.map(readings => {
    var kept = List<Reading>()
    for ways in readings.chunks_by(reading => reading.prefix.size) {
      is_second = ways is [first, second]
        and (ends_spread(second, kept) or habits[first.series.words].prefer_second(first, second))
      kept.push(ways[if is_second { 1 } else { 0 }])
    }

    kept
  })
}

// No other name begins as 00ii-0iii does, so its first numeral has to vouch for its second.
fn ends_spread(numeral: Reading, before: [Reading]) -> Bool {
  before.last() is some(start)
    and start.series.numerals == :roman
    and start.number + 1 == numeral.number
}

// What's been seen in the names that have the same words before a number.
data Habits {
  numerals: Set<Int> = Set(),
  has_long_numeral: Bool = false,    // Single letters may be an alphabet.
  has_padded_numeral: Bool = false,  // This leaves out 000v.
  has_sides: Bool = false,
  zeros: Set<Text> = Set(),  // How page 0 is written, where that's surely what it is
}

fn Habits.note(edit self, reading: Reading, is_sure: Bool) {
  match reading.series.numerals {
    :roman => {
      @numerals.add(reading.number)
      if letters_of(reading).size > 1 { @has_long_numeral = true }
      if reading.padding() is not none and letters_of(reading) != "v" { @has_padded_numeral = true }
    }
    :arabic => if is_sure {
      if reading.side is not none { @has_sides = true }
      if reading.number == 0 { @zeros.add(reading.digits) }
    }
  }
}

// `first` is page 0 or has the label fo, and `second` is a padded numeral or has the label fol.
fn Habits.prefer_second(self, first: Reading, second: Reading) -> Bool {
  match first.series.numerals {
    :arabic => @is_roman_page(second) and not @is_back_of_leaf_zero(first, second)
    // Pages that are labeled fo pass through their forties before they reach foli.
    :roman => not @numerals.any(number => forty <= number < 50)
  }
}

fn Habits.is_roman_page(self, numeral: Reading) -> Bool {
  @has_long_numeral and @numerals.any(other => {
    other != numeral.number
      and (numeral.number < forty or (other - numeral.number).abs() <= max_distance)
  })
}

fn Habits.is_back_of_leaf_zero(self, zero: Reading, numeral: Reading) -> Bool {
  letters_of(numeral) == "v"
    and (@zeros.has(zero.digits) or (@has_sides and not @has_padded_numeral))
}

fn letters_of(numeral: Reading) -> Str { numeral.digits[numeral.label_size..].trim_chars("0") }
