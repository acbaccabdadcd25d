// Finds the spreads, which are images of two pages, such as p020-021.
import ./choice
import ./names { Reading }

// Takes the possible readings of each file, from left to right, and returns one for each file.
pub fn choose(options: [List<Reading>]) -> List<Reading> {
  var pages = choice.choose(options)
  for at, edit page in pages {
    if candidates_in(options[at]).first_where(each => each.start() == page.start())
        is some(spread) {
      page = Reading { ..spread, series: page.series }
    }
  }

  pages
}

// Takes the readings of one name, and returns each way to read it as a spread.
fn candidates_in(readings: [Reading]) -> List<Reading> {
  var found = List<Reading>()
  for at in 1..readings.size {
    (first, second) = (readings[at - 1], readings[at])
    if second.number == first.number + 1
        and second.series.numerals == first.series.numerals
        and first.file.name[first.end()..second.start()] == "-"
        and second.side is none {
      // The first may have taken the v in iv-v for its side.
      found.push(Reading { ..first, side: none, second_digits: second.digits, tail: second.tail })
    }
  }

  found
}
