// Notices where leading zeros have made strverscmp put pages out of numerical order. It reads them
// as the start of a fraction, so p0100 comes before p099, and p010 before p9.
import ./names { Reading }
import ./order { File }

// These are neighbors in strverscmp's order, and the first has the higher number.
pub data Misorder { first: File, second: File }

// Takes the files of one run.
pub fn find(readings: [Reading]) -> List<Misorder> {
  var found = List<Misorder>()
  in_digits = readings.filter(reading => reading.series.numerals == :arabic)

  // Names that differ before their numbers are ordered by that, and not by zeros.
  for _, alike in in_digits
      .sorted_by(reading => reading.file.rank)
      .group_by(reading => reading.prefix) {
    for at in 1..alike.size {
      if alike[at - 1].number > alike[at].number {
        found.push(Misorder { first: alike[at - 1].file, second: alike[at].file })
      }
    }
  }

  found
}
