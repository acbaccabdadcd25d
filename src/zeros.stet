// Notices where leading zeros have made strverscmp put pages out of numerical order. It reads them
// as the start of a fraction, so p0100 comes before p099, and p010 before p9.
import ./names { Reading }
import ./order { File }

// These are neighbors in strverscmp's order, and the first has the higher number.
pub data Misorder { first: File, second: File }

// Takes the files of one run.
pub fn find(readings: [Reading]) -> List<Misorder> {
  // A warning names two of the run's files that are really out of order.
  claim every pair in result { is_real(pair, readings) }

  // If any two are out of order, however far apart, there's a warning.
  claim if result.is_empty() {
    every a in readings {
      every b in readings { not (is_misordered(a, b) and a.file.rank != b.file.rank) }
    }
  }

  in_order = readings
    .filter(reading => reading.series.numerals == :arabic)
    .sorted_by(reading => reading.file.rank)

  // Names that differ before their numbers are ordered by that, and not by zeros.
  var found = List<Misorder>(), latest = Map<Text, Size>()
  for at, reading in in_order {
    invariant every _, earlier in latest { earlier < at }
    invariant every prefix, earlier in latest { in_order[earlier].prefix == prefix }

    // Until there's a warning, the latest name with each prefix has its highest number.
    invariant if found.is_empty() {
      every i in 0..at {
        latest.get(in_order[i].prefix) is some(last) and in_order[i].number <= in_order[last].number
      }
    }

    invariant if found.is_empty() {
      every j in 0..at {
        every i in 0..j {
          if in_order[i].prefix == in_order[j].prefix { in_order[i].number <= in_order[j].number }
        }
      }
    }

    if latest.get(reading.prefix) is some(earlier) and in_order[earlier].number > reading.number {
      found.push(Misorder { first: in_order[earlier].file, second: reading.file })
    }

    latest[reading.prefix] = at
  }

  found
}

spec fn is_real(pair: Misorder, readings: [Reading]) -> Bool {
  any a in readings {
    any b in readings {
      a.file == pair.first and b.file == pair.second and is_misordered(a, b)
    }
  }
}

// The names are the same up to their digits, and `a` has the higher number but sorts no later.
spec fn is_misordered(a: Reading, b: Reading) -> Bool {
  a.series.numerals == :arabic
    and b.series.numerals == :arabic
    and a.prefix == b.prefix
    and a.file.rank <= b.file.rank
    and a.number > b.number
}
