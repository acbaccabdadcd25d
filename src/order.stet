// Sorts filenames by strverscmp. Nothing is known about the C code, so its answers are checked.
import system
import ./libc { Libc }

// A C string would end at a zero byte, and no real filename has one.
pub type Name = List<u8> where not it.has(0)

// A name from the operator's list, and its place in strverscmp's order.
pub data File { rank: Size, name: Text }

// strverscmp's answer for these two names doesn't fit the order that its other answers gave.
pub data Inconsistent { left: Text, right: Text }

pub fn sort(take names: List<Name>) -> List<File> {
  // Whatever strverscmp answers, no name is lost, repeated or changed.
  claim if succeeds {
    is_permutation(
      result.map(file => file.name),
      (old names).map(name => system.decode_file_name(name)),
    )
  }

  claim if succeeds {
    every at, file in result { file.rank == at }
  }

  // The order that's returned is the one that was confirmed.
  claim if succeeds {
    any confirm(sorted) returned _ {
      result.map(file => file.name) == sorted.map(name => system.decode_file_name(name))
    }
  }

  names.sort_with((a, b) => Libc.strverscmp(a, b) < 0)
  confirm(names)
  List.filled_by(names.size, rank => File { rank, name: system.decode_file_name(names[rank]) })
}

// Asks about every pair, both ways round. A sort looks at too few pairs to notice a cycle.
fn confirm(sorted: [Name]) {
  // Each name was compared with all of them, and every answer fits the order.
  claim before Libc.strverscmp_each(_, others) { others == sorted.flat_map(name => name + [0]) }
  claim if succeeds {
    every at in 0..sorted.size {
      any Libc.strverscmp_each(name, _) returned answers {
        name == sorted[at] and all_fit(sorted, at, answers)
      }
    }
  }

  var all = List<u8>()
  for name in sorted {
    all.extend(name)
    all.push(0)
  }

  for at, name in sorted {
    if first_misfit(sorted, at, Libc.strverscmp_each(name, all)) is some(other) {
      left = system.decode_file_name(name)
      fail Inconsistent { left, right: system.decode_file_name(sorted[other]) }
    }
  }
}

// `answers` compares the name at `at` with each name. Returns the first name for which the answer
// is absent or doesn't fit the order.
fn first_misfit(sorted: [Name], at: Size, answers: [i32]) -> Size? {
  require at < sorted.size

  claim (result is none) == all_fit(sorted, at, answers)

  for other, name in sorted {
    answer = answers.get(other) else return other
    expected = if name == sorted[at] { 0 } else if at < other { -1 } else { 1 }
    if Int(answer).sign() != expected { return other }
  }

  none
}

spec fn all_fit(sorted: [Name], at: Int, answers: [i32]) -> Bool {
  0 <= at < sorted.size and sorted.size <= answers.size and every other in 0..sorted.size {
    (answers[other] == 0) == (sorted[other] == sorted[at])
      and (if answers[other] < 0 { at < other })
      and (if answers[other] > 0 { at > other })
  }
}
