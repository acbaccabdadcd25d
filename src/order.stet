// Sorts filenames by strverscmp. Nothing is known about the C code, so its answers are checked.
import system
import ./libc { Libc }

// A C string would end at a zero byte, and no real filename has one.
pub type Name = List<u8> where not it.has(0)

// A name from the operator's list, and its place in strverscmp's order.
pub data File { rank: Size, name: Text }

// strverscmp's answer for these two names doesn't fit the order that its other answers gave.
pub data Inconsistent { left: Text, right: Text }

pub fn sort(take names: List<Name>) -> List<File> {
  names.sort_with((a, b) => Libc.strverscmp(a, b) < 0)
  confirm(names)
  List.filled_by(names.size, rank => File { rank, name: system.decode_file_name(names[rank]) })
}

// Asks about every pair, both ways round. A sort looks at too few pairs to notice a cycle.
fn confirm(sorted: [Name]) {
  var all = List<u8>()
  for name in sorted {
    all.extend(name)
    all.push(0)
  }

  for at, name in sorted {
    if first_misfit(sorted, at, Libc.strverscmp_each(name, all)) is some(other) {
      left = system.decode_file_name(name)
      fail Inconsistent { left, right: system.decode_file_name(sorted[other]) }
    }
  }
}

// `answers` compares the name at `at` with each name. Returns the first name for which the answer
// is absent or doesn't fit the order.
fn first_misfit(sorted: [Name], at: Size, answers: [i32]) -> Size? {
  require at < sorted.size

  for other, name in sorted {
    answer = answers.get(other) else return other
    expected = if name == sorted[at] { 0 } else if at < other { -1 } else { 1 }
    if Int(answer).sign() != expected { return other }
  }

  none
}
