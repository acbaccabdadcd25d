// These tests call the real strverscmp, in its sandbox, unless they set its answers.

fn sorted(names: Str) -> Text {
  sort(names.words().map(name => Name(copy name.bytes))).map(file => file.name).join(" ")
}

test "names come out in the order that strverscmp's manual gives" {
  expect sorted("10 9 1 0 09 010 01 00 000") == "000 00 01 010 09 0 1 9 10"
  expect sorted("p10.tif p2.tif p10.tif") == "p2.tif p10.tif p10.tif"
  expect sorted("") == ""
}

test "the real answers are consistent for every short name of digits and letters" {
  var names = List<Name>()
  for number in 0..4.pow(4) {
    for size in 1..=4 {
      names.push(Name(List.filled_by(size, place => "019a"[number / 4.pow(place) % 4])))
    }
  }

  expect sort(names).size == 1024
}

test "a cycle is refused, though each pair of neighbors is in order" {
  Libc.strverscmp_each.answer_next([0, -1, 1])
  expect sorted("a b c") fails Inconsistent { left: "a", right: "c" }
}

test "two names that each come before the other are refused" {
  Libc.strverscmp_each.answer_next([0, -1])
  Libc.strverscmp_each.answer_next([-1, 0])
  expect sorted("a b") fails Inconsistent { left: "b", right: "a" }
}

test "different names that compare equal are refused, and so is an absent answer" {
  Libc.strverscmp_each.answer_next(each([0, 0], [0]))
  expect sorted("a b") fails Inconsistent { left: "a", right: "b" }
}

test "an answer that misleads the sort is found out" {
  Libc.strverscmp.answer_next(-1)
  expect sorted("a b") fails Inconsistent { .. }
}
