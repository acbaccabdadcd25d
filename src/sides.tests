// Fronts and backs of leaves.
import server/scenarios
import ./batches { Flags, lacking, pages, tiffs }
import ./main { expect_output }

test "a side that's out of turn is doubtful" with scenarios {
  names = tiffs("1r 2v 3r 4r 5v 6r")
  stdout = """
    6 files: 6 in 1 run, 0 unplaced. 0 gaps found.

    Doubtful:
      page 4: only what may be a rescan or an insert, 4r.tif

    Pages lost from the end of a run leave no gap, and nor does a whole lost run.
    Check in the book what comes after:
      6r.tif (page 6)

    Runs:
      pages 1 to 6 in 6 files, from 1r.tif to 6r.tif

    """
  expect_output(names, stdout, exit_code: 1)
}

// The numbers come from a counter, so they're unbroken whatever was skipped or shot again.
test "where each side has its own number, any break in their turns is noticed" (are_lost: Flags) {
  var names = List<Text>(), breaks = List<Int>(), previous = ""
  for at, is_lost in [false, false] + are_lost + List.filled(12, false) {
    if is_lost { continue }
    side = if at % 2 == 0 { "r" } else { "v" }
    names.push("{names.size + 1}{side}.tif")
    if side == previous { breaks.push(names.size) }
    previous = side
  }

  expect lacking(names, names[0]) == breaks
}

table Spelling | front: Str  | back: Str {
  letters      | "r"         | "v"
  words        | "_recto"    | "_verso"
  with_takes   | "_recto1"   | "_verso1"
  with_sizes   | "_r300"     | "_v300"
  plain_words  | "_front300" | "_back300"
}

// The leaves are part 1, and part 2 has pages in the same numerals.
test "however sides are spelled, lost ones are found, and pages aren't taken for them" (
  spelling: Spelling,
  is_roman: Bool,
  are_lost: Flags,
) {
  lost = pages(4, are_lost.size + 3).filter(position => are_lost[position - 4])
  numerals =
    pages(1, 16).map(number => if is_roman { roman.text(Roman(number)) } else { "{number}" })
  leaves = pages(2, 33).filter(position => not lost.has(position)).map(position => {
    "pt1_f_{numerals[position / 2 - 1]}{if position % 2 == 0 { spelling.front } else { spelling.back }}"
  })

  names = leaves + numerals.map(numeral => "pt2_f_{numeral}")
  expect lacking(names, names[0]) == lost
  expect lacking(names, names[names.size - 1]) == []
}
