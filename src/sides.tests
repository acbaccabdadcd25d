// Fronts and backs of leaves.
import server/scenarios
import ./batches { Flags, lacking, pages, tiffs }
import ./main { expect_output }
import ./report { places }

test "a side that's out of turn is doubtful" with scenarios {
  names = tiffs("1r 2v 3r 4r 5v 6r")
  stdout = """
    6 files: 6 in 1 run, 0 unplaced. 0 gaps found.

    Doubtful:
      page 4: only what may be a rescan or an insert, 4r.tif

    Pages lost from the end of a run leave no gap, and nor does a whole lost run.
    Check in the book what comes after:
      6r.tif (page 6)

    Runs:
      pages 1 to 6 in 6 files, from 1r.tif to 6r.tif

    """
  expect_output(names, stdout, exit_code: 1)
}

// The numbers come from a counter, so they're unbroken whatever was skipped or shot again.
test "where each side has its own number, any break in their turns is noticed" (are_lost: Flags) {
  var names = List<Text>(), breaks = List<Int>(), previous = ""
  for at, is_lost in [false, false] + are_lost + List.filled(12, false) {
    if is_lost { continue }
    side = if at % 2 == 0 { "r" } else { "v" }
    names.push("{names.size + 1}{side}.tif")
    if side == previous { breaks.push(names.size) }
    previous = side
  }

  expect lacking(names, names[0]) == breaks
}

table Spelling | front: Str  | back: Str {
  letters      | "r"         | "v"
  words        | "_recto"    | "_verso"
  with_takes   | "_recto1"   | "_verso1"
  with_sizes   | "_r300"     | "_v300"
  plain_words  | "_front300" | "_back300"
}

// The leaves are part 1, and part 2 has pages in the same numerals.
test "however sides are spelled, lost ones are found, and pages aren't taken for them" (
  spelling: Spelling,
  is_roman: Bool,
  are_lost: Flags,
) {
  lost = pages(4, are_lost.size + 3).filter(position => are_lost[position - 4])
  numerals =
    pages(1, 16).map(number => if is_roman { roman.text(Roman(number)) } else { "{number}" })
  leaves = pages(2, 33).filter(position => not lost.has(position)).map(position => {
    "pt1_f_{numerals[position / 2 - 1]}{if position % 2 == 0 { spelling.front } else { spelling.back }}"
  })

  names = leaves + numerals.map(numeral => "pt2_f_{numeral}")
  expect lacking(names, names[0]) == lost
  expect lacking(names, names[names.size - 1]) == []
}

test "a lost side is told apart from a lost leaf" {
  expect places("f1r f1v f2r f3r f3v") == ["leaf 2 back, between f2r and f3r"]
  expect places("1a 1b 3a 3b") == ["leaf 2, between 1b and 3a"]
  expect places("f1r f1v f4r f4v") == ["leaves 2 to 3, between f1v and f4r"]
  expect places("f1_recto f3_recto f3_verso")
    == ["leaf 1 back to leaf 2 back, between f1_recto and f3_recto"]
  expect places("f1 f1v f2v f3 f3v") == ["leaf 2 front, between f1v and f2v"]
}

test "a rescan of the front, or of no stated side, doesn't stand in for the back" {
  expect places("f1r f1r_rescan f2r f2v") == ["leaf 1 back, between f1r and f2r"]
  expect places("f1r f1_rescan f2r f2v") == [
    "leaf 1 back, between f1r and f2r",
    "f1_rescan: it doesn't say which side of the leaf it is",
  ]
}

test "a side that's absent at either end, or throughout, is doubtful" {
  expect places("f1v f2r f2v f3r")
    == ["leaf 1 front may be missing before f1v", "leaf 3 back may be missing after f3r"]
  expect places("f1r f2r f3r") == ["only one side of each leaf is here, from f1r to f3r"]
}

test "sides that have their own numbers, or that few files have, don't make leaves" {
  expect places("1r 2v 3r 4v 6v") == ["page 5, between 4v and 6v"]
  expect places("p1 p2 p2b p3").is_empty()
}

test "lost backs are found where only backs are marked, even if half are lost" {
  expect places("1 1v 2 3 4 4v") == ["leaf 2 back, between 2 and 3", "leaf 3 back, between 3 and 4"]
}

test "where each side has its own number, two fronts in a row are a place to recheck" {
  expect places("01_r 02_v 03_r 04_r 05_v 06_r 07_v")
    == ["page 4: only what may be a rescan or an insert, 04_r"]
}

test "iv is page 4 unless its own section has fronts such as ir" {
  expect places("fm_i fm_ii fm_ii_rescan_a fm_iii fm_iv fm_v").is_empty()
  expect places("1_ir 1_iv 1_iir 1_iiv 2_i 2_ii 2_iii 2_iv 2_v").is_empty()
}

test "a side is still a side when a number follows it" {
  expect places("1_recto1 1_verso1 2_recto1 3_recto1 3_verso1")
    == ["leaf 2 back, between 2_recto1 and 3_recto1"]
}
