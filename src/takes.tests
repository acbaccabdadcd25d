// Books whose pages were shot in numbered takes.
import server/scenarios
import ./batches { EarlyLosses, Few, Start, kept, pages, tiffs }
import ./main { expect_output }
import ./report { expect_read_as_if_labeled, places, report_on }

test "a second shot doesn't pass for a page's first" with scenarios {
  names = tiffs("p1_shot1 p2_shot1 p3_shot2 p4_shot1 p5_shot1")
  stdout = """
    5 files: 5 in 1 run, 0 unplaced. 0 gaps found.

    Doubtful:
      page 3: only what may be a rescan or an insert, p3_shot2.tif

    Pages lost from the end of a run leave no gap, and nor does a whole lost run.
    Check in the book what comes after:
      p5_shot1.tif (page 5)

    Runs:
      pages 1 to 5 in 5 files, from p1_shot1.tif to p5_shot1.tif

    """
  expect_output(names, stdout, exit_code: 1)
}

test "a last page with only take2 is doubtful, but v2 may be a longer volume" with scenarios {
  names = tiffs(
    "a_p1_take1 a_p1_take2 a_p2_take1 a_p2_take2 a_p3_take1 a_p3_take2 a_p4_take2 b_p1_v1 "
      + "b_p1_v2 b_p2_v1 b_p2_v2 b_p3_v1 b_p3_v2 b_p4_v2"
  )
  stdout = """
    14 files: 14 in 4 runs, 0 unplaced. 0 gaps found.

    Doubtful:
      page 4: only what may be a rescan or an insert, a_p4_take2.tif

    Pages lost from the end of a run leave no gap, and nor does a whole lost run.
    Check in the book what comes after:
      a_p3_take1.tif (page 3)
      a_p4_take2.tif (page 4)
      b_p3_v1.tif (page 3)
      b_p4_v2.tif (page 4)

    Runs:
      pages 1 to 3 in 3 files, from a_p1_take1.tif to a_p3_take1.tif
      pages 1 to 4 in 4 files, from a_p1_take2.tif to a_p4_take2.tif
      pages 1 to 3 in 3 files, from b_p1_v1.tif to b_p3_v1.tif
      pages 1 to 4 in 4 files, from b_p1_v2.tif to b_p4_v2.tif

    """
  expect_output(names, stdout, exit_code: 1)
}

test "a third take of one page doesn't hide a lost leaf" with scenarios {
  names = ["003_take3.tif"] + (pages(1, 5) + pages(8, 12)).flat_map(
    page => pages(1, 2).map(shot => "{page.zero_pad(3)}_take{shot}.tif")
  )
  stdout = """
    21 files: 21 in 2 runs, 0 unplaced. 2 gaps found.

    Missing:
      pages 6 to 7, between 005_take1.tif and 008_take1.tif
      pages 6 to 7, between 005_take2.tif and 008_take2.tif

    Pages lost from the end of a run leave no gap, and nor does a whole lost run.
    Check in the book what comes after:
      012_take1.tif (page 12)
      012_take2.tif (page 12)

    Runs:
      pages 1 to 12 in 11 files, from 001_take1.tif to 012_take1.tif
      pages 1 to 12 in 10 files, from 001_take2.tif to 012_take2.tif

    Scanned more than once, and counted once:
      page 3: 003_take1.tif, 003_take3.tif

    """
  expect_output(names, stdout, exit_code: 1)
}

// How many further takes each page has. The list repeats for as long as it's needed.
type Retakes = List<Few> where 1 <= it.size <= 8

test "however many takes its pages have, a book is read as it is with a label" (
  start: Start,
  retakes: Retakes,
  are_lost: EarlyLosses,
) {
  (word, tail) = each(("_take", ""), ("_v", ""), ("-Take_", ""), ("_version", "_600dpi"))
  expect_read_as_if_labeled(kept(start, start + 19, are_lost).flat_map(page => {
    pages(1, 1 + retakes[page % retakes.size]).map(shot => "bk_PG{page}{word}{shot}{tail}")
  }))
}

test "later takes don't stand in for the last page's first" {
  names = pages(1, 9).flat_map(page => pages(1, 3).map(shot => "{page}_take{shot}"))
  expect places("{names.join(" ")} 10_take2")
    == ["page 10: only what may be a rescan or an insert, 10_take2"]
}

test "second takes of most pages make no gap in a volume that starts late" {
  names = pages(301, 340).map(page => "{page}_take1")
    + pages(301, 340).filter(page => page % 3 > 0).map(page => "{page}_take2")
  expect report_on(names.join(" ")).missing == []
}

test "shots may still be the pages, after a counter or in many rolls" {
  word = each("shot", "take")
  expect report_on("1_X1 2_X2 3_X2 4_X4 5_X5 6_X6".replace("X", word)).missing
    == ["page 3, between 2_{word}2 and 4_{word}4"]
  rolls = pages(1, 20).flat_map(roll => pages(1, 2 + roll % 3).map(shot => "{roll}_shot{shot}"))
  expect report_on(rolls.join(" ")).is_clean()
}

test "a name with an added word or a later take isn't an original, even in a short run" {
  expect places("fm_i fm_ii_again p1 p2")
    == ["page ii: only what may be a rescan or an insert, fm_ii_again"]
  expect places("p1 p2b p3b p4")
    == ["pages 2 to 3: only what may be a rescan or an insert, p2b to p3b"]
  expect places("1_v1 2_v1 3_v2 4_v1") == ["page 3: only what may be a rescan or an insert, 3_v2"]
}

test "a volume or a date at the end of a name isn't a take" {
  expect places("p1_vol1 p2_vol1 p3_vol1 p4_vol2").is_empty()
  expect places("p1_2027-3-1 p2_2027-3-1 p3_2027-3-1 p4_2027-3-2").is_empty()
}
