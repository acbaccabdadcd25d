import server/scenarios
import ./main { expect_output }

test "a title with a rescan word hides no kind of rescan" with scenarios {
  names =
    ["p1", "p2", "p3_redo", "p4", "p5 (2)", "p6", "p7b", "p8"].map(stem => "copy_book/{stem}.tif")
  stdout = """
    8 files: 8 in 1 run, 0 unplaced. 0 gaps found.

    Doubtful:
      page 3: only what may be a rescan or an insert, copy_book/p3_redo.tif
      page 5: only what may be a rescan or an insert, copy_book/p5 (2).tif
      page 7: only what may be a rescan or an insert, copy_book/p7b.tif

    Pages lost from the end of a run leave no gap, and nor does a whole lost run.
    Check in the book what comes after:
      copy_book/p8.tif (page 8)

    Runs:
      pages 1 to 8 in 8 files, from copy_book/p1.tif to copy_book/p8.tif

    """
  expect_output(names, stdout, exit_code: 1)
}
