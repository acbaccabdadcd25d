// Books that have a rescan word in their own title.
import server/scenarios
import ./main { expect_output }
import ./report { places, report_on }

test "a title with a rescan word hides no kind of rescan" with scenarios {
  names =
    ["p1", "p2", "p3_redo", "p4", "p5 (2)", "p6", "p7b", "p8"].map(stem => "copy_book/{stem}.tif")
  stdout = """
    8 files: 8 in 1 run, 0 unplaced. 0 gaps found.

    Doubtful:
      page 3: only what may be a rescan or an insert, copy_book/p3_redo.tif
      page 5: only what may be a rescan or an insert, copy_book/p5 (2).tif
      page 7: only what may be a rescan or an insert, copy_book/p7b.tif

    Pages lost from the end of a run leave no gap, and nor does a whole lost run.
    Check in the book what comes after:
      copy_book/p8.tif (page 8)

    Runs:
      pages 1 to 8 in 8 files, from copy_book/p1.tif to copy_book/p8.tif

    """
  expect_output(names, stdout, exit_code: 1)
}

test "a title with a rescan word of its own doesn't disguise the real rescans" {
  rescan = each("copy_book/p3_rescan", "copy_book/p3_copy", "redo/copy_book/p3")
  expect places("copy_book/p1 copy_book/p2 {rescan} copy_book/p4")
    == ["page 3: only what may be a rescan or an insert, {rescan}"]
}

test "a title's rescan word doesn't make a run of stray rescans" {
  expect report_on("copy_book/p1 copy_book/p2 copy_book/p3 redo/x1 redo/x3").missing.is_empty()
}

test "a number after a title's rescan word is a page or a volume, and not an attempt" {
  expect places("ms7_copy_1 ms7_copy_2 ms7_copy_4") == ["page 3, between ms7_copy_2 and ms7_copy_4"]
  expect places("copy1/p1 copy1/p3 copy2/p1 copy2/p2 copy2/p3")
    == ["page 2, between copy1/p1 and copy1/p3"]
}
