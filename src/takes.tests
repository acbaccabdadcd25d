import server/scenarios
import ./batches { tiffs }
import ./main { expect_output }

test "a second shot doesn't pass for a page's first" with scenarios {
  names = tiffs("p1_shot1 p2_shot1 p3_shot2 p4_shot1 p5_shot1")
  stdout = """
    5 files: 5 in 1 run, 0 unplaced. 0 gaps found.

    Doubtful:
      page 3: only what may be a rescan or an insert, p3_shot2.tif

    Pages lost from the end of a run leave no gap, and nor does a whole lost run.
    Check in the book what comes after:
      p5_shot1.tif (page 5)

    Runs:
      pages 1 to 5 in 5 files, from p1_shot1.tif to p5_shot1.tif

    """
  expect_output(names, stdout, exit_code: 1)
}

test "a last page with only take2 is doubtful, but v2 may be a longer volume" with scenarios {
  names = tiffs(
    "a_p1_take1 a_p1_take2 a_p2_take1 a_p2_take2 a_p3_take1 a_p3_take2 a_p4_take2 b_p1_v1 "
      + "b_p1_v2 b_p2_v1 b_p2_v2 b_p3_v1 b_p3_v2 b_p4_v2"
  )
  stdout = """
    14 files: 14 in 4 runs, 0 unplaced. 0 gaps found.

    Doubtful:
      page 4: only what may be a rescan or an insert, a_p4_take2.tif

    Pages lost from the end of a run leave no gap, and nor does a whole lost run.
    Check in the book what comes after:
      a_p3_take1.tif (page 3)
      a_p4_take2.tif (page 4)
      b_p3_v1.tif (page 3)
      b_p4_v2.tif (page 4)

    Runs:
      pages 1 to 3 in 3 files, from a_p1_take1.tif to a_p3_take1.tif
      pages 1 to 4 in 4 files, from a_p1_take2.tif to a_p4_take2.tif
      pages 1 to 3 in 3 files, from b_p1_v1.tif to b_p3_v1.tif
      pages 1 to 4 in 4 files, from b_p1_v2.tif to b_p4_v2.tif

    """
  expect_output(names, stdout, exit_code: 1)
}
