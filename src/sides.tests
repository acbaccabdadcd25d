import server/scenarios
import ./batches { tiffs }
import ./main { expect_output }

test "a side that's out of turn is doubtful" with scenarios {
  names = tiffs("1r 2v 3r 4r 5v 6r")
  stdout = """
    6 files: 6 in 1 run, 0 unplaced. 0 gaps found.

    Doubtful:
      page 4: only what may be a rescan or an insert, 4r.tif

    Pages lost from the end of a run leave no gap, and nor does a whole lost run.
    Check in the book what comes after:
      6r.tif (page 6)

    Runs:
      pages 1 to 6 in 6 files, from 1r.tif to 6r.tif

    """
  expect_output(names, stdout, exit_code: 1)
}
