// These tests give the whole report on small batches whose names have two numbers.
import server/scenarios { CommandResult, run_command }
import ./main { with_tool }

fn expect_output(stems: Str, exit_code: u8, stdout: Str) {
  input = stems.words().map(stem => "{stem}.tif\n").join("")
  with_tool(() => {
    expect run_command("", input: input) == CommandResult { exit_code, stdout }
  })
}

test "a skip beside an unbroken counter is doubtful" with scenarios {
  stdout = """
    5 files: 5 in 1 run, 0 unplaced. 0 gaps found.

    Doubtful:
      pages may be missing between text_03_0003.tif and text_06_0004.tif, where another number skips

    Pages lost from the end of a run leave no gap, and nor does a whole lost run.
    Check in the book what comes after:
      text_07_0005.tif (page 5)

    Runs:
      pages 1 to 5 in 5 files, from text_01_0001.tif to text_07_0005.tif

    """
  expect_output("text_01_0001 text_02_0002 text_03_0003 text_06_0004 text_07_0005", 1, stdout)
}

test "a counter's value that a rescan took isn't skipped" with scenarios {
  stdout = """
    6 files: 6 in 1 run, 0 unplaced. 0 gaps found.

    Pages lost from the end of a run leave no gap, and nor does a whole lost run.
    Check in the book what comes after:
      06_5.tif (page 5)

    Runs:
      pages 1 to 5 in 6 files, from 01_1.tif to 06_5.tif

    Scanned more than once, and counted once:
      page 2: 02_2.tif, 03_2_redo.tif

    """
  expect_output("01_1 02_2 03_2_redo 04_3 05_4 06_5", 0, stdout)
}

test "a camera's counter may skip" with scenarios {
  stdout = """
    5 files: 5 in 1 run, 0 unplaced. 0 gaps found.

    Pages lost from the end of a run leave no gap, and nor does a whole lost run.
    Check in the book what comes after:
      img4316_5.tif (page 5)

    Runs:
      pages 1 to 5 in 5 files, from img4311_1.tif to img4316_5.tif

    """
  expect_output("img4311_1 img4312_2 img4313_3 img4315_4 img4316_5", 0, stdout)
}
