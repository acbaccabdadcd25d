import server/scenarios { CommandResult, run_command, write_file }
import ./main { with_tool }
import ./report { places, report_on }

// Runs the real main. The names have spaces between them.
fn expect_output(args: Str, list: Str, expected: CommandResult, book: Str = "") {
  with_tool(() => {
    write_file("book.txt", book)
    expect run_command(args, input: list.replace(" ", "\n")) == expected
  })
}

test "a spread is one file, and is listed under both its pages" with scenarios {
  list = "p001.tif p002.tif p003.tif p004-005.tif p006.tif"
  stdout = """
    5 files: 5 in 1 run, 0 unplaced. 0 gaps found.

    Pages lost from the end of a run leave no gap, and nor does a whole lost run.
    Check in the book what comes after:
      p006.tif (page 6)

    Runs:
      pages 1 to 6 in 5 files, from p001.tif to p006.tif
        page 1: p001.tif
        page 2: p002.tif
        page 3: p003.tif
        page 4: p004-005.tif
        page 5: p004-005.tif
        page 6: p006.tif

    """
  expect_output("--files", list, CommandResult { stdout })
}

test "a rescan of a spread repeats both its pages" with scenarios {
  list = "p001.tif p002-003.tif p004-005.tif p004-005_rescan.tif p006-007.tif p008.tif"
  stdout = """
    6 files: 6 in 1 run, 0 unplaced. 0 gaps found.

    Pages lost from the end of a run leave no gap, and nor does a whole lost run.
    Check in the book what comes after:
      p008.tif (page 8)

    Runs:
      pages 1 to 8 in 6 files, from p001.tif to p008.tif

    Scanned more than once, and counted once:
      page 4: p004-005.tif, p004-005_rescan.tif
      page 5: p004-005.tif, p004-005_rescan.tif

    """
  expect_output("", list, CommandResult { stdout })
}

test "a pattern's # stands for both numbers" with scenarios {
  list = "p97-98.tif p99-100.tif p101-102.tif"
  stdout = """
    3 files: 3 in 1 run, 0 unplaced. 1 gap found.

    Missing:
      page 103, after p101-102.tif

    Runs:
      pages 97 to 102 in 3 files, from p97-98.tif to p101-102.tif, checked against the book

    """
  expect_output(
    "--book book.txt",
    list,
    CommandResult { exit_code: 1, stdout },
    book: "p#.tif: 97-103\n",
  )
}

test "each page of a spread is checked against the book on its own" with scenarios {
  list = "p010-011.tif p012-013.tif p014-015.tif p016-017.tif"
  stdout = """
    4 files: 4 in 1 run, 0 unplaced. 0 gaps found.

    Doubtful:
      page 13: not in the book, p012-013.tif
      pages 16 to 17: not in the book, p016-017.tif

    Runs:
      pages 10 to 17 in 4 files, from p010-011.tif to p016-017.tif, checked against the book

    """
  expect_output(
    "--book book.txt",
    list,
    CommandResult { exit_code: 1, stdout },
    book: "p#: 10-15 lacks 13\n",
  )
}

test "other pairs of numbers aren't spreads" with scenarios {
  list = "p010.tif p011.tif p012-014.tif p015.tif p016_017.tif p018.tif p019.tif"
  stdout = """
    7 files: 7 in 1 run, 0 unplaced. 2 gaps found.

    Missing:
      pages 13 to 14, between p012-014.tif and p015.tif
      page 17, between p016_017.tif and p018.tif

    Doubtful:
      page 12: only what may be a rescan or an insert, p012-014.tif
      page 16: only what may be a rescan or an insert, p016_017.tif

    Runs:
      pages 10 to 19 in 7 files, from p010.tif to p019.tif, checked against the book

    """
  expect_output(
    "--book book.txt",
    list,
    CommandResult { exit_code: 1, stdout },
    book: "p#: 10-19\n",
  )
}

test "a spread may have any padding, or Roman numerals" {
  expect places("p1 {each("p2-3", "p002-3", "p2-003", "P_02-03.jpg")} p4").is_empty()
  expect places("pi pii-iii pIV-V pvi").is_empty()
}

test "only a hyphen may part a spread's numbers, and they have to be of one kind" {
  pair = each("p2--3", "p2-p3", "p2-redo-3", "p2.3", "p2–3", "p2-iii", "p2-1")
  expect report_on("p1 p2 {pair} p4").missing == ["page 3, between p2 and p4"]
}

test "a doubt names a spread once if it's about no other file" {
  doubt = "only what may be a rescan or an insert"
  expect places("p1 p2-3_redo p4") == ["pages 2 to 3: {doubt}, p2-3_redo"]
  expect places("p1 p2 p2-3_redo p4") == ["page 3: {doubt}, p2-3_redo"]
  expect places("p1 p2-3_redo p4_redo p5") == ["pages 2 to 4: {doubt}, p2-3_redo to p4_redo"]
}

test "spreads may overlap, but one that's listed twice is doubtful" {
  expect report_on("p1-2 p2-3 p3-4").repeats == ["page 2: p1-2, p2-3", "page 3: p2-3, p3-4"]
  expect places("p1 p2-3 p2-3")
    == ["p2-3 is listed twice. If that's two sections, give each name its folder"]
}
