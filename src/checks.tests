// Batches that are checked against a description of the book.
import server/scenarios
import ./batches { listed }
import ./main { expect_output }
import ./report { places_in }

test "pages lost from either end are missing, and one that the book lacks isn't" with scenarios {
  book = "\n  p# : 1-10 lacks 6  \n"
  names = listed("p003.tif p004.tif p008.tif p009.tif")
  stdout = """
    4 files: 4 in 1 run, 0 unplaced. 4 gaps found.

    Missing:
      pages 1 to 2, before p003.tif
      page 5, between p004.tif and p008.tif
      page 7, between p004.tif and p008.tif
      page 10, after p009.tif

    Runs:
      pages 3 to 9 in 4 files, from p003.tif to p009.tif, checked against the book

    """
  expect_output(names, stdout, exit_code: 1, book: book)
}

test "a section counts whole leaves where its run does" with scenarios {
  book = "*_f#: 1-4\n"
  names = listed("ms_f02r.tif ms_f02v.tif ms_f03r.tif ms_f03v.tif ms_f04r_rescan.tif")
  stdout = """
    5 files: 5 in 1 run, 0 unplaced. 2 gaps found.

    Missing:
      leaf 1, before ms_f02r.tif
      leaf 4 back, after ms_f04r_rescan.tif

    Doubtful:
      leaf 4 front: only what may be a rescan or an insert, ms_f04r_rescan.tif

    Runs:
      leaf 2 front to leaf 4 front in 5 files, from ms_f02r.tif to ms_f04r_rescan.tif, checked against the book

    """
  expect_output(names, stdout, exit_code: 1, book: book)
}

test "pages that the book doesn't have are doubtful" with scenarios {
  book = "p#: 1-6 lacks 3\n"
  names = listed("p1.tif p2.tif p2_rescan.tif p3.tif p5.tif p8.tif p9.tif")
  stdout = """
    7 files: 7 in 1 run, 0 unplaced. 2 gaps found.

    Missing:
      page 4, between p3.tif and p5.tif
      page 6, between p5.tif and p8.tif

    Doubtful:
      page 3: not in the book, p3.tif
      pages 8 to 9: not in the book, p8.tif to p9.tif

    Runs:
      pages 1 to 9 in 7 files, from p1.tif to p9.tif, checked against the book

    Scanned more than once, and counted once:
      page 2: p2.tif, p2_rescan.tif

    """
  expect_output(names, stdout, exit_code: 1, book: book)
}

test "a whole lost section is noticed" with scenarios {
  book = "ch1_p#: 1-2\nch2_p#: 1\nch3_p#: 1-2\n"
  names = listed("ch1_p1.tif ch1_p2.tif ch3_p1.tif ch3_p2.tif")
  stdout = """
    4 files: 4 in 2 runs, 0 unplaced. 0 gaps found.

    Doubtful:
      pages may be missing between ch1_p2.tif and ch3_p1.tif, where another number skips
      no run fits "ch2_p#: 1"

    Runs:
      pages 1 to 2 in 2 files, from ch1_p1.tif to ch1_p2.tif, checked against the book
      pages 1 to 2 in 2 files, from ch3_p1.tif to ch3_p2.tif, checked against the book

    """
  expect_output(names, stdout, exit_code: 1, book: book)
}

test "a section that fits two runs checks neither" with scenarios {
  book = "ch*_p#: 1-5 lacks 3\n"
  names = listed("ch1_p1.tif ch1_p2.tif ch1_p3.tif ch2_p1.tif ch2_p2.tif ch2_p4.tif ch2_p5.tif")
  stdout = """
    7 files: 7 in 2 runs, 0 unplaced. 1 gap found.

    Missing:
      page 3, between ch2_p2.tif and ch2_p4.tif

    Doubtful:
      can't tell which files belong to "ch*_p#: 1-5 lacks 3"

    Pages lost from the end of a run leave no gap, and nor does a whole lost run.
    Check in the book what comes after:
      ch1_p3.tif (page 3)
      ch2_p5.tif (page 5)

    Runs:
      pages 1 to 3 in 3 files, from ch1_p1.tif to ch1_p3.tif
      pages 1 to 5 in 4 files, from ch2_p1.tif to ch2_p5.tif

    """
  expect_output(names, stdout, exit_code: 1, book: book)
}

test "a whole batch exits with 0, though it has a cover and starts at 301" with scenarios {
  book = "b17_#: i-iii\nb17_p#: 301-308 lacks 303-304, 307\nextra: cover.tif\n"
  names = listed(
    "cover.tif b17_i.tif b17_ii.tif b17_iii.tif b17_p301.tif b17_p302.tif b17_p305.tif "
      + "b17_p306.tif b17_p308.tif"
  )
  stdout = """
    9 files: 8 in 2 runs, 1 unplaced. 0 gaps found.

    Unplaced:
      cover.tif: expected as an extra

    Runs:
      pages i to iii in 3 files, from b17_i.tif to b17_iii.tif, checked against the book
      pages 301 to 308 in 5 files, from b17_p301.tif to b17_p308.tif, checked against the book

    """
  expect_output(names, stdout, exit_code: 0, book: book)
}

test "missing extras and unused sections come last under their headings" with scenarios {
  book = "extra: back.tif\nb17_index#: 1-4\nb17_p#: 1-4\nb17_#: I-III\nextra: cover.tif\n"
  names = listed(
    "cover.tif spine.tif b17_i.tif b17_ii.tif b17_iii.tif b17_p1.tif b17_p2.tif "
      + "b17_p3.tif b17_plate2.tif b17_plate3.tif b17_plate4.tif"
  )
  stdout = """
    11 files: 9 in 3 runs, 2 unplaced. 2 gaps found.

    Missing:
      page 4, after b17_p3.tif
      back.tif, an extra

    Doubtful:
      no section fits the run from b17_plate2.tif to b17_plate4.tif
      page 1 may be missing before b17_plate2.tif
      no run fits "b17_index#: 1-4"

    Unplaced:
      cover.tif: expected as an extra
      spine.tif: it has no page number

    Pages lost from the end of a run leave no gap, and nor does a whole lost run.
    Check in the book what comes after:
      b17_plate4.tif (page 4)

    Runs:
      pages i to iii in 3 files, from b17_i.tif to b17_iii.tif, checked against the book
      pages 1 to 3 in 3 files, from b17_p1.tif to b17_p3.tif, checked against the book
      pages 2 to 4 in 3 files, from b17_plate2.tif to b17_plate4.tif

    """
  expect_output(names, stdout, exit_code: 1, book: book)
}

test "a section only fits a run with its own kind of numerals" {
  expect places_in("b_#: 1-2", "b_i b_ii")
    == ["no section fits the run from b_i to b_ii", `no run fits "b_#: 1-2"`]
}

test "a run that two sections fit is reported as it is without them" {
  expect places_in("ch2_p#: 4-5\nx#: 1\nch1_p#: 2-3", "ch1_p2 ch1_p3 ch2_p4 ch2_p5") == [
    "page 1 may be missing before ch1_p2",
    `can't tell which files belong to "ch2_p#: 4-5"`,
    `no run fits "x#: 1"`,
    `can't tell which files belong to "ch1_p#: 2-3"`,
  ]
  expect places_in("p#: 1-2\np#: 1-2", "p1 p2").size == 2
}

test "a section that shares one of its two runs checks neither" {
  expect places_in("*#: 1-3\na#: 1-3", "a1 a2 b1 b2")
    == [`can't tell which files belong to "*#: 1-3"`, `can't tell which files belong to "a#: 1-3"`]
}

test "a checked run keeps its other doubts, after the new ones" {
  expect places_in("p#: 1-2", "p1 p1 p2 p3_redo") == [
    "page 3: not in the book, p3_redo",
    "page 3: only what may be a rescan or an insert, p3_redo",
    "p1 is listed twice. If that's two sections, give each name its folder",
  ]
  expect places_in("f#: 1-3", "f1r f2r")
    == ["leaf 3, after f2r", "only one side of each leaf is here, from f1r to f2r"]
  expect places_in("*_#: 1-4", "01_1 02_2 03_3 06_4")
    == ["pages may be missing between 03_3 and 06_4, where another number skips"]
}

test "a hole that the book has too gets no doubt about another number" {
  expect places_in("*_#: 1-5 lacks 3", "01_1 02_2 04_4 05_5").is_empty()
}

test "a run that isn't checked may carry on from one that is" {
  expect places_in("front#: 1-2", "front1 front2 body3 body4") == [
    "no section fits the run from body3 to body4",
    "pages 1 to 2 may be missing before body3, unless its numbering carries on from front2",
  ]
}

test "an extra has to be there under its exact name" {
  expect places_in("p#: 1-2\nextra: cover.tif", "p1 p2 Cover.tif cover_redo.tif a/cover.tif") == [
    "cover.tif, an extra",
    "Cover.tif: it has no page number",
    "a/cover.tif: it has no page number",
    "cover_redo.tif: it has no page number",
  ]
}

test "an extra is expected, whatever left it unplaced" {
  expect places_in("p#: 1-2\nextra: map_1890\nextra: notes.txt", "p1 p2 map_1890 notes.txt")
    == ["map_1890: expected as an extra", "notes.txt: expected as an extra"]
}

test "an extra that was read as part of a run is there" {
  expect places_in("p#: 1-3\nextra: p2_plate", "p1 p2 p2_plate p3").is_empty()
}
