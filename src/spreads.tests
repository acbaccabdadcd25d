import server/scenarios
import ./batches { listed, pages }
import ./main { expect_output }
import ./report { places, report_on }

test "a spread is one file, and is listed under both its pages" with scenarios {
  names = listed("p001.tif p002.tif p003.tif p004-005.tif p006.tif")
  stdout = """
    5 files: 5 in 1 run, 0 unplaced. 0 gaps found.

    Pages lost from the end of a run leave no gap, and nor does a whole lost run.
    Check in the book what comes after:
      p006.tif (page 6)

    Runs:
      pages 1 to 6 in 5 files, from p001.tif to p006.tif
        page 1: p001.tif
        page 2: p002.tif
        page 3: p003.tif
        page 4: p004-005.tif
        page 5: p004-005.tif
        page 6: p006.tif

    """
  expect_output(names, stdout, exit_code: 0, args: "--files")
}

test "a rescan of a spread repeats both its pages" with scenarios {
  names = listed("p001.tif p002-003.tif p004-005.tif p004-005_rescan.tif p006-007.tif p008.tif")
  stdout = """
    6 files: 6 in 1 run, 0 unplaced. 0 gaps found.

    Pages lost from the end of a run leave no gap, and nor does a whole lost run.
    Check in the book what comes after:
      p008.tif (page 8)

    Runs:
      pages 1 to 8 in 6 files, from p001.tif to p008.tif

    Scanned more than once, and counted once:
      page 4: p004-005.tif, p004-005_rescan.tif
      page 5: p004-005.tif, p004-005_rescan.tif

    """
  expect_output(names, stdout, exit_code: 0)
}

test "a pattern's # stands for both numbers" with scenarios {
  names = listed("p97-98.tif p99-100.tif p101-102.tif")
  stdout = """
    3 files: 3 in 1 run, 0 unplaced. 1 gap found.

    Missing:
      page 103, after p101-102.tif

    Runs:
      pages 97 to 102 in 3 files, from p97-98.tif to p101-102.tif, checked against the book

    """
  expect_output(names, stdout, exit_code: 1, book: "p#.tif: 97-103\n")
}

test "each page of a spread is checked against the book on its own" with scenarios {
  names = listed("p010-011.tif p012-013.tif p014-015.tif p016-017.tif")
  stdout = """
    4 files: 4 in 1 run, 0 unplaced. 0 gaps found.

    Doubtful:
      page 13: not in the book, p012-013.tif
      pages 16 to 17: not in the book, p016-017.tif

    Runs:
      pages 10 to 17 in 4 files, from p010-011.tif to p016-017.tif, checked against the book

    """
  expect_output(names, stdout, exit_code: 1, book: "p#: 10-15 lacks 13\n")
}

test "other pairs of numbers aren't spreads" with scenarios {
  names = listed("p010.tif p011.tif p012-014.tif p015.tif p016_017.tif p018.tif p019.tif")
  stdout = """
    7 files: 7 in 1 run, 0 unplaced. 2 gaps found.

    Missing:
      pages 13 to 14, between p012-014.tif and p015.tif
      page 17, between p016_017.tif and p018.tif

    Doubtful:
      page 12: only what may be a rescan or an insert, p012-014.tif
      page 16: only what may be a rescan or an insert, p016_017.tif

    Runs:
      pages 10 to 19 in 7 files, from p010.tif to p019.tif, checked against the book

    """
  expect_output(names, stdout, exit_code: 1, book: "p#: 10-19\n")
}

test "a spread may have any padding, or Roman numerals" {
  expect places("p1 {each("p2-3", "p002-3", "p2-003", "P_02-03.jpg")} p4").is_empty()
  expect places("pi pii-iii pIV-V pvi").is_empty()
}

test "only a hyphen may part a spread's numbers, and they have to be of one kind" {
  pair = each("p2--3", "p2-p3", "p2-redo-3", "p2.3", "p2–3", "p2-iii", "p2-1")
  expect report_on("p1 p2 {pair} p4").missing == ["page 3, between p2 and p4"]
}

test "a doubt names a spread once if it's about no other file" {
  doubt = "only what may be a rescan or an insert"
  expect places("p1 p2-3_redo p4") == ["pages 2 to 3: {doubt}, p2-3_redo"]
  expect places("p1 p2 p2-3_redo p4") == ["page 3: {doubt}, p2-3_redo"]
  expect places("p1 p2-3_redo p4_redo p5") == ["pages 2 to 4: {doubt}, p2-3_redo to p4_redo"]
}

test "some spreads may overlap, but one that's listed twice is doubtful" {
  expect report_on("p1-2 p2-3 p3-4").ends == ["p3-4 (page 3)"]
  expect report_on("p1-2 p2-3 p3-4 p5-6 p7 p8-9").repeats
    == ["page 2: p1-2, p2-3", "page 3: p2-3, p3-4"]
  expect places("p1 p2-3 p2-3")
    == ["p2-3 is listed twice. If that's two sections, give each name its folder"]
}

test "a spread that may be a further shot doesn't hide the loss of its second page" {
  doubt = "only what may be a rescan or an insert"
  shot = each("p1-2", "p001-2", "p001-02", "p001-002")
  expect places("p1 {shot} p3") == ["page 2: {doubt}, {shot}"]
  expect places("p1 p2 p2-2 p2-3 p4") == ["page 3: {doubt}, p2-3"]
  expect places(each("p1 p1-2 p2 p3", "p1-2 p3", "p1 p2 p2-3 p4")).is_empty()
}

test "a take or a counter that's one more than its page doesn't make a spread" {
  expect places("p1-1 p1-2 p3-1 p4-1") == ["page 2, between p1-1 and p3-1"]
  expect places("p1-01 p2-02 p2-03 p3-04 p5-05") == ["page 4, between p3-04 and p5-05"]
  expect report_on("p1-01 p2-02 p2-03_redo p3-04").ends == ["p3-04 (page 3)"]
}

test "a few second shots or other pairs don't keep spreads from being read" {
  expect places("p1 p1-2 p2-3 p4 p4-2 p5-6 p5-6-2").is_empty()
  expect report_on("p001-002 p003-005").missing.is_empty()
}

test "names with sides aren't spreads" {
  expect report_on("f1r f1v-2r f2v-3r f3v").missing.has("leaf 2 front, between f1v-2r and f2v-3r")
  expect report_on("f1r f1v f2-3r f2v f3v").missing == ["leaf 3 front, between f2v and f3v"]
  expect report_on("f1-2_r2 f1-2_v2 f3_r2 f3_v2").missing == ["leaf 2, between f1-2_v2 and f3_r2"]
  expect report_on("i-r i-v ii-r ii-v iii-r iii-v iv-r iv-v").ends == ["iv-v (leaf iv back)"]
}

test "a gap between spreads that have no label names them both" with scenarios {
  names = listed("bk_001.tif bk_002-003.tif bk_004-005.tif bk_008-009.tif bk_010-011.tif")
  stdout = """
    5 files: 5 in 1 run, 0 unplaced. 1 gap found.

    Missing:
      pages 6 to 7, between bk_004-005.tif and bk_008-009.tif

    Pages lost from the end of a run leave no gap, and nor does a whole lost run.
    Check in the book what comes after:
      bk_010-011.tif (page 11)

    Runs:
      pages 1 to 11 in 5 files, from bk_001.tif to bk_010-011.tif

    """
  expect_output(names, stdout, exit_code: 1)
}

test "a spread stands for its page in a doubt and at an end" with scenarios {
  names =
    listed("fm_i.tif fm_ii-iii.tif fm_iv-v.tif fm_vii.tif p002-003.tif p004-005.tif p006-007.tif")
  stdout = """
    7 files: 7 in 2 runs, 0 unplaced. 1 gap found.

    Missing:
      page vi, between fm_iv-v.tif and fm_vii.tif

    Doubtful:
      page 1 may be missing before p002-003.tif

    Pages lost from the end of a run leave no gap, and nor does a whole lost run.
    Check in the book what comes after:
      fm_vii.tif (page vii)
      p006-007.tif (page 7)

    Runs:
      pages i to vii in 4 files, from fm_i.tif to fm_vii.tif
      pages 2 to 7 in 3 files, from p002-003.tif to p006-007.tif

    """
  expect_output(names, stdout, exit_code: 1)
}

test "a spread that has no label is found beside other numbers" {
  expect places(
    each(
      "ms7-001 ms7-002-003 ms7-004-005 ms7-006-007 ms7-008 ms7-009-010",
      "1-1 1-2 1-3-4 1-5 2-1 2-2-3 2-4",
      "bk-001-600dpi bk-002-003-600dpi bk-004-005-600dpi bk-006-600dpi",
      "1914-1915_001 1914-1915_002-003 1914-1915_004",
      "01_001 02_002-003 03_004-005 04_006",
      "001_01 002-003_02 004-005_03 006_04",
      "1_01 2-3_02 4_03 1-2_04 3_05",
    )
  ) == []
}

test "a spread has its page where the single pages that are named like it do" {
  days = pages(1, 3).flat_map(day => {
    pages(day * 6 - 5, day * 6 - 2).map(page => "{page}_day{day}")
      + ["{day * 6 - 1}-{day * 6}_day{day}"]
  })

  expect report_on(days.join(" ")).runs == ["pages 1 to 18 in 15 files, from 1_day1 to 17-18_day3"]
}

test "a chapter, a shelfmark or a counter just below the page doesn't make a spread" {
  expect places("1-1 1-2 1-3 2-1 2-3 2-4") == ["page 2, between 2-1 and 2-3"]
  expect places("ms3-1 ms3-2 ms3-4") == ["page 3, between ms3-2 and ms3-4"]
  expect places("ms3_1 ms3_2 ms3-4") == ["page 3, between ms3_2 and ms3-4"]
  expect places("000-1 001-2 003-4") == ["page 3, between 001-2 and 003-4"]
}

test "nor do years, dates or volumes elsewhere in the name" {
  (head, tail) = each(("1914-1915_", ""), ("", "_1914-1915"), ("", "_2027-01-02"), ("vol1-2_", ""))
  expect places("{head}1{tail} {head}2{tail} {head}4{tail}")
    == ["page 3, between {head}2{tail} and {head}4{tail}"]
  expect places("p1 p2 map_1914-1915")
    == ["map_1914-1915: no other file is numbered in step with it"]
}

test "a bare page may start over before a counter that's one ahead of it" {
  expect places(each("1-02 2-03 3-04 1-05 2-06", "a1-02 a2-03 a3-04 b1-05 b2-06")).is_empty()
}

test "a counter that skips between spreads is doubtful, unless that's told as a gap" {
  expect places("1_01-02 2_03-04 3_05-06 6_07-08")
    == ["pages may be missing between 3_05-06 and 6_07-08, where another number skips"]
  expect places("1_01-02 2_03-04 3_05-06 5_09-10") == ["pages 7 to 8, between 3_05-06 and 5_09-10"]
}

test "under a counter, shooting a spread again neither makes nor hides a gap" {
  again = each("p6-7", "p2-3", "p7")
  expect places("s1_p1 s2_p2-3 s3_p4-5 s4_p6-7 s5_{again} s6_p8-9 s7_p12-13")
    == ["pages 10 to 11, between s6_p8-9 and s7_p12-13"]
}

test "a chapter of one spread starts over" {
  expect report_on("ch1_p1-2 ch2_p1-2").ends == ["ch1_p1-2 (page 2)", "ch2_p1-2 (page 2)"]
}

test "spreads may start over within a minute, if they fit exactly" {
  expect places("0901_p1-2 0902_p3-4 0902_p1-2 0903_p3-4 0903_p5").is_empty()
  expect places("0900_p1 0900_p2-3 0901_p4-5 0901_p1-2 0901_p3-4 0902_p5-6 0902_p7-8").is_empty()
  expect places("0901_p1-2 0902_p1 0902_p2-3").is_empty()
}

test "spreads that overlap in just one minute after the page are still spreads" {
  book = "p1_0900 p2-3_0900 p4-5_0901 p1-2_0901 p3-4_0901 p5-6_0902 p7-8_0902 p9-10_0903"
  expect report_on(book).missing == []
}

test "a change of style may overlap by one page of a spread" {
  expect places("p01-02 p03-04 p004 p005 p006 p007 p008").is_empty()
  expect places("p01 p02 p03 p04 p004-005").is_empty()
}

test "one spread in another style isn't a section of its own" {
  expect places("p1 p2 p002-003 p4") == ["page 3: only what may be a rescan or an insert, p002-003"]
}

test "a spread with an odd ending doesn't stand in for an original" {
  odd = each("p4-5_again", "p4-5(2)", "p4-5-2", "p4-5_v2")
  expect places("p1 p2-3 {odd} p6-7")
    == ["pages 4 to 5: only what may be a rescan or an insert, {odd}"]
}

test "a rescan of one page goes to the run that has it in a spread" {
  expect report_on("s1_p1 s2_p2-3 s3_p4-5 s4_p1 s5_p2 s6_p3-4 s7_p5_redo").repeats
    == ["page 5: s3_p4-5, s7_p5_redo"]
}

test "a spread may have a take or a counter after another hyphen" {
  expect places(each("p1-1 p2-3-1 p4-1", "p1-01 p2-3-02 p4-03 p5-04", "1-1 2-3-1 4-1")).is_empty()
}

test "a few spreads in different chapters don't pass for a counter" {
  book = "1_01 1_02 1_03 1_04 1_05-06 2_01 2_02 2_03 2_04-05 2_06-07 2_09"
  expect places(book) == ["page 8, between 2_06-07 and 2_09"]
}

test "rescans don't make a counter after spreads pass for the page" {
  expect places("1-2_01 1-2_02_redo 3-4_03 3-4_04_redo 7-8_05")
    == ["pages 5 to 6, between 3-4_03 and 7-8_05"]
}
