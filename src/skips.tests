// Skips in a number that keeps step with the page, or that names a section.
import server/scenarios
import ./batches { Few, Several, pages, tiffs }
import ./main { expect_output }
import ./report { places }
import ./wording { gap_between, skip_between }

test "a skip beside an unbroken counter is doubtful" with scenarios {
  names = tiffs("text_01_0001 text_02_0002 text_03_0003 text_06_0004 text_07_0005")
  stdout = """
    5 files: 5 in 1 run, 0 unplaced. 0 gaps found.

    Doubtful:
      pages may be missing between text_03_0003.tif and text_06_0004.tif, where another number skips

    Pages lost from the end of a run leave no gap, and nor does a whole lost run.
    Check in the book what comes after:
      text_07_0005.tif (page 5)

    Runs:
      pages 1 to 5 in 5 files, from text_01_0001.tif to text_07_0005.tif

    """
  expect_output(names, stdout, exit_code: 1)
}

test "a counter's value that a rescan took isn't skipped" with scenarios {
  names = tiffs("01_1 02_2 03_2_redo 04_3 05_4 06_5")
  stdout = """
    6 files: 6 in 1 run, 0 unplaced. 0 gaps found.

    Pages lost from the end of a run leave no gap, and nor does a whole lost run.
    Check in the book what comes after:
      06_5.tif (page 5)

    Runs:
      pages 1 to 5 in 6 files, from 01_1.tif to 06_5.tif

    Scanned more than once, and counted once:
      page 2: 02_2.tif, 03_2_redo.tif

    """
  expect_output(names, stdout, exit_code: 0)
}

test "a camera's counter may skip" with scenarios {
  names = tiffs("img4311_1 img4312_2 img4313_3 img4315_4 img4316_5")
  stdout = """
    5 files: 5 in 1 run, 0 unplaced. 0 gaps found.

    Pages lost from the end of a run leave no gap, and nor does a whole lost run.
    Check in the book what comes after:
      img4316_5.tif (page 5)

    Runs:
      pages 1 to 5 in 5 files, from img4311_1.tif to img4316_5.tif

    """
  expect_output(names, stdout, exit_code: 0)
}

// How many pages or sections were lost, and how many pages were then kept.
type Stretches = List<(Few, Several)> where it.size <= 6

// By NOTES.md, most steps have to be of one page, so each stretch keeps one more.
test "each loss beside a counter is told once, whichever number is read as the page" (
  is_counter_first: Bool,
  were_lost_pages_shot: Bool,
  stretches: Stretches,
) {
  var names = List<Text>(), expected = List<Text>(), last = 0
  opening: Stretches = [(0, 2)]
  for (lost_count, kept_count) in opening + stretches {
    for page in pages(last + lost_count + 1, last + lost_count + kept_count + 1) {
      shot = (if were_lost_pages_shot { page } else { names.size + 1 }).zero_pad(4)
      name = if is_counter_first { "text_{shot}_{page}" } else { "text_{page}_{shot}" }
      if page > last + 1 {
        before = names[names.size - 1]
        is_sure = is_counter_first or were_lost_pages_shot
        expected.push(
          if is_sure {
            gap_between(last + 1, page - 1, before, name)
          } else {
            skip_between(before, name)
          }
        )
      }

      names.push(name)
      last = page
    }
  }

  expect places(names.join(" ")) == expected
}

test "a number isn't watched beside a label or a Roman page, or if it doesn't keep step" {
  expect places(each("1_p1 2_p2 3_p3 6_p4", "1_i 2_ii 3_iii 6_iv", "1_1 2_2 4_3")).is_empty()
}

test "a watched number may follow the page, and two that skip together get one line" {
  expect places("1r_1 1v_2 2r_3 2v_6") == [skip_between("2r_3", "2v_6")]
  expect places("1_1_1 2_2_2 3_3_3 6_6_4") == [skip_between("3_3_3", "6_6_4")]
}

test "a rescan accounts for only the value that it has" {
  expect places("1_1 2_2 3_2_redo 5_3 6_4") == [skip_between("2_2", "5_3")]
}

test "a skipped chapter is doubtful" with scenarios {
  names = tiffs("ch1_p1 ch1_p2 ch2_p1 ch2_p2 ch4_p1 ch4_p2")
  stdout = """
    6 files: 6 in 3 runs, 0 unplaced. 0 gaps found.

    Doubtful:
      pages may be missing between ch2_p2.tif and ch4_p1.tif, where another number skips

    Pages lost from the end of a run leave no gap, and nor does a whole lost run.
    Check in the book what comes after:
      ch1_p2.tif (page 2)
      ch2_p2.tif (page 2)
      ch4_p2.tif (page 2)

    Runs:
      pages 1 to 2 in 2 files, from ch1_p1.tif to ch1_p2.tif
      pages 1 to 2 in 2 files, from ch2_p1.tif to ch2_p2.tif
      pages 1 to 2 in 2 files, from ch4_p1.tif to ch4_p2.tif

    """
  expect_output(names, stdout, exit_code: 1)
}

// The sections are padded in turn, and may have plates, so the report doesn't list like runs
// together or in order.
test "each lost section is told, between the files on either side" (
  has_plates: Bool,
  sections: Stretches,
) {
  (item, label) = each(("ch", "_p"), ("ms7/Vol-", "/"), ("vol2_letter", "_page"))
  var names = List<Text>(), plates = List<Text>(), expected = List<Text>(), number = 0
  opening: Stretches = [(0, 2), (0, 2)]
  for at, (lost_count, page_count) in opening + sections {
    number += lost_count + 1
    stem = "{item}{number.zero_pad(at % 3 + 1)}"
    if lost_count > 0 {
      expected.push(skip_between(names[names.size - 1], "{stem}{label}1"))
    }

    names.extend(pages(1, page_count).map(page => "{stem}{label}{page}"))
    if has_plates and at == 1 { plates = ["{stem}_plate1", "{stem}_plate2"] }
  }

  expect places((names + plates).join(" ")).sorted() == expected.sorted()
}

test "a run that carries on through chapters is compared by its last" {
  book = "ch1_p1 ch1_p2 ch2_p3 ch2_p4 ch3_p5 ch3_p6 {each("", "ch1_pi ch1_pii")}"
  expect places("{book} ch4_p1 ch4_p2").is_empty()
  expect places("{book} ch5_p1 ch5_p2") == [skip_between("ch3_p6", "ch5_p1")]
}

test "a section's number may follow the page, and its pages may be in other numerals" {
  expect places("p1_vol1 p2_vol1 p1_vol3 p2_vol3") == [skip_between("p2_vol1", "p1_vol3")]
  expect places("ch1_pi ch1_pii ch3_p1 ch3_p2") == [skip_between("ch1_pii", "ch3_p1")]
}

test "a number may skip between runs if no word names it, or if the names differ otherwise" {
  (earlier, later) = each(("0901", "0905"), ("vol1_ch2", "vol2_ch4"), ("ch1", "part3"))
  expect places("{earlier}_p1 {earlier}_p2 {later}_p1 {later}_p2").is_empty()
}
