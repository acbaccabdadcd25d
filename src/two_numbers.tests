// These tests are of names that have two numbers. Each naming has the whole report on a small
// batch, and then made-up books whose places to recheck are compared with what was really lost.
import server/scenarios
import ./batches { Few, Several, pages, tiffs }
import ./main { expect_output }
import ./report { expect_read_as_if_labeled, places, report_on }
import ./roman { Roman }
import ./wording { gap_between, skip_between }

test "a skip beside an unbroken counter is doubtful" with scenarios {
  names = tiffs("text_01_0001 text_02_0002 text_03_0003 text_06_0004 text_07_0005")
  stdout = """
    5 files: 5 in 1 run, 0 unplaced. 0 gaps found.

    Doubtful:
      pages may be missing between text_03_0003.tif and text_06_0004.tif, where another number skips

    Pages lost from the end of a run leave no gap, and nor does a whole lost run.
    Check in the book what comes after:
      text_07_0005.tif (page 5)

    Runs:
      pages 1 to 5 in 5 files, from text_01_0001.tif to text_07_0005.tif

    """
  expect_output(names, stdout, exit_code: 1)
}

test "a counter's value that a rescan took isn't skipped" with scenarios {
  names = tiffs("01_1 02_2 03_2_redo 04_3 05_4 06_5")
  stdout = """
    6 files: 6 in 1 run, 0 unplaced. 0 gaps found.

    Pages lost from the end of a run leave no gap, and nor does a whole lost run.
    Check in the book what comes after:
      06_5.tif (page 5)

    Runs:
      pages 1 to 5 in 6 files, from 01_1.tif to 06_5.tif

    Scanned more than once, and counted once:
      page 2: 02_2.tif, 03_2_redo.tif

    """
  expect_output(names, stdout, exit_code: 0)
}

test "a camera's counter may skip" with scenarios {
  names = tiffs("img4311_1 img4312_2 img4313_3 img4315_4 img4316_5")
  stdout = """
    5 files: 5 in 1 run, 0 unplaced. 0 gaps found.

    Pages lost from the end of a run leave no gap, and nor does a whole lost run.
    Check in the book what comes after:
      img4316_5.tif (page 5)

    Runs:
      pages 1 to 5 in 5 files, from img4311_1.tif to img4316_5.tif

    """
  expect_output(names, stdout, exit_code: 0)
}

// How many pages or sections were lost, and how many pages were then kept.
type Stretches = List<(Few, Several)> where it.size <= 6

// By NOTES.md, most steps have to be of one page, so each stretch keeps one more.
test "each loss beside a counter is told once, whichever number is read as the page" (
  is_counter_first: Bool,
  were_lost_pages_shot: Bool,
  stretches: Stretches,
) {
  var names = List<Text>(), expected = List<Text>(), last = 0
  opening: Stretches = [(0, 2)]
  for (lost_count, kept_count) in opening + stretches {
    for page in pages(last + lost_count + 1, last + lost_count + kept_count + 1) {
      shot = (if were_lost_pages_shot { page } else { names.size + 1 }).zero_pad(4)
      name = if is_counter_first { "text_{shot}_{page}" } else { "text_{page}_{shot}" }
      if page > last + 1 {
        before = names[names.size - 1]
        is_sure = is_counter_first or were_lost_pages_shot
        expected.push(
          if is_sure {
            gap_between(last + 1, page - 1, before, name)
          } else {
            skip_between(before, name)
          }
        )
      }

      names.push(name)
      last = page
    }
  }

  expect places(names.join(" ")) == expected
}

test "a number isn't watched beside a label or a Roman page, or if it doesn't keep step" {
  expect places(each("1_p1 2_p2 3_p3 6_p4", "1_i 2_ii 3_iii 6_iv", "1_1 2_2 4_3")).is_empty()
}

test "a watched number may follow the page, and two that skip together get one line" {
  expect places("1r_1 1v_2 2r_3 2v_6") == [skip_between("2r_3", "2v_6")]
  expect places("1_1_1 2_2_2 3_3_3 6_6_4") == [skip_between("3_3_3", "6_6_4")]
}

test "a rescan accounts for only the value that it has" {
  expect places("1_1 2_2 3_2_redo 5_3 6_4") == [skip_between("2_2", "5_3")]
}

test "a skip among files that count as one page is doubtful" with scenarios {
  names = tiffs("deed1_p1 deed2_p1 deed3_p1 deed4_p1 deed5_p1 deed6_p1 deed7_p1 deed7_p3")
  stdout = """
    8 files: 8 in 1 run, 0 unplaced. 0 gaps found.

    Doubtful:
      pages may be missing between deed7_p1.tif and deed7_p3.tif, where another number skips

    Pages lost from the end of a run leave no gap, and nor does a whole lost run.
    Check in the book what comes after:
      deed7_p1.tif (page 7)

    Runs:
      pages 1 to 7 in 8 files, from deed1_p1.tif to deed7_p1.tif

    Scanned more than once, and counted once:
      page 7: deed7_p1.tif, deed7_p3.tif

    """
  expect_output(names, stdout, exit_code: 1)
}

// How many pages a deed lost before each that it kept, after its first.
type Losses = List<Few> where it.size <= 4

test "each page lost from inside an item is told, whatever the items are called" (
  long_deed: Several,
  losses: Losses,
) {
  (item, label) = each(("deed", "p"), ("", "page_"), ("box3_x", "fol"))
  var names = pages(1, 16).map(deed => "{item}{deed}_{label}1")
  var expected = List<Text>(), last = 1
  stem = "{item}{long_deed}_{label}"
  for lost_count in losses {
    page = last + lost_count + 1
    names.push("{stem}{page}")
    if lost_count > 0 { expected.push(skip_between("{stem}{last}", "{stem}{page}")) }
    last = page
  }

  expect places(names.join(" ")) == expected
}

test "a rescan neither hides nor makes a skip inside an item" {
  deeds = pages(1, 12).map(deed => "deed{deed}_p1").join(" ")
  (stem, again) = ("deed{each(5, 12)}_p", each("_rescan", "(2)", "_again"))
  expect places("{deeds} {stem}2{again} {stem}3") == [skip_between("{stem}1", "{stem}3")]
  expect places("{deeds} {stem}2{again} {stem}4") == [skip_between("{stem}2{again}", "{stem}4")]
  expect places("{deeds} {stem}1{again} {stem}3 {stem}3{again}")
    == [skip_between("{stem}1", "{stem}3")]
  expect places("{deeds} {stem}2 {stem}2{again} {stem}3").is_empty()
}

test "a skipped chapter is doubtful" with scenarios {
  names = tiffs("ch1_p1 ch1_p2 ch2_p1 ch2_p2 ch4_p1 ch4_p2")
  stdout = """
    6 files: 6 in 3 runs, 0 unplaced. 0 gaps found.

    Doubtful:
      pages may be missing between ch2_p2.tif and ch4_p1.tif, where another number skips

    Pages lost from the end of a run leave no gap, and nor does a whole lost run.
    Check in the book what comes after:
      ch1_p2.tif (page 2)
      ch2_p2.tif (page 2)
      ch4_p2.tif (page 2)

    Runs:
      pages 1 to 2 in 2 files, from ch1_p1.tif to ch1_p2.tif
      pages 1 to 2 in 2 files, from ch2_p1.tif to ch2_p2.tif
      pages 1 to 2 in 2 files, from ch4_p1.tif to ch4_p2.tif

    """
  expect_output(names, stdout, exit_code: 1)
}

// The sections are padded in turn, and may have plates, so the report doesn't list like runs
// together or in order.
test "each lost section is told, between the files on either side" (
  has_plates: Bool,
  sections: Stretches,
) {
  (item, label) = each(("ch", "_p"), ("ms7/Vol-", "/"), ("vol2_letter", "_page"))
  var names = List<Text>(), plates = List<Text>(), expected = List<Text>(), number = 0
  opening: Stretches = [(0, 2), (0, 2)]
  for at, (lost_count, page_count) in opening + sections {
    number += lost_count + 1
    stem = "{item}{number.zero_pad(at % 3 + 1)}"
    if lost_count > 0 {
      expected.push(skip_between(names[names.size - 1], "{stem}{label}1"))
    }

    names.extend(pages(1, page_count).map(page => "{stem}{label}{page}"))
    if has_plates and at == 1 { plates = ["{stem}_plate1", "{stem}_plate2"] }
  }

  expect places((names + plates).join(" ")).sorted() == expected.sorted()
}

test "a run that carries on through chapters is compared by its last" {
  book = "ch1_p1 ch1_p2 ch2_p3 ch2_p4 ch3_p5 ch3_p6 {each("", "ch1_pi ch1_pii")}"
  expect places("{book} ch4_p1 ch4_p2").is_empty()
  expect places("{book} ch5_p1 ch5_p2") == [skip_between("ch3_p6", "ch5_p1")]
}

test "a section's number may follow the page, and its pages may be in other numerals" {
  expect places("p1_vol1 p2_vol1 p1_vol3 p2_vol3") == [skip_between("p2_vol1", "p1_vol3")]
  expect places("ch1_pi ch1_pii ch3_p1 ch3_p2") == [skip_between("ch1_pii", "ch3_p1")]
}

test "a number may skip between runs if no word names it, or if the names differ otherwise" {
  (earlier, later) = each(("0901", "0905"), ("vol1_ch2", "vol2_ch4"), ("ch1", "part3"))
  expect places("{earlier}_p1 {earlier}_p2 {later}_p1 {later}_p2").is_empty()
}

test "a bare page that starts over before a counter is whole" with scenarios {
  names = tiffs("1_01 2_02 3_03 1_04 2_05 3_06 4_07")
  stdout = """
    7 files: 7 in 2 runs, 0 unplaced. 0 gaps found.

    Pages lost from the end of a run leave no gap, and nor does a whole lost run.
    Check in the book what comes after:
      3_03.tif (page 3)
      4_07.tif (page 4)

    Runs:
      pages 1 to 3 in 3 files, from 1_01.tif to 3_03.tif
      pages 1 to 4 in 4 files, from 1_04.tif to 4_07.tif

    """
  expect_output(names, stdout, exit_code: 0)
}

test "a bare page that starts over after Roman pages shows its own gap" with scenarios {
  names = tiffs("i_01 ii_02 iii_03 1_04 2_05 3_06 5_07 6_08")
  stdout = """
    8 files: 8 in 2 runs, 0 unplaced. 1 gap found.

    Missing:
      page 4, between 3_06.tif and 5_07.tif

    Pages lost from the end of a run leave no gap, and nor does a whole lost run.
    Check in the book what comes after:
      6_08.tif (page 6)
      iii_03.tif (page iii)

    Runs:
      pages 1 to 6 in 5 files, from 1_04.tif to 6_08.tif
      pages i to iii in 3 files, from i_01.tif to iii_03.tif

    """
  expect_output(names, stdout, exit_code: 1)
}

// What tells a book's sections apart, besides the counter.
type Sections = nothing | roman_front | words | roman_and_words | numbers

fn Sections.stem(self, at: Size, label: Str, page: Int) -> Text {
  is_roman = at == 0 and self is :roman_front | :roman_and_words
  prefix = match self {
    :nothing | :roman_front => ""
    :words | :roman_and_words => "ms7_{"z".repeat(at + 1)}_"
    :numbers => "{at + 1}/"
  }

  "{prefix}{label}{if is_roman { roman.text(Roman(page)) } else { "{page}" }}"
}

type Lengths = List<Several> where 1 <= it.size <= 8

test "a whole book has nothing to recheck, however its sections start over before a counter" (
  sections: Sections,
  first_shot: Several,
  front: Several,
  rest: Lengths,
) {
  var names = List<Text>()
  for at, length in [front + 1] + rest.map(each => Int(each)) {
    for page in pages(1, length) {
      names.push("{sections.stem(at, "", page)}_{(first_shot + names.size).zero_pad(2)}")
    }
  }

  expect places(names.join(" ")) == []
}

// What follows the counter in each shot of a page.
table Fate       | endings: [Str] {
  kept           | [""]
  lost           | []
  shot_twice     | ["", ""]
  rescanned      | ["", "_redo"]
  only_rescanned | ["_redo"]
}

type Fates = List<Fate> where it.size <= 5

// By NOTES.md, the number has to count upward from 1, so each section keeps its first pages.
test "a bare page that starts over before a counter is read as if it had a label" (
  sections: Sections,
  front: Fates,
  body: Fates,
) {
  var names = List<Text>()
  for at, fates in [front, body] {
    for index, fate in List.filled(6, Fate.kept) + fates {
      for ending in fate.endings {
        names.push("{sections.stem(at, "PG", index + 1)}_{(names.size + 1).zero_pad(2)}{ending}")
      }
    }
  }

  expect_read_as_if_labeled(names)
}

test "each volume may have its own counter, and a date may come before it" {
  book = ["1_2027_1", "2_2027_2", "1_2027_3", "2_2027_4", "3_2027_5"]
  folders = each(["a", "b"], ["vol1", "vol2"])
  expect places(folders.flat_map(folder => book.map(name => "{folder}/{name}")).join(" ")) == []
}

test "a few second shots don't make a chapter's pages pass for a counter" {
  book = "1_01 1_02 1_03 1_04 1_05 1_06 2_01 2_03 2_04 2_05 2_06"
  expect places("{book} 2_03(2) 1_04(2) 2_05(2)") == [gap_between(2, 2, "2_01", "2_03")]
  expect places("{book} 2_03(2) 1_04(2) 2_05(2) 2_02_rescan")
    == ["page 2: only what may be a rescan or an insert, 2_02_rescan"]
}

test "the last number stays the page if it's labeled or broken, or follows a chapter's" {
  expect report_on("a1_p1 a2_p2 b1_p3 b2_p4").ends == ["a2_p2 (page 2)", "b2_p4 (page 4)"]
  expect report_on("a1_1 a2_2 b1_4 b2_5").ends == ["a2_2 (page 2)", "b2_5 (page 5)"]
  expect report_on("1_1_1 1_1_2 1_2_3 1_2_4 2_1_5 2_1_6").ends == ["2_1_6 (page 6)"]
}

test "a body may begin in the minute when the front matter ended" with scenarios {
  names = tiffs("0901_p1 0901_p2 0902_p3 0902_p4 0902_p1 0903_p2 0903_p3 0904_p4 0904_p5")
  stdout = """
    9 files: 9 in 2 runs, 0 unplaced. 0 gaps found.

    Pages lost from the end of a run leave no gap, and nor does a whole lost run.
    Check in the book what comes after:
      0902_p4.tif (page 4)
      0904_p5.tif (page 5)

    Runs:
      pages 1 to 4 in 4 files, from 0901_p1.tif to 0902_p4.tif
      pages 1 to 5 in 5 files, from 0902_p1.tif to 0904_p5.tif

    """
  expect_output(names, stdout, exit_code: 0)
}

// How many pages a section has in the minute when it begins, and in the minute when it ends.
type Paces = List<(Few, Few)> where it.size <= 6

// By NOTES.md, the fit has to be exact, so only a page from inside a minute is lost. The first two
// sections always share one, since without that the minutes may be read as chapters.
test "sections that share a minute neither make nor hide a gap" (paces: Paces, has_losses: Bool) {
  var names = List<Text>(), expected = List<Text>()
  sharing: Paces = [(0, 2), (1, 0)]
  for at, (opening, closing) in sharing + paces {
    minutes = pages(901 + at * 2, 903 + at * 2).map(minute => "{minute.zero_pad(4)}_p")
    middle = pages(opening + 1, opening + 6).filter(page => not has_losses or page != opening + 2)
    names.extend(pages(1, opening).map(page => "{minutes[0]}{page}"))
    names.extend(middle.map(page => "{minutes[1]}{page}"))
    names.extend(pages(opening + 7, opening + 6 + closing).map(page => "{minutes[2]}{page}"))
    if has_losses {
      lost = opening + 2
      expected.push(gap_between(lost, lost, "{minutes[1]}{lost - 1}", "{minutes[1]}{lost + 1}"))
    }
  }

  expect places(names.join(" ")) == expected
}

test "one minute after another may each end a run and begin the next" {
  report = report_on("0901_p1 0901_p2 0902_p3 0902_p1 0903_p2 0903_p3 0903_p1 0904_p2")
  expect report.is_clean()
  expect report.ends == ["0902_p3 (page 3)", "0903_p3 (page 3)", "0904_p2 (page 2)"]
}

test "a number isn't shared if it has a label, or if the fit isn't exact" {
  expect places("ch1_p1 ch1_p2 ch2_p3 ch2_p4 ch2_p1 ch3_p2 ch3_p3")
    .has(gap_between(2, 2, "ch2_p1", "ch2_p3"))
  expect places("0901_p1 0901_p2 0902_p4 0902_p1 0903_p2")
    .has(gap_between(2, 3, "0902_p1", "0902_p4"))
  expect places("0901_p1 0901_p2 0902_p3 0902_p1 {each("0903_p3", "")}")
    .has(gap_between(2, 2, "0902_p1", "0902_p3"))
  expect places("0901_p1 0901_p2 0901_p3 0901_p4 0902_p5 0902_p1 0902_p3 0903_p4")
    .has(gap_between(4, 4, "0902_p3", "0902_p5"))
}

test "a minute that begins on the back of a leaf doesn't make a false fit" {
  front = "0901_f1r 0901_f1v"
  expect report_on("{front} 0902_f1r 0902_f1v 0902_f2r 0903_f2v").missing.is_empty()
}

test "a rescan in a shared minute goes to the run that has its page" {
  expect places("0901_p1 0901_p2 0902_p3 0902_p3_redo 0902_p1 0902_p1_redo 0903_p2").is_empty()
}
