// Numbering that starts over or carries on, as a chapter or a minute changes.
import server/scenarios
import ./batches { Few, Several, lacking, pages, tiffs }
import ./main { expect_output }
import ./report { places, report_on }
import ./wording { gap_between }

test "a body may begin in the minute when the front matter ended" with scenarios {
  names = tiffs("0901_p1 0901_p2 0902_p3 0902_p4 0902_p1 0903_p2 0903_p3 0904_p4 0904_p5")
  stdout = """
    9 files: 9 in 2 runs, 0 unplaced. 0 gaps found.

    Pages lost from the end of a run leave no gap, and nor does a whole lost run.
    Check in the book what comes after:
      0902_p4.tif (page 4)
      0904_p5.tif (page 5)

    Runs:
      pages 1 to 4 in 4 files, from 0901_p1.tif to 0902_p4.tif
      pages 1 to 5 in 5 files, from 0902_p1.tif to 0904_p5.tif

    """
  expect_output(names, stdout, exit_code: 0)
}

// How many pages a section has in the minute when it begins, and in the minute when it ends.
type Paces = List<(Few, Few)> where it.size <= 6

// By NOTES.md, the fit has to be exact, so only a page from inside a minute is lost. The first two
// sections always share one, since without that the minutes may be read as chapters.
test "sections that share a minute neither make nor hide a gap" (paces: Paces, has_losses: Bool) {
  var names = List<Text>(), expected = List<Text>()
  sharing: Paces = [(0, 2), (1, 0)]
  for at, (opening, closing) in sharing + paces {
    minutes = pages(901 + at * 2, 903 + at * 2).map(minute => "{minute.zero_pad(4)}_p")
    middle = pages(opening + 1, opening + 6).filter(page => not has_losses or page != opening + 2)
    names.extend(pages(1, opening).map(page => "{minutes[0]}{page}"))
    names.extend(middle.map(page => "{minutes[1]}{page}"))
    names.extend(pages(opening + 7, opening + 6 + closing).map(page => "{minutes[2]}{page}"))
    if has_losses {
      lost = opening + 2
      expected.push(gap_between(lost, lost, "{minutes[1]}{lost - 1}", "{minutes[1]}{lost + 1}"))
    }
  }

  expect places(names.join(" ")) == expected
}

test "one minute after another may each end a run and begin the next" {
  report = report_on("0901_p1 0901_p2 0902_p3 0902_p1 0903_p2 0903_p3 0903_p1 0904_p2")
  expect report.is_clean()
  expect report.ends == ["0902_p3 (page 3)", "0903_p3 (page 3)", "0904_p2 (page 2)"]
}

test "a number isn't shared if it has a label, or if the fit isn't exact" {
  expect places("ch1_p1 ch1_p2 ch2_p3 ch2_p4 ch2_p1 ch3_p2 ch3_p3")
    .has(gap_between(2, 2, "ch2_p1", "ch2_p3"))
  expect places("0901_p1 0901_p2 0902_p4 0902_p1 0903_p2")
    .has(gap_between(2, 3, "0902_p1", "0902_p4"))
  expect places("0901_p1 0901_p2 0902_p3 0902_p1 {each("0903_p3", "")}")
    .has(gap_between(2, 2, "0902_p1", "0902_p3"))
  expect places("0901_p1 0901_p2 0901_p3 0901_p4 0902_p5 0902_p1 0902_p3 0903_p4")
    .has(gap_between(4, 4, "0902_p3", "0902_p5"))
}

test "a minute that begins on the back of a leaf doesn't make a false fit" {
  front = "0901_f1r 0901_f1v"
  expect report_on("{front} 0902_f1r 0902_f1v 0902_f2r 0903_f2v").missing.is_empty()
}

test "a rescan in a shared minute goes to the run that has its page" {
  expect places("0901_p1 0901_p2 0902_p3 0902_p3_redo 0902_p1 0902_p1_redo 0903_p2").is_empty()
}

// How many pages a chapter kept, and how many it lost from its start.
type Chapters = List<(Several, Few)> where it.size <= 5

// By NOTES.md, the chapters have to show that they carry on, so each volume's second lost nothing.
test "volumes start over while their chapters carry on" (first: Chapters, second: Chapters) {
  var names = List<Text>(), expected = List<(Text, List<Int>)>()
  for volume, drawn in [first, second] {
    var last = 0, lost = List<Int>()
    whole: Chapters = [(2, 0), (2, 0)]
    for chapter, (kept_count, lost_count) in whole + drawn {
      lost.extend(pages(last + 1, last + lost_count))
      kept = pages(last + lost_count + 1, last + lost_count + kept_count)
      names.extend(kept.map(page => "vol{volume}/ch{chapter}_p{page}.tif"))
      last += lost_count + kept_count
    }

    expected.push((names[names.size - 1], lost))
  }

  for (file, lost) in expected { expect lacking(names, file) == lost }
}

// How many pages are shot before the operator goes back, and how far back that is.
type Detours = List<(Several, Several)> where it.size <= 4

test "going back for a page or a leaf under a counter neither makes nor hides a gap" (
  has_leaves: Bool,
  detours: Detours,
) {
  var numbers = pages(1, 3), last = 3
  for (count, distance) in detours {
    numbers.extend(pages(last + 1, last + count))
    last += count
    numbers.push(max(last - distance, 2))
  }

  sides: List<Text> = if has_leaves { ["r", "v"] } else { [""] }
  var names = List<Text>()
  for number in numbers + [last + 1, last + 3] {
    for side in sides { names.push("scan{names.size + 1}_f{number}{side}.tif") }
  }

  lost = last + 2
  expect lacking(names, names[0])
    == if has_leaves { pages(lost * 2, lost * 2 + 1) } else { pages(lost, lost) }
}

test "a section that starts over isn't lost pages, and can't fill another's gap" {
  expect places("fm1 fm2 fm3 p0 p1 p2").is_empty()
  expect places("fm1 fm2 fm3 p1 p3") == ["page 2, between p1 and p3"]
}

test "numbering can carry on from one chapter to the next, with a gap between them" {
  expect places("c9_p1 c9_p2 c10_p3 c10_p4 c11_p7 c11_p8")
    == ["pages 5 to 6, between c10_p4 and c11_p7"]
}

test "where chapters start over, one that lost its first pages doesn't carry on" {
  expect places("c1_p1 c1_p2 c2_p1 c2_p2 c3_p4 c3_p5")
    == ["pages 1 to 3 may be missing before c3_p4"]
}

test "a section of one page shows that sections start over" {
  expect places("c1_p1 c2_p2 c2_p3 c3_p1 c3_p2")
    == ["page 1 may be missing before c2_p2, unless its numbering carries on from c1_p1"]
  expect report_on("c1_p1 c2_p1 c3_p1 c3_p2").repeats.is_empty()
}

test "front matter that starts over doesn't stop the chapters from carrying on" {
  book = "c0_p1 c0_p2 c1_p1 c1_p2 c2_p3 c2_p4 c3_p5 c3_p6"
  expect places(book).is_empty()
  expect places("{book} c4_p8 c4_p9") == ["page 7, between c3_p6 and c4_p8"]
}

test "going back for one page under a counter doesn't make a gap" {
  expect places("s1_p1 s2_p2 s3_p3 s4_p4 s5_p2 s6_p5 s7_p6").is_empty()
}
