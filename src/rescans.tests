// Rescans, with or without a word that marks them.
import server/scenarios
import ./batches { Flags, Several, Width, lacking, pages }
import ./main { expect_output }
import ./report { places, report_on }

test "a padded second shot of page 1 doesn't pass for page 2" with scenarios {
  names = ["p001-002.tif", "p005-002.tif"] + [1, 3, 4, 5, 6].map(page => "p00{page}.tif")
  stdout = """
    7 files: 7 in 1 run, 0 unplaced. 0 gaps found.

    Doubtful:
      page 2: only what may be a rescan or an insert, p001-002.tif

    Pages lost from the end of a run leave no gap, and nor does a whole lost run.
    Check in the book what comes after:
      p006.tif (page 6)

    Runs:
      pages 1 to 6 in 7 files, from p001.tif to p006.tif

    Scanned more than once, and counted once:
      page 1: p001.tif, p001-002.tif
      page 5: p005.tif, p005-002.tif

    """
  expect_output(names, stdout, exit_code: 1)
}

test "however its shots are padded, a page doesn't stand in for the next" (
  widths: (Width, Width),
  page: Several,
  shots: Several,
) {
  stem = "p{page.zero_pad(widths.0)}"
  names =
    pages(1, 40).filter(number => number != page + 1).map(number => "p{number.zero_pad(widths.0)}")
  again = pages(2, shots + 1).map(shot => "{stem}-{shot.zero_pad(widths.1)}")
  told = places((names + again).join(" "))
  expect told.size == 1 and told[0].split_in(ascii_set(",:")).first() == "page {page + 1}"
}

test "a whole book with a reshoots folder has no gap" {
  book = pages(1, 39).map(page => "p{page.zero_pad(3)}.tif").join(" ")
  expect places("{book} reshoots/p006.tif reshoots/p022.tif") == []
}

test "a word that marks a rescan does so in the plural too, wherever it is" {
  word = each("rescan", "redo", "retake", "Reshoot", "dup", "duplicate") + each("", "s")
  (head, tail) = each(("{word}/", ""), ("{word}_", ""), ("", "_{word}"))
  (repeat, lone) = ("{head}p1{tail}", "{head}p4{tail}")
  expect places("p1 p2 p3 p5 p6 {repeat} {lone}")
    == ["page 4: only what may be a rescan or an insert, {lone}"]
}

// How an original's name ends, and how a rescan's does.
table Endings | original: Str | rescan: Str {
  again       | ""            | "_again"
  bis         | ""            | "bis"
  numbered    | ""            | "_new_2"
  after_size  | "_300dpi"     | "_300dpi_fixed"
  version     | "_v1"         | "_v2"
  takes       | "_take1"      | "_take3"
  bare_takes  | "-1"          | "-2"
}

// By NOTES.md, the originals have to be common enough to tell which ending is theirs.
test "a rescan that ends unlike the originals doesn't stand in for one" (
  endings: Endings,
  are_rescans: Flags,
) {
  lost = pages(2, are_rescans.size + 1).filter(page => are_rescans[page - 2])
  original_count = if endings.original.ends_with("1") { lost.size * 2 } else { lost.size / 2 + 1 }
  names = pages(1, max(are_rescans.size + 2, lost.size + original_count)).map(page => {
    "p{page}{if lost.has(page) { endings.rescan } else { endings.original }}.tif"
  })

  expect lacking(names, names[0]) == lost
}

test "a rescan that makes the count come out right doesn't hide the gap" {
  report = report_on("p1 p2 p2_rescan p4")
  expect report.missing == ["page 3, between p2 and p4"]
  expect report.repeats == ["page 2: p2, p2_rescan"]
  expect report_on("p1 p2 p2 p4").missing == ["page 3, between p2 and p4"]
}

test "a rescan that took the next number doesn't hide it either" {
  expect places("p1 p2 p3_rescan p4")
    == ["page 3: only what may be a rescan or an insert, p3_rescan"]
  expect places("p1 p2_redo p3_redo p4 p5_redo") == [
    "pages 2 to 3: only what may be a rescan or an insert, p2_redo to p3_redo",
    "page 5: only what may be a rescan or an insert, p5_redo",
  ]
}

test "an oddly named file doesn't pass for a page's original" {
  odd = each("p3b", "p3-2", "p3(1)", "p3_v2", "p3_blurry", "p3bis")
  expect places("p1 p2 {odd} p4") == ["page 3: only what may be a rescan or an insert, {odd}"]
  expect places("p1 p2 p3 {odd} p5") == ["page 4, between p3 and p5"]
  expect places("f1r f1v f2r f2b f3r f3v")
    == ["leaf 2 back: only what may be a rescan or an insert, f2b"]
}

test "an ending that every name has isn't odd" {
  expect places("p1_300dpi p2_600dpi p3_300dpi").is_empty()
}

test "more rescans don't turn stray ones into a run" {
  expect report_on("p1_redo p3_redo a1 a2 redo/p1 redo/p3").missing.is_empty()
}

test "numbered second shots of most pages aren't a section with gaps of its own" {
  expect places("p1 p2 p3 p4 p1(2) p2(2) p4(2)").is_empty()
}

test "second shots aren't a section of their own in names that end with a date" {
  expect report_on("p1_0104 p2_0104 p1_0104(2) p2_0104(2) p3_0105 p4_0105 p5_0105").ends
    == ["p5_0105 (page 5)"]
}

test "numbered second shots don't pass for originals, even where they outnumber them" {
  doubt = "pages 2 to 3: only what may be a rescan or an insert, p2(2) to p3(2)"
  expect places("p1 p2(2) p3(2) p4") == [doubt]
  expect places("p1 p1(2) p2(2) p3(2) p4 p4(2) p5 p5(2)") == [doubt]
  expect places("1(2) 1v 2 2v 3(2) 3v") == [
    "leaf 1 front: only what may be a rescan or an insert, 1(2)",
    "leaf 3 front: only what may be a rescan or an insert, 3(2)",
  ]
  expect places("p1.tif p2.tif p3.tif p4.tif p1(2).jpg p2(2).jpg p4(2).jpg").is_empty()
}

test "one plain name doesn't make second shots of names that end with a counter" {
  expect places("p1_0011 p2_0012 p2 p3_0013").is_empty()
}
