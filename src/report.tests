import ./batches { batch }
import ./description { described }

pub fn report_on(names: Str) -> Report { Report(runs.infer(batch(names)), false) }

// Returns the places to recheck, apart from the ends.
pub fn places(names: Str) -> List<Text> {
  report = report_on(names)
  report.missing + report.doubtful + report.unplaced
}

// The same, with a description of the book.
pub fn places_in(book: Str, names: Str) -> List<Text> {
  report = Report(runs.infer(batch(names)), false, described(book))
  report.missing + report.doubtful + report.unplaced
}

// The names have PG where a label could go.
pub fn expect_read_as_if_labeled(names: [Text]) {
  labeled = names.join(" ")
  expect report_on(labeled.replace("PG", "")).text() == report_on(labeled).text().replace("PG", "")
}

test "each gap names the files on either side" {
  expect places("p1 p3 p4 p10") == ["page 2, between p1 and p3", "pages 5 to 9, between p4 and p10"]
}

test "a run that starts late is doubtful" {
  expect places("p3 p4") == ["pages 1 to 2 may be missing before p3"]
  expect places("front1 front2 body3 body4")
    == ["pages 1 to 2 may be missing before body3, unless its numbering carries on from front2"]
}

test "the end of every run is named" {
  expect report_on("fm1 fm2 p1 p2 p3").ends == ["fm2 (page 2)", "p3 (page 3)"]
}

test "sections with the very same names can't be told apart, and that's said" {
  expect places("p1 p3 p1 p2 p3")
    == ["p1 is listed twice. If that's two sections, give each name its folder"]
}
