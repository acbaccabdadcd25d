import ./batches { batch }

fn report_on(names: Str) -> Report { Report(runs.infer(batch(names)), false) }

// Returns the places to recheck, apart from the ends.
fn places(names: Str) -> List<Text> {
  report = report_on(names)
  report.missing + report.doubtful + report.unplaced
}

test "each gap names the files on either side" {
  expect places("p1 p3 p4 p10") == ["page 2, between p1 and p3", "pages 5 to 9, between p4 and p10"]
}

test "a section that starts over isn't lost pages, and can't fill another's gap" {
  expect places("fm1 fm2 fm3 p0 p1 p2").is_empty()
  expect places("fm1 fm2 fm3 p1 p3") == ["page 2, between p1 and p3"]
}

test "a run that starts late is doubtful" {
  expect places("p3 p4") == ["pages 1 to 2 may be missing before p3"]
  expect places("front1 front2 body3 body4")
    == ["pages 1 to 2 may be missing before body3, unless its numbering carries on from front2"]
}

test "the end of every run is named" {
  expect report_on("fm1 fm2 p1 p2 p3").ends == ["fm2 (page 2)", "p3 (page 3)"]
}
