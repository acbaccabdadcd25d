// Returns the series and the page number of each reading, or why there's none.
fn summary(name: Str) -> Text {
  found = readings(File { rank: 0, name }) catch reason { return reason.name }
  found
    .map(reading => {
      mark = if reading.is_marked() { " again" } else { "" }
      "{reading.series.words.join(" ")}: {reading.number}{mark}"
    })
    .join(", ")
}

test summary {
  "p012.tif"                    => "p: 12"
  "P_0012.JP2"                  => "p: 12"
  "f.12"                        => "f: 12"
  "Vol 2/Página-7.tif"          => "vol # página: 7"
  "t2_041_300dpi.tif"           => "t: 2, t #: 41, t # #: 300"
  "book_XIV.tif"                => "book: 14"
  "pxii.tif"                    => "p: 12"
  "p3_99999999999999999999.tif" => "p: 3"
  "p012_rescan.tif"             => "p: 12 again"
  "p012-RETAKE2.tif"            => "p: 12 again"
  "p012 re-scan 2.tif"          => "p: 12 again"
  "Copy of p012.tif"            => "p: 12 again"
  "rescans2/p012.tif"           => "p: 12 again"
  "rescan_5.tif"                => ": 5 again"
  "rescans/1v.tif"              => ": 1 again"
  "vol1/rescans/5.tif"          => "vol #: 5 again"
  "c3_12v.tif"                  => "c: 3, c #: 12"
  "copybook_012.tif"            => "copybook: 12"
  "vol2/cover.tif"              => "no_number"
  `vol2\cover.tif`              => "no_number"
  "vol2/"                       => "no_number"
  "p012.xml"                    => "not_image"
  "p012.tif.md5"                => "not_image"
  "scans/._p012.tif"            => "not_image"
}

test "any name is read or refused, without a panic" (name: Text) {
  expect not summary(name).is_empty()
}

fn side_in(name: Str) -> Side? { readings(File { rank: 0, name })[0].side }

test side_in {
  "f12r.tif"          => :front
  "f12_Verso.tif"     => :back
  "12a.tif"           => :front
  "12_color_back.tif" => :back
  "f12v2.tif"         => :back
  "f12r_v2.tif"       => :front
  "f12_v2.tif"        => none
  "back_12.tif"       => none
}
