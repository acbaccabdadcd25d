// Returns the series and the page number, or why there's none.
fn summary(name: Str) -> Text {
  reading = read(File { rank: 0, name }) catch reason { return reason.name }
  "{reading.series.words.join(" ")}: {reading.number}"
}

test summary {
  "p012.tif"                    => "p: 12"
  "P_0012.JP2"                  => "p: 12"
  "f.12"                        => "f: 12"
  "Vol 2/Página-7.tif"          => "vol # página: 7"
  "p3_99999999999999999999.tif" => "p: 3"
  "vol2/cover.tif"              => "no_number"
  `vol2\cover.tif`              => "no_number"
  "vol2/"                       => "no_number"
  "p012.xml"                    => "not_image"
  "p012.tif.md5"                => "not_image"
  "scans/._p012.tif"            => "not_image"
}

test "any name is read or refused, without a panic" (name: Text) {
  expect not summary(name).is_empty()
}
