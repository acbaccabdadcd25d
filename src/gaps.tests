// Makes a run from words such as "4", or "4+" for a rescan.
fn run_of(words: Str) -> List<Scan> {
  words.words().map(word => Scan {
    file: File { rank: 0, name: word },
    position: word.trim_suffix("+").to_int() else panic("a test's word is a number"),
    is_rescan: word.ends_with("+"),
  })
}

fn gaps_in(words: Str) -> Text {
  find(run_of(words)).gaps.map(gap => "{gap.before.file.name}..{gap.after.file.name}").join(" ")
}

test gaps_in {
  ""                     => ""
  "7"                    => ""
  "1 2 3"                => ""
  "1 3 4 9"              => "1..3 4..9"
  "1 2 2+ 4"             => "2..4"
  "0 999999999999999999" => "0..999999999999999999"
}

test "a rescan with no original is singled out" {
  findings = find(run_of("1 1+ 2+ 3"))
  expect findings.gaps.is_empty() and findings.lone_rescans.map(scan => scan.position) == [2]
}
