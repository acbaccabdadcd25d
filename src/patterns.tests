import ./batches { batch }
import ./runs

// Whether the pattern matches a file of the one run that these names make.
fn matches_run(text: Str, files: Str) -> Bool {
  pattern = parse(text) else panic("a test's pattern has one #")
  [run] = runs.infer(batch(files)).runs else panic("a test's names make one run")
  run.surroundings.any(name => pattern.matches(name))
}

test matches_run {
  "p#", "p001.tif p002.tif"                    => true
  "p#.tif", "p001.tif p002.tif"                => true
  "p#.tiff", "p001.tif p002.tif"               => false
  "p00#", "p001.tif p002.tif"                  => false
  "P#", "p1 p2"                                => false
  "?#", "p1 p2"                                => false
  "#", "p1 p2"                                 => false
  "p#", "scans/p1 scans/p2"                    => false
  "*/p#", "scans/p1 scans/p2"                  => true
  "*p*#*", "p1 p2"                             => true
  "é*é#", "éé1 éé2"                            => true
  "é*é#", "é1 é2"                              => false
  "ch#", "ch1_p1 ch1_p2"                       => false
  "ch2_p#", "ch1_p1 ch1_p2 ch2_p3"             => true
  "p#_*_vol2", "p1_s7_vol2.tif p2_s8_vol2.tif" => true
  "redo/p#", "p1 p2 redo/p2"                   => true
  "p#", "redo/p2 p1 p2"                        => true
  "f#_x", "f1r f1v f2r f2v f2_x"               => false
  "b_#.tif", "b_I.tif b_II.tif"                => true
  "p#.tif", "pi.tif pii.tif piii.tif"          => true
  "#", "pi.tif pii.tif piii.tif"               => false
  "leaf#r", "leafir leafiv leafiir leafiiv"    => true
  "#v.tif", "ir.tif iv.tif iir.tif"            => true
}

// With so few symbols, pieces often overlap or come more than once.
table Symbol | text: Str {
  a          | "a"
  b          | "b"
  star       | "*"
}

type Symbols = List<Symbol> where it.size <= 5

fn spelled(symbols: Symbols) -> Text { symbols.map(symbol => symbol.text).join("") }

// Tries every length for each star.
fn begins_with(name: Str, pattern: Str) -> Bool {
  if pattern.is_empty() { return true }
  if pattern[0] == '*' and begins_with(name, pattern[1..]) { return true }
  if name.is_empty() { return false }
  if pattern[0] == '*' { return begins_with(name[1..], pattern) }
  name[0] == pattern[0] and begins_with(name[1..], pattern[1..])
}

test "matching agrees with a plain search" (start: Symbols, end: Symbols) {
  text = "{spelled(start)}#{spelled(end)}"
  pattern = parse(text) else panic("it has one #")
  words = ["", "a", "b", "aa", "ab", "ba", "bb", "aab", "aba", "abb", "bab", "abab", "baab"]
  for before in words {
    for after in words {
      expect pattern.matches(Surroundings { before, after })
        == begins_with("{before}#{after}", text)
    }
  }
}
