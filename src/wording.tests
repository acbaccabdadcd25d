// The lines that tests expect. They're worded apart from report.stet, so that one slip can't change
// both.
import ./roman { Roman }

pub fn gap_between(first: Int, last: Int, before: Str, after: Str, is_roman: Bool = false) -> Text {
  ends = [first, last].map(page => if is_roman { roman.text(Roman(page)) } else { "{page}" })
  lost = if first == last { "page {ends[0]}" } else { "pages {ends.join(" to ")}" }
  "{lost}, between {before} and {after}"
}

// Returns the line for each hole in one run's pages.
pub fn gaps_among(scanned: [Int], name: fn(Int) -> Text, is_roman: Bool = false) -> List<Text> {
  var lines = List<Text>()
  for at in 1..scanned.size {
    (before, after) = (scanned[at - 1], scanned[at])
    if after <= before + 1 { continue }
    lines.push(gap_between(before + 1, after - 1, name(before), name(after), is_roman))
  }

  lines
}

pub fn skip_between(before: Str, after: Str) -> Text {
  "pages may be missing between {before} and {after}, where another number skips"
}

pub fn late_start_before(file: Str) -> Text {
  "pages may be missing before {file}, where another number starts late"
}
