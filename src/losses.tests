// These tests make up batches whose names are easy to misread, and check that the pages that are
// left without an original are the ones that were really lost. What follows from there is proved.
import ./batches { batch }
import ./runs

// Returns the pages that have no original in the run that has this file, from 1 to its last.
fn lacking(names: [Text], file: Str) -> List<Int> {
  layout = runs.infer(batch(names.join(" ")))
  expect layout.unplaced == []
  run = layout.runs.first_where(each => each.scans.any(scan => scan.file.name == file))
    else panic("the file is one of the names")
  pages(run.unit.position(1, :front), run.last().position)
    .filter(page => not run.scans.any(scan => scan.position == page and not scan.is_rescan))
}

fn pages(first: Int, last: Int) -> List<Int> {
  List.filled_by(max(last - first + 1, 0), at => first + at)
}

// All that tells the names of a batch's first part from those of its second.
type Difference = padding | format | punctuation | folder_padding | trailing_counter

fn Difference.file(self, is_first: Bool, page: Int, shot: Int) -> Text {
  match self {
    :padding => "p{page.zero_pad(if is_first { 3 } else { 1 })}.tif"
    :format => "p{page}.{if is_first { "jpg" } else { "tif" }}"
    :punctuation => "p{if is_first { "-" } else { "_" }}{page}.tif"
    :folder_padding => "{if is_first { "01" } else { "1" }}/p{page}.tif"
    :trailing_counter => "p{page}_{shot.zero_pad(4)}.tif"
  }
}

fn Difference.files(self, first: [Int], second: [Int]) -> List<Text> {
  var names = List<Text>()
  for page in first { names.push(@file(true, page, shot: names.size + 1)) }
  for page in second { names.push(@file(false, page, shot: names.size + 1)) }
  names
}

type Few = Int where 0 <= it <= 3
type Several = Int where 1 <= it <= 12

// By NOTES.md, the two have to share the front's last page, or its last three if the body lost its
// very start. Otherwise the names are just those of one run whose style changes.
test "front matter doesn't stand in for a stretch that the body lost" (
  difference: Difference,
  kept_before: Few,
  lost_count: Several,
  kept_after: Few,
) {
  lost = pages(kept_before + 1, kept_before + lost_count)
  front = pages(1, kept_before + lost_count + kept_after + if kept_before == 0 { 3 } else { 1 })
  names = difference.files(front, pages(1, 40).filter(page => not lost.has(page)))
  expect lacking(names, names[names.size - 1]) == lost
}

test "scattered rescans in another style don't stand in for a lost page" (
  difference: Difference,
  lost: Several,
  repeated: Several,
) {
  rescans = [lost + 2, repeated + 14]
  names = difference.files(pages(1, 30).filter(page => page != lost + 2), rescans)
  expect lacking(names, names[0]) == [lost + 2]
}

test "a change of style loses no page, even with an overlap or with late rescans" (
  difference: Difference,
  extra: Several,
  one: Several,
  other: Several,
) {
  change = 13 + extra
  again: List<Int> = each([], [change], [change - 1, change], [min(one, other), max(one, other)])
  names = difference.files(pages(1, change), again + pages(change + 1, 40))
  expect lacking(names, names[names.size - 1]) == []
}
