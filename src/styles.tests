// Sections, copies and rescans whose names differ only in style.
import server/scenarios
import ./batches { Copies, EarlyLosses, Few, Several, Start, kept, lacking, pages }
import ./main { expect_output }
import ./report { places, report_on }
import ./wording { gaps_among }

test "thumbnails are a run of their own in a volume that starts at 301" with scenarios {
  names = [301, 302, 303, 306, 307, 308].map(page => "p{page}.tif")
    + pages(301, 308).map(page => "p{page}_thumb.jpg")
  stdout = """
    14 files: 14 in 2 runs, 0 unplaced. 1 gap found.

    Missing:
      pages 304 to 305, between p303.tif and p306.tif

    Doubtful:
      no section fits the run from p301_thumb.jpg to p308_thumb.jpg
      pages 1 to 300 may be missing before p301_thumb.jpg

    Pages lost from the end of a run leave no gap, and nor does a whole lost run.
    Check in the book what comes after:
      p308_thumb.jpg (page 308)

    Runs:
      pages 301 to 308 in 6 files, from p301.tif to p308.tif, checked against the book
      pages 301 to 308 in 8 files, from p301_thumb.jpg to p308_thumb.jpg

    """
  expect_output(names, stdout, exit_code: 1, book: "p#.tif: 301-308\n")
}

test "wherever a volume starts, a full set of copies hides none of its lost pages" (
  copies: Copies,
  start: Start,
  are_lost: EarlyLosses,
  is_end_lost: Bool,
) {
  end = start + 59
  masters = kept(start, if is_end_lost { start + 22 } else { end }, are_lost)
  names =
    masters.map(page => "p{page}.tif") + pages(start, end).map(page => "p{page}{copies.ending}")
  report = report_on(names.join(" "))
  expect report.missing == gaps_among(masters, page => "p{page}.tif")
  expect report.runs.size == 2
}

type Repeats = List<Several> where it.size <= 6

test "a few repeats in another style join a volume that starts late" (
  copies: Copies,
  start: Start,
  repeats: Repeats,
) {
  names = pages(start + 21, start + 32).map(page => "p{page}.tif")
    + Set.of(repeats).map(page => "p{start + 20 + page}{copies.ending}")
  report = report_on(names.join(" "))
  expect report.missing == [] and report.runs.size == 1
}

test "repeats of one side of most leaves are still just a few" {
  leaves = pages(301, 307).map(leaf => "f{leaf}r.tif f{leaf}v.tif").join(" ")
  expect report_on("{leaves} f302v.jpg f303r.jpg f305v.jpg f307v.jpg").missing == []
}

test "however many rescans a volume that starts late has, they don't hide its lost last page" (
  start: Start,
  skipped: Several,
) {
  end = start + 60
  names = pages(start + 40, end - 1).map(page => "p{page}")
    + pages(start + 41 + skipped, end).map(page => "p{page}_again")
  expect report_on(names.join(" ")).doubtful
    .has("page {end}: only what may be a rescan or an insert, p{end}_again")
}

// All that tells the names of a batch's first part from those of its second.
type Difference = padding | format | punctuation | folder_padding | trailing_counter

fn Difference.file(self, is_first: Bool, page: Int, shot: Int) -> Text {
  match self {
    :padding => "p{page.zero_pad(if is_first { 3 } else { 1 })}.tif"
    :format => "p{page}.{if is_first { "jpg" } else { "tif" }}"
    :punctuation => "p{if is_first { "-" } else { "_" }}{page}.tif"
    :folder_padding => "{if is_first { "01" } else { "1" }}/p{page}.tif"
    :trailing_counter => "p{page}_{shot.zero_pad(4)}.tif"
  }
}

fn Difference.files(self, first: [Int], second: [Int]) -> List<Text> {
  var names = List<Text>()
  for page in first { names.push(@file(true, page, shot: names.size + 1)) }
  for page in second { names.push(@file(false, page, shot: names.size + 1)) }
  names
}

// By NOTES.md, the two have to share the front's last page, or its last three if the body lost its
// very start. Otherwise the names are just those of one run whose style changes.
test "front matter doesn't stand in for a stretch that the body lost" (
  difference: Difference,
  kept_before: Few,
  lost_count: Several,
  kept_after: Few,
) {
  lost = pages(kept_before + 1, kept_before + lost_count)
  front = pages(1, kept_before + lost_count + kept_after + if kept_before == 0 { 3 } else { 1 })
  names = difference.files(front, pages(1, 40).filter(page => not lost.has(page)))
  expect lacking(names, names[names.size - 1]) == lost
}

test "scattered rescans in another style don't stand in for a lost page" (
  difference: Difference,
  lost: Several,
  repeated: Several,
) {
  rescans = [lost + 2, repeated + 14]
  names = difference.files(pages(1, 30).filter(page => page != lost + 2), rescans)
  expect lacking(names, names[0]) == [lost + 2]
}

test "a change of style loses no page, even with an overlap or with late rescans" (
  difference: Difference,
  extra: Several,
  one: Several,
  other: Several,
) {
  change = 13 + extra
  again: List<Int> = each([], [change], [change - 1, change], [min(one, other), max(one, other)])
  names = difference.files(pages(1, change), again + pages(change + 1, 40))
  expect lacking(names, names[names.size - 1]) == []
}

test "two formats of a long book don't fill each other's gaps, though only one is padded" {
  tiffs = List.filled_by(120, at => "{(at + 1).zero_pad(3)}.tif")
  jpegs = List.filled_by(120, at => "{at + 1}.jpg").filter(name => name != "110.jpg")
  expect places((tiffs + jpegs).join(" ")) == ["page 110, between 109.jpg and 111.jpg"]
}

test "late shots aren't a section of their own where a counter or a time follows the page" {
  expect places("p1_11 p2_12 p3_13 p4_14 p5_15 p6_16 p2_17 p6_18").is_empty()
  expect places("p1_1658 p2_1659 p3_1700 p4_0900 p5_0901").is_empty()
}

test "a section or rescans in another style don't pass for pages that the run lost" {
  expect places("001 002 003 004 005 006 1 6 7 8 9 10 11 12 13")
    == ["pages 2 to 5: only what may be a rescan or an insert, 002 to 005"]
  expect places("p1 p2 p3 p4 p5 p6 p8 p9 p001 p007")
    == ["page 7: only what may be a rescan or an insert, p007"]
  expect places("1/1 1/3 1/4 01/1 01/2 01/3 01/4") == ["page 2, between 1/1 and 1/3"]
}

test "times of day after the pages don't turn one repeat into doubts about other pages" {
  shots = List.filled_by(60, at => "p{at + 1}_{900 + at % 30 * 17}").join(" ")
  expect places("{shots} p3_970 p41_971").is_empty()
  expect places("{shots} p14_1138").is_empty()
}
