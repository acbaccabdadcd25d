// These tests make up batches whose names are easy to misread, and check that the pages that are
// left without an original are the ones that were really lost. What follows from there is proved.
import ./batches { Few, Flags, Several, lacking, pages }
import ./roman { Roman }

// All that tells the names of a batch's first part from those of its second.
type Difference = padding | format | punctuation | folder_padding | trailing_counter

fn Difference.file(self, is_first: Bool, page: Int, shot: Int) -> Text {
  match self {
    :padding => "p{page.zero_pad(if is_first { 3 } else { 1 })}.tif"
    :format => "p{page}.{if is_first { "jpg" } else { "tif" }}"
    :punctuation => "p{if is_first { "-" } else { "_" }}{page}.tif"
    :folder_padding => "{if is_first { "01" } else { "1" }}/p{page}.tif"
    :trailing_counter => "p{page}_{shot.zero_pad(4)}.tif"
  }
}

fn Difference.files(self, first: [Int], second: [Int]) -> List<Text> {
  var names = List<Text>()
  for page in first { names.push(@file(true, page, shot: names.size + 1)) }
  for page in second { names.push(@file(false, page, shot: names.size + 1)) }
  names
}

// By NOTES.md, the two have to share the front's last page, or its last three if the body lost its
// very start. Otherwise the names are just those of one run whose style changes.
test "front matter doesn't stand in for a stretch that the body lost" (
  difference: Difference,
  kept_before: Few,
  lost_count: Several,
  kept_after: Few,
) {
  lost = pages(kept_before + 1, kept_before + lost_count)
  front = pages(1, kept_before + lost_count + kept_after + if kept_before == 0 { 3 } else { 1 })
  names = difference.files(front, pages(1, 40).filter(page => not lost.has(page)))
  expect lacking(names, names[names.size - 1]) == lost
}

test "scattered rescans in another style don't stand in for a lost page" (
  difference: Difference,
  lost: Several,
  repeated: Several,
) {
  rescans = [lost + 2, repeated + 14]
  names = difference.files(pages(1, 30).filter(page => page != lost + 2), rescans)
  expect lacking(names, names[0]) == [lost + 2]
}

test "a change of style loses no page, even with an overlap or with late rescans" (
  difference: Difference,
  extra: Several,
  one: Several,
  other: Several,
) {
  change = 13 + extra
  again: List<Int> = each([], [change], [change - 1, change], [min(one, other), max(one, other)])
  names = difference.files(pages(1, change), again + pages(change + 1, 40))
  expect lacking(names, names[names.size - 1]) == []
}

// How an original's name ends, and how a rescan's does.
table Endings | original: Str | rescan: Str {
  again       | ""            | "_again"
  bis         | ""            | "bis"
  numbered    | ""            | "_new_2"
  after_size  | "_300dpi"     | "_300dpi_fixed"
  version     | "_v1"         | "_v2"
  takes       | "_take1"      | "_take3"
  bare_takes  | "-1"          | "-2"
}

// By NOTES.md, the originals have to be common enough to tell which ending is theirs.
test "a rescan that ends unlike the originals doesn't stand in for one" (
  endings: Endings,
  are_rescans: Flags,
) {
  lost = pages(2, are_rescans.size + 1).filter(page => are_rescans[page - 2])
  original_count = if endings.original.ends_with("1") { lost.size * 2 } else { lost.size / 2 + 1 }
  names = pages(1, max(are_rescans.size + 2, lost.size + original_count)).map(page => {
    "p{page}{if lost.has(page) { endings.rescan } else { endings.original }}.tif"
  })

  expect lacking(names, names[0]) == lost
}

// The numbers come from a counter, so they're unbroken whatever was skipped or shot again.
test "where each side has its own number, any break in their turns is noticed" (are_lost: Flags) {
  var names = List<Text>(), breaks = List<Int>(), previous = ""
  for at, is_lost in [false, false] + are_lost + List.filled(12, false) {
    if is_lost { continue }
    side = if at % 2 == 0 { "r" } else { "v" }
    names.push("{names.size + 1}{side}.tif")
    if side == previous { breaks.push(names.size) }
    previous = side
  }

  expect lacking(names, names[0]) == breaks
}

type Shots = Int where 0 <= it <= 2
type ShotCounts = List<Shots> where it.size <= 10

// By NOTES.md, a counter that follows a bare page number shows itself only if it has more numbers
// than the page has. So the last page is shot twice.
test "a counter on either side of a page number that has no label hides nothing" (
  is_counter_first: Bool,
  has_leaves: Bool,
  first_shot: Several,
  early: ShotCounts,
) {
  lost = pages(2, early.size + 1).filter(page => early[page - 2] == 0)
  counts = [1] + early.map(count => Int(count)) + List.filled(80, 1) + [2]
  var names = List<Text>()
  for at, count in counts {
    page = if has_leaves { "{at / 2 + 1}{["r", "v"][at % 2]}" } else { "{at + 1}" }
    for _ in 0..count {
      shot = (first_shot + names.size).zero_pad(4)
      names.push(if is_counter_first { "{shot}_{page}.tif" } else { "{page}_{shot}.tif" })
    }
  }

  expect lacking(names, names[0]) == lost.map(page => if has_leaves { page + 1 } else { page })
}

// What's left of an item, such as a letter or a short chapter, whose pages are numbered from 1.
table Item    | kept: [Int] | lost: [Int] {
  single      | [1]         | []
  double      | [1, 2]      | []
  lost_middle | [1, 3]      | [2]
  lost_first  | [2, 3]      | [1]
}

type Items = List<Item> where it.size <= 24

test "in a volume of short items, each has its own pages" (drawn: Items) {
  items = [Item.single] + drawn + [Item.double]
  var names = List<Text>()
  for at, item in items {
    names.extend(item.kept.map(page => "letter{at + 1}_p{page}.tif"))
  }

  for at, item in items {
    expect lacking(names, "letter{at + 1}_p{item.kept[0]}.tif") == item.lost
  }
}

// How many pages a chapter kept, and how many it lost from its start.
type Chapters = List<(Several, Few)> where it.size <= 5

// By NOTES.md, the chapters have to show that they carry on, so each volume's second lost nothing.
test "volumes start over while their chapters carry on" (first: Chapters, second: Chapters) {
  var names = List<Text>(), expected = List<(Text, List<Int>)>()
  for volume, drawn in [first, second] {
    var last = 0, lost = List<Int>()
    whole: Chapters = [(2, 0), (2, 0)]
    for chapter, (kept_count, lost_count) in whole + drawn {
      lost.extend(pages(last + 1, last + lost_count))
      kept = pages(last + lost_count + 1, last + lost_count + kept_count)
      names.extend(kept.map(page => "vol{volume}/ch{chapter}_p{page}.tif"))
      last += lost_count + kept_count
    }

    expected.push((names[names.size - 1], lost))
  }

  for (file, lost) in expected { expect lacking(names, file) == lost }
}

// How many pages are shot before the operator goes back, and how far back that is.
type Detours = List<(Several, Several)> where it.size <= 4

test "going back for a page or a leaf under a counter neither makes nor hides a gap" (
  has_leaves: Bool,
  detours: Detours,
) {
  var numbers = pages(1, 3), last = 3
  for (count, distance) in detours {
    numbers.extend(pages(last + 1, last + count))
    last += count
    numbers.push(max(last - distance, 2))
  }

  sides: List<Text> = if has_leaves { ["r", "v"] } else { [""] }
  var names = List<Text>()
  for number in numbers + [last + 1, last + 3] {
    for side in sides { names.push("scan{names.size + 1}_f{number}{side}.tif") }
  }

  lost = last + 2
  expect lacking(names, names[0])
    == if has_leaves { pages(lost * 2, lost * 2 + 1) } else { pages(lost, lost) }
}

table Spelling | front: Str  | back: Str {
  letters      | "r"         | "v"
  words        | "_recto"    | "_verso"
  with_takes   | "_recto1"   | "_verso1"
  with_sizes   | "_r300"     | "_v300"
  plain_words  | "_front300" | "_back300"
}

// The leaves are part 1, and part 2 has pages in the same numerals.
test "however sides are spelled, lost ones are found, and pages aren't taken for them" (
  spelling: Spelling,
  is_roman: Bool,
  are_lost: Flags,
) {
  lost = pages(4, are_lost.size + 3).filter(position => are_lost[position - 4])
  numerals =
    pages(1, 16).map(number => if is_roman { roman.text(Roman(number)) } else { "{number}" })
  leaves = pages(2, 33).filter(position => not lost.has(position)).map(position => {
    "pt1_f_{numerals[position / 2 - 1]}{if position % 2 == 0 { spelling.front } else { spelling.back }}"
  })

  names = leaves + numerals.map(numeral => "pt2_f_{numeral}")
  expect lacking(names, names[0]) == lost
  expect lacking(names, names[names.size - 1]) == []
}

test "however few Roman pages are kept, a counter doesn't pass for them" (are_kept: Flags) {
  lost = pages(2, 13).filter(page => are_kept.get(page - 2) != true)
  front = pages(1, 14).filter(page => not lost.has(page)).map(page => roman.text(Roman(page)))
  var names = List<Text>()
  for numeral in front + pages(1, 20).map(page => "{page}") {
    names.push("{(names.size + 1).zero_pad(4)}_{numeral}.tif")
  }

  expect lacking(names, names[0]) == lost
}
