// Batches of many short items, such as deeds and letters.
import server/scenarios
import ./batches { Copies, EarlyLosses, Few, Several, kept, lacking, pages, tiffs }
import ./main { expect_output }
import ./report { places, report_on }
import ./wording { gaps_among, late_start_before, skip_between }

test "among many deeds of two pages, a late first one and a short one are doubtful" with scenarios {
  names = pages(2, 9)
    .flat_map(deed => pages(1, 2).map(page => "deed{deed}_p{page}.tif"))
    .filter(name => name != "deed5_p2.tif")
  stdout = """
    15 files: 15 in 8 runs, 0 unplaced. 0 gaps found.

    Doubtful:
      pages may be missing before deed2_p1.tif, where another number starts late
      pages may be missing between deed5_p1.tif and deed6_p1.tif, where another number skips

    Pages lost from the end of a run leave no gap, and nor does a whole lost run.
    Check in the book what comes after:
      deed2_p2.tif (page 2)
      deed3_p2.tif (page 2)
      deed4_p2.tif (page 2)
      deed5_p1.tif (page 1)
      deed6_p2.tif (page 2)
      deed7_p2.tif (page 2)
      deed8_p2.tif (page 2)
      deed9_p2.tif (page 2)

    Runs:
      pages 1 to 2 in 2 files, from deed2_p1.tif to deed2_p2.tif
      pages 1 to 2 in 2 files, from deed3_p1.tif to deed3_p2.tif
      pages 1 to 2 in 2 files, from deed4_p1.tif to deed4_p2.tif
      page 1 in 1 file, from deed5_p1.tif to deed5_p1.tif
      pages 1 to 2 in 2 files, from deed6_p1.tif to deed6_p2.tif
      pages 1 to 2 in 2 files, from deed7_p1.tif to deed7_p2.tif
      pages 1 to 2 in 2 files, from deed8_p1.tif to deed8_p2.tif
      pages 1 to 2 in 2 files, from deed9_p1.tif to deed9_p2.tif

    """
  expect_output(names, stdout, exit_code: 1)
}

test "each of many deeds of two pages is a run" with scenarios {
  names = pages(1, 8).flat_map(deed => pages(1, 2).map(page => "deed{deed}_p{page}.tif"))
    + ["deed9_p1.tif", "deed9_p3.tif"]
  stdout = """
    18 files: 18 in 9 runs, 0 unplaced. 1 gap found.

    Missing:
      page 2, between deed9_p1.tif and deed9_p3.tif

    Pages lost from the end of a run leave no gap, and nor does a whole lost run.
    Check in the book what comes after:
      deed1_p2.tif (page 2)
      deed2_p2.tif (page 2)
      deed3_p2.tif (page 2)
      deed4_p2.tif (page 2)
      deed5_p2.tif (page 2)
      deed6_p2.tif (page 2)
      deed7_p2.tif (page 2)
      deed8_p2.tif (page 2)
      deed9_p3.tif (page 3)

    Runs:
      pages 1 to 2 in 2 files, from deed1_p1.tif to deed1_p2.tif
      pages 1 to 2 in 2 files, from deed2_p1.tif to deed2_p2.tif
      pages 1 to 2 in 2 files, from deed3_p1.tif to deed3_p2.tif
      pages 1 to 2 in 2 files, from deed4_p1.tif to deed4_p2.tif
      pages 1 to 2 in 2 files, from deed5_p1.tif to deed5_p2.tif
      pages 1 to 2 in 2 files, from deed6_p1.tif to deed6_p2.tif
      pages 1 to 2 in 2 files, from deed7_p1.tif to deed7_p2.tif
      pages 1 to 2 in 2 files, from deed8_p1.tif to deed8_p2.tif
      pages 1 to 3 in 2 files, from deed9_p1.tif to deed9_p3.tif

    """
  expect_output(names, stdout, exit_code: 1)
}

table Items | word: Str | label: Str {
  deeds     | "deed"    | "_p"
  bare      | ""        | "_page_"
  boxed     | "box3/x-" | "-fol"
}

fn Items.file(self, item: Int, page: Int) -> Text { "{@word}{item}{@label}{page}" }

fn Items.of_two_pages(self, numbers: [Int]) -> List<Text> {
  numbers.flat_map(item => pages(1, 2).map(page => @file(item, page)))
}

test "however many short items there are, each is a run with just its own lost pages" (
  items: Items,
  dozens: Few,
  count: Several,
  lost_count: Few,
) {
  last = dozens * 12 + count + 1
  names =
    items.of_two_pages(pages(1, last - 1)) + [items.file(last, 1), items.file(last, lost_count + 2)]
  expect places(names.join(" ")) == gaps_among([1, lost_count + 2], page => items.file(last, page))
  expect report_on(names.join(" ")).runs.size == last
}

test "each stretch of short items that's lost is doubtful" (items: Items, are_lost: EarlyLosses) {
  scanned = kept(1, 16, are_lost)

  // By NOTES.md, a word has to name the items if one of them is long.
  length = if items == :bare { 2 } else { each(2, 9) }
  names = items.of_two_pages(scanned) + pages(3, length).map(page => items.file(16, page))
  expect places(names.join(" "))
    == pages(1, scanned.size - 1)
      .filter(at => scanned[at] > scanned[at - 1] + 1)
      .map(at => skip_between(items.file(scanned[at - 1], 2), items.file(scanned[at], 1)))
}

test "among many items of two pages, no file is lost before the last without a word" (
  items: Items,
  item: Several,
  is_first_page: Bool,
  copies: Copies?,
) {
  lost = items.file(item, if is_first_page { 1 } else { 2 })
  var names =
    items.of_two_pages(pages(1, 13)).filter(name => name != lost).map(name => "{name}.tif")
  if copies is some(kind) {
    names.extend(items.of_two_pages([item]).map(name => "{name}{kind.ending}"))
  }

  told = places(names.join(" "))
  expect told.size == 1 and told[0].contains(" {items.word}{item}{items.label}")
}

test "many short items may lack their first, or a whole volume of them" {
  expect places(Items.deeds.of_two_pages(pages(3, 12)).join(" ")) == [late_start_before("deed3_p1")]

  deeds = Items.deeds.of_two_pages(pages(1, 9))
  expect places([1, 3].flat_map(volume => deeds.map(name => "vol{volume}/{name}")).join(" "))
    == [skip_between("vol1/deed9_p2", "vol3/deed1_p1")]
}

test "the items are still the pages if most have just one" {
  single = each("_p1", "")
  names = Items.deeds.of_two_pages(pages(7, 10)) + [1, 2, 3, 5, 6].map(deed => "deed{deed}{single}")
  expect report_on(names.join(" ")).missing == ["page 4, between deed3{single} and deed5{single}"]
}

test "each letter of one leaf in its own folder is a run" with scenarios {
  names = [1, 2, 5].flat_map(letter => ["r", "v"].map(side => "letter{letter}/f1{side}.tif"))
    + ["letter3/f1v.tif"]
  stdout = """
    7 files: 7 in 4 runs, 0 unplaced. 0 gaps found.

    Doubtful:
      only one side of each leaf is here, from letter3/f1v.tif to letter3/f1v.tif
      pages may be missing between letter3/f1v.tif and letter5/f1r.tif, where another number skips

    Pages lost from the end of a run leave no gap, and nor does a whole lost run.
    Check in the book what comes after:
      letter1/f1v.tif (leaf 1 back)
      letter2/f1v.tif (leaf 1 back)
      letter3/f1v.tif (leaf 1)
      letter5/f1v.tif (leaf 1 back)

    Runs:
      leaf 1 in 2 files, from letter1/f1r.tif to letter1/f1v.tif
      leaf 1 in 2 files, from letter2/f1r.tif to letter2/f1v.tif
      leaf 1 in 1 file, from letter3/f1v.tif to letter3/f1v.tif
      leaf 1 in 2 files, from letter5/f1r.tif to letter5/f1v.tif

    """
  expect_output(names, stdout, exit_code: 1)
}

// What was scanned of an item of one leaf.
table Leaf | sides: [Str] {
  whole    | ["r", "v"]
  lost     | []
  front    | ["r"]
  back     | ["v"]
}

type Leaves = List<Leaf> where it.size <= 8

test "items of one leaf have the same places to recheck as when one has a second" (drawn: Leaves) {
  word = each("letter", "ms7/Item-", "deed")
  var names = List<Text>()
  for at, leaf in [Leaf.whole] + drawn + [Leaf.whole] {
    names.extend(leaf.sides.map(side => "{word}{at + 1}/f1{side}"))
  }

  last = "{word}{drawn.size + 2}"
  expect places(names.join(" ")) == places("{names.join(" ")} {last}/f2r {last}/f2v")
  expect report_on(names.join(" ")).repeats == []
}

test "one letter's page is never a repeat of another's" (are_lost: EarlyLosses, has_counter: Bool) {
  letters = kept(1, 12, are_lost)
  names = letters.flat_map(letter => {
    files: List<Text> = if has_counter {
      ["s{letter * 2}_f1r", "s{letter * 2 + 1}_f1v"]
    } else {
      ["p1"]
    }

    files.map(file => "letter{letter}/{file}")
  })

  report = report_on(names.join(" "))
  expect report.runs.size == letters.size

  // By README.md, a skipped letter isn't noticed where a counter changes too.
  expect has_counter or report.is_clean() == (letters.size == 12)
}

test "a skip among files that count as one page is doubtful" with scenarios {
  names = tiffs("deed1_p1 deed2_p1 deed3_p1 deed4_p1 deed5_p1 deed6_p1 deed7_p1 deed7_p3")
  stdout = """
    8 files: 8 in 1 run, 0 unplaced. 0 gaps found.

    Doubtful:
      pages may be missing between deed7_p1.tif and deed7_p3.tif, where another number skips

    Pages lost from the end of a run leave no gap, and nor does a whole lost run.
    Check in the book what comes after:
      deed7_p1.tif (page 7)

    Runs:
      pages 1 to 7 in 8 files, from deed1_p1.tif to deed7_p1.tif

    Scanned more than once, and counted once:
      page 7: deed7_p1.tif, deed7_p3.tif

    """
  expect_output(names, stdout, exit_code: 1)
}

// How many pages a deed lost before each that it kept, after its first.
type Losses = List<Few> where it.size <= 4

test "each page lost from inside an item is told, whatever the items are called" (
  long_deed: Several,
  losses: Losses,
) {
  (item, label) = each(("deed", "p"), ("", "page_"), ("box3_x", "fol"))
  var names = pages(1, 16).map(deed => "{item}{deed}_{label}1")
  var expected = List<Text>(), last = 1
  stem = "{item}{long_deed}_{label}"
  for lost_count in losses {
    page = last + lost_count + 1
    names.push("{stem}{page}")
    if lost_count > 0 { expected.push(skip_between("{stem}{last}", "{stem}{page}")) }
    last = page
  }

  expect places(names.join(" ")) == expected
}

test "a rescan neither hides nor makes a skip inside an item" {
  deeds = pages(1, 12).map(deed => "deed{deed}_p1").join(" ")
  (stem, again) = ("deed{each(5, 12)}_p", each("_rescan", "(2)", "_again"))
  expect places("{deeds} {stem}2{again} {stem}3") == [skip_between("{stem}1", "{stem}3")]
  expect places("{deeds} {stem}2{again} {stem}4") == [skip_between("{stem}2{again}", "{stem}4")]
  expect places("{deeds} {stem}1{again} {stem}3 {stem}3{again}")
    == [skip_between("{stem}1", "{stem}3")]
  expect places("{deeds} {stem}2 {stem}2{again} {stem}3").is_empty()
}

// What's left of an item, such as a letter or a short chapter, whose pages are numbered from 1.
table Remnant | kept: [Int] | lost: [Int] {
  single      | [1]         | []
  double      | [1, 2]      | []
  lost_middle | [1, 3]      | [2]
  lost_first  | [2, 3]      | [1]
}

type Remnants = List<Remnant> where it.size <= 24

test "in a volume of short items, each has its own pages" (drawn: Remnants) {
  items = [Remnant.single] + drawn + [Remnant.double]
  var names = List<Text>()
  for at, item in items {
    names.extend(item.kept.map(page => "letter{at + 1}_p{page}.tif"))
  }

  for at, item in items {
    expect lacking(names, "letter{at + 1}_p{item.kept[0]}.tif") == item.lost
  }
}

test "a labeled page number is believed, though the items before it vary far more" {
  letters = List.filled_by(12, at => "letter{at + 1}_p1").join(" ")
  expect places("{letters} letter3_p2 letter7_p3 letter9_p2 letter9_p3")
    == ["page 2, between letter7_p1 and letter7_p3"]
}
