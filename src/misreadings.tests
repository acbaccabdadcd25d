// These batches are easy to read in a way that passes a lost page, or that sends the operator to
// the wrong place. Each kind has the whole report on a small batch, and then made-up books.
import server/scenarios { run_command, write_file }
import ./batches { Copies, EarlyLosses, Few, Several, Start, Width, kept, pages }
import ./main { expect_output, with_tool }
import ./report { expect_read_as_if_labeled, places, report_on }
import ./roman { Roman }
import ./wording { gaps_among, late_start_before, skip_between }

test "thumbnails are a run of their own in a volume that starts at 301" with scenarios {
  names = [301, 302, 303, 306, 307, 308].map(page => "p{page}.tif")
    + pages(301, 308).map(page => "p{page}_thumb.jpg")
  stdout = """
    14 files: 14 in 2 runs, 0 unplaced. 1 gap found.

    Missing:
      pages 304 to 305, between p303.tif and p306.tif

    Doubtful:
      no section fits the run from p301_thumb.jpg to p308_thumb.jpg
      pages 1 to 300 may be missing before p301_thumb.jpg

    Pages lost from the end of a run leave no gap, and nor does a whole lost run.
    Check in the book what comes after:
      p308_thumb.jpg (page 308)

    Runs:
      pages 301 to 308 in 6 files, from p301.tif to p308.tif, checked against the book
      pages 301 to 308 in 8 files, from p301_thumb.jpg to p308_thumb.jpg

    """
  expect_output(names, stdout, exit_code: 1, book: "p#.tif: 301-308\n")
}

test "wherever a volume starts, a full set of copies hides none of its lost pages" (
  copies: Copies,
  start: Start,
  are_lost: EarlyLosses,
  is_end_lost: Bool,
) {
  end = start + 59
  masters = kept(start, if is_end_lost { start + 22 } else { end }, are_lost)
  names =
    masters.map(page => "p{page}.tif") + pages(start, end).map(page => "p{page}{copies.ending}")
  report = report_on(names.join(" "))
  expect report.missing == gaps_among(masters, page => "p{page}.tif")
  expect report.runs.size == 2
}

type Repeats = List<Several> where it.size <= 6

test "a few repeats in another style join a volume that starts late" (
  copies: Copies,
  start: Start,
  repeats: Repeats,
) {
  names = pages(start + 21, start + 32).map(page => "p{page}.tif")
    + Set.of(repeats).map(page => "p{start + 20 + page}{copies.ending}")
  report = report_on(names.join(" "))
  expect report.missing == [] and report.runs.size == 1
}

test "repeats of one side of most leaves are still just a few" {
  leaves = pages(301, 307).map(leaf => "f{leaf}r.tif f{leaf}v.tif").join(" ")
  expect report_on("{leaves} f302v.jpg f303r.jpg f305v.jpg f307v.jpg").missing == []
}

test "however many rescans a volume that starts late has, they don't hide its lost last page" (
  start: Start,
  skipped: Several,
) {
  end = start + 60
  names = pages(start + 40, end - 1).map(page => "p{page}")
    + pages(start + 41 + skipped, end).map(page => "p{page}_again")
  expect report_on(names.join(" ")).doubtful
    .has("page {end}: only what may be a rescan or an insert, p{end}_again")
}

test "a third take of one page doesn't hide a lost leaf" with scenarios {
  names = ["003_take3.tif"] + (pages(1, 5) + pages(8, 12)).flat_map(
    page => pages(1, 2).map(shot => "{page.zero_pad(3)}_take{shot}.tif")
  )
  stdout = """
    21 files: 21 in 2 runs, 0 unplaced. 2 gaps found.

    Missing:
      pages 6 to 7, between 005_take1.tif and 008_take1.tif
      pages 6 to 7, between 005_take2.tif and 008_take2.tif

    Pages lost from the end of a run leave no gap, and nor does a whole lost run.
    Check in the book what comes after:
      012_take1.tif (page 12)
      012_take2.tif (page 12)

    Runs:
      pages 1 to 12 in 11 files, from 001_take1.tif to 012_take1.tif
      pages 1 to 12 in 10 files, from 001_take2.tif to 012_take2.tif

    Scanned more than once, and counted once:
      page 3: 003_take1.tif, 003_take3.tif

    """
  expect_output(names, stdout, exit_code: 1)
}

// How many further takes each page has. The list repeats for as long as it's needed.
type Retakes = List<Few> where 1 <= it.size <= 8

test "however many takes its pages have, a book is read as it is with a label" (
  start: Start,
  retakes: Retakes,
  are_lost: EarlyLosses,
) {
  (word, tail) = each(("_take", ""), ("_v", ""), ("-Take_", ""), ("_version", "_600dpi"))
  expect_read_as_if_labeled(kept(start, start + 19, are_lost).flat_map(page => {
    pages(1, 1 + retakes[page % retakes.size]).map(shot => "bk_PG{page}{word}{shot}{tail}")
  }))
}

test "later takes don't stand in for the last page's first" {
  names = pages(1, 9).flat_map(page => pages(1, 3).map(shot => "{page}_take{shot}"))
  expect places("{names.join(" ")} 10_take2")
    == ["page 10: only what may be a rescan or an insert, 10_take2"]
}

test "second takes of most pages make no gap in a volume that starts late" {
  names = pages(301, 340).map(page => "{page}_take1")
    + pages(301, 340).filter(page => page % 3 > 0).map(page => "{page}_take2")
  expect report_on(names.join(" ")).missing == []
}

test "shots may still be the pages, after a counter or in many rolls" {
  word = each("shot", "take")
  expect report_on("1_X1 2_X2 3_X2 4_X4 5_X5 6_X6".replace("X", word)).missing
    == ["page 3, between 2_{word}2 and 4_{word}4"]
  rolls = pages(1, 20).flat_map(roll => pages(1, 2 + roll % 3).map(shot => "{roll}_shot{shot}"))
  expect report_on(rolls.join(" ")).is_clean()
}

test "three volumes that are named after the page are three runs" with scenarios {
  names = pages(1, 3).flat_map(volume => {
    pages(1, 12)
      .filter(page => volume < 3 or page is not 6 | 7)
      .map(page => "{page.zero_pad(3)}_vol{volume}.tif")
  })

  stdout = """
    34 files: 34 in 3 runs, 0 unplaced. 1 gap found.

    Missing:
      pages 6 to 7, between 005_vol3.tif and 008_vol3.tif

    Pages lost from the end of a run leave no gap, and nor does a whole lost run.
    Check in the book what comes after:
      012_vol1.tif (page 12)
      012_vol2.tif (page 12)
      012_vol3.tif (page 12)

    Runs:
      pages 1 to 12 in 12 files, from 001_vol1.tif to 012_vol1.tif
      pages 1 to 12 in 12 files, from 001_vol2.tif to 012_vol2.tif
      pages 1 to 12 in 10 files, from 001_vol3.tif to 012_vol3.tif

    """
  expect_output(names, stdout, exit_code: 1)
}

// What follows the page in each of a volume's names.
type Volumes = numbered | chapters | roman | with_size | with_take

fn Volumes.file(self, volume: Int, page: Int) -> Text {
  "{page.zero_pad(3)}" + match self {
    :numbered => "_vol{volume}"
    :chapters => "-Chapter-{volume.zero_pad(2)}"
    :roman => "_part_{roman.text(Roman(volume)).upper_ascii()}"
    :with_size => "_vol{volume}_600dpi"
    :with_take => "_vol{volume}_take1"
  }
}

type FurtherVolumes = List<(Few, EarlyLosses)> where 2 <= it.size <= 6

test "each volume that's named after the page is a run, with just its own lost pages" (
  naming: Volumes,
  further: FurtherVolumes,
) {
  var names = pages(1, 14).map(page => naming.file(1, page)), expected = List<Text>()
  for at, (extra, are_lost) in further {
    scanned = kept(1, 12 + extra, are_lost)
    names.extend(scanned.map(page => naming.file(at + 2, page)))
    expected.extend(gaps_among(scanned, page => naming.file(at + 2, page)))
  }

  // By README.md, volumes that keep just two files for each page may be read as repeats.
  names.extend(pages(1, 14).map(page => naming.file(further.size + 2, page)))
  expect places(names.join(" ")).sorted() == expected.sorted()
  expect report_on(names.join(" ")).runs.size == further.size + 2
}

test "a whole volume that's lost before the last is doubtful" (naming: Volumes, earlier: Few) {
  names = pages(1, 6)
    .filter(volume => volume != earlier + 1)
    .flat_map(volume => pages(1, 9).map(page => naming.file(volume, page)))
  next = naming.file(earlier + 2, 1)
  expect places(names.join(" ")) == [
    if earlier == 0 {
      late_start_before(next)
    } else {
      skip_between(naming.file(earlier, 9), next)
    },
  ]
}

test "parts may still be the pages, of a few maps or of many volumes" {
  (word, count, size) = each(("map", 3, 9), ("vol", 9, 3))
  names =
    pages(1, count).flat_map(at => pages(1, size + at % 2).map(part => "{word}{at}_part{part}"))
  expect places(names.join(" ")) == []
}

test "a rescan from a lost volume is no repeat of another's page" {
  names = pages(1, 3).flat_map(volume => pages(1, 9).map(page => "{page}_vol{volume}"))
  expect places("{names.join(" ")} 5_vol4_redo")
    == ["5_vol4_redo: it's a rescan that matches no run"]
}

test "volumes may pair their pages differently" {
  names = pages(1, 3).flat_map(volume => {
    single: List<Text> = if volume == 2 { ["1_vol2"] } else { [] }
    single + pages(1, 6).map(at => "{at * 2 - 1 + single.size}-{at * 2 + single.size}_vol{volume}")
  })

  expect places(names.join(" ")) == []
}

test "a spread or an insert stays in its volume" {
  names = pages(1, 3).flat_map(volume => pages(1, 9).map(page => "{page}_vol{volume}"))
  expect places("{names.join(" ")} {each("10-11_vol2", "4bis_vol2 7bis_vol2")}") == []
}

test "each of many deeds of two pages is a run" with scenarios {
  names = pages(1, 8).flat_map(deed => pages(1, 2).map(page => "deed{deed}_p{page}.tif"))
    + ["deed9_p1.tif", "deed9_p3.tif"]
  stdout = """
    18 files: 18 in 9 runs, 0 unplaced. 1 gap found.

    Missing:
      page 2, between deed9_p1.tif and deed9_p3.tif

    Pages lost from the end of a run leave no gap, and nor does a whole lost run.
    Check in the book what comes after:
      deed1_p2.tif (page 2)
      deed2_p2.tif (page 2)
      deed3_p2.tif (page 2)
      deed4_p2.tif (page 2)
      deed5_p2.tif (page 2)
      deed6_p2.tif (page 2)
      deed7_p2.tif (page 2)
      deed8_p2.tif (page 2)
      deed9_p3.tif (page 3)

    Runs:
      pages 1 to 2 in 2 files, from deed1_p1.tif to deed1_p2.tif
      pages 1 to 2 in 2 files, from deed2_p1.tif to deed2_p2.tif
      pages 1 to 2 in 2 files, from deed3_p1.tif to deed3_p2.tif
      pages 1 to 2 in 2 files, from deed4_p1.tif to deed4_p2.tif
      pages 1 to 2 in 2 files, from deed5_p1.tif to deed5_p2.tif
      pages 1 to 2 in 2 files, from deed6_p1.tif to deed6_p2.tif
      pages 1 to 2 in 2 files, from deed7_p1.tif to deed7_p2.tif
      pages 1 to 2 in 2 files, from deed8_p1.tif to deed8_p2.tif
      pages 1 to 3 in 2 files, from deed9_p1.tif to deed9_p3.tif

    """
  expect_output(names, stdout, exit_code: 1)
}

table Items | word: Str | label: Str {
  deeds     | "deed"    | "_p"
  bare      | ""        | "_page_"
  boxed     | "box3/x-" | "-fol"
}

fn Items.file(self, item: Int, page: Int) -> Text { "{@word}{item}{@label}{page}" }

fn Items.of_two_pages(self, numbers: [Int]) -> List<Text> {
  numbers.flat_map(item => pages(1, 2).map(page => @file(item, page)))
}

test "however many short items there are, each is a run with just its own lost pages" (
  items: Items,
  dozens: Few,
  count: Several,
  lost_count: Few,
) {
  last = dozens * 12 + count + 1
  names =
    items.of_two_pages(pages(1, last - 1)) + [items.file(last, 1), items.file(last, lost_count + 2)]
  expect places(names.join(" ")) == gaps_among([1, lost_count + 2], page => items.file(last, page))
  expect report_on(names.join(" ")).runs.size == last
}

test "each stretch of short items that's lost is doubtful" (items: Items, are_lost: EarlyLosses) {
  scanned = kept(1, 16, are_lost)

  // By NOTES.md, a word has to name the items if one of them is long.
  length = if items == :bare { 2 } else { each(2, 9) }
  names = items.of_two_pages(scanned) + pages(3, length).map(page => items.file(16, page))
  expect places(names.join(" "))
    == pages(1, scanned.size - 1)
      .filter(at => scanned[at] > scanned[at - 1] + 1)
      .map(at => skip_between(items.file(scanned[at - 1], 2), items.file(scanned[at], 1)))
}

test "among many items of two pages, no file is lost before the last without a word" (
  items: Items,
  item: Several,
  is_first_page: Bool,
  copies: Copies?,
) {
  lost = items.file(item, if is_first_page { 1 } else { 2 })
  var names =
    items.of_two_pages(pages(1, 13)).filter(name => name != lost).map(name => "{name}.tif")
  if copies is some(kind) {
    names.extend(items.of_two_pages([item]).map(name => "{name}{kind.ending}"))
  }

  told = places(names.join(" "))
  expect told.size == 1 and told[0].contains(" {items.word}{item}{items.label}")
}

test "many short items may lack their first, or a whole volume of them" {
  expect places(Items.deeds.of_two_pages(pages(3, 12)).join(" ")) == [late_start_before("deed3_p1")]

  deeds = Items.deeds.of_two_pages(pages(1, 9))
  expect places([1, 3].flat_map(volume => deeds.map(name => "vol{volume}/{name}")).join(" "))
    == [skip_between("vol1/deed9_p2", "vol3/deed1_p1")]
}

test "the items are still the pages if most have just one" {
  single = each("_p1", "")
  names = Items.deeds.of_two_pages(pages(7, 10)) + [1, 2, 3, 5, 6].map(deed => "deed{deed}{single}")
  expect report_on(names.join(" ")).missing == ["page 4, between deed3{single} and deed5{single}"]
}

test "each letter of one leaf in its own folder is a run" with scenarios {
  names = [1, 2, 5].flat_map(letter => ["r", "v"].map(side => "letter{letter}/f1{side}.tif"))
    + ["letter3/f1v.tif"]
  stdout = """
    7 files: 7 in 4 runs, 0 unplaced. 0 gaps found.

    Doubtful:
      only one side of each leaf is here, from letter3/f1v.tif to letter3/f1v.tif
      pages may be missing between letter3/f1v.tif and letter5/f1r.tif, where another number skips

    Pages lost from the end of a run leave no gap, and nor does a whole lost run.
    Check in the book what comes after:
      letter1/f1v.tif (leaf 1 back)
      letter2/f1v.tif (leaf 1 back)
      letter3/f1v.tif (leaf 1)
      letter5/f1v.tif (leaf 1 back)

    Runs:
      leaf 1 in 2 files, from letter1/f1r.tif to letter1/f1v.tif
      leaf 1 in 2 files, from letter2/f1r.tif to letter2/f1v.tif
      leaf 1 in 1 file, from letter3/f1v.tif to letter3/f1v.tif
      leaf 1 in 2 files, from letter5/f1r.tif to letter5/f1v.tif

    """
  expect_output(names, stdout, exit_code: 1)
}

// What was scanned of an item of one leaf.
table Leaf | sides: [Str] {
  whole    | ["r", "v"]
  lost     | []
  front    | ["r"]
  back     | ["v"]
}

type Leaves = List<Leaf> where it.size <= 8

test "items of one leaf have the same places to recheck as when one has a second" (drawn: Leaves) {
  word = each("letter", "ms7/Item-", "deed")
  var names = List<Text>()
  for at, leaf in [Leaf.whole] + drawn + [Leaf.whole] {
    names.extend(leaf.sides.map(side => "{word}{at + 1}/f1{side}"))
  }

  last = "{word}{drawn.size + 2}"
  expect places(names.join(" ")) == places("{names.join(" ")} {last}/f2r {last}/f2v")
  expect report_on(names.join(" ")).repeats == []
}

test "one letter's page is never a repeat of another's" (are_lost: EarlyLosses, has_counter: Bool) {
  letters = kept(1, 12, are_lost)
  names = letters.flat_map(letter => {
    files: List<Text> = if has_counter {
      ["s{letter * 2}_f1r", "s{letter * 2 + 1}_f1v"]
    } else {
      ["p1"]
    }

    files.map(file => "letter{letter}/{file}")
  })

  report = report_on(names.join(" "))
  expect report.runs.size == letters.size

  // By README.md, a skipped letter isn't noticed where a counter changes too.
  expect has_counter or report.is_clean() == (letters.size == 12)
}

test "a counter that's one ahead of the page doesn't make spreads" with scenarios {
  names = [1, 2, 3, 5, 6, 7, 8].map(page => "p{page.zero_pad(3)}-{(page + 1).zero_pad(4)}.tif")
  stdout = """
    7 files: 7 in 1 run, 0 unplaced. 1 gap found.

    Missing:
      page 4, between p003-0004.tif and p005-0006.tif

    Pages lost from the end of a run leave no gap, and nor does a whole lost run.
    Check in the book what comes after:
      p008-0009.tif (page 8)

    Runs:
      pages 1 to 8 in 7 files, from p001-0002.tif to p008-0009.tif

    """
  expect_output(names, stdout, exit_code: 1)
}

// An underscore never makes a spread. By README.md, most pairs have to overlap, so 30 pages follow
// the losses.
test "a counter at any distance from the page is read the same after a hyphen" (
  lead: Few,
  widths: (Width, Width),
  are_lost: EarlyLosses,
  repeated: Several,
) {
  (head, again) = each(("p", "_rescan"), ("vol2/page_", "_again"))
  names = kept(1, 41, are_lost)
    .map(page => "{head}{page.zero_pad(widths.0)}~{(page + lead).zero_pad(widths.1)}")
  list = "{names.join(" ")} {names[repeated]}{again}"
  expect report_on(list.replace("~", "-")).text().replace("-", "_")
    == report_on(list.replace("~", "_")).text()
}

test "spreads stay spreads beside their repeats, a few overlaps, and names that aren't like them" {
  even = pages(1, 6).map(at => "p{at * 2 - 1}-{at * 2}")
  odd = ["p1"] + pages(1, 6).map(at => "p{at * 2}-{at * 2 + 1}")
  others: List<Text> = each(
    even.map(name => "{name}_again"),
    even.map(name => "{name}(2)"),
    ["p4-5"],
    odd.map(name => "rescans/{name}"),
    odd.map(name => "{name}.jpg"),
    odd.map(name => "{name}_vol2"),
    (even + odd[1..]).map(name => "index_{name}"),
  )
  expect report_on((even + others).join(" ")).missing == []
}

test "a padded second shot of page 1 doesn't pass for page 2" with scenarios {
  names = ["p001-002.tif", "p005-002.tif"] + [1, 3, 4, 5, 6].map(page => "p00{page}.tif")
  stdout = """
    7 files: 7 in 1 run, 0 unplaced. 0 gaps found.

    Doubtful:
      page 2: only what may be a rescan or an insert, p001-002.tif

    Pages lost from the end of a run leave no gap, and nor does a whole lost run.
    Check in the book what comes after:
      p006.tif (page 6)

    Runs:
      pages 1 to 6 in 7 files, from p001.tif to p006.tif

    Scanned more than once, and counted once:
      page 1: p001.tif, p001-002.tif
      page 5: p005.tif, p005-002.tif

    """
  expect_output(names, stdout, exit_code: 1)
}

test "however its shots are padded, a page doesn't stand in for the next" (
  widths: (Width, Width),
  page: Several,
  shots: Several,
) {
  stem = "p{page.zero_pad(widths.0)}"
  names =
    pages(1, 40).filter(number => number != page + 1).map(number => "p{number.zero_pad(widths.0)}")
  again = pages(2, shots + 1).map(shot => "{stem}-{shot.zero_pad(widths.1)}")
  told = places((names + again).join(" "))
  expect told.size == 1 and told[0].split_in(ascii_set(",:")).first() == "page {page + 1}"
}

test "Roman pages may be padded with zeros, and rescans may be in reshoots" with scenarios {
  names = ["000i", "00ii", "0iii", "00iv", "000v", "0vii", "viii"].map(page => "bk_{page}.tif")
    + pages(1, 6).map(page => "bk_000{page}.tif")
    + ["reshoots/bk_0002.tif", "reshoots/bk_0005.tif"]
  stdout = """
    15 files: 15 in 2 runs, 0 unplaced. 1 gap found.

    Missing:
      page vi, between bk_000v.tif and bk_0vii.tif

    Pages lost from the end of a run leave no gap, and nor does a whole lost run.
    Check in the book what comes after:
      bk_0006.tif (page 6)
      bk_viii.tif (page viii)

    Runs:
      pages 1 to 6 in 8 files, from bk_0001.tif to bk_0006.tif
      pages i to viii in 7 files, from bk_000i.tif to bk_viii.tif

    Scanned more than once, and counted once:
      page 2: bk_0002.tif, reshoots/bk_0002.tif
      page 5: bk_0005.tif, reshoots/bk_0005.tif

    """
  expect_output(names, stdout, exit_code: 1)
}

test "the l of fol is no part of a numeral" {
  expect places("foli folii foliv") == ["page iii, between folii and foliv"]
}

table Label | text: Str {
  title     | "bk_"
  shelfmark | "ms7_"
  p         | "p"
  page      | "page"
  f         | "f"
  fo        | "fo"
  fol       | "ms7_Fol"
  folio     | "folio"
}

type FrontLength = Int where 12 <= it <= 110

test "Roman pages are read from i, with any label and padding" (
  label: Label,
  width: Width,
  length: FrontLength,
  are_lost: EarlyLosses,
) {
  front =
    List.filled_by(length, at => "{label.text}{roman.text(Roman(at + 1)).pad_start(width, '0')}")
  scanned = kept(1, length, are_lost)
  body = pages(1, 9).map(page => "{label.text}{page.zero_pad(width)}")
  report = report_on((scanned.map(page => front[page - 1]) + body).join(" "))
  expect report.missing == gaps_among(scanned, page => front[page - 1], is_roman: true)
  expect report.doubtful + report.unplaced + report.misorders == []
}

test "a padded numeral may have a side or be in a spread" {
  expect places("f_00ir f_00iv f_0iir f_iiir f_iiiv") == ["leaf ii back, between f_0iir and f_iiir"]
  expect places("b_00i b_0ii-iii b_0iv-00v b_0vi b_001 b_002") == []
}

test "a side or an insert of page 0 is no numeral" {
  body = each("f0r f0v f1r f1v", "f00v f01r f01v", "f0 f0v f1 f1v", "f0 f0c f0d f1 f2 f3 f4")
  expect places("{body} {each("", "fi fii fiii")}") == []
}

test "a pattern's # stands for a numeral with its zeros" with scenarios {
  with_tool(() => {
    write_file("book.txt", "bk_#.tif: i-iii\nfol#.tif: i-ii")
    input = "bk_00i.tif bk_0ii.tif bk_iii.tif foli.tif folii.tif".replace(" ", "\n")
    expect run_command("--book book.txt", input: input).exit_code == 0
  })
}

test "a whole book with a reshoots folder has no gap" {
  book = pages(1, 39).map(page => "p{page.zero_pad(3)}.tif").join(" ")
  expect places("{book} reshoots/p006.tif reshoots/p022.tif") == []
}

test "a word that marks a rescan does so in the plural too, wherever it is" {
  word = each("rescan", "redo", "retake", "Reshoot", "dup", "duplicate") + each("", "s")
  (head, tail) = each(("{word}/", ""), ("{word}_", ""), ("", "_{word}"))
  (repeat, lone) = ("{head}p1{tail}", "{head}p4{tail}")
  expect places("p1 p2 p3 p5 p6 {repeat} {lone}")
    == ["page 4: only what may be a rescan or an insert, {lone}"]
}
