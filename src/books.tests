// These tests make up a book, lose and rescan some of its pages, and compare the report with what
// was really done.
import ./batches { batch }
import ./report { Report }
import ./runs

type Fate = kept | lost | rescanned | rescanned_without_a_word
type Fates = List<Fate> where it.size <= 16

// How a bureau names a book's two sections, each of which is numbered from 1.
type Scheme =
  | named
  | folders
  | bare_numbers
  | padding_changes
  | roman_front
  | leaves
  | unmarked_fronts
  | dated

const numerals = "i ii iii iv v vi vii viii ix x xi xii xiii xiv xv xvi xvii xviii xix xx xxi xxii"

fn stem(scheme: Scheme, is_front: Bool, at: Int) -> Text {
  (page, leaf, is_back) = (at + 1, at / 2 + 1, at % 2 == 1)
  (part, title) = if is_front { (1, "prelim") } else { (2, "text") }
  match scheme {
    :named => "{title}_{page.zero_pad(3)}"
    :folders => "ms7/vol{part}/p{page}"
    :bare_numbers => "{part}_{page.zero_pad(4)}"
    :padding_changes => "{title}{page.zero_pad(if page < 8 { 1 } else { 3 })}"
    :roman_front if is_front => "book_{numerals.words().get(at) else panic("a section is short")}"
    :roman_front => "book_{page}"
    :leaves => "{title}_f{leaf.zero_pad(2)}{if is_back { "v" } else { "r" }}"
    :unmarked_fronts => "{title}_{leaf}{if is_back { "_verso" } else { "" }}"
    :dated => "{title}_{page}_2027-01-0{page / 6 + 1}"
  }
}

test "the gaps are exactly where pages were lost" (scheme: Scheme, front: Fates, body: Fates) {
  var files = List<Text>(), expected = List<Text>()
  for (is_front, fates) in [(true, front[..]), (false, body[..])] {
    var previous = "", is_in_gap = false

    // What's lost from either end leaves no gap, so the ends are kept.
    for at, fate in List.filled(4, Fate.kept) + fates + [Fate.kept, :kept] {
      if fate == :lost {
        is_in_gap = true
        continue
      }

      name = stem(scheme, is_front, at)
      files.push("{name}.tif")
      if fate == :rescanned { files.push("{name}_rescan.tif") }
      if fate == :rescanned_without_a_word { files.push("{name}_(2).tif") }
      if is_in_gap { expected.push("between {previous}.tif and {name}.tif") }
      previous = name
      is_in_gap = false
    }
  }

  text = Report(runs.infer(batch(files.join(" "))), false).text()
  reported =
    text.lines().filter_map(line => line.cut_text(", between ").1.map(rest => "between {rest}"))
  expect reported.sorted() == expected.sorted()
  expect text.contains(" in 2 runs, 0 unplaced.")
}

// Names made of these are far messier than any bureau's.
table Head  | text: Str {
  bare      | ""
  page      | "p"
  chapter_1 | "c1_"
  chapter_2 | "c2_p"
}

table Number | text: Str {
  zero       | "0"
  one        | "1"
  two        | "2"
  padded     | "02"
  three      | "003"
  five       | "5"
  huge       | "999999999999999999"
  roman_one  | "i"
  roman_four | "iv"
  absent     | "cover"
}

table Tail | text: Str {
  plain    | ""
  recto    | "r"
  verso    | "v"
  second   | "-2"
  rescan   | "_redo"
  sidecar  | ".xml"
}

type Mess = List<(Head, Number, Tail)> where 1 <= it.size <= 24
type Picks = List<u8> where it.size <= 24

fn names_in(mess: Mess) -> List<Text> {
  mess.map(((head, number, tail)) => "{head.text}{number.text}{tail.text}")
}

// Returns the lines under a heading, without their indentation.
fn lines_under(heading: Str, names: [Text]) -> List<Text> {
  text = Report(runs.infer(batch(names.join(" "))), true).text()
  rest = text.cut_text("\n{heading}\n").1 else return []
  rest.cut_text("\n\n").0.lines().map(line => "{line.trim()}")
}

test "every name is printed once, in a run or as unplaced" (mess: Mess) {
  names = names_in(mess)
  var shown = lines_under("Unplaced:", names).map(line => "{line.cut(':').0}")
  for line in lines_under("Runs:", names) {
    if line.cut(':').1 is some(files) {
      shown.extend(files.split(',').map(name => "{name.trim()}"))
    }
  }

  expect shown.sorted() == names.sorted()
}

test "rescanning any of the files changes no gap" (mess: Mess, picks: Picks) {
  names = names_in(mess)
  rescans = picks.map(pick => "rescans/{names[Int(pick) % names.size]}")
  expect lines_under("Missing:", names + rescans).sorted()
    == lines_under("Missing:", names).sorted()
}
