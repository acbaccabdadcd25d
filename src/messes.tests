// These tests check the rules that have to hold however the names are read.
import server/scenarios { run_command }
import ./batches { batch, lines_under }
import ./main { with_tool }
import ./runs

// Names made of these are far messier than any bureau's.
table Head  | text: Str {
  bare      | ""
  page      | "p"
  chapter_1 | "c1_"
  chapter_2 | "c2_p"
}

table Number   | text: Str {
  zero         | "0"
  one          | "1"
  two          | "2"
  padded       | "02"
  three        | "003"
  five         | "5"
  huge         | "999999999999999999"
  roman_one    | "i"
  roman_four   | "iv"
  absent       | "cover"
  spread       | "3-04"
  roman_spread | "iv-v"
}

table Tail | text: Str {
  plain    | ""
  recto    | "r"
  verso    | "v"
  second   | "-2"
  rescan   | "_redo"
  sidecar  | ".xml"
}

type Mess = List<(Head, Number, Tail)> where 1 <= it.size <= 24
type Picks = List<u8> where it.size <= 24

fn names_in(mess: Mess) -> List<Text> {
  mess.map(((head, number, tail)) => "{head.text}{number.text}{tail.text}")
}

// Returns all that the real main prints, with every file listed.
fn printed_for(names: [Text]) -> Text { run_command("--files", input: names.join("\n")).stdout }

test "every name is printed once, in a run or as unplaced" (mess: Mess) with scenarios {
  with_tool(() => {
    names = names_in(mess)
    text = printed_for(names)
    var shown = lines_under("Unplaced:", text).map(line => "{line.cut(':').0}")
    for line in lines_under("Runs:", text) {
      if line.cut(':').1 is some(files) {
        shown.extend(files.split(',').map(name => "{name.trim()}"))
      }
    }

    // A spread is printed under its second page too.
    second_pages = runs.infer(batch(names.join(" "))).runs
      .flat_map(run => run.scans.filter(scan => scan.is_second_page))
      .map(scan => scan.file.name)
    expect second_pages.all(name => ["1-2", "3-04", "iv-v"].any(pair => name.contains(pair)))
    expect shown.sorted() == (names + second_pages).sorted()
  })
}

test "rescanning any of the files changes no gap" (mess: Mess, picks: Picks) with scenarios {
  with_tool(() => {
    names = names_in(mess)
    rescans = picks.map(pick => "rescans/{names[Int(pick) % names.size]}")
    expect lines_under("Missing:", printed_for(names + rescans))
      == lines_under("Missing:", printed_for(names))
  })
}
