import server/scenarios
import ./batches { batch, lines_under, tiffs }
import ./main { expect_output }
import ./report { report_on }
import ./wording { gaps_among }

// Pages are drawn from around the places where a number gains a digit.
table Region    | start: Int {
  near_ten      | 0
  near_hundred  | 94
  near_thousand | 994
}

type Offset = Int where 0 <= it <= 12
type Width = Int where 1 <= it <= 5
type Pages = List<(Region, Offset, Width)> where 1 <= it.size <= 20

// Returns each page's name, and its number. No two have the same number.
fn numbered(pages: Pages) -> Map<Text, Int> {
  widths = Map.of(pages, ((region, offset, width)) => (region.start + offset, width))
  Map.of(widths.entry_list(), entry => ("p{entry.key.zero_pad(entry.value)}.tif", entry.key))
}

fn warnings_about(names: Str) -> List<Text> {
  heading = "Leading zeros put these out of order, so they were read by number:"
  lines_under(heading, report_on(names).text())
}

test "there's a warning at each place where strverscmp's order goes back, and no other" (
  pages: Pages,
) {
  numbers = numbered(pages)
  files = batch(numbers.keys().join(" "))
  var expected = List<Text>()
  for at in 1..files.size {
    (first, second) = (files[at - 1].name, files[at].name)
    if numbers[first] > numbers[second] { expected.push("{first} sorts before {second}") }
  }

  expect warnings_about(numbers.keys().join(" ")) == expected.sorted()
}

test "a run that's padded to one width gets no warning, even if it outgrows it" (
  pages: Pages,
  width: Width,
) {
  numbers = numbered(pages.map(((region, offset, _)) => (region, offset, width)))
  expect warnings_about(numbers.keys().join(" ")) == []
}

test "however the pages are padded, the gaps are those between their numbers" (pages: Pages) {
  numbers = numbered(pages)
  name_of = Map.of(numbers.entry_list(), entry => (entry.value, entry.key))
  expect lines_under("Missing:", report_on(numbers.keys().join(" ")).text())
    == gaps_among(name_of.keys().sorted(), number => name_of[number]).sorted()
}

test "zeros are noticed in each section, on leaves, and in a rescan's name" {
  expect warnings_about("a9 a010 b9 b010") == ["a010 sorts before a9", "b010 sorts before b9"]
  expect warnings_about("f9r f9v f010r f010v") == ["f010v sorts before f9r"]
  expect warnings_about("p1 p2 p02_redo") == ["p02_redo sorts before p1"]
}

test "the report tells of a gap, and of the zeros that upset the order" with scenarios {
  names = tiffs("p1 p2 p03 p05 p06")
  stdout = """
    5 files: 5 in 1 run, 0 unplaced. 1 gap found.

    Missing:
      page 4, between p03.tif and p05.tif

    Pages lost from the end of a run leave no gap, and nor does a whole lost run.
    Check in the book what comes after:
      p06.tif (page 6)

    Runs:
      pages 1 to 6 in 5 files, from p1.tif to p06.tif

    Leading zeros put these out of order, so they were read by number:
      p06.tif sorts before p1.tif

    """
  expect_output(names, stdout, exit_code: 1)
}

test "leading zeros that upset the order are noticed, and neither make nor hide a gap" {
  report = report_on("p098 p099 p0100 p0102")
  expect report.misorders == ["p0102 sorts before p098"]
  expect report.missing == ["page 101, between p0100 and p0102"]
  expect report_on("p8 p9 p010 p011").misorders == ["p011 sorts before p8"]
}

test "zeros aren't blamed when the order is right, or is upset by something else" {
  expect report_on(
    each("p008 p009 p10 p11", "P2 p1 p3", "viii ix", "p01 p02 p001 p002 p003")
  ).misorders.is_empty()
}
