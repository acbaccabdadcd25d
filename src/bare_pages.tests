// Page numbers that have no label, and start over before a scanner's counter.
import server/scenarios
import ./batches { Several, pages, tiffs }
import ./main { expect_output }
import ./report { expect_read_as_if_labeled, places, report_on }
import ./roman { Roman }
import ./wording { gap_between }

test "a bare page that starts over before a counter is whole" with scenarios {
  names = tiffs("1_01 2_02 3_03 1_04 2_05 3_06 4_07")
  stdout = """
    7 files: 7 in 2 runs, 0 unplaced. 0 gaps found.

    Pages lost from the end of a run leave no gap, and nor does a whole lost run.
    Check in the book what comes after:
      3_03.tif (page 3)
      4_07.tif (page 4)

    Runs:
      pages 1 to 3 in 3 files, from 1_01.tif to 3_03.tif
      pages 1 to 4 in 4 files, from 1_04.tif to 4_07.tif

    """
  expect_output(names, stdout, exit_code: 0)
}

test "a bare page that starts over after Roman pages shows its own gap" with scenarios {
  names = tiffs("i_01 ii_02 iii_03 1_04 2_05 3_06 5_07 6_08")
  stdout = """
    8 files: 8 in 2 runs, 0 unplaced. 1 gap found.

    Missing:
      page 4, between 3_06.tif and 5_07.tif

    Pages lost from the end of a run leave no gap, and nor does a whole lost run.
    Check in the book what comes after:
      6_08.tif (page 6)
      iii_03.tif (page iii)

    Runs:
      pages 1 to 6 in 5 files, from 1_04.tif to 6_08.tif
      pages i to iii in 3 files, from i_01.tif to iii_03.tif

    """
  expect_output(names, stdout, exit_code: 1)
}

// What tells a book's sections apart, besides the counter.
type Sections = nothing | roman_front | words | roman_and_words | numbers

fn Sections.stem(self, at: Size, label: Str, page: Int) -> Text {
  is_roman = at == 0 and self is :roman_front | :roman_and_words
  prefix = match self {
    :nothing | :roman_front => ""
    :words | :roman_and_words => "ms7_{"z".repeat(at + 1)}_"
    :numbers => "{at + 1}/"
  }

  "{prefix}{label}{if is_roman { roman.text(Roman(page)) } else { "{page}" }}"
}

type Lengths = List<Several> where 1 <= it.size <= 8

test "a whole book has nothing to recheck, however its sections start over before a counter" (
  sections: Sections,
  first_shot: Several,
  front: Several,
  rest: Lengths,
) {
  var names = List<Text>()
  for at, length in [front + 1] + rest.map(each => Int(each)) {
    for page in pages(1, length) {
      names.push("{sections.stem(at, "", page)}_{(first_shot + names.size).zero_pad(2)}")
    }
  }

  expect places(names.join(" ")) == []
}

// What follows the counter in each shot of a page.
table Fate       | endings: [Str] {
  kept           | [""]
  lost           | []
  shot_twice     | ["", ""]
  rescanned      | ["", "_redo"]
  only_rescanned | ["_redo"]
}

type Fates = List<Fate> where it.size <= 5

// By NOTES.md, the number has to count upward from 1, so each section keeps its first pages.
test "a bare page that starts over before a counter is read as if it had a label" (
  sections: Sections,
  front: Fates,
  body: Fates,
) {
  var names = List<Text>()
  for at, fates in [front, body] {
    for index, fate in List.filled(6, Fate.kept) + fates {
      for ending in fate.endings {
        names.push("{sections.stem(at, "PG", index + 1)}_{(names.size + 1).zero_pad(2)}{ending}")
      }
    }
  }

  expect_read_as_if_labeled(names)
}

test "each volume may have its own counter, and a date may come before it" {
  book = ["1_2027_1", "2_2027_2", "1_2027_3", "2_2027_4", "3_2027_5"]
  folders = each(["a", "b"], ["vol1", "vol2"])
  expect places(folders.flat_map(folder => book.map(name => "{folder}/{name}")).join(" ")) == []
}

test "a few second shots don't make a chapter's pages pass for a counter" {
  book = "1_01 1_02 1_03 1_04 1_05 1_06 2_01 2_03 2_04 2_05 2_06"
  expect places("{book} 2_03(2) 1_04(2) 2_05(2)") == [gap_between(2, 2, "2_01", "2_03")]
  expect places("{book} 2_03(2) 1_04(2) 2_05(2) 2_02_rescan")
    == ["page 2: only what may be a rescan or an insert, 2_02_rescan"]
}

test "the last number stays the page if it's labeled or broken, or follows a chapter's" {
  expect report_on("a1_p1 a2_p2 b1_p3 b2_p4").ends == ["a2_p2 (page 2)", "b2_p4 (page 4)"]
  expect report_on("a1_1 a2_2 b1_4 b2_5").ends == ["a2_2 (page 2)", "b2_5 (page 5)"]
  expect report_on("1_1_1 1_1_2 1_2_3 1_2_4 2_1_5 2_1_6").ends == ["2_1_6 (page 6)"]
}
