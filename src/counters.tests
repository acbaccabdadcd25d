// Names that have a scanner's counter beside the page.
import ./batches { Flags, Several, lacking, pages }
import ./report { places }
import ./roman { Roman }

type Shots = Int where 0 <= it <= 2

type ShotCounts = List<Shots> where it.size <= 10

// By NOTES.md, a counter that follows a bare page number shows itself only if it has more numbers
// than the page has. So the last page is shot twice.
test "a counter on either side of a page number that has no label hides nothing" (
  is_counter_first: Bool,
  has_leaves: Bool,
  first_shot: Several,
  early: ShotCounts,
) {
  lost = pages(2, early.size + 1).filter(page => early[page - 2] == 0)
  counts = [1] + early.map(count => Int(count)) + List.filled(80, 1) + [2]
  var names = List<Text>()
  for at, count in counts {
    page = if has_leaves { "{at / 2 + 1}{["r", "v"][at % 2]}" } else { "{at + 1}" }
    for _ in 0..count {
      shot = (first_shot + names.size).zero_pad(4)
      names.push(if is_counter_first { "{shot}_{page}.tif" } else { "{page}_{shot}.tif" })
    }
  }

  expect lacking(names, names[0]) == lost.map(page => if has_leaves { page + 1 } else { page })
}

test "however few Roman pages are kept, a counter doesn't pass for them" (are_kept: Flags) {
  lost = pages(2, 13).filter(page => are_kept.get(page - 2) != true)
  front = pages(1, 14).filter(page => not lost.has(page)).map(page => roman.text(Roman(page)))
  var names = List<Text>()
  for numeral in front + pages(1, 20).map(page => "{page}") {
    names.push("{(names.size + 1).zero_pad(4)}_{numeral}.tif")
  }

  expect lacking(names, names[0]) == lost
}

test "a scanner's unbroken counter doesn't hide a gap in the pages" {
  expect places("s1_p1 s2_p2 s3_p2 s4_p4 s5_p1 s6_p2") == ["page 3, between s2_p2 and s4_p4"]
  expect places("s1_f1r s2_f1v s3_f2r s4_f2r s5_f3r s6_f3v")
    == ["leaf 2 back, between s3_f2r and s5_f3r"]
}

test "a rescan with a counter of its own goes to the run that has its page" {
  expect places("s1_p1 s2_p2 s3_p3 s4_p5 s5_p1 s6_p2 s7_p3 s8_p4_redo s9_p6_redo") == [
    "page 4: only what may be a rescan or an insert, s8_p4_redo",
    "page 6: only what may be a rescan or an insert, s9_p6_redo",
  ]
  expect places("v1/s1_p1 v1/s2_p2 v1/s3_p3 v2/s4_p2_redo")
    == ["v2/s4_p2_redo: it's a rescan that matches no run"]
}

test "rescans don't make a counter pass for a page number that has no label" {
  expect places("1_1 2_1_redo 3_2 4_2_redo 5_4 6_4_redo 7_5 8_5_redo")
    == ["page 3, between 3_2 and 5_4"]
}

test "a counter after a page number that has no label doesn't make the count come out right" {
  expect places("1_01 2_02 2_03 4_04 5_05 6_06") == ["page 3, between 2_02 and 4_04"]
  expect places("1r_01 1v_02 2r_03 3r_04 3v_05") == ["leaf 2 back, between 2r_03 and 3r_04"]
}

test "Roman pages under a counter are pages, though several were lost" {
  expect places("01_i 02_ii 03_xi 04_xii 05_1 06_2 07_3")
    == ["pages iii to x, between 02_ii and 03_xi"]
}
