// Names that have a scanner's counter beside the page.
import ./batches { Flags, Several, lacking, pages }
import ./roman { Roman }

type Shots = Int where 0 <= it <= 2

type ShotCounts = List<Shots> where it.size <= 10

// By NOTES.md, a counter that follows a bare page number shows itself only if it has more numbers
// than the page has. So the last page is shot twice.
test "a counter on either side of a page number that has no label hides nothing" (
  is_counter_first: Bool,
  has_leaves: Bool,
  first_shot: Several,
  early: ShotCounts,
) {
  lost = pages(2, early.size + 1).filter(page => early[page - 2] == 0)
  counts = [1] + early.map(count => Int(count)) + List.filled(80, 1) + [2]
  var names = List<Text>()
  for at, count in counts {
    page = if has_leaves { "{at / 2 + 1}{["r", "v"][at % 2]}" } else { "{at + 1}" }
    for _ in 0..count {
      shot = (first_shot + names.size).zero_pad(4)
      names.push(if is_counter_first { "{shot}_{page}.tif" } else { "{page}_{shot}.tif" })
    }
  }

  expect lacking(names, names[0]) == lost.map(page => if has_leaves { page + 1 } else { page })
}

test "however few Roman pages are kept, a counter doesn't pass for them" (are_kept: Flags) {
  lost = pages(2, 13).filter(page => are_kept.get(page - 2) != true)
  front = pages(1, 14).filter(page => not lost.has(page)).map(page => roman.text(Roman(page)))
  var names = List<Text>()
  for numeral in front + pages(1, 20).map(page => "{page}") {
    names.push("{(names.size + 1).zero_pad(4)}_{numeral}.tif")
  }

  expect lacking(names, names[0]) == lost
}
