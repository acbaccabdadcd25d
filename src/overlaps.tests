// Pairs of numbers that overlap too much to be spreads.
import server/scenarios
import ./batches { EarlyLosses, Few, Several, Width, kept, pages }
import ./main { expect_output }
import ./report { places, report_on }

test "pairs that overlap lose the vote, though their names end differently" {
  expect places("0-1_0901 1-2_0901 2-3_0902 4-5_0903") == ["page 4, between 2-3_0902 and 4-5_0903"]
}

test "pairs that mostly overlap are ruled out, though a label settles the page" {
  expect places("p1-2 p2-3 p4-5") == ["page 3, between p2-3 and p4-5"]
}

test "a counter that's one ahead of the page doesn't make spreads" with scenarios {
  names = [1, 2, 3, 5, 6, 7, 8].map(page => "p{page.zero_pad(3)}-{(page + 1).zero_pad(4)}.tif")
  stdout = """
    7 files: 7 in 1 run, 0 unplaced. 1 gap found.

    Missing:
      page 4, between p003-0004.tif and p005-0006.tif

    Pages lost from the end of a run leave no gap, and nor does a whole lost run.
    Check in the book what comes after:
      p008-0009.tif (page 8)

    Runs:
      pages 1 to 8 in 7 files, from p001-0002.tif to p008-0009.tif

    """
  expect_output(names, stdout, exit_code: 1)
}

// An underscore never makes a spread. By NOTES.md, most pairs have to overlap, so 30 pages follow
// the losses.
test "a counter at any distance from the page is read the same after a hyphen" (
  lead: Few,
  widths: (Width, Width),
  are_lost: EarlyLosses,
  repeated: Several,
) {
  (head, again) = each(("p", "_rescan"), ("vol2/page_", "_again"))
  names = kept(1, 41, are_lost)
    .map(page => "{head}{page.zero_pad(widths.0)}~{(page + lead).zero_pad(widths.1)}")
  list = "{names.join(" ")} {names[repeated]}{again}"
  expect report_on(list.replace("~", "-")).text().replace("-", "_")
    == report_on(list.replace("~", "_")).text()
}

test "spreads stay spreads beside their repeats, a few overlaps, and names that aren't like them" {
  even = pages(1, 6).map(at => "p{at * 2 - 1}-{at * 2}")
  odd = ["p1"] + pages(1, 6).map(at => "p{at * 2}-{at * 2 + 1}")
  others: List<Text> = each(
    even.map(name => "{name}_again"),
    even.map(name => "{name}(2)"),
    ["p4-5"],
    odd.map(name => "rescans/{name}"),
    odd.map(name => "{name}.jpg"),
    odd.map(name => "{name}_vol2"),
    (even + odd[1..]).map(name => "index_{name}"),
  )
  expect report_on((even + others).join(" ")).missing == []
}
