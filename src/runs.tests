import server/scenarios
import ./batches { batch, listed }
import ./main { expect_output }

// Returns each run's files in page order, and then the unplaced files.
fn layout_of(names: Str) -> Text {
  layout = infer(batch(names))
  runs = layout.runs.map(run => run.files().map(file => file.name).join(" "))
  (runs + layout.unplaced.map(each => "{each.file.name}: {each.reason.name}")).join(" | ")
}

test "padding, case, punctuation and format can change within a run" {
  expect layout_of("p8 p09 p010 P_0011 p12.jpg") == "p8 p09 p010 P_0011 p12.jpg"
}

test "a section with its own name or number is its own run" {
  expect layout_of("fm1 fm2 p1 p2") == "fm1 fm2 | p1 p2"
  expect layout_of("v1/p1 v1/p2 v2/p1 v2/p2") == "v1/p1 v1/p2 | v2/p1 v2/p2"
}

test "a file that isn't a numbered image is unplaced" {
  expect layout_of("cover p1 p2 p3.xml") == "p1 p2 | cover: no_number | p3.xml: not_image"
}

test "a rescan goes with its original, or is unplaced if its run isn't there" {
  expect layout_of("p1 p2 rescans/p1 p2_redo") == "p1 rescans/p1 p2 p2_redo"
  expect layout_of("v1/p1 v1/p2 v2/p3_redo") == "v1/p1 v1/p2 | v2/p3_redo: stray_rescan"
}

test "a batch of nothing but rescans still has runs" {
  expect layout_of("rescan/p1 rescan/p2") == "rescan/p1 rescan/p2"
}

test "a number that stands alone isn't taken for a page, unless it's labeled" {
  expect layout_of("map1890 ms7_1 ms7_2 ms7_cover ms7_spine p1")
    == "ms7_1 ms7_2 | p1 | map1890: alone | ms7_cover: alone | ms7_spine: alone"
}

test "letters and words aren't mistaken for Roman numerals" {
  expect layout_of("app_c app_d mix") == "app_c: alone | app_d: alone | mix: alone"
  expect layout_of("1_r 1_v 2_r 2_v") == "1_r 1_v 2_r 2_v"
  expect layout_of("1 2 2_fix 3") == "1 2 2_fix 3"
}

test "a section that starts over is its own run, even if only its style is different" {
  expect layout_of("p01 p03 p001 p002 p004") == "p001 p002 p004 | p01 p03"
  expect layout_of("1_body 2_body 3_body 1_front 2_front")
    == "1_body 2_body 3_body | 1_front 2_front"
  expect layout_of("m1 m2 m1r m1v m2r m2v") == "m1 m2 | m1r m1v m2r m2v"
  expect layout_of("1.jpg 2.jpg 1.tif 2.tif") == "1.jpg 2.jpg | 1.tif 2.tif"
}

test "neither an overlap where the padding changes, nor scattered repeats, start a run" {
  expect layout_of("p01 p02 p03 p003 p004 p005 p006") == "p01 p02 p003 p03 p004 p005 p006"
  expect layout_of("p1 p2 p3 p4 p5 p1-2 p5-2") == "p1 p1-2 p2 p3 p4 p5 p5-2"
}

test "a rescan goes to the section that has its style" {
  expect layout_of("p01 p02 p001 p002 p003 p02_redo p03_redo")
    == "p001 p002 p003 | p01 p02 p02_redo p03_redo"
}

test "a rescan that has outgrown its padding goes to the section that comes nearest to it" {
  expect layout_of("01 02 03 1 2 3 4 5 6 7 8 9 10_redo") == "01 02 03 | 1 2 3 4 5 6 7 8 9 10_redo"
}

test "the report says why each unplaced file is in no run" with scenarios {
  names =
    listed("cover.tif f1r.tif f1v.tif f2.tif f2r.tif f2v.tif map_1890.tif x3_redo.tif f3r.xml")
  stdout = """
    9 files: 4 in 1 run, 5 unplaced. 0 gaps found.

    Unplaced:
      cover.tif: it has no page number
      f2.tif: it doesn't say which side of the leaf it is
      f3r.xml: it isn't named like an image
      map_1890.tif: no other file is numbered in step with it
      x3_redo.tif: no other file is numbered in step with it

    Pages lost from the end of a run leave no gap, and nor does a whole lost run.
    Check in the book what comes after:
      f2v.tif (leaf 2 back)

    Runs:
      leaves 1 to 2 in 4 files, from f1r.tif to f2v.tif

    """
  expect_output(names, stdout, exit_code: 1)
}
