import ./batches { batch }
import ./report { places }

// Returns the page numbers, in the order of the sorted names.
fn pages_in(list: Str) -> Text {
  options = batch(list).map(file => names.readings(file) catch _ { panic("each has a number") })
  choose(options).map(reading => "{reading.number}").join(" ")
}

test pages_in {
  "ms7_1_300dpi ms7_2_300dpi ms7_4_300dpi"              => "1 2 4"
  "1_1 1_2 1_3 2_1 2_2 2_3 3_1 3_2 3_3 4_1 4_2 4_3"     => "1 2 3 1 2 3 1 2 3 1 2 3"
  "1 2 2-2 2-3 4 5(1)"                                  => "1 2 2 2 4 5"
  "1_2027-01-04 2_2027-01-05 3_2027-01-05 4_2027-01-06" => "1 2 3 4"
  "1_101500 2_101512 3_101531"                          => "1 2 3"
  "scan11_p5 scan12_p5 scan13_p7"                       => "5 5 7"
  "p5_0011 p5_0012 p7_0013"                             => "5 5 7"
  "p1_1 p1_2 p1_3 p1_4 p1_5 p1_6 p2_1"                  => "1 2 3 4 5 6 1"
  "01_1r 02_1v 03_2r 04_2v"                             => "1 1 2 2"
  "ch1_1 ch1_2 ch2_1 ch2_2 ch3_1 ch3_3"                 => "1 2 1 2 1 3"
  "vol1_i vol1_ii vol2_i vol2_ii vol3_i vol3_ii"        => "1 2 1 2 1 2"
  "f12_1 f12_2"                                         => "1 2"
  "1_1 1_2 2_1 2_2 4_1 4_2"                             => "1 1 2 2 4 4"
}

test "a label that only a few names have doesn't take their page number away" {
  expect places("1 2 3 4 5 6 7_p1 7_p2 8 9")
    == ["page 7: only what may be a rescan or an insert, 7_p1 to 7_p2"]
}

test "a label that hardly varies is a part of the page, unless the number before it is an item's" {
  expect places("1_p1 2_p1 4_p1 5_p1 6_p1 7_p1 8_p2 9_p2") == ["page 3, between 2_p1 and 4_p1"]
}
