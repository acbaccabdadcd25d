import ./report { places }

test "pairs that overlap lose the vote, though their names end differently" {
  expect places("0-1_0901 1-2_0901 2-3_0902 4-5_0903") == ["page 4, between 2-3_0902 and 4-5_0903"]
}

test "pairs that mostly overlap are ruled out, though a label settles the page" {
  expect places("p1-2 p2-3 p4-5") == ["page 3, between p2-3 and p4-5"]
}
