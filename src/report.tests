import ./batches { batch }
import ./description { described }

pub fn report_on(names: Str) -> Report { Report(runs.infer(batch(names)), false) }

// Returns the places to recheck, apart from the ends.
pub fn places(names: Str) -> List<Text> {
  report = report_on(names)
  report.missing + report.doubtful + report.unplaced
}

// The names have PG where a label could go.
pub fn expect_read_as_if_labeled(names: [Text]) {
  labeled = names.join(" ")
  expect report_on(labeled.replace("PG", "")).text() == report_on(labeled).text().replace("PG", "")
}

test "each gap names the files on either side" {
  expect places("p1 p3 p4 p10") == ["page 2, between p1 and p3", "pages 5 to 9, between p4 and p10"]
}

test "a section that starts over isn't lost pages, and can't fill another's gap" {
  expect places("fm1 fm2 fm3 p0 p1 p2").is_empty()
  expect places("fm1 fm2 fm3 p1 p3") == ["page 2, between p1 and p3"]
}

test "a run that starts late is doubtful" {
  expect places("p3 p4") == ["pages 1 to 2 may be missing before p3"]
  expect places("front1 front2 body3 body4")
    == ["pages 1 to 2 may be missing before body3, unless its numbering carries on from front2"]
}

test "the end of every run is named" {
  expect report_on("fm1 fm2 p1 p2 p3").ends == ["fm2 (page 2)", "p3 (page 3)"]
}

test "a rescan that makes the count come out right doesn't hide the gap" {
  report = report_on("p1 p2 p2_rescan p4")
  expect report.missing == ["page 3, between p2 and p4"]
  expect report.repeats == ["page 2: p2, p2_rescan"]
  expect report_on("p1 p2 p2 p4").missing == ["page 3, between p2 and p4"]
}

test "a rescan that took the next number doesn't hide it either" {
  expect places("p1 p2 p3_rescan p4")
    == ["page 3: only what may be a rescan or an insert, p3_rescan"]
  expect places("p1 p2_redo p3_redo p4 p5_redo") == [
    "pages 2 to 3: only what may be a rescan or an insert, p2_redo to p3_redo",
    "page 5: only what may be a rescan or an insert, p5_redo",
  ]
}

test "a lost side is told apart from a lost leaf" {
  expect places("f1r f1v f2r f3r f3v") == ["leaf 2 back, between f2r and f3r"]
  expect places("1a 1b 3a 3b") == ["leaf 2, between 1b and 3a"]
  expect places("f1r f1v f4r f4v") == ["leaves 2 to 3, between f1v and f4r"]
  expect places("f1_recto f3_recto f3_verso")
    == ["leaf 1 back to leaf 2 back, between f1_recto and f3_recto"]
  expect places("f1 f1v f2v f3 f3v") == ["leaf 2 front, between f1v and f2v"]
}

test "a rescan of the front, or of no stated side, doesn't stand in for the back" {
  expect places("f1r f1r_rescan f2r f2v") == ["leaf 1 back, between f1r and f2r"]
  expect places("f1r f1_rescan f2r f2v") == [
    "leaf 1 back, between f1r and f2r",
    "f1_rescan: it doesn't say which side of the leaf it is",
  ]
}

test "a side that's absent at either end, or throughout, is doubtful" {
  expect places("f1v f2r f2v f3r")
    == ["leaf 1 front may be missing before f1v", "leaf 3 back may be missing after f3r"]
  expect places("f1r f2r f3r") == ["only one side of each leaf is here, from f1r to f3r"]
}

test "sides that have their own numbers, or that few files have, don't make leaves" {
  expect places("1r 2v 3r 4v 6v") == ["page 5, between 4v and 6v"]
  expect places("p1 p2 p2b p3").is_empty()
}

test "front matter in Roman numerals is a run of its own" {
  expect places("b_i b_ii b_v b_vi b_ix b_1 b_2")
    == ["pages iii to iv, between b_ii and b_v", "pages vii to viii, between b_vi and b_ix"]
  expect places("v1_pi v1_piii v1_p1 v1_p2") == ["page ii, between v1_pi and v1_piii"]
}

test "flyleaves have Roman numerals and sides" {
  expect places("f_ir f_iv f_iir f_iiir f_iiiv") == ["leaf ii back, between f_iir and f_iiir"]
  expect places("i_r i_v ii_v") == ["leaf ii front, between i_v and ii_v"]
}

test "an oddly named file doesn't pass for a page's original" {
  odd = each("p3b", "p3-2", "p3(1)", "p3_v2", "p3_blurry", "p3bis")
  expect places("p1 p2 {odd} p4") == ["page 3: only what may be a rescan or an insert, {odd}"]
  expect places("p1 p2 p3 {odd} p5") == ["page 4, between p3 and p5"]
  expect places("f1r f1v f2r f2b f3r f3v")
    == ["leaf 2 back: only what may be a rescan or an insert, f2b"]
}

test "an ending that every name has isn't odd" {
  expect places("p1_300dpi p2_600dpi p3_300dpi").is_empty()
}

test "numbering can carry on from one chapter to the next, with a gap between them" {
  expect places("c9_p1 c9_p2 c10_p3 c10_p4 c11_p7 c11_p8")
    == ["pages 5 to 6, between c10_p4 and c11_p7"]
}

test "where chapters start over, one that lost its first pages doesn't carry on" {
  expect places("c1_p1 c1_p2 c2_p1 c2_p2 c3_p4 c3_p5")
    == ["pages 1 to 3 may be missing before c3_p4"]
}

test "a scanner's unbroken counter doesn't hide a gap in the pages" {
  expect places("s1_p1 s2_p2 s3_p2 s4_p4 s5_p1 s6_p2") == ["page 3, between s2_p2 and s4_p4"]
  expect places("s1_f1r s2_f1v s3_f2r s4_f2r s5_f3r s6_f3v")
    == ["leaf 2 back, between s3_f2r and s5_f3r"]
}

test "leading zeros that upset the order are noticed, and neither make nor hide a gap" {
  report = report_on("p098 p099 p0100 p0102")
  expect report.misorders == ["p0102 sorts before p098"]
  expect report.missing == ["page 101, between p0100 and p0102"]
  expect report_on("p8 p9 p010 p011").misorders == ["p011 sorts before p8"]
}

test "zeros aren't blamed when the order is right, or is upset by something else" {
  expect report_on(
    each("p008 p009 p10 p11", "P2 p1 p3", "viii ix", "p01 p02 p001 p002 p003")
  ).misorders.is_empty()
}

test "lost backs are found where only backs are marked, even if half are lost" {
  expect places("1 1v 2 3 4 4v") == ["leaf 2 back, between 2 and 3", "leaf 3 back, between 3 and 4"]
}

test "more rescans don't turn stray ones into a run" {
  expect report_on("p1_redo p3_redo a1 a2 redo/p1 redo/p3").missing.is_empty()
}

test "numbered second shots of most pages aren't a section with gaps of its own" {
  expect places("p1 p2 p3 p4 p1(2) p2(2) p4(2)").is_empty()
}

test "sections with the very same names can't be told apart, and that's said" {
  expect places("p1 p3 p1 p2 p3")
    == ["p1 is listed twice. If that's two sections, give each name its folder"]
}

test "second shots aren't a section of their own in names that end with a date" {
  expect report_on("p1_0104 p2_0104 p1_0104(2) p2_0104(2) p3_0105 p4_0105 p5_0105").ends
    == ["p5_0105 (page 5)"]
}

test "numbered second shots don't pass for originals, even where they outnumber them" {
  doubt = "pages 2 to 3: only what may be a rescan or an insert, p2(2) to p3(2)"
  expect places("p1 p2(2) p3(2) p4") == [doubt]
  expect places("p1 p1(2) p2(2) p3(2) p4 p4(2) p5 p5(2)") == [doubt]
  expect places("1(2) 1v 2 2v 3(2) 3v") == [
    "leaf 1 front: only what may be a rescan or an insert, 1(2)",
    "leaf 3 front: only what may be a rescan or an insert, 3(2)",
  ]
  expect places("p1.tif p2.tif p3.tif p4.tif p1(2).jpg p2(2).jpg p4(2).jpg").is_empty()
}

test "one plain name doesn't make second shots of names that end with a counter" {
  expect places("p1_0011 p2_0012 p2 p3_0013").is_empty()
}

test "a title with a rescan word of its own doesn't disguise the real rescans" {
  rescan = each("copy_book/p3_rescan", "copy_book/p3_copy", "redo/copy_book/p3")
  expect places("copy_book/p1 copy_book/p2 {rescan} copy_book/p4")
    == ["page 3: only what may be a rescan or an insert, {rescan}"]
}

test "a title's rescan word doesn't make a run of stray rescans" {
  expect report_on("copy_book/p1 copy_book/p2 copy_book/p3 redo/x1 redo/x3").missing.is_empty()
}

test "a number after a title's rescan word is a page or a volume, and not an attempt" {
  expect places("ms7_copy_1 ms7_copy_2 ms7_copy_4") == ["page 3, between ms7_copy_2 and ms7_copy_4"]
  expect places("copy1/p1 copy1/p3 copy2/p1 copy2/p2 copy2/p3")
    == ["page 2, between copy1/p1 and copy1/p3"]
}

test "two formats of a long book don't fill each other's gaps, though only one is padded" {
  tiffs = List.filled_by(120, at => "{(at + 1).zero_pad(3)}.tif")
  jpegs = List.filled_by(120, at => "{at + 1}.jpg").filter(name => name != "110.jpg")
  expect places((tiffs + jpegs).join(" ")) == ["page 110, between 109.jpg and 111.jpg"]
}

test "a rescan with a counter of its own goes to the run that has its page" {
  expect places("s1_p1 s2_p2 s3_p3 s4_p5 s5_p1 s6_p2 s7_p3 s8_p4_redo s9_p6_redo") == [
    "page 4: only what may be a rescan or an insert, s8_p4_redo",
    "page 6: only what may be a rescan or an insert, s9_p6_redo",
  ]
  expect places("v1/s1_p1 v1/s2_p2 v1/s3_p3 v2/s4_p2_redo")
    == ["v2/s4_p2_redo: it's a rescan that matches no run"]
}

test "rescans don't make a counter pass for a page number that has no label" {
  expect places("1_1 2_1_redo 3_2 4_2_redo 5_4 6_4_redo 7_5 8_5_redo")
    == ["page 3, between 3_2 and 5_4"]
}

test "late shots aren't a section of their own where a counter or a time follows the page" {
  expect places("p1_11 p2_12 p3_13 p4_14 p5_15 p6_16 p2_17 p6_18").is_empty()
  expect places("p1_1658 p2_1659 p3_1700 p4_0900 p5_0901").is_empty()
}

test "a section or rescans in another style don't pass for pages that the run lost" {
  expect places("001 002 003 004 005 006 1 6 7 8 9 10 11 12 13")
    == ["pages 2 to 5: only what may be a rescan or an insert, 002 to 005"]
  expect places("p1 p2 p3 p4 p5 p6 p8 p9 p001 p007")
    == ["page 7: only what may be a rescan or an insert, p007"]
  expect places("1/1 1/3 1/4 01/1 01/2 01/3 01/4") == ["page 2, between 1/1 and 1/3"]
}

test "a name with an added word or a later take isn't an original, even in a short run" {
  expect places("fm_i fm_ii_again p1 p2")
    == ["page ii: only what may be a rescan or an insert, fm_ii_again"]
  expect places("p1 p2b p3b p4")
    == ["pages 2 to 3: only what may be a rescan or an insert, p2b to p3b"]
  expect places("1_v1 2_v1 3_v2 4_v1") == ["page 3: only what may be a rescan or an insert, 3_v2"]
}

test "a volume or a date at the end of a name isn't a take" {
  expect places("p1_vol1 p2_vol1 p3_vol1 p4_vol2").is_empty()
  expect places("p1_2027-3-1 p2_2027-3-1 p3_2027-3-1 p4_2027-3-2").is_empty()
}

test "where each side has its own number, two fronts in a row are a place to recheck" {
  expect places("01_r 02_v 03_r 04_r 05_v 06_r 07_v")
    == ["page 4: only what may be a rescan or an insert, 04_r"]
}

test "a counter after a page number that has no label doesn't make the count come out right" {
  expect places("1_01 2_02 2_03 4_04 5_05 6_06") == ["page 3, between 2_02 and 4_04"]
  expect places("1r_01 1v_02 2r_03 3r_04 3v_05") == ["leaf 2 back, between 2r_03 and 3r_04"]
}

test "a labeled page number is believed, though the items before it vary far more" {
  letters = List.filled_by(12, at => "letter{at + 1}_p1").join(" ")
  expect places("{letters} letter3_p2 letter7_p3 letter9_p2 letter9_p3")
    == ["page 2, between letter7_p1 and letter7_p3"]
}

test "a label that only a few names have doesn't take their page number away" {
  expect places("1 2 3 4 5 6 7_p1 7_p2 8 9")
    == ["page 7: only what may be a rescan or an insert, 7_p1 to 7_p2"]
}

test "a label that hardly varies is a part of the page, unless the number before it is an item's" {
  expect places("1_p1 2_p1 4_p1 5_p1 6_p1 7_p1 8_p2 9_p2") == ["page 3, between 2_p1 and 4_p1"]
}

test "a section of one page shows that sections start over" {
  expect places("c1_p1 c2_p2 c2_p3 c3_p1 c3_p2")
    == ["page 1 may be missing before c2_p2, unless its numbering carries on from c1_p1"]
  expect report_on("c1_p1 c2_p1 c3_p1 c3_p2").repeats.is_empty()
}

test "front matter that starts over doesn't stop the chapters from carrying on" {
  book = "c0_p1 c0_p2 c1_p1 c1_p2 c2_p3 c2_p4 c3_p5 c3_p6"
  expect places(book).is_empty()
  expect places("{book} c4_p8 c4_p9") == ["page 7, between c3_p6 and c4_p8"]
}

test "going back for one page under a counter doesn't make a gap" {
  expect places("s1_p1 s2_p2 s3_p3 s4_p4 s5_p2 s6_p5 s7_p6").is_empty()
}

test "iv is page 4 unless its own section has fronts such as ir" {
  expect places("fm_i fm_ii fm_ii_rescan_a fm_iii fm_iv fm_v").is_empty()
  expect places("1_ir 1_iv 1_iir 1_iiv 2_i 2_ii 2_iii 2_iv 2_v").is_empty()
}

test "a side is still a side when a number follows it" {
  expect places("1_recto1 1_verso1 2_recto1 3_recto1 3_verso1")
    == ["leaf 2 back, between 2_recto1 and 3_recto1"]
}

test "times of day after the pages don't turn one repeat into doubts about other pages" {
  shots = List.filled_by(60, at => "p{at + 1}_{900 + at % 30 * 17}").join(" ")
  expect places("{shots} p3_970 p41_971").is_empty()
  expect places("{shots} p14_1138").is_empty()
}

test "Roman pages under a counter are pages, though several were lost" {
  expect places("01_i 02_ii 03_xi 04_xii 05_1 06_2 07_3")
    == ["pages iii to x, between 02_ii and 03_xi"]
}

fn places_in(book: Str, names: Str) -> List<Text> {
  report = Report(runs.infer(batch(names)), false, described(book))
  report.missing + report.doubtful + report.unplaced
}

test "a section only fits a run with its own kind of numerals" {
  expect places_in("b_#: 1-2", "b_i b_ii")
    == ["no section fits the run from b_i to b_ii", `no run fits "b_#: 1-2"`]
}

test "a run that two sections fit is reported as it is without them" {
  expect places_in("ch2_p#: 4-5\nx#: 1\nch1_p#: 2-3", "ch1_p2 ch1_p3 ch2_p4 ch2_p5") == [
    "page 1 may be missing before ch1_p2",
    `can't tell which files belong to "ch2_p#: 4-5"`,
    `no run fits "x#: 1"`,
    `can't tell which files belong to "ch1_p#: 2-3"`,
  ]
  expect places_in("p#: 1-2\np#: 1-2", "p1 p2").size == 2
}

test "a section that shares one of its two runs checks neither" {
  expect places_in("*#: 1-3\na#: 1-3", "a1 a2 b1 b2")
    == [`can't tell which files belong to "*#: 1-3"`, `can't tell which files belong to "a#: 1-3"`]
}

test "a checked run keeps its other doubts, after the new ones" {
  expect places_in("p#: 1-2", "p1 p1 p2 p3_redo") == [
    "page 3: not in the book, p3_redo",
    "page 3: only what may be a rescan or an insert, p3_redo",
    "p1 is listed twice. If that's two sections, give each name its folder",
  ]
  expect places_in("f#: 1-3", "f1r f2r")
    == ["leaf 3, after f2r", "only one side of each leaf is here, from f1r to f2r"]
  expect places_in("*_#: 1-4", "01_1 02_2 03_3 06_4")
    == ["pages may be missing between 03_3 and 06_4, where another number skips"]
}

test "a hole that the book has too gets no doubt about another number" {
  expect places_in("*_#: 1-5 lacks 3", "01_1 02_2 04_4 05_5").is_empty()
}

test "a run that isn't checked may carry on from one that is" {
  expect places_in("front#: 1-2", "front1 front2 body3 body4") == [
    "no section fits the run from body3 to body4",
    "pages 1 to 2 may be missing before body3, unless its numbering carries on from front2",
  ]
}

test "an extra has to be there under its exact name" {
  expect places_in("p#: 1-2\nextra: cover.tif", "p1 p2 Cover.tif cover_redo.tif a/cover.tif") == [
    "cover.tif, an extra",
    "Cover.tif: it has no page number",
    "a/cover.tif: it has no page number",
    "cover_redo.tif: it has no page number",
  ]
}

test "an extra is expected, whatever left it unplaced" {
  expect places_in("p#: 1-2\nextra: map_1890\nextra: notes.txt", "p1 p2 map_1890 notes.txt")
    == ["map_1890: expected as an extra", "notes.txt: expected as an extra"]
}

test "an extra that was read as part of a run is there" {
  expect places_in("p#: 1-3\nextra: p2_plate", "p1 p2 p2_plate p3").is_empty()
}
