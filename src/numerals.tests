// Pages in Roman numerals.
import server/scenarios { run_command, write_file }
import ./batches { EarlyLosses, Width, kept, pages }
import ./main { expect_output, with_tool }
import ./report { places, report_on }
import ./roman { Roman }
import ./wording { gaps_among }

test "Roman pages may be padded with zeros, and rescans may be in reshoots" with scenarios {
  names = ["000i", "00ii", "0iii", "00iv", "000v", "0vii", "viii"].map(page => "bk_{page}.tif")
    + pages(1, 6).map(page => "bk_000{page}.tif")
    + ["reshoots/bk_0002.tif", "reshoots/bk_0005.tif"]
  stdout = """
    15 files: 15 in 2 runs, 0 unplaced. 1 gap found.

    Missing:
      page vi, between bk_000v.tif and bk_0vii.tif

    Pages lost from the end of a run leave no gap, and nor does a whole lost run.
    Check in the book what comes after:
      bk_0006.tif (page 6)
      bk_viii.tif (page viii)

    Runs:
      pages 1 to 6 in 8 files, from bk_0001.tif to bk_0006.tif
      pages i to viii in 7 files, from bk_000i.tif to bk_viii.tif

    Scanned more than once, and counted once:
      page 2: bk_0002.tif, reshoots/bk_0002.tif
      page 5: bk_0005.tif, reshoots/bk_0005.tif

    """
  expect_output(names, stdout, exit_code: 1)
}

test "the l of fol is no part of a numeral" {
  expect places("foli folii foliv") == ["page iii, between folii and foliv"]
}

table Label | text: Str {
  title     | "bk_"
  shelfmark | "ms7_"
  p         | "p"
  page      | "page"
  f         | "f"
  fo        | "fo"
  fol       | "ms7_Fol"
  folio     | "folio"
}

type FrontLength = Int where 12 <= it <= 110

test "Roman pages are read from i, with any label and padding" (
  label: Label,
  width: Width,
  length: FrontLength,
  are_lost: EarlyLosses,
) {
  front =
    List.filled_by(length, at => "{label.text}{roman.text(Roman(at + 1)).pad_start(width, '0')}")
  scanned = kept(1, length, are_lost)
  body = pages(1, 9).map(page => "{label.text}{page.zero_pad(width)}")
  report = report_on((scanned.map(page => front[page - 1]) + body).join(" "))
  expect report.missing == gaps_among(scanned, page => front[page - 1], is_roman: true)
  expect report.doubtful + report.unplaced + report.misorders == []
}

test "a padded numeral may have a side or be in a spread" {
  expect places("f_00ir f_00iv f_0iir f_iiir f_iiiv") == ["leaf ii back, between f_0iir and f_iiir"]
  expect places("b_00i b_0ii-iii b_0iv-00v b_0vi b_001 b_002") == []
}

test "a side or an insert of page 0 is no numeral" {
  body = each("f0r f0v f1r f1v", "f00v f01r f01v", "f0 f0v f1 f1v", "f0 f0c f0d f1 f2 f3 f4")
  expect places("{body} {each("", "fi fii fiii")}") == []
}

test "a pattern's # stands for a numeral with its zeros" with scenarios {
  with_tool(() => {
    write_file("book.txt", "bk_#.tif: i-iii\nfol#.tif: i-ii")
    input = "bk_00i.tif bk_0ii.tif bk_iii.tif foli.tif folii.tif".replace(" ", "\n")
    expect run_command("--book book.txt", input: input).exit_code == 0
  })
}

test "front matter in Roman numerals is a run of its own" {
  expect places("b_i b_ii b_v b_vi b_ix b_1 b_2")
    == ["pages iii to iv, between b_ii and b_v", "pages vii to viii, between b_vi and b_ix"]
  expect places("v1_pi v1_piii v1_p1 v1_p2") == ["page ii, between v1_pi and v1_piii"]
}

test "flyleaves have Roman numerals and sides" {
  expect places("f_ir f_iv f_iir f_iiir f_iiiv") == ["leaf ii back, between f_iir and f_iiir"]
  expect places("i_r i_v ii_v") == ["leaf ii front, between i_v and ii_v"]
}
