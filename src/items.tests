import server/scenarios
import ./batches { pages }
import ./main { expect_output }

test "among many deeds of two pages, a late first one and a short one are doubtful" with scenarios {
  names = pages(2, 9)
    .flat_map(deed => pages(1, 2).map(page => "deed{deed}_p{page}.tif"))
    .filter(name => name != "deed5_p2.tif")
  stdout = """
    15 files: 15 in 8 runs, 0 unplaced. 0 gaps found.

    Doubtful:
      pages may be missing before deed2_p1.tif, where another number starts late
      pages may be missing between deed5_p1.tif and deed6_p1.tif, where another number skips

    Pages lost from the end of a run leave no gap, and nor does a whole lost run.
    Check in the book what comes after:
      deed2_p2.tif (page 2)
      deed3_p2.tif (page 2)
      deed4_p2.tif (page 2)
      deed5_p1.tif (page 1)
      deed6_p2.tif (page 2)
      deed7_p2.tif (page 2)
      deed8_p2.tif (page 2)
      deed9_p2.tif (page 2)

    Runs:
      pages 1 to 2 in 2 files, from deed2_p1.tif to deed2_p2.tif
      pages 1 to 2 in 2 files, from deed3_p1.tif to deed3_p2.tif
      pages 1 to 2 in 2 files, from deed4_p1.tif to deed4_p2.tif
      page 1 in 1 file, from deed5_p1.tif to deed5_p1.tif
      pages 1 to 2 in 2 files, from deed6_p1.tif to deed6_p2.tif
      pages 1 to 2 in 2 files, from deed7_p1.tif to deed7_p2.tif
      pages 1 to 2 in 2 files, from deed8_p1.tif to deed8_p2.tif
      pages 1 to 2 in 2 files, from deed9_p1.tif to deed9_p2.tif

    """
  expect_output(names, stdout, exit_code: 1)
}
