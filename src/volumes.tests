// Volumes that are named after the page, as in 001_vol3.
import server/scenarios
import ./batches { EarlyLosses, Few, kept, pages }
import ./main { expect_output }
import ./report { places, report_on }
import ./roman { Roman }
import ./wording { gaps_among, late_start_before, skip_between }

test "three volumes that are named after the page are three runs" with scenarios {
  names = pages(1, 3).flat_map(volume => {
    pages(1, 12)
      .filter(page => volume < 3 or page is not 6 | 7)
      .map(page => "{page.zero_pad(3)}_vol{volume}.tif")
  })

  stdout = """
    34 files: 34 in 3 runs, 0 unplaced. 1 gap found.

    Missing:
      pages 6 to 7, between 005_vol3.tif and 008_vol3.tif

    Pages lost from the end of a run leave no gap, and nor does a whole lost run.
    Check in the book what comes after:
      012_vol1.tif (page 12)
      012_vol2.tif (page 12)
      012_vol3.tif (page 12)

    Runs:
      pages 1 to 12 in 12 files, from 001_vol1.tif to 012_vol1.tif
      pages 1 to 12 in 12 files, from 001_vol2.tif to 012_vol2.tif
      pages 1 to 12 in 10 files, from 001_vol3.tif to 012_vol3.tif

    """
  expect_output(names, stdout, exit_code: 1)
}

// What follows the page in each of a volume's names.
type Volumes = numbered | chapters | roman | with_size | with_take

fn Volumes.file(self, volume: Int, page: Int) -> Text {
  "{page.zero_pad(3)}" + match self {
    :numbered => "_vol{volume}"
    :chapters => "-Chapter-{volume.zero_pad(2)}"
    :roman => "_part_{roman.text(Roman(volume)).upper_ascii()}"
    :with_size => "_vol{volume}_600dpi"
    :with_take => "_vol{volume}_take1"
  }
}

type FurtherVolumes = List<(Few, EarlyLosses)> where 2 <= it.size <= 6

test "each volume that's named after the page is a run, with just its own lost pages" (
  naming: Volumes,
  further: FurtherVolumes,
) {
  var names = pages(1, 14).map(page => naming.file(1, page)), expected = List<Text>()
  for at, (extra, are_lost) in further {
    scanned = kept(1, 12 + extra, are_lost)
    names.extend(scanned.map(page => naming.file(at + 2, page)))
    expected.extend(gaps_among(scanned, page => naming.file(at + 2, page)))
  }

  // By NOTES.md, each volume is only sure to be a run if there are over two to a page on average.
  names.extend(pages(1, 14).map(page => naming.file(further.size + 2, page)))
  expect places(names.join(" ")).sorted() == expected.sorted()
  expect report_on(names.join(" ")).runs.size == further.size + 2
}

test "a whole volume that's lost before the last is doubtful" (naming: Volumes, earlier: Few) {
  names = pages(1, 6)
    .filter(volume => volume != earlier + 1)
    .flat_map(volume => pages(1, 9).map(page => naming.file(volume, page)))
  next = naming.file(earlier + 2, 1)
  expect places(names.join(" ")) == [
    if earlier == 0 {
      late_start_before(next)
    } else {
      skip_between(naming.file(earlier, 9), next)
    },
  ]
}

test "parts may still be the pages, of a few maps or of many volumes" {
  (word, count, size) = each(("map", 3, 9), ("vol", 9, 3))
  names =
    pages(1, count).flat_map(at => pages(1, size + at % 2).map(part => "{word}{at}_part{part}"))
  expect places(names.join(" ")) == []
}

test "a rescan from a lost volume is no repeat of another's page" {
  names = pages(1, 3).flat_map(volume => pages(1, 9).map(page => "{page}_vol{volume}"))
  expect places("{names.join(" ")} 5_vol4_redo")
    == ["5_vol4_redo: it's a rescan that matches no run"]
}

test "volumes may pair their pages differently" {
  names = pages(1, 3).flat_map(volume => {
    single: List<Text> = if volume == 2 { ["1_vol2"] } else { [] }
    single + pages(1, 6).map(at => "{at * 2 - 1 + single.size}-{at * 2 + single.size}_vol{volume}")
  })

  expect places(names.join(" ")) == []
}

test "a spread or an insert stays in its volume" {
  names = pages(1, 3).flat_map(volume => pages(1, 9).map(page => "{page}_vol{volume}"))
  expect places("{names.join(" ")} {each("10-11_vol2", "4bis_vol2 7bis_vol2")}") == []
}
