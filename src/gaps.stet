// Decides what's missing from one run. It looks at which positions have a file, and never at how
// many files there are.
import ./order { File }

// A page's number. Where fronts and backs are scanned, each leaf takes two positions.
pub type Position = Int where 0 <= it <= 2_000_000_000_000_000_000

// One page in a file. A spread has two scans.
pub data Scan {
  file: File,
  position: Position,
  is_rescan: Bool = false,
  is_second_page: Bool = false,
}

// The positions between these two scans have no file.
pub data Gap { before: Scan, after: Scan }

pub data Findings {
  gaps: List<Gap>,
  lone_rescans: List<Scan>,  // These have no original, so they may be shots of some other page.
}

pub fn find(scans: [Scan]) -> Findings {
  proved require every i in 0..scans.size {
    every j in i..scans.size { scans[i].position <= scans[j].position }
  }

  // A gap names two of the run's files, with at least one page between them and no file.
  claim every gap in result.gaps {
    scans.has(gap.before)
      and scans.has(gap.after)
      and gap.before.position + 1 < gap.after.position
      and not scans.any(scan => gap.before.position < scan.position < gap.after.position)
  }

  // Every page from the first to the last has a file, or is in a gap.
  claim every page: Int {
    if is_within(scans, page) and not scans.any(scan => scan.position == page) {
      is_in_gap(result.gaps, page)
    }
  }

  // A lone rescan is one of the run's files, and its page really has no original.
  claim every lone in result.lone_rescans {
    scans.has(lone) and not scans.any(scan => scan.position == lone.position and not scan.is_rescan)
  }

  claim every scan in scans {
    result.lone_rescans.has(scan)
      or scans.any(other => other.position == scan.position and not other.is_rescan)
  }

  // No number of rescans can keep a page that has no original from the operator's attention.
  claim every page: Int {
    if is_within(scans, page)
        and not scans.any(scan => scan.position == page and not scan.is_rescan) {
      is_in_gap(result.gaps, page) or result.lone_rescans.any(scan => scan.position == page)
    }
  }

  var gaps = List<Gap>(), previous = 0  // The first scan of the latest page
  for at, scan in scans {
    invariant if at == 0 {
      previous == 0
    } else {
      0 <= previous < at and scans[previous].position == scans[at - 1].position
    }

    // Every page so far has a file or is in a gap.
    invariant every page: Int {
      if at > 0 and scans[0].position <= page <= scans[at - 1].position {
        is_in_gap(gaps, page) or any i in 0..at { scans[i].position == page }
      }
    }

    if scan.position == scans[previous].position { continue }
    if scan.position > scans[previous].position + 1 {
      gaps.push(Gap { before: scans[previous], after: scan })
    }

    previous = at
  }

  lone_rescans = scans.filter(scan => scan.is_rescan and not has_original(scans, scan.position))
  Findings { gaps, lone_rescans }
}

fn has_original(scans: [Scan], position: Position) -> Bool {
  scans.any(scan => scan.position == position and not scan.is_rescan)
}

spec fn is_within(scans: [Scan], page: Int) -> Bool {
  scans.any(scan => scan.position <= page) and scans.any(scan => page <= scan.position)
}

spec fn is_in_gap(gaps: [Gap], page: Int) -> Bool {
  gaps.any(gap => gap.before.position < page < gap.after.position)
}
