// Compares the pages of one run with those of the section that it's checked against.
import ./description { Range, Section }
import ./gaps { Position, Scan }
import ./runs { Run }
import ./sides { Unit }

pub data Stretch { first: Position, last: Position } where first <= last

// Returns the unbroken stretches of pages that the book has and the run has no file for.
pub fn missing(run: Run, section: Section) -> List<Stretch> {
  // A page is called missing exactly when the book has it and it has no file.
  claim every page: Int {
    covers(result, page) == (is_in_book(run, section, page) and not has_file(run, page))
  }

  claim are_apart(result)

  lacking = section.lacks.map(range => positions_of(range, run.unit))
  scanned = run.scans.map(scan => Stretch { first: scan.position, last: scan.position })
  subtract(positions_of(section.range, run.unit), lacking + scanned)
}

// Returns the first scan of each page that the book doesn't have.
pub fn surplus(run: Run, section: Section) -> List<Scan> {
  claim every scan in result {
    run.scans.has(scan) and not is_in_book(run, section, scan.position)
  }

  claim every scan in run.scans {
    is_in_book(run, section, scan.position) or result.any(each => each.position == scan.position)
  }

  var scans = run.scans.filter(scan => not section.has(run.unit.number_at(scan.position)))
  scans.dedup_by(scan => scan.position)
  scans
}

fn positions_of(range: Range, unit: Unit) -> Stretch {
  claim every page: Int {
    (result.first <= page <= result.last) == is_in_range(range, unit, page)
  }

  Stretch { first: unit.position(range.first, :front), last: unit.position(range.last, :back) }
}

// Returns what's left of `whole`, in order. A range can be far too long to go through page by page.
fn subtract(whole: Stretch, parts: [Stretch]) -> List<Stretch> {
  claim every page: Int {
    covers(result, page) == (whole.first <= page <= whole.last and not covers(parts, page))
  }

  claim are_apart(result)

  var left = List<Stretch>(), next: Int = whole.first  // The first page that isn't settled yet
  in_order = parts.filter(part => part.first <= whole.last).sorted_by(part => part.first)
  for at, part in in_order {
    invariant whole.first <= next and every i in 0..at { in_order[i].last < next }
    invariant every page: Int {
      covers(left, page) == (whole.first <= page < next and not covers(in_order, page))
    }

    if next < part.first { left.push(Stretch { first: next, last: part.first - 1 }) }
    next = max(next, part.last + 1)
  }

  if next <= whole.last { left.push(Stretch { first: next, last: whole.last }) }
  left
}

pub spec fn is_in_book(run: Run, section: Section, page: Int) -> Bool {
  is_in_range(section.range, run.unit, page)
    and every lack in section.lacks { not is_in_range(lack, run.unit, page) }
}

// The front of leaf n has position 2n, and its back has the next.
spec fn is_in_range(range: Range, unit: Unit, page: Int) -> Bool {
  if unit == :leaf {
    range.first * 2 <= page <= range.last * 2 + 1
  } else {
    range.first <= page <= range.last
  }
}

pub spec fn has_file(run: Run, page: Int) -> Bool {
  any scan in run.scans { scan.position == page }
}

pub spec fn covers(stretches: [Stretch], page: Int) -> Bool {
  any stretch in stretches { stretch.first <= page <= stretch.last }
}

// They're in order, and no two could be told as one.
spec fn are_apart(stretches: [Stretch]) -> Bool {
  every i in 1..stretches.size { stretches[i - 1].last + 1 < stretches[i].first }
}
