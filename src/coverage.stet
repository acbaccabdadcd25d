// Compares the pages of one run with those of the section that it's checked against.
import ./description { Range, Section }
import ./gaps { Position, Scan }
import ./runs { Run }
import ./sides { Unit }

pub data Stretch { first: Position, last: Position } where first <= last

// Returns the unbroken stretches of pages that the book has and the run has no file for.
pub fn missing(run: Run, section: Section) -> List<Stretch> {
  lacking = section.lacks.map(range => positions_of(range, run.unit))
  scanned = run.scans.map(scan => Stretch { first: scan.position, last: scan.position })
  subtract(positions_of(section.range, run.unit), lacking + scanned)
}

// Returns the first scan of each page that the book doesn't have.
pub fn surplus(run: Run, section: Section) -> List<Scan> {
  var scans = run.scans.filter(scan => not section.has(run.unit.number_at(scan.position)))
  scans.dedup_by(scan => scan.position)
  scans
}

fn positions_of(range: Range, unit: Unit) -> Stretch {
  Stretch { first: unit.position(range.first, :front), last: unit.position(range.last, :back) }
}

// Returns what's left of `whole`, in order. A range can be far too long to go through page by page.
fn subtract(whole: Stretch, parts: [Stretch]) -> List<Stretch> {
  var left = List<Stretch>(), next: Int = whole.first  // The first page that isn't settled yet
  for part in parts.filter(part => part.first <= whole.last).sorted_by(part => part.first) {
    if next < part.first { left.push(Stretch { first: next, last: part.first - 1 }) }
    next = max(next, part.last + 1)
  }

  if next <= whole.last { left.push(Stretch { first: next, last: whole.last }) }
  left
}
