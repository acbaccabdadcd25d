// Words the findings for the operator.
import printf
import ./checks { Standing }
import ./coverage { Stretch }
import ./description { Description, Section }
import ./gaps { Gap, Position, Scan }
import ./roman { Roman }
import ./runs { Layout, Run, Unplaced }
import ./sides
import ./skips { Skip }

const end_warning = "Pages lost from the end of a run leave no gap, and nor does a whole lost run."

// The lines under each of the report's headings.
pub type Report {
  file_count: Int = 0,
  run_count: Int = 0,
  has_unexpected_files: Bool = false,  // Some unplaced file isn't an extra.
  missing: List<Text> = [],
  doubtful: List<Text> = [],
  unplaced: List<Text> = [],
  ends: List<Text> = [],
  runs: List<Text> = [],
  repeats: List<Text> = [],
  misorders: List<Text> = [],
}

pub fn Report.new(layout: Layout, lists_files: Bool, book: Description? = none) -> Report {
  // There's a line for each gap, doubt, unplaced file and end, and for nothing else.
  claim result.missing
    == layout.runs.flat_map(run => gap_lines(run, checks.standing_of(run, layout.runs, book)))
      + extra_lines(layout, book)
  claim result.doubtful
    == layout.runs.flat_map(run => {
      doubt_lines(run, checks.standing_of(run, layout.runs, book), layout.runs)
    }) + section_lines(layout.runs, book)

  claim result.unplaced == layout.unplaced.map(each => describe_unplaced(each, book))
  claim result.ends
    == layout.runs.flat_map(run => end_lines(run, checks.standing_of(run, layout.runs, book)))

  // A book is never passed with a page to look for, and never held back without a reason.
  claim result.is_clean() == is_complete(layout, book)

  // However sections and runs were paired, a book never goes back with a page unscanned.
  claim if result.is_clean() and book is some(described) {
    every section in described.sections {
      any run in layout.runs {
        checks.fits(section, run) and has_every_original(run, section)
      }
    }
  }

  var report = Report {
    file_count: layout.files().size,
    run_count: layout.runs.size,
    has_unexpected_files: layout.unplaced.any(each => not is_extra(each, book)),
    unplaced: layout.unplaced.map(each => describe_unplaced(each, book)),
  }

  for at, run in layout.runs {
    invariant (report.missing.is_empty() and report.doubtful.is_empty()) == every i in 0..at {
      is_settled(layout.runs[i], checks.standing_of(layout.runs[i], layout.runs, book))
    }

    report.add_run(run, checks.standing_of(run, layout.runs, book), layout.runs, lists_files)
  }

  report.missing.append(extra_lines(layout, book))
  report.doubtful.append(section_lines(layout.runs, book))
  report
}

fn Report.add_run(edit self, run: Run, standing: Standing, all_runs: [Run], lists_files: Bool) {
  claim @missing == old @missing + gap_lines(run, standing)
  claim @doubtful == old @doubtful + doubt_lines(run, standing, all_runs)
  claim @ends == old @ends + end_lines(run, standing)
  claim (@missing.size == old @missing.size and @doubtful.size == old @doubtful.size)
    == is_settled(run, standing)

  proof is_settled_without_gap_or_doubt(run, standing)
  @missing.append(gap_lines(run, standing))
  @doubtful.append(doubt_lines(run, standing, all_runs))
  @ends.append(end_lines(run, standing))
  @runs.push(describe_run(run, standing))
  for pair in run.misorders {
    @misorders.push("{pair.first.name} sorts before {pair.second.name}")
  }

  for page in run.scans.chunks_by(scan => scan.position) {
    line = "{span(run, page[0].position)}: {page.map(scan => scan.file.name).join(", ")}"
    if page.size > 1 { @repeats.push(line) }
    if lists_files { @runs.push("  {line}") }
  }
}

// The ends don't count here, since even a whole run's needs checking without a description.
pub fn Report.is_clean(self) -> Bool {
  @missing.is_empty() and @doubtful.is_empty() and not @has_unexpected_files
}

pub fn Report.text(self) -> Text {
  claim every line in @missing + @doubtful + @unplaced + @ends { result.contains(item(line)) }
  claim if not @ends.is_empty() { result.contains(end_warning) }

  placed = @file_count - @unplaced.size
  "{@file_count.with_noun("file", "files")}: {placed.with_commas()} in {@run_count.with_noun("run", "runs")}, "
    + "{@unplaced.size.with_commas()} unplaced. {@missing.size.with_noun("gap", "gaps")} found.\n"
    + paragraph("Missing:", @missing)
    + paragraph("Doubtful:", @doubtful)
    + paragraph("Unplaced:", @unplaced)
    + paragraph("{end_warning}\nCheck in the book what comes after:", @ends)
    + paragraph("Runs:", @runs)
    + paragraph("Scanned more than once, and counted once:", @repeats)
    + paragraph("Leading zeros put these out of order, so they were read by number:", @misorders)
}

fn paragraph(heading: Str, lines: [Text]) -> Text {
  claim every line in lines { result.contains(item(line)) }
  claim if not lines.is_empty() { result.contains(heading) }

  if lines.is_empty() { return "" }
  "\n{heading}\n" + lines.map(line => item(line)).join("")
}

fn item(line: Str) -> Text {
  claim result.contains(printf.replace_control_chars(line)) and result.ends_with("\n")

  "  {printf.replace_control_chars(line)}\n"
}

fn gap_lines(run: Run, standing: Standing) -> List<Text> {
  claim if standing is :checked(section) {
    result == coverage.missing(run, section).map(lost => describe_missing(run, lost))
  } else {
    every gap in gaps.find(run.scans).gaps { result.has(describe_gap(run, gap)) }
  }

  claim result.is_empty() == has_no_gap(run, standing)

  if standing is :checked(section) {
    coverage.missing(run, section).map(lost => describe_missing(run, lost))
  } else {
    prove every gap in gaps.find(run.scans).gaps {
      run.scans[0].position <= gap.before.position
        and gap.after.position <= run.scans[run.scans.size - 1].position
        and not coverage.has_file(run, gap.before.position + 1)
    }

    gaps.find(run.scans).gaps.map(gap => describe_gap(run, gap))
  }
}

fn doubt_lines(run: Run, standing: Standing, all_runs: [Run]) -> List<Text> {
  // Each page that has only a rescan is among those that some line names.
  claim every scan in gaps.find(run.scans).lone_rescans {
    any scans in stretches(gaps.find(run.scans).lone_rescans) {
      scans.has(scan) and result.has(describe_lone_rescans(run, scans))
    }
  }

  claim every skip in run.skips { result.has(describe_skip(skip)) }
  claim result.is_empty() == has_no_doubt(run, standing)

  is_checked = standing is :checked(_)
  var lines = book_doubts(run, standing)
  if not is_checked and late_start(run, all_runs) is some(line) { lines.push(line) }
  lines.append(
    stretches(gaps.find(run.scans).lone_rescans).map(scans => describe_lone_rescans(run, scans))
  )
  if absent_side(run, is_checked) is some(line) { lines.push(line) }
  if listed_twice(run) is some(line) { lines.push(line) }
  lines.append(run.skips.map(skip => describe_skip(skip)))
  lines
}

fn book_doubts(run: Run, standing: Standing) -> List<Text> {
  claim result.is_empty() == has_no_surplus(run, standing)

  match standing {
    :undescribed | :unclear => []
    :unfitted => ["no section fits the run from {run.first().file.name} to {run.last().file.name}"]
    :checked(section) => stretches(coverage.surplus(run, section))
      .map(scans => describe_pages(run, scans, "not in the book"))
  }
}

// There's a line for each section that checks no run.
fn section_lines(all_runs: [Run], book: Description?) -> List<Text> {
  some(described) = book else return []
  standings = all_runs.map(run => checks.standing_of(run, all_runs, book))
  described.sections
    .filter(section => not standings.any(each => each is :checked(other) and other == section))
    .map(section => describe_unused(section, all_runs))
}

// There's a line for each extra that isn't in the list.
fn extra_lines(layout: Layout, book: Description?) -> List<Text> {
  some(described) = book else return []
  files = layout.files()
  described.extras
    .filter(name => not files.any(file => file.name == name))
    .map(name => "{name}, an extra")
}

fn end_lines(run: Run, standing: Standing) -> List<Text> {
  // Only a run that's checked against the book goes without the warning.
  claim result.is_empty() == (standing is :checked(_))
  claim every line in result { line == describe_end(run) }

  if standing is :checked(_) { [] } else { [describe_end(run)] }
}

fn describe_unused(section: Section, all_runs: [Run]) -> Text {
  if all_runs.any(run => checks.fits(section, run)) {
    "can't tell which files belong to \"{section.line}\""
  } else {
    "no run fits \"{section.line}\""
  }
}

fn is_extra(each: Unplaced, book: Description?) -> Bool {
  book is some(described) and described.extras.has(each.file.name)
}

fn describe_unplaced(each: Unplaced, book: Description?) -> Text {
  claim result.starts_with(each.file.name)

  reason = if is_extra(each, book) { "expected as an extra" } else { each.reason.text }
  "{each.file.name}: {reason}"
}

fn describe_end(run: Run) -> Text {
  claim result.starts_with(run.last().file.name)

  "{run.last().file.name} ({span(run, run.last().position)})"
}

fn describe_gap(run: Run, gap: Gap) -> Text {
  claim result.ends_with(", between {gap.before.file.name} and {gap.after.file.name}")

  lost = span(run, gap.before.position + 1, gap.after.position - 1)
  "{lost}, between {gap.before.file.name} and {gap.after.file.name}"
}

fn describe_missing(run: Run, lost: Stretch) -> Text {
  // The line ends with the nearest file on each side that has one.
  claim if not coverage.has_file(run, lost.first) {
    (any before in run.scans {
      any after in run.scans {
        before.position < lost.first < after.position
          and not run.scans.any(scan => before.position < scan.position < after.position)
          and result.ends_with(", between {before.file.name} and {after.file.name}")
      }
    })
      or (lost.first < run.first().position
        and result.ends_with(", before {run.first().file.name}"))
      or (run.last().position < lost.first and result.ends_with(", after {run.last().file.name}"))
  }

  pages = span(run, lost.first, lost.last)
  at = run.scans.partition_point(scan => scan.position < lost.first)
  if at == 0 { return "{pages}, before {run.first().file.name}" }
  if at == run.scans.size { return "{pages}, after {run.last().file.name}" }
  "{pages}, between {run.first_of_page(at - 1).file.name} and {run.scans[at].file.name}"
}

fn describe_skip(skip: Skip) -> Text {
  claim if skip.before is some(file) { result.contains(file.name) }
  claim result.contains(skip.after.name)

  some(before) = skip.before
    else return "pages may be missing before {skip.after.name}, where another number starts late"

  "pages may be missing between {before.name} and {skip.after.name}, where another number skips"
}

fn late_start(run: Run, all_runs: [Run]) -> Text? {
  claim (result is none) == (run.scans[0].position <= first_page(run))

  (first, usual_start) = (run.first(), run.unit.position(1, :front))
  if first.position <= usual_start { return none }

  line = "{span(run, usual_start, first.position - 1)} may be missing before {first.file.name}"
  earlier = all_runs.first_where(other => {
    other.unit.number_at(other.last().position) + 1 == run.unit.number_at(first.position)
  }) else return line

  "{line}, unless its numbering carries on from {earlier.last().file.name}"
}

// In a checked run, the book says whether the last leaf's back is missing.
fn absent_side(run: Run, is_checked: Bool) -> Text? {
  claim (result is none) == if is_checked { run.unit != :half_leaf } else { has_both_sides(run) }

  (first, last) = (run.first(), run.last())
  match run.unit {
    :page => none
    :leaf if is_checked or sides.side_at(last.position) == :back => none
    :leaf => "{span(run, last.position + 1)} may be missing after {last.file.name}"
    :half_leaf => "only one side of each leaf is here, from {first.file.name} to {last.file.name}"
  }
}

// One folder can't hold a name twice, so these may be two sections that fill each other's gaps.
fn listed_twice(run: Run) -> Text? {
  claim (result is none) == has_distinct_names(run.scans)

  var seen = Set<Text>()
  for at, scan in run.scans {
    invariant every name in seen {
      any i in 0..at {
        run.scans[i].file.name == name and not run.scans[i].is_second_page
      }
    }

    if scan.is_second_page { continue }
    if seen.has(scan.file.name) {
      return "{scan.file.name} is listed twice. If that's two sections, give each name its folder"
    }

    seen.add(scan.file.name)
  }

  none
}

// Splits scans that are in page order wherever a page is skipped.
fn stretches(scans: [Scan]) -> List<List<Scan>> {
  claim every stretch in result { not stretch.is_empty() and skips_no_page(stretch) }
  claim every scan in scans {
    any stretch in result { stretch.has(scan) }
  }

  claim result.is_empty() == scans.is_empty()

  var all = List<List<Scan>>()
  for at, scan in scans {
    invariant if at > 0 {
      all.last() is some(latest) and latest.last() == scans[at - 1]
    }

    if at == 0 or scan.position > scans[at - 1].position + 1 { all.push([]) }
    all[all.size - 1].push(scan)
  }

  all
}

fn describe_lone_rescans(run: Run, scans: [Scan]) -> Text {
  claim result.contains(scans[0].file.name) and result.ends_with(scans[scans.size - 1].file.name)

  describe_pages(run, scans, "only what may be a rescan or an insert")
}

fn describe_pages(run: Run, scans: [Scan], doubt: Str) -> Text {
  (first, last) = (scans[0], scans[scans.size - 1])
  files = if first.file == last.file {
    first.file.name
  } else {
    "{first.file.name} to {last.file.name}"
  }

  "{span(run, first.position, last.position)}: {doubt}, {files}"
}

fn describe_run(run: Run, standing: Standing) -> Text {
  (first, last) = (run.first(), run.last())
  "{span(run, first.position, last.position)} in {run.files().size.with_noun("file", "files")}, "
    + "from {first.file.name} to {last.file.name}"
    + if standing is :checked(_) { ", checked against the book" } else { "" }
}

// Names the positions from `first` to `last`, such as "pages 3 to 4" or "leaf 2 back".
fn span(run: Run, first: Position, last: Position? = none) -> Text {
  end = last else first
  (low, high) = (numeral(run, first), numeral(run, end))
  if run.unit == :leaf and (sides.side_at(first) == :back or sides.side_at(end) == :front) {
    from = "leaf {low} {sides.side_at(first).name}"
    return if first == end { from } else { "{from} to leaf {high} {sides.side_at(end).name}" }
  }

  (one, many) = if run.unit == :page { ("page", "pages") } else { ("leaf", "leaves") }
  if low == high { "{one} {low}" } else { "{many} {low} to {high}" }
}

fn numeral(run: Run, position: Position) -> Text {
  number = run.unit.number_at(position)
  match run.numerals {
    :arabic => "{number}"
    :roman => roman.text(Roman(number))
  }
}

spec fn skips_no_page(scans: [Scan]) -> Bool {
  every i in 1..scans.size { scans[i].position <= scans[i - 1].position + 1 }
}

pub spec fn is_complete(layout: Layout, book: Description?) -> Bool {
  (every run in layout.runs { is_settled(run, checks.standing_of(run, layout.runs, book)) })
    and match book {
      none => layout.unplaced.is_empty()
      some(described) => has_every_section(layout, described) and has_just_extras(layout, described)
    }
}

spec fn has_every_section(layout: Layout, book: Description) -> Bool {
  every section in book.sections {
    any run in layout.runs {
      checks.standing_of(run, layout.runs, book) == :checked(section)
    }
  }
}

// Every extra is there, and no other file is unplaced.
spec fn has_just_extras(layout: Layout, book: Description) -> Bool {
  (every name in book.extras {
    any file in layout.files() { file.name == name }
  }) and every each in layout.unplaced { book.extras.has(each.file.name) }
}

spec fn is_settled(run: Run, standing: Standing) -> Bool {
  match standing {
    :undescribed | :unclear => is_whole(run)
    :unfitted => false
    :checked(section) => is_as_described(run, section)
  }
}

proof fn is_settled_without_gap_or_doubt(run: Run, standing: Standing) {
  claim is_settled(run, standing) == (has_no_gap(run, standing) and has_no_doubt(run, standing))
}

spec fn has_no_gap(run: Run, standing: Standing) -> Bool {
  if standing is :checked(section) {
    every page: Int {
      if coverage.is_in_book(run, section, page) { coverage.has_file(run, page) }
    }
  } else {
    every page in run.scans[0].position..run.scans[run.scans.size - 1].position + 1 {
      coverage.has_file(run, page)
    }
  }
}

spec fn has_no_doubt(run: Run, standing: Standing) -> Bool {
  has_no_surplus(run, standing)
    and (standing is :checked(_)
      or (run.scans[0].position <= first_page(run) and has_both_sides(run)))
    and run.unit != :half_leaf
    and (every scan in run.scans { has_original(run, scan.position) })
    and has_distinct_names(run.scans)
    and run.skips.is_empty()
}

// The description, if there is one, allows for the run and for each of its pages.
spec fn has_no_surplus(run: Run, standing: Standing) -> Bool {
  match standing {
    :undescribed | :unclear => true
    :unfitted => false
    :checked(section) => every scan in run.scans {
      coverage.is_in_book(run, section, scan.position)
    }
  }
}

spec fn has_original(run: Run, page: Int) -> Bool {
  any scan in run.scans { scan.position == page and not scan.is_rescan }
}

// Every page that the book has has an original, and no other page has a file.
spec fn is_as_described(run: Run, section: Section) -> Bool {
  has_every_original(run, section)
    and (every scan in run.scans { coverage.is_in_book(run, section, scan.position) })
    and run.unit != :half_leaf
    and has_distinct_names(run.scans)
    and run.skips.is_empty()
}

spec fn has_every_original(run: Run, section: Section) -> Bool {
  every page: Int {
    if coverage.is_in_book(run, section, page) { has_original(run, page) }
  }
}

// Every page from 1 to the last has an original, and so does any before page 1.
spec fn is_whole(run: Run) -> Bool {
  (first, last) = (run.scans[0].position, run.scans[run.scans.size - 1].position)
  first <= first_page(run)
    and (every page in first..last + 1 { has_original(run, page) })
    and has_both_sides(run)
    and has_distinct_names(run.scans)
    and run.skips.is_empty()
}

// The front of leaf n has position 2n, and its back has the next.
spec fn first_page(run: Run) -> Int {
  if run.unit == :leaf { 2 } else { 1 }
}

spec fn has_both_sides(run: Run) -> Bool {
  run.unit == :page or (run.unit == :leaf and run.scans[run.scans.size - 1].position % 2 == 1)
}

// A spread's name counts at its first page.
spec fn has_distinct_names(scans: [Scan]) -> Bool {
  every j in 0..scans.size {
    every i in 0..j {
      scans[i].is_second_page or scans[j].is_second_page or scans[i].file.name != scans[j].file.name
    }
  }
}
