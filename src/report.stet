// Words the findings for the operator.
import printf
import ./gaps { Gap, Position, Scan }
import ./roman { Roman }
import ./runs { Layout, Run }
import ./sides

const end_warning = "Pages lost from the end of a run leave no gap, and nor does a whole lost run."

// The lines under each of the report's headings.
pub type Report {
  file_count: Int = 0,
  missing: List<Text> = [],
  doubtful: List<Text> = [],
  unplaced: List<Text> = [],
  ends: List<Text> = [],
  runs: List<Text> = [],
  repeats: List<Text> = [],
  misorders: List<Text> = [],
}

pub fn Report.new(layout: Layout, lists_files: Bool) -> Report {
  var report = Report { file_count: layout.files().size }
  for each in layout.unplaced { report.unplaced.push("{each.file.name}: {each.reason.text}") }
  for run in layout.runs { report.add_run(run, layout.runs, lists_files) }
  report
}

fn Report.add_run(edit self, run: Run, all_runs: [Run], lists_files: Bool) {
  findings = gaps.find(run.scans)
  for gap in findings.gaps { @missing.push(describe_gap(run, gap)) }
  if late_start(run, all_runs) is some(line) { @doubtful.push(line) }
  for scans in stretches(findings.lone_rescans) {
    @doubtful.push(describe_lone_rescans(run, scans))
  }

  if absent_side(run) is some(line) { @doubtful.push(line) }
  if listed_twice(run) is some(line) { @doubtful.push(line) }
  @ends.push("{run.last().file.name} ({span(run, run.last().position)})")
  @runs.push(describe_run(run))
  for pair in run.misorders {
    @misorders.push("{pair.first.name} sorts before {pair.second.name}")
  }

  for page in run.scans.chunks_by(scan => scan.position) {
    line = "{span(run, page[0].position)}: {page.map(scan => scan.file.name).join(", ")}"
    if page.size > 1 { @repeats.push(line) }
    if lists_files { @runs.push("  {line}") }
  }
}

// The ends don't count here, since they always need checking.
pub fn Report.is_clean(self) -> Bool {
  @missing.is_empty() and @doubtful.is_empty() and @unplaced.is_empty()
}

pub fn Report.text(self) -> Text {
  placed = @file_count - @unplaced.size
  "{@file_count.with_noun("file", "files")}: {placed.with_commas()} in {@ends.size.with_noun("run", "runs")}, "
    + "{@unplaced.size.with_commas()} unplaced. {@missing.size.with_noun("gap", "gaps")} found.\n"
    + section("Missing:", @missing)
    + section("Doubtful:", @doubtful)
    + section("Unplaced:", @unplaced)
    + section("{end_warning}\nCheck in the book what comes after:", @ends)
    + section("Runs:", @runs)
    + section("Scanned more than once, and counted once:", @repeats)
    + section("Leading zeros put these out of order, so they were read by number:", @misorders)
}

fn section(heading: Str, lines: [Text]) -> Text {
  if lines.is_empty() { return "" }
  "\n{heading}\n" + lines.map(line => "  {printf.replace_control_chars(line)}\n").join("")
}

fn describe_gap(run: Run, gap: Gap) -> Text {
  lost = span(run, gap.before.position + 1, gap.after.position - 1)
  "{lost}, between {gap.before.file.name} and {gap.after.file.name}"
}

fn late_start(run: Run, all_runs: [Run]) -> Text? {
  (first, usual_start) = (run.first(), run.unit.position(1, :front))
  if first.position <= usual_start { return none }

  line = "{span(run, usual_start, first.position - 1)} may be missing before {first.file.name}"
  earlier = all_runs.first_where(other => {
    other.unit.number_at(other.last().position) + 1 == run.unit.number_at(first.position)
  }) else return line

  "{line}, unless its numbering carries on from {earlier.last().file.name}"
}

fn absent_side(run: Run) -> Text? {
  (first, last) = (run.first(), run.last())
  match run.unit {
    :page => none
    :leaf if sides.side_at(last.position) == :back => none
    :leaf => "{span(run, last.position + 1)} may be missing after {last.file.name}"
    :half_leaf => "only one side of each leaf is here, from {first.file.name} to {last.file.name}"
  }
}

// One folder can't hold a name twice, so these may be two sections that fill each other's gaps.
fn listed_twice(run: Run) -> Text? {
  var seen = Set<Text>()
  for scan in run.scans {
    if seen.has(scan.file.name) {
      return "{scan.file.name} is listed twice. If that's two sections, give each name its folder"
    }

    seen.add(scan.file.name)
  }

  none
}

// Splits scans that are in page order wherever a page is skipped.
fn stretches(scans: [Scan]) -> List<List<Scan>> {
  var all = List<List<Scan>>()
  for at, scan in scans {
    if at == 0 or scan.position > scans[at - 1].position + 1 { all.push([]) }
    all[all.size - 1].push(scan)
  }

  all
}

fn describe_lone_rescans(run: Run, scans: [Scan]) -> Text {
  (first, last) = (scans[0], scans[scans.size - 1])
  files = if scans.size == 1 { first.file.name } else { "{first.file.name} to {last.file.name}" }
  "{span(run, first.position, last.position)}: only what may be a rescan or an insert, {files}"
}

fn describe_run(run: Run) -> Text {
  (first, last) = (run.first(), run.last())
  "{span(run, first.position, last.position)} in {run.scans.size.with_noun("file", "files")}, "
    + "from {first.file.name} to {last.file.name}"
}

// Names the positions from `first` to `last`, such as "pages 3 to 4" or "leaf 2 back".
fn span(run: Run, first: Position, last: Position? = none) -> Text {
  end = last else first
  (low, high) = (numeral(run, first), numeral(run, end))
  if run.unit == :leaf and (sides.side_at(first) == :back or sides.side_at(end) == :front) {
    from = "leaf {low} {sides.side_at(first).name}"
    return if first == end { from } else { "{from} to leaf {high} {sides.side_at(end).name}" }
  }

  (one, many) = if run.unit == :page { ("page", "pages") } else { ("leaf", "leaves") }
  if low == high { "{one} {low}" } else { "{many} {low} to {high}" }
}

fn numeral(run: Run, position: Position) -> Text {
  number = run.unit.number_at(position)
  match run.numerals {
    :arabic => "{number}"
    :roman => roman.text(Roman(number))
  }
}
