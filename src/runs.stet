// Works out the numbering runs in a batch.
import ./choice
import ./counters { Counter }
import ./gaps { Scan }
import ./items
import ./names { Numerals, Reading, Reason, Side, Surroundings }
import ./numbering
import ./numerals
import ./order { File }
import ./rescans { Member }
import ./restarts
import ./roman { Roman }
import ./sides { Unit }
import ./skips { Extent, Placed, Skip }
import ./spreads
import ./styles
import ./titles
import ./zeros { Misorder }

// Its scans are in page order, and each page's originals come before its rescans.
pub data Run {
  numerals: Numerals,
  unit: Unit,
  scans: List<Scan>,
  surroundings: List<Surroundings>,  // Those of its names, each given once
  extent: Extent,
  skips: List<Skip>,  // Those within it, and then any between it and the next run
  misorders: List<Misorder>,
}
  where not scans.is_empty()
    and every i in 1..scans.size { scans[i - 1].position <= scans[i].position }

pub data Unplaced { file: File, reason: Reason }
pub data Layout { runs: List<Run>, unplaced: List<Unplaced> }

pub fn infer(files: [File]) -> Layout {
  // Each file is in one run or is unplaced, and there are no others.
  claim is_permutation(result.files(), files)

  layout = propose(files)
  placed = layout.files()
  if placed.sorted_by(file => file.rank) != files { panic("a file was dropped or placed twice") }
  layout
}

pub fn Layout.files(self) -> List<File> {
  @runs.flat_map(run => run.files()) + @unplaced.map(each => each.file)
}

fn propose(files: [File]) -> Layout {
  var batch = read_batch(files, []), title_words = List<Text>()
  while titles.find_words(batch.series) is some(words) {
    title_words.append(words)
    batch = read_batch(files, title_words)
  }

  var layout = Layout { runs: [], unplaced: batch.unreadable }
  for edit series in batch.series {
    sides.settle(edit series)
    items.settle(edit series)
    if is_numbering(series) {
      layout.add_series(series)
    } else {
      for reading in series {
        layout.unplaced.push(Unplaced { file: reading.file, reason: :alone })
      }
    }
  }

  layout.runs.sort_by(run => run.first().file.rank)
  layout.unplaced.sort_by(each => each.file.rank)
  layout.add_skips_between_runs()
  layout
}

fn Layout.add_skips_between_runs(edit self) {
  for each in skips.between(@runs.map(run => run.extent)) {
    skip = Skip {
      before: each.earlier.map(at => @runs[at].last().file),
      after: @runs[each.later].first().file,
    }

    @runs[each.earlier else each.later].skips.push(skip)
  }
}

data Batch { series: List<List<Reading>>, unreadable: List<Unplaced> }

fn read_batch(files: [File], title_words: [Text]) -> Batch {
  var unreadable = List<Unplaced>(), options = List<List<Reading>>()
  for file in files {
    readings = names.readings(file, title_words) catch reason {
      unreadable.push(Unplaced { file, reason })
      continue
    }

    options.push(readings)
  }

  pages = choice.choose(spreads.settle(numerals.settle(options)))
  Batch { series: pages.group_by(reading => reading.series).values(), unreadable }
}

fn is_numbering(series: [Reading]) -> Bool {
  varies = numbering.count_numbers(series) > 1
  match series[0].series.numerals {
    // A number that never changes, as in map_1890.tif, is only a page if it's labeled as one.
    :arabic => varies or series[0].series.is_labeled()
    // Single letters may be an alphabet, as in appendix_c.tif and appendix_d.tif.
    :roman => varies and series.any(reading => roman.text(Roman(reading.number)).size > 1)
  }
}

// The runs are drawn from the unmarked files alone, so that a marked rescan can't start, split or
// join one.
fn Layout.add_series(edit self, series: [Reading]) {
  groups = draw_runs(series.filter(reading => not reading.is_marked()))
  group_counters = groups.map(group => counters.find(rescans.originals(group)))
  var with_rescans = copy groups
  for rescan in series.filter(reading => reading.is_marked()) {
    if home_of(rescan, groups, group_counters) is some(at) {
      with_rescans[at].push(Member { reading: rescan, role: :marked })
    } else {
      @unplaced.push(Unplaced { file: rescan.file, reason: :stray_rescan })
    }
  }

  for group in take with_rescans { @add_run(group) }
}

// Splits the files by item, then by the numbers before their pages, and then by style.
fn draw_runs(unmarked: [Reading]) -> List<List<Member>> {
  items.separate(unmarked).flat_map(item => restarts.split(item)).flat_map(stretch => {
    var runs = styles.split(rescans.find_further_shots(stretch))
    rescans.find_late_takes(edit runs)
    runs
  })
}

// A marked rescan goes with the file in its section whose name is most like its own.
fn home_of(rescan: Reading, groups: [List<Member>], group_counters: [Counter?]) -> Size? {
  var home: Size? = none, best = (false, false, (0, 0), false, false, 0)
  for at, group in groups {
    counter = group_counters[at]
    fit = counter?.fit(rescan) else (0, 0)
    for member in group {
      other = member.reading
      is_same_section =
        counter?.is_same_section(other, rescan) else (other.section == rescan.section)
      if not is_same_section or other.item != rescan.item { continue }
      distance = max(max(other.number - rescan.last_page(), rescan.number - other.last_page()), 0)
      likeness = (
        other.may_be_padded_like(rescan),
        other.tail == rescan.tail,
        fit,
        distance == 0,
        other.prefix == rescan.prefix and other.extension == rescan.extension,
        -distance,
      )
      if home is none or likeness > best {
        home = at
        best = likeness
      }
    }
  }

  home
}

fn Layout.add_run(edit self, take members: List<Member>) {
  readings = members.map(member => member.reading)
  originals = rescans.originals(members)
  unit = sides.unit_of(originals)

  // Some bureaus mark only the backs, as in f12 and f12v.
  marks_fronts = originals.any(reading => reading.side == :front)
  var by_side = Map<Side, List<Member>>()
  for member in take members {
    if unit == :leaf and marks_fronts and member.reading.side is none {
      @unplaced.push(Unplaced { file: member.reading.file, reason: :no_side })
    } else {
      side = if unit == :leaf and member.reading.side == :back { Side.back } else { :front }
      by_side.get_or_insert(side, []).push(member)
    }
  }

  var placed = List<Placed>()
  for side, edit one_side in by_side {
    rescans.find_within_side(edit one_side)
    for member in one_side { placed.push(place(member, unit, side)) }
  }

  placed.sort_by(each => (each.position, each.role != :original, each.reading.file.rank))
  @runs.push(Run {
    numerals: readings[0].series.numerals,
    unit,
    scans: scans_of(placed),
    surroundings: Set.of(placed.map(each => each.reading.surroundings())).keys(),
    extent: Extent(readings, placed),
    skips: skips.within(placed),
    misorders: zeros.find(readings),
  })
}

fn place(member: Member, unit: Unit, side: Side) -> Placed {
  claim result.reading == member.reading and result.role == member.role

  // A spread is at its own number and the next, and any other file is at just its own.
  claim unit.number_at(result.position) == member.reading.number
  claim match result.second_position {
    none => not member.reading.is_spread()
    some(position) =>
      member.reading.is_spread() and unit.number_at(position) == member.reading.number + 1
  }

  reading = member.reading
  position = unit.position(reading.number, side)
  second_position = if reading.is_spread() {
    unit.position(reading.last_page(), side)
  } else {
    none
  }

  Placed { reading, role: member.role, position, second_position }
}

fn scans_of(placed: [Placed]) -> List<Scan> {
  // A file stands for each of its pages, so neither page of a spread can be called missing.
  claim every each in placed {
    result.any(scan => scan.file == each.reading.file and scan.position == each.position)
  }

  claim every each in placed {
    if each.second_position is some(position) {
      result.any(scan => scan.file == each.reading.file and scan.position == position)
    }
  }

  // It stands for no other page, and a rescan is the original of neither.
  claim every scan in result {
    any each in placed {
      scan.file == each.reading.file
        and scan.is_rescan == (each.role != :original)
        and if scan.is_second_page {
          each.second_position == scan.position
        } else {
          each.position == scan.position
        }
    }
  }

  var scans = List<Scan>()
  for each in placed {
    scan = Scan {
      file: each.reading.file,
      position: each.position,
      is_rescan: each.role != :original,
    }

    scans.push(scan)
    if each.second_position is some(position) {
      scans.push(Scan { ..scan, position, is_second_page: true })
    }
  }

  scans.sort_by(scan => (scan.position, scan.is_rescan, scan.file.rank))
  scans
}

// A spread is one file.
pub fn Run.files(self) -> List<File> {
  @scans.filter(scan => not scan.is_second_page).map(scan => scan.file)
}

pub fn Run.first(self) -> read Scan { @scans[0] }

// The first scan of the last page, which is its original if it has one.
pub fn Run.last(self) -> read Scan {
  claim @scans.has(result) and every scan in @scans { scan.position <= result.position }

  @first_of_page(@scans.size - 1)
}

// The first scan of the page that the scan at `at` is on.
pub fn Run.first_of_page(self, at: Size) -> read Scan {
  require at < @scans.size

  claim @scans.has(result) and result.position == @scans[at].position

  @scans[@scans.partition_point(scan => scan.position < @scans[at].position)]
}
