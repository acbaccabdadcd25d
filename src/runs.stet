// Works out the numbering runs in a batch.
import ./gaps { Scan }
import ./names { Reading, Reason }
import ./order { File }

// Its scans are in page order.
pub data Run { scans: List<Scan> } where not scans.is_empty()

pub data Unplaced { file: File, reason: Reason }
pub data Layout { runs: List<Run>, unplaced: List<Unplaced> }

pub fn infer(files: [File]) -> Layout {
  // Each file is in one run or is unplaced, and there are no others.
  claim is_permutation(result.files(), files)

  layout = propose(files)
  placed = layout.files()
  if placed.sorted_by(file => file.rank) != files { panic("a file was dropped or placed twice") }
  layout
}

pub fn Layout.files(self) -> List<File> {
  @runs.flat_map(run => run.scans.map(scan => scan.file)) + @unplaced.map(each => each.file)
}

fn propose(files: [File]) -> Layout {
  var layout = Layout { runs: [], unplaced: [] }, readings = List<Reading>()
  for file in files {
    reading = names.read(file) catch reason {
      layout.unplaced.push(Unplaced { file, reason })
      continue
    }

    readings.push(reading)
  }

  for _, section in readings.group_by(reading => (reading.series, reading.section)) {
    layout.add_run(section)
  }

  layout
}

fn Layout.add_run(edit self, readings: [Reading]) {
  var scans = readings.map(reading => Scan { file: reading.file, position: reading.number })
  scans.sort_by(scan => (scan.position, scan.file.rank))
  @runs.push(Run { scans })
}

pub fn Run.first(self) -> read Scan { @scans[0] }
pub fn Run.last(self) -> read Scan { @scans[@scans.size - 1] }
