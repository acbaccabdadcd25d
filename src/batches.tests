// Helpers that make up a batch of names, and return what the program makes of it.
import ./order { File, Name }
import ./runs

pub type Few = Int where 0 <= it <= 3
pub type Several = Int where 1 <= it <= 12
pub type Start = Int where 1 <= it <= 1200
pub type Width = Int where 1 <= it <= 4
pub type Flags = List<Bool> where it.size <= 12

// Which of the ten numbers after the first were lost.
pub type EarlyLosses = List<Bool> where it.size <= 10

// How the names of a set of copies end, where the masters end with .tif.
pub table Copies | ending: Str {
  thumbnails     | "_thumb.jpg"
  jpegs          | ".jpg"
  again          | "_again.tif"
}

pub fn pages(first: Int, last: Int) -> List<Int> {
  List.filled_by(max(last - first + 1, 0), at => first + at)
}

// Returns the numbers from `first` to `last`, less those that were lost.
pub fn kept(first: Int, last: Int, are_lost: EarlyLosses) -> List<Int> {
  pages(first, last).filter(number => are_lost.get(number - first - 1) != true)
}

// Takes names that have spaces between them.
pub fn listed(names: Str) -> List<Text> { names.words().map(name => "{name}") }

// The same, for names that still need their extension.
pub fn tiffs(stems: Str) -> List<Text> { stems.words().map(stem => "{stem}.tif") }

// Sorts names that have spaces between them, by the real strverscmp.
pub fn batch(names: Str) -> List<File> {
  order.sort(names.words().map(name => Name(copy name.bytes))) catch _ {
    panic("the real strverscmp is consistent")
  }
}

// Returns the pages that have no original in the run that has this file, from 1 to its last.
pub fn lacking(names: [Text], file: Str) -> List<Int> {
  layout = runs.infer(batch(names.join(" ")))
  expect layout.unplaced == []
  run = layout.runs.first_where(each => each.scans.any(scan => scan.file.name == file))
    else panic("the file is one of the names")
  pages(run.unit.position(1, :front), run.last().position)
    .filter(page => not run.scans.any(scan => scan.position == page and not scan.is_rescan))
}

// Returns the lines under one of a report's headings, sorted and without their indentation.
pub fn lines_under(heading: Str, report: Str) -> List<Text> {
  rest = report.cut_text("\n{heading}\n").1 else return []
  rest.cut_text("\n\n").0.lines().map(line => "{line.trim()}").sorted()
}
