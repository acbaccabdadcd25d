// Helpers for tests.
import ./order { File, Name }

// Sorts names that have spaces between them, by the real strverscmp.
pub fn batch(names: Str) -> List<File> {
  order.sort(names.words().map(name => Name(copy name.bytes))) catch _ {
    panic("the real strverscmp is consistent")
  }
}

// Returns the lines under one of a report's headings, sorted and without their indentation.
pub fn lines_under(heading: Str, report: Str) -> List<Text> {
  rest = report.cut_text("\n{heading}\n").1 else return []
  rest.cut_text("\n\n").0.lines().map(line => "{line.trim()}").sorted()
}

pub fn pages(first: Int, last: Int) -> List<Int> {
  List.filled_by(max(last - first + 1, 0), at => first + at)
}
