// missing-pages [--book FILE] [LIST]
//
// Reads a batch's image filenames, and prints the places in the book to recheck.
import cli
import io
import system
import ./description { Description, DescriptionError }
import ./order { Name }
import ./report { Report }
import ./runs

// Finds the pages that are missing from a batch of scans. LIST has one filename on each line.
// Without it, the names are read from standard input.
data Options {
  list: cli.FileOrDash?,
  files: Bool,      // list every file under its run
  book: cli.File?,  // check the scans against this description of the book
}

Options is cli.Cli { list as "LIST", book as "--book FILE" }

type ListError = empty | zero_byte(line: Int)

fn read_names(list: cli.FileOrDash?) -> List<Name> {
  var names = List<Name>(), line_number = 0
  io.reader_or_stdin(list?.path()).each_line(line => {
    line_number += 1
    name = Name.of(copy line.trim()) else fail ListError.zero_byte(line_number)
    if not name.is_empty() { names.push(name) }
  })

  if names.is_empty() { fail ListError.empty }
  names
}

// The lines are decoded as the list's names are, so that any name can be described.
fn read_book(file: cli.File?) -> Description? {
  var lines = List<Text>()
  io.reader(try file?.path()).each_line(line => lines.push(system.decode_file_name(line)))
  description.parse(lines)
}

// Prints the message on standard error, with any control characters escaped, and returns the code.
fn report_error(exit_code: u8, message: Str) -> u8 {
  io.report(exit_code, "missing-pages: {system.unquoted_line(message)}")
}

fn main() -> u8 {
  // The report is on the names that were read, and there's none unless their order was confirmed.
  claim before order.sort(names) { last read_names(_) returned listed and names == listed }
  claim before runs.infer(files) { last order.sort(_) returned sorted and files == sorted }
  claim before Report.new(layout, _, _) {
    last runs.infer(_) returned inferred and layout == inferred
  }

  claim before Report.new(_, _, book) { last read_book(_) returned described and book == described }
  claim before io.write_stdout(bytes) {
    last Report.new(_, _, _) returned found and bytes == found.text().bytes
  }

  claim never uses Console except [cli.read, cli.report, io.write_stdout]

  // Once the command line is accepted, 0 and 1 mean that the report was written, and 0 that nothing
  // is missing, doubtful or unplaced.
  claim if result <= 1 {
    cli.report called
      or (io.write_stdout returned _
        and last runs.infer(_) returned layout
        and last read_book(_) returned book
        and (result == 0) == report.is_complete(layout, book))
  }

  options = cli.read<Options>("missing-pages") catch e { return cli.report(e) }
  book = read_book(options.book) catch e {
    return report_error(2, match e {
      io.Error(reason) => "{reason}"
      DescriptionError(:no_section) => "the description has no section"
      DescriptionError(:bad_line(line, mistake)) => "line {line} of the description: {mistake.text}"
    })
  }

  names = read_names(options.list) catch e {
    return report_error(2, match e {
      io.Error(reason) => "{reason}"
      ListError(:empty) => "the list has no filenames"
      ListError(:zero_byte(line)) => "line {line} has a zero byte. Save the list as UTF-8 text"
    })
  }

  files = order.sort(names) catch e {
    return report_error(3, "strverscmp contradicts itself about {e.left} and {e.right}")
  }

  found = Report(runs.infer(files), options.files, book)
  io.write_stdout(found.text()) catch e { return report_error(3, "the report is incomplete: {e}") }

  if found.is_clean() { 0 } else { 1 }
}
