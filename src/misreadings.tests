// These batches are easy to read in a way that passes a lost page, or that sends the operator to
// the wrong place. Each kind has the whole report on a small batch, and then made-up books.
import server/scenarios { CommandResult, run_command, write_file }
import ./batches { pages }
import ./main { with_tool }

fn expect_held_back(names: [Text], stdout: Str, book: Str = "") {
  with_tool(() => {
    write_file("book.txt", book)
    args = if book.is_empty() { "" } else { "--book book.txt" }
    expect run_command(args, input: names.join("\n")) == CommandResult { exit_code: 1, stdout }
  })
}

test "thumbnails are a run of their own in a volume that starts at 301" with scenarios {
  names = [301, 302, 303, 306, 307, 308].map(page => "p{page}.tif")
    + pages(301, 308).map(page => "p{page}_thumb.jpg")
  stdout = """
    14 files: 14 in 2 runs, 0 unplaced. 1 gap found.

    Missing:
      pages 304 to 305, between p303.tif and p306.tif

    Doubtful:
      no section fits the run from p301_thumb.jpg to p308_thumb.jpg
      pages 1 to 300 may be missing before p301_thumb.jpg

    Pages lost from the end of a run leave no gap, and nor does a whole lost run.
    Check in the book what comes after:
      p308_thumb.jpg (page 308)

    Runs:
      pages 301 to 308 in 6 files, from p301.tif to p308.tif, checked against the book
      pages 301 to 308 in 8 files, from p301_thumb.jpg to p308_thumb.jpg

    """
  expect_held_back(names, stdout, book: "p#.tif: 301-308\n")
}
