// These tests run the real main, with the real strverscmp, on a simulated machine.
import server/scenarios { CommandResult, run_command, write_file }
import ./libc { Libc }

pub fn with_tool(scene: fn()) {
  scenarios.run(main, autostart: false, files: [("list", "p10.tif\np9.tif\n")], scene)
}

// Gives the names to the real main, with any description, and checks all that it prints.
pub fn expect_output(names: [Text], stdout: Str, exit_code: u8, book: Str = "", args: Str = "") {
  with_tool(() => {
    write_file("book.txt", book)
    all_args = if book.is_empty() { args } else { "--book book.txt {args}" }
    expect run_command(all_args, input: names.join("\n")) == CommandResult { exit_code, stdout }
  })
}

fn refusal(exit_code: u8, message: Str) -> CommandResult {
  CommandResult { exit_code, stderr: "missing-pages: {message}\n" }
}

test "a whole batch exits with 0, and still warns about its end" with scenarios {
  with_tool(() => {
    stdout = """
      2 files: 2 in 1 run, 0 unplaced. 0 gaps found.

      Pages lost from the end of a run leave no gap, and nor does a whole lost run.
      Check in the book what comes after:
        p2.tif (page 2)

      Runs:
        pages 1 to 2 in 2 files, from p1.tif to p2.tif
          page 1: p1.tif
          page 2: p2.tif

      """
    expect run_command("--files", input: "p2.tif\np1.tif\n") == CommandResult { stdout }
  })
}

test "a gap, a doubt or an unplaced file exits with 1" with scenarios {
  with_tool(() => {
    expect run_command("", input: each("p1\np3", "p2\np3", "p1\np2\ncover")).exit_code == 1
  })
}

test "a name that isn't UTF-8, or has control characters, is shown safely" with scenarios {
  with_tool(() => {
    output = run_command("", input: concat(["caf", [0xe9], "1\ncaf", [0xe9], "3\n\x1b\x07\n"]))
    expect output.stdout.contains("page 2, between caf\u{fffd}1 and caf\u{fffd}3\n")
    expect output.stdout.contains("\n  \u{fffd}\u{fffd}: it has no page number\n")
  })
}

test "the list comes from a file or standard input, as any editor saves it" with scenarios {
  with_tool(() => {
    expected = run_command("list")
    expect expected.stdout.contains("pages 9 to 10 in 2 files, from p9.tif to p10.tif")
    expect run_command("", input: "p9.tif\np10.tif") == expected
    expect run_command("-", input: "\u{feff}p10.tif \r\n\r\np9.tif\r\n") == expected
  })
}

test "a list that can't be used is refused" with scenarios {
  with_tool(() => {
    expect run_command("x") == refusal(2, `"x": no such file or folder`)
    expect run_command("", input: each("\n \n", "\n  \n"))
      == refusal(2, "the list has no filenames")
    expect run_command("", input: "p1.tif\np\02.tif\n")
      == refusal(2, "line 2 has a zero byte. Save the list as UTF-8 text")
  })
}

test "there's no report if strverscmp contradicts itself" with scenarios {
  Libc.strverscmp_each.answer_next([0, 1])
  with_tool(() => {
    expect run_command("list")
      == refusal(3, "strverscmp contradicts itself about p9.tif and p10.tif")
  })
}

test "a description that can't be used is refused" with scenarios {
  with_tool(() => {
    expect run_command("--book book list") == refusal(2, `"book": no such file or folder`)
    write_file("book", "extra: cover.tif\n")
    expect run_command("--book book list") == refusal(2, "the description has no section")
    write_file("book", "extra: cover.tif\n\np#: 1-3 lacks 4\n")
    expect run_command("--book book", input: "p1.tif\np2.tif\np3.tif\n")
      == refusal(2, "line 3 of the description: what a section lacks has to be inside its range")
  })
}

test "a description is read as any editor saves it, and can match any name" with scenarios {
  with_tool(() => {
    write_file("book", concat(["\u{feff}caf", [0xe9], "#: 7-8\r\n\r\n"]))
    for (accent, exit_code) in [(u8(0xe9), 0), (0xe8, 1)] {
      input = concat(["caf", [accent], "7\ncaf", [accent], "8\n"])
      expect run_command("--book book", input).exit_code == exit_code
    }
  })
}
