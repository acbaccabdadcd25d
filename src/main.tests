// These tests run the real main, with the real strverscmp, on a simulated machine.
import server/scenarios { CommandResult, run_command }
import ./libc { Libc }

fn with_tool(scene: fn()) {
  scenarios.run(main, autostart: false, files: [("list", "p10.tif\np9.tif\n")], scene)
}

fn refusal(exit_code: u8, message: Str) -> CommandResult {
  CommandResult { exit_code, stderr: "missing-pages: {message}\n" }
}

test "the list comes from a file or standard input, as any editor saves it" with scenarios {
  with_tool(() => {
    expected = run_command("list")
    expect expected == CommandResult { stdout: "p9.tif\np10.tif\n" }
    expect run_command("", input: "p9.tif\np10.tif") == expected
    expect run_command("-", input: "\u{feff}p10.tif \r\n\r\np9.tif\r\n") == expected
  })
}

test "a list that can't be used is refused" with scenarios {
  with_tool(() => {
    expect run_command("x") == refusal(2, `"x": no such file or folder`)
    expect run_command("", input: "\n \n") == refusal(2, "the list has no filenames")
    expect run_command("", input: "p1.tif\np\02.tif\n")
      == refusal(2, "line 2 has a zero byte. Save the list as UTF-8 text")
  })
}

test "there's no report if strverscmp contradicts itself" with scenarios {
  Libc.strverscmp_each.answer_next([0, 1])
  with_tool(() => {
    expect run_command("list")
      == refusal(3, "strverscmp contradicts itself about p9.tif and p10.tif")
  })
}
