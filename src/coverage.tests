import ./batches { batch }
import ./description
import ./runs

fn only_run(names: Str) -> Run {
  [run] = runs.infer(batch(names)).runs else panic("a test's names make one run")
  run
}

fn missing_positions(names: Str, numbers: Str) -> Text {
  missing(only_run(names), description.parse_section("*#: {numbers}"))
    .map(stretch => "{stretch.first}..{stretch.last}")
    .join(" ")
}

test missing_positions {
  "p1 p2 p3", "1-3"                   => ""
  "p3 p4 p8", "1-10 lacks 6"          => "1..2 5..5 7..7 9..10"
  "p1 p9", "0-9 lacks 7, 2-5, 3-4, 7" => "0..0 6..6 8..8"
  "p1 p2 p20", "5-9"                  => "5..9"
  "p1 p2", "1-9 lacks 1-9"            => ""
  "p1 p2 p2_redo p3_redo", "1-4"      => "4..4"
  "f1r f1v f3r", "1-4 lacks 2"        => "7..9"
  "f1r f2r", "1-3"                    => "3..3"
  "f1r f1v", "1-999999999999999999"   => "4..1999999999999999999"
}

fn surplus_names(names: Str, numbers: Str) -> Text {
  surplus(only_run(names), description.parse_section("*#: {numbers}"))
    .map(scan => scan.file.name)
    .join(" ")
}

test surplus_names {
  "p1 p2 p3", "1-9"                        => ""
  "p1 p2 p3 p4 p5", "2-4 lacks 3"          => "p1 p3 p5"
  "p1 copy_p2 p2 p3_redo", "1"             => "p2 p3_redo"
  "f1r f1v f2r f2v f3r f3v", "1-3 lacks 2" => "f2r f2v"
}
