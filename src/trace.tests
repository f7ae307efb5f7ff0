test "lines are grouped by file, and numbered as an editor would" {
  files = parse("# a comment\n2 b fault 7\n\n1.5 a window 4 8\n3 b fault 0")
  expect files == [
    FileTrace {
      name: "a",
      windows: [Window { line: 4, time: 1_500_000_000, first_page: 4, length: 8 }],
    },
    FileTrace {
      name: "b",
      faults: [
        Fault { line: 2, time: 2_000_000_000, page: 7 },
        Fault { line: 5, time: 3_000_000_000, page: 0 },
      ],
    },
  ]
}

expect parse("").is_empty()
expect parse("\u{feff} 1\t a  fault\t2 \r\n") == parse("1 a fault 2")

test "a file name may have spaces, and words that look like the rest of a line" {
  name = each("my  file", "fault", "window", "a fault 1", "a window 1", "#é", "n".repeat(4_096))
  files = parse("1 {name} fault 2\n1 {name} window 2 3")
  expect files.size == 1 and files[0].name == name
  expect files[0].faults.size == 1 and files[0].windows.size == 1
}

fn problem_in(line: [u8]) -> Problem? {
  _ = parse(concat(["1 a fault 1\n", line, "\nalso bad"])) catch bad {
    if bad.line == 2 { return bad.problem }
  }

  none
}

test "a bad line is named, with what's wrong" {
  for line in [
    "1", "1 a", "1 fault 2", "1 a fault", "1 a fault 2 3", "1 a window 2", "1 a read 2",
  ] {
    expect problem_in(line) == :wrong_shape
  }

  for time in ["-1", "+1", ".5", "1.", "1.2.3", "1e3", "1.0000000001", "18446744073709551616"] {
    expect problem_in("{time} a fault 1") == :bad_time
  }

  for page in ["-1", "x", "1.5", "4611686018427387904", "99999999999999999999"] {
    expect problem_in("1 a fault {page}") == :bad_page
    expect problem_in("1 a window {page} 1") == :bad_page
  }

  for length in ["0", "-1", "x", "4294967297"] {
    expect problem_in("1 a window 1 {length}") == :bad_length
  }

  expect problem_in("1 {"n".repeat(4_097)} fault 1") == :bad_file_name
  expect problem_in([0xff]) == :not_text and problem_in([0xff, '\r', 0]) == :not_text
  expect problem_in("18446744073709551615.999999999 a window 4611686018427387903 4294967296")
    is none
}

test "a trace whose lines end with just a carriage return is refused" {
  first = each("1 a window 0 4", "# a comment")
  expect parse("{first}\r2 a fault 0\r3 a fault 1\r") fails BadLine {
    line: 1,
    problem: :stray_return,
  }
}

table Written | text: Str {
  fault       | "1 a fault 2"
  window      | "1 a window 2 3"
  comment     | "# 1 a fault 2"
  blank       | ""
}

table Ending | text: Str | has_line_feed: Bool {
  unix       | "\n"      | true
  windows    | "\r\n"    | true
  doubled    | "\r\r\n"  | true
  reversed   | "\n\r"    | true
  old_mac    | "\r"      | false
}

test "however its lines end, a trace is either counted in full or refused" (
  lines: List<(Written, Ending)>,
) {
  files = parse(lines.map(((line, ending)) => "{line.text}{ending.text}").join("")) catch _ {
    expect lines.any(((_, ending)) => not ending.has_line_feed)
    return
  }

  expect files.sum(file => file.faults.size) == lines.count(((line, _)) => line is :fault)
  expect files.sum(file => file.windows.size) == lines.count(((line, _)) => line is :window)
  expect files.all(file => file.name == "a")
}

test "a trace that lost all of its line breaks never looks like a run with no files" (
  lines: List<Written>,
) {
  start = each("", " ", "\u{feff}")
  files = parse("{start}{lines.map(line => line.text).join("")}{each("", "\r")}") catch bad {
    expect bad.line == 1 and lines.any(line => line is not :blank)
    return
  }

  expect files.is_empty() == lines.all(line => line is :blank)
}

expect time_text(0) == "0" and time_text(10_050_000_000) == "10.05"

test "a window reads back as it was written" (
  whole: u64,
  billionths: u32,
  first_page: Page,
  length: Length,
) {
  time = i128(whole) * time_scale + billionths % time_scale
  files = parse("{time_text(time)} a window {first_page} {length}")
  expect files[0].windows == [Window { line: 1, time, first_page, length }]
}

test "any bytes are read or refused, without a panic" (before: List<u8>, after: Text) {
  _ = parse(concat([before, each(" fault ", " window 1 "), after])) catch _ { return }
}
