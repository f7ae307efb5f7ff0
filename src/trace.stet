// Reads a trace. Each line is a fault or a window, and a line that's blank or begins with # is
// skipped:
//
//     TIME FILE fault PAGE
//     TIME FILE window FIRST_PAGE LENGTH
must only panic explicitly

import ./trace_format as format { fault_count, lines_in, meaning, window_count }

// Billionths of whichever unit the trace counts in. It's wide, so that both seconds with nine
// places and nanoseconds since 1970 are exact.
pub type Time = i128

const time_places = 9
const time_scale = 1_000_000_000

// The limits leave room for any real file, and keep a window's end and a trace's totals in an Int.
pub type Page = Int where 0 <= it < 1 << 62
pub type Length = Int where 1 <= it <= 1 << 32
const max_file_name_bytes = 4_096

// `line` counts from 1.
pub data Fault { line: Int, time: Time, page: Page }
pub data Window { line: Int, time: Time, first_page: Page, length: Length }

// One file's part of a trace, in the order of its lines.
pub data FileTrace { name: Text, windows: List<Window> = [], faults: List<Fault> = [] }

pub table Problem | message: Str {
  not_text        | "it isn't UTF-8 text"
  wrong_shape     | "it must be `TIME FILE fault PAGE` or `TIME FILE window FIRST_PAGE LENGTH`"
  bad_time        | "its time must be a number below 2^64, with no sign and at most 9 decimal places"
  bad_file_name   | "its file name is longer than 4,096 bytes"
  bad_page        | "its page must be a whole number from 0 to 2^62 - 1"
  bad_length      | "its length must be a whole number from 1 to 2^32"
  stray_return    | "it has a carriage return inside it, and lines must end with LF or CR LF"
  lost_breaks     | "the whole trace is one comment, so its line breaks may have been lost (with curl, use --data-binary and not -d)"
}

pub data BadLine { line: Int, problem: Problem }

spec fn is_fault_of(said: format.Meaning, file: [u8], fault: Fault) -> Bool {
  said is :fault(name, time, page) and name == file and time == fault.time and page == fault.page
}

spec fn is_window_of(said: format.Meaning, file: [u8], window: Window) -> Bool {
  said is :window(name, time, first_page, length)
    and name == file
    and time == window.time
    and first_page == window.first_page
    and length == window.length
}

// Whether all that the file has comes from lines that name it, with none of them taken twice.
spec fn comes_from(lines: [List<u8>], file: FileTrace) -> Bool {
  file.faults.size + file.windows.size > 0
    and (every i, fault in file.faults {
      1 <= fault.line <= lines.size
        and is_fault_of(meaning(lines[fault.line - 1]), file.name, fault)
        and every j in 0..i { file.faults[j].line < fault.line }
    })
    and every i, window in file.windows {
      1 <= window.line <= lines.size
        and is_window_of(meaning(lines[window.line - 1]), file.name, window)
        and every j in 0..i { file.windows[j].line < window.line }
    }
}

// Whether line number `line`, which says this, has reached its file.
spec fn has_line(files: [FileTrace], line: Int, said: format.Meaning) -> Bool {
  match said {
    :nothing => true
    :bad => false
    :fault(name, _, _) => any file in files {
      file.name == name and any fault in file.faults { fault.line == line }
    }
    :window(name, _, _, _) => any file in files {
      file.name == name and any window in file.windows { window.line == line }
    }
  }
}

// Returns the trace's files in the order of their names. Fails at the first bad line, or if the
// whole trace is a comment with no line break.
pub fn parse(contents: [u8]) -> List<FileTrace> {
  spec lines = lines_in(contents)
  claim if succeeds {
    every file in result { comes_from(lines, file) }
  }

  claim if succeeds {
    every i, text in lines { has_line(result, i + 1, meaning(text)) }
  }

  claim if succeeds {
    every i, file in result {
      every j in 0..i { result[j].name < file.name }
    }
  }

  claim if succeeds { result.sum(file => file.faults.size) == fault_count(lines) }
  claim if succeeds { result.sum(file => file.windows.size) == window_count(lines) }

  // Text that may have lost its line breaks never passes for a run in which nothing happened.
  claim if succeeds and lines.size == 1 { result.is_empty() == lines[0].trim().is_empty() }
  claim if fails BadLine(bad) {
    lines.find_where(text => meaning(text) is :bad) == bad.line - 1
      or (format.is_one_comment(lines) and bad == BadLine { line: 1, problem: :lost_breaks })
  }

  var files = List<FileTrace>(), positions = Map<Text, Size>(), line = 0
  for bytes in (contents.strip_prefix("\u{feff}") else contents).split('\n') {
    invariant 0 <= line <= lines.size and _rest.remaining() == lines[line..]
    invariant every at, file in files { positions.get(file.name) == at }
    invariant every name, at in positions { at < files.size and files[at].name == name }
    invariant every file in files { comes_from(lines[..line], file) }
    invariant every i in 0..line { has_line(files, i + 1, meaning(lines[i])) }
    invariant files.sum(file => file.faults.size) == fault_count(lines[..line])
    invariant files.sum(file => file.windows.size) == window_count(lines[..line])
    invariant if line == 1 and lines.size == 1 { files.is_empty() == lines[0].trim().is_empty() }

    prove bytes == lines[line]
    proof format.counts_after(lines, line)
    line += 1
    text = bytes.trim()
    if text.has('\r') {
      // What follows it may be more lines, which would pass for part of a name or a comment.
      fail BadLine { line, problem: if text.utf8() is none { :not_text } else { :stray_return } }
    }

    if text.is_empty() { continue }
    if text.starts_with("#") {
      if line == 1 and not contents.has('\n') { fail BadLine { line, problem: :lost_breaks } }
      continue
    }

    (name, event) = parse_line(line, text) catch problem { fail BadLine { line, problem } }

    at = positions.get_or_insert(name, files.size)
    if at == files.size { files.push(FileTrace { name }) }
    edit file = files.get(at) else panic("each name has a file")
    match event {
      :fault(fault) => file.faults.push(fault)
      :window(window) => file.windows.push(window)
    }
  }

  files.sort_by(file => file.name[..])
  files
}

type Event = fault(Fault) | window(Window)

// Reads words from both ends, so that the file name between them may have spaces.
fn parse_line(line: Int, bytes: [u8]) -> (Str, Event) {
  spec said = format.meaning_of_words(bytes)
  claim fails == (said is :bad)
  claim if succeeds {
    match result.1 {
      :fault(fault) => fault.line == line and is_fault_of(said, result.0, fault)
      :window(window) => window.line == line and is_window_of(said, result.0, window)
    }
  }

  var rest = bytes.utf8() else fail Problem.not_text
  time_word = cut_first_word(edit rest)
  last_word = cut_last_word(edit rest)
  previous_word = cut_last_word(edit rest)
  is_fault = previous_word == "fault"
  if not is_fault and cut_last_word(edit rest) != "window" { fail Problem.wrong_shape }
  if rest.is_empty() { fail Problem.wrong_shape }
  if rest.size > max_file_name_bytes { fail Problem.bad_file_name }

  time = parse_time(time_word) else fail Problem.bad_time
  if is_fault {
    page = parse_page(last_word) else fail Problem.bad_page
    return (rest, :fault(Fault { line, time, page }))
  }

  first_page = parse_page(previous_word) else fail Problem.bad_page
  length = parse_length(last_word) else fail Problem.bad_length
  (rest, :window(Window { line, time, first_page, length }))
}

const blank = ascii_set(" \t")

fn cut_first_word(edit rest: Str) -> Str {
  claim result == format.first_word(old rest) and rest == format.without_first_word(old rest)

  end = rest.find_in(blank) else rest.size
  word = rest[..end]
  rest = rest[end..].trim_start()
  word
}

fn cut_last_word(edit rest: Str) -> Str {
  claim result == format.last_word(old rest) and rest == format.without_last_word(old rest)

  start = (rest.bytes.find_last_where(byte => blank.has(byte)) else -1) + 1
  word = rest[start..]
  rest = rest[..start].trim_end()
  word
}

fn parse_page(word: Str) -> Page? {
  claim result == format.page_in(word)

  Page.of(try word.to_u64())
}

fn parse_length(word: Str) -> Length? {
  claim result == format.length_in(word)

  Length.of(try word.to_u64())
}

fn parse_time(word: Str) -> Time? {
  claim result == format.time_in(word)

  (whole, places) = word.cut('.')
  time = i128(try whole.to_u64()) * time_scale
  digits = places else return time
  if not 1 <= digits.size <= time_places { return none }
  fraction = try digits.to_u64()
  time + i128(fraction) * Int(10).pow(time_places - digits.size)
}

// Returns a time as a trace would have it, with no zeros at the end of its decimal places.
pub fn time_text(time: Time) -> Text {
  var places = Int(time % time_scale).zero_pad(time_places)
  while places.ends_with("0") { _ = places.pop() }
  if places.is_empty() { "{time / time_scale}" } else { "{time / time_scale}.{places}" }
}
