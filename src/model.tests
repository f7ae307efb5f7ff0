// Drawn traces, and what a plain reading of the spec makes of them. It shares no code with the
// program.

// Few files, times and pages, so that windows overlap and times tie. The files are in byte order.
pub table File | path: Str {
  upper        | "B"
  lower        | "a"
  spaced       | "a fault 1"
}

// `shown` is the time's shortest spelling, and two times tie if they have the same `rank`.
pub table Time | written: Str  | shown: Str    | rank: Int {
  zero         | "0"           | "0"           | 0
  billionth    | "0.000000001" | "0.000000001" | 1
  hundredths   | "0.09"        | "0.09"        | 2
  tenth        | "0.1"         | "0.1"         | 3
  long_tenth   | "0.100000000" | "0.1"         | 3
  nine         | "9"           | "9"           | 4
  long_nine    | "09.0"        | "9"           | 4
  ten          | "10"          | "10"          | 5
}

pub type Small = Int where 0 <= it <= 7

// It's a window if it has `extra_pages`, and otherwise a fault.
pub data Line { file: File, time: Time, page: Small, extra_pages: Small?, follows_comment: Bool }

pub fn trace_of(lines: [Line]) -> Text {
  lines
    .map(line => {
      comment = if line.follows_comment { "# 0 a fault 0\r\n\n" } else { "" }
      event = match line.extra_pages {
        some(extra) => "window {line.page} {extra + 1}"
        none => "fault {line.page}"
      }

      "{comment}{line.time.written} {line.file.path} {event}"
    })
    .join("\n")
}

// `number` is the line's number in the trace.
pub data Event { number: Int, line: Line }
pub data PlainWindow { event: Event, length: Int, served: List<Event>, used: Int }
pub data PlainFile { name: Text, windows: List<PlainWindow>, uncredited: List<Event> }

pub fn plain_files(lines: [Line]) -> List<PlainFile> {
  var events = List<Event>(), number = 0
  for line in lines {
    number += if line.follows_comment { 3 } else { 1 }
    events.push(Event { number, line })
  }

  events.sort_by(event => (event.line.time.rank, event.number))
  File.all
    .filter(file => lines.any(line => line.file == file))
    .map(file => plain_file(file.path, events.filter(event => event.line.file == file)))
}

fn plain_file(name: Str, events: [Event]) -> PlainFile {
  faults = events.filter(event => event.line.extra_pages is none)
  var windows = List<PlainWindow>()
  for event in events {
    length = (event.line.extra_pages else continue) + 1
    served = faults.filter(fault => plain_winner(events, fault.line) == event.number)
    used = Set.of(served.map(fault => fault.line.page)).size
    windows.push(PlainWindow { event, length, served, used })
  }

  uncredited = faults.filter(fault => plain_winner(events, fault.line) is none)
  PlainFile { name, windows, uncredited }
}

// The spec's rule, one pair of lines at a time. Returns the line number of the fault's window.
fn plain_winner(events: [Event], fault: Line) -> Int? {
  var winner: Int? = none
  for event in events {
    window = event.line
    last_page = window.page + (window.extra_pages else continue)
    if window.time.rank < fault.time.rank and window.page <= fault.page <= last_page {
      winner = event.number
    }
  }

  winner
}
