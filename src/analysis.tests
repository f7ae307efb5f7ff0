import ./trace

fn report_of(text: Str) -> FileReport { analyze_file(trace.parse(text)[0]) }

fn lines_of(faults: [Fault]) -> List<Int> { faults.map(fault => fault.line) }

test "a page that faults again is credited again, but used once" {
  report = report_of("1 a window 0 4\n2 a fault 1\n3 a fault 2\n4 a fault 1").windows[0]
  expect lines_of(report.served) == [2, 3, 4] and report.used == 2 and report.wasted == 2
}

test "a page is wasted if a later window is credited for it" {
  report = report_of("1 a window 0 4\n2 a window 0 2\n3 a fault 1")
  expect report.windows.map(it => (it.used, it.wasted)) == [(0, 4), (1, 1)]
}

test "a page that's prefetched again can be used again" {
  report = report_of("1 a window 0 1\n2 a fault 0\n3 a window 0 1\n4 a fault 0")
  expect report.windows.map(it => it.used) == [1, 1]
}

test "times decide the order, and not lines" {
  report = report_of("10 a fault 0\n9 a window 0 1\n8 a window 0 1\n7 a fault 0")
  expect report.windows.map(it => (it.window.line, lines_of(it.served))) == [(3, []), (2, [1])]
  expect lines_of(report.uncredited) == [4]
}

test "of two windows with the same time, the later line wins" {
  report = report_of("1 a window 0 2\n1 a window 0 1\n2 a fault 0")
  expect report.windows.map(it => it.served.size) == [0, 1]
}

// Small numbers, so that windows overlap and times tie.
type Small = Int where 0 <= it <= 7
data Line { time: Small, page: Small, extra_pages: Small? }

// The spec's rule, one pair of lines at a time. Returns the index of the fault's window.
fn plain_winner(lines: [Line], fault: Line) -> Int? {
  var winner: Int? = none
  for i, line in lines {
    extra_pages = line.extra_pages else continue
    if line.time >= fault.time or not line.page <= fault.page <= line.page + extra_pages {
      continue
    }

    if winner is some(best) and lines[best].time > line.time { continue }
    winner = i
  }

  winner
}

test "the report matches a plain reading of the spec" (lines: List<Line>) {
  text = lines
    .map(line => match line.extra_pages {
      some(extra) => "{line.time} a window {line.page} {extra + 1}"
      none => "{line.time} a fault {line.page}"
    })
    .join("\n")

  report = analyze_file(trace.parse(text).first() else return)
  var faults_won = Map<Int?, List<Int>>()
  for i, line in lines {
    if line.extra_pages is none {
      faults_won.get_or_insert(plain_winner(lines, line), []).push(i + 1)
    }
  }

  expect lines_of(report.uncredited).sorted() == (faults_won.get(none) else [])
  expect report.windows.size == lines.count(line => line.extra_pages is not none)
  for window in report.windows {
    expected = faults_won.get(window.window.line - 1) else []
    used = Set.of(expected.map(line => lines[line - 1].page)).size
    expect lines_of(window.served).sorted() == expected
    expect window.used == used and window.wasted == window.window.length - used
  }
}
