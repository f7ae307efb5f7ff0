import ./model
import ./trace

fn report_of(text: Str) -> FileReport { analyze_file(trace.parse(text)[0]) }

fn lines_of(faults: [Fault]) -> List<Int> { faults.map(fault => fault.line) }

test "a page that faults again is credited again, but used once" {
  report = report_of("1 a window 0 4\n2 a fault 1\n3 a fault 2\n4 a fault 1").windows[0]
  expect lines_of(report.served) == [2, 3, 4] and report.used == 2 and report.wasted == 2
}

test "a page is wasted if a later window is credited for it" {
  report = report_of("1 a window 0 4\n2 a window 0 2\n3 a fault 1")
  expect report.windows.map(it => (it.used, it.wasted)) == [(0, 4), (1, 1)]
}

test "a page that's prefetched again can be used again" {
  report = report_of("1 a window 0 1\n2 a fault 0\n3 a window 0 1\n4 a fault 0")
  expect report.windows.map(it => it.used) == [1, 1]
}

test "times decide the order, and not lines" {
  report = report_of("10 a fault 0\n9 a window 0 1\n8 a window 0 1\n7 a fault 0")
  expect report.windows.map(it => (it.window.line, lines_of(it.served))) == [(3, []), (2, [1])]
  expect lines_of(report.uncredited) == [4]
}

test "of two windows with the same time, the later line wins" {
  report = report_of("1 a window 0 2\n1 a window 0 1\n2 a fault 0")
  expect report.windows.map(it => it.served.size) == [0, 1]
}

test "each file's report matches a plain reading of the spec" (lines: List<model.Line>) {
  files = trace.parse(model.trace_of(lines))
  plain_files = model.plain_files(lines)
  expect files.map(file => copy file.name) == plain_files.map(file => copy file.name)
  for i, file in plain_files {
    report = analyze_file(files[i])
    expect lines_of(report.uncredited) == file.uncredited.map(fault => fault.number)
    expect report.windows.size == file.windows.size
    for j, plain in file.windows {
      found = report.windows[j]
      expect found.window.line == plain.event.number
      expect lines_of(found.served) == plain.served.map(fault => fault.number)
      expect found.used == plain.used and found.wasted == plain.length - plain.used
    }
  }
}
