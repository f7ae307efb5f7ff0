// Adds up the reports on a trace's files, and works out the rates that runs are compared by.
import ./analysis { FileReport, is_servable }
import ./trace { FileTrace }
import ./trace_format { fault_count, lines_in, window_count }

// `credited` and `uncredited` count faults, and `used` and `wasted` count prefetched pages.
pub data Totals {
  credited: Size = 0,
  uncredited: Size = 0,
  windows: Size = 0,
  unused_windows: Size = 0,
  used: Size = 0,
  wasted: Size = 0,
}

pub fn Totals.faults(self) -> Int { @credited + @uncredited }

pub fn Totals.prefetched(self) -> Int { @used + @wasted }

// The share of faults that a window served. It's none if there were no faults.
pub fn Totals.hit_rate(self) -> F64? { share(@credited, @faults()) }

// The share of prefetched pages that were used. It's none if there were no windows.
pub fn Totals.use_rate(self) -> F64? { share(@used, @prefetched()) }

fn share(part: Int, whole: Int) -> F64? {
  if whole == 0 { none } else { F64(part) / F64(whole) }
}

// Whether these are the sums over a file's report. `file_totals_are_right` says what they then
// mean.
pub spec fn add_up(report: FileReport, totals: Totals) -> Bool {
  opaque
  totals.credited == report.windows.sum(window => window.served.size)
    and totals.uncredited == report.uncredited.size
    and totals.windows == report.windows.size
    and totals.unused_windows == report.windows.count(window => window.served.is_empty())
    and totals.used == report.windows.sum(window => window.used)
    and totals.wasted == report.windows.sum(window => window.wasted)
}

pub fn of_file(report: FileReport) -> Totals {
  claim add_up(report, result)

  Totals {
    credited: report.windows.sum(window => window.served.size),
    uncredited: report.uncredited.size,
    windows: report.windows.size,
    unused_windows: report.windows.count(window => window.served.is_empty()),
    used: report.windows.sum(window => window.used),
    wasted: report.windows.sum(window => window.wasted),
  }
}

pub fn Totals.add(edit self, more: Totals) {
  @credited += more.credited
  @uncredited += more.uncredited
  @windows += more.windows
  @unused_windows += more.unused_windows
  @used += more.used
  @wasted += more.wasted
}

pub data TraceReport { files: List<FileReport>, totals: Totals }

// Whether these are the right totals for a file, whose analysis is `report`.
spec fn are_totals_of(file: FileTrace, report: FileReport, totals: Totals) -> Bool {
  totals.credited == file.faults.count(fault => is_servable(file.windows, fault))
    and totals.uncredited == file.faults.count(fault => not is_servable(file.windows, fault))
    and totals.credited + totals.uncredited == file.faults.size
    and totals.windows == file.windows.size
    and totals.unused_windows == report.windows.count(window => window.served.is_empty())
    and totals.used == report.windows.sum(window => window.used)
    and totals.used + totals.wasted == file.windows.sum(window => window.length)
}

// What a file's page and the list of files show.
pub proof fn file_totals_are_right(file: FileTrace, totals: Totals) {
  claim if analysis.analyze_file(file) returns report {
    if add_up(report, totals) { are_totals_of(file, report, totals) }
  }
}

pub fn analyze_trace(files: [FileTrace]) -> TraceReport {
  claim result.files.size == files.size
  claim every i, file in files { result.files[i] == analysis.analyze_file(file) }
  claim result.totals.credited + result.totals.uncredited == files.sum(file => file.faults.size)
  claim result.totals.uncredited == result.files.sum(file => file.uncredited.size)
  claim result.totals.used + result.totals.wasted
    == files.sum(file => file.windows.sum(window => window.length))
  claim result.totals.used == result.files.sum(file => file.windows.sum(window => window.used))
  claim result.totals.windows == files.sum(file => file.windows.size)
  claim result.totals.unused_windows
    == result.files.sum(file => file.windows.count(window => window.served.is_empty()))

  // With those above, each total is the sum of the files', so it's a list's subtotal if all match.
  claim result.totals.credited
    == result.files.sum(file => file.windows.sum(window => window.served.size))
  claim result.totals.wasted == result.files.sum(file => file.windows.sum(window => window.wasted))
  claim result.totals.windows == result.files.sum(file => file.windows.size)

  var reports = List<FileReport>(), totals = Totals {}
  for file in files {
    report = analysis.analyze_file(file)
    totals.add(of_file(report))
    reports.push(report)
  }

  TraceReport { files: reports, totals }
}

// From a trace's bytes to its totals, no fault line or window line is lost or counted twice.
pub proof fn totals_count_the_lines(contents: [u8]) {
  claim if trace.parse(contents) returns files {
    if analyze_trace(files) returns report {
      report.totals.credited + report.totals.uncredited == fault_count(lines_in(contents))
        and report.totals.windows == window_count(lines_in(contents))
    }
  }
}
