// Works out which faults each of a file's windows served, and how many of its pages were used.
import ./credit { could_serve, covers }
import ./trace { Fault, FileTrace, Window }

// `used` and `wasted` count the window's pages.
pub data WindowReport { window: Window, served: List<Fault>, used: Size, wasted: Size }

// The windows and each list of faults are in order of time, and then of line.
pub data FileReport { name: Text, windows: List<WindowReport>, uncredited: List<Fault> }

spec fn is_later(a: Window, b: Window) -> Bool {
  a.time > b.time or (a.time == b.time and a.line > b.line)
}

pub spec fn is_servable(windows: [Window], fault: Fault) -> Bool {
  any window in windows { could_serve(window, fault) }
}

// Whether the faults are in order of time, and then of line.
spec fn are_in_order(faults: [Fault]) -> Bool {
  every i in 0..faults.size {
    every j in 0..i { comes_by(faults[j], faults[i]) }
  }
}

spec fn comes_by(a: Fault, b: Fault) -> Bool {
  a.time < b.time or (a.time == b.time and a.line <= b.line)
}

// Whether `used` is how many of the window's pages had a fault that it served.
spec fn counts_pages(report: WindowReport) -> Bool {
  first = report.window.first_page
  pages = range_list(first, first + report.window.length)
  report.used == pages.count(page => report.served.any(fault => fault.page == page))
    and report.used + report.wasted == report.window.length
    and (report.used == 0) == report.served.is_empty()
}

pub fn analyze_file(file: FileTrace) -> FileReport {
  claim result.name == file.name

  // Every window is reported once, and every fault is in exactly one list.
  claim is_permutation(result.windows.map(report => report.window), file.windows)
  claim result.windows.sum(report => report.served.size) + result.uncredited.size
    == file.faults.size
  claim every fault: Fault {
    result.windows.sum(report => report.served.count(it => it == fault))
        + result.uncredited.count(it => it == fault)
      == file.faults.count(it => it == fault)
  }

  // A fault goes to the latest window that could serve it, and is uncredited only if none could.
  claim every report in result.windows {
    every fault in report.served {
      could_serve(report.window, fault) and every other in file.windows {
        not (could_serve(other, fault) and is_later(other, report.window))
      }
    }
  }

  claim every fault in result.uncredited {
    every window in file.windows { not could_serve(window, fault) }
  }

  claim result.uncredited.size == file.faults.count(fault => not is_servable(file.windows, fault))

  claim every report in result.windows { counts_pages(report) }
  claim result.windows.sum(report => report.used) + result.windows.sum(report => report.wasted)
    == file.windows.sum(window => window.length)

  // Windows and faults are listed by time, and then by line.
  claim every i, report in result.windows {
    every j in 0..i { not is_later(result.windows[j].window, report.window) }
  }

  claim are_in_order(result.uncredited)
  claim every report in result.windows { are_in_order(report.served) }

  windows = file.windows.sorted_by(window => (window.time, window.line))
  faults = file.faults.sorted_by(fault => (fault.time, fault.line))
  winners = credit.winners(windows, faults)
  (served, uncredited) = group_faults(faults, winners, windows.size)
  reports = List.filled_by(windows.size, at => report_window(windows[at], served[at]))
  proof pages_add_up(reports, windows)
  proof uncredited_add_up(file.windows, faults, winners)

  // The reports hold the groups as they were.
  prove every fault: Fault {
    reports.sum(report => report.served.count(it => it == fault))
      == served.sum(group => group.count(it => it == fault))
  } by {
    counts_agree(reports, served, fault)
  }

  FileReport { name: file.name, windows: reports, uncredited }
}

// Returns the faults of each window, and those of none.
fn group_faults(
  faults: [Fault],
  winners: [Size?],
  window_count: Size,
) -> (List<List<Fault>>, List<Fault>) {
  proved require winners.size == faults.size
  proved require every winner in winners {
    if winner is some(at) { at < window_count }
  }

  proved require are_in_order(faults)
  claim result.0.size == window_count and are_grouped(faults, winners, result.0, result.1)
  claim result.1.size == winners.count(winner => winner is none)
  claim are_in_order(result.1) and every group in result.0 { are_in_order(group) }

  var served = List.filled(window_count, List<Fault>()), uncredited = List<Fault>()
  for i, fault in faults {
    invariant served.size == window_count and are_grouped(faults[..i], winners, served, uncredited)

    if winners[i] is some(at) { served[at].push(fault) } else { uncredited.push(fault) }
  }

  (served, uncredited)
}

// Whether each fault is in exactly one list, which is that of its winner.
spec fn are_grouped(
  faults: [Fault],
  winners: [Size?],
  served: [List<Fault>],
  uncredited: [Fault],
) -> Bool {
  served.sum(group => group.size) + uncredited.size == faults.size
    and (every fault: Fault {
      served.sum(group => group.count(it => it == fault)) + uncredited.count(it => it == fault)
        == faults.count(it => it == fault)
    })
    and (every at, group in served {
      every fault in group {
        any i in 0..faults.size { faults[i] == fault and winners.get(i) == some(some(at)) }
      }
    })
    and every fault in uncredited {
      any i in 0..faults.size { faults[i] == fault and winners.get(i) == some(none) }
    }
}

fn report_window(window: Window, take served: List<Fault>) -> WindowReport {
  proved require every fault in served { covers(window, fault.page) }
  claim result.window == window and result.served == old served and counts_pages(result)

  var pages = served.map(fault => Int(fault.page))
  pages.sort()
  pages.dedup()

  // The list that's left is the window's pages that had a fault.
  spec window_pages = range_list(window.first_page, window.first_page + window.length)
  spec used_pages = window_pages.filter(page => served.any(fault => fault.page == page))
  proof filter_is(window_pages, page => served.any(fault => fault.page == page))
  prove every page in pages { served.any(fault => fault.page == page) }
  prove every page in pages { window_pages[page - window.first_page] == page }
  prove every page in pages { used_pages.has(page) }
  prove every page in used_pages { pages.has(page) }
  proof same_members_sorted<Int>(pages, used_pages, (a, b) => a < b)

  WindowReport { window, served, used: pages.size, wasted: window.length - pages.size }
}

proof fn pages_add_up(reports: [WindowReport], windows: [Window]) {
  require reports.size == windows.size
  require every i, report in reports { report.used + report.wasted == windows[i].length }
  claim reports.sum(report => report.used) + reports.sum(report => report.wasted)
    == windows.sum(window => window.length)

  if reports.size > 0 {
    pages_add_up(reports[..reports.size - 1], windows[..windows.size - 1])
  }
}

proof fn uncredited_add_up(windows: [Window], faults: [Fault], winners: [Size?]) {
  require winners.size == faults.size
  require every i, fault in faults { (winners[i] is none) == not is_servable(windows, fault) }
  claim winners.count(winner => winner is none)
    == faults.count(fault => not is_servable(windows, fault))

  if faults.size > 0 {
    uncredited_add_up(windows, faults[..faults.size - 1], winners[..winners.size - 1])
  }
}

proof fn counts_agree(reports: [WindowReport], served: [List<Fault>], fault: Fault) {
  require reports.size == served.size, every i, report in reports { report.served == served[i] }
  claim reports.sum(report => report.served.count(it => it == fault))
    == served.sum(group => group.count(it => it == fault))

  if reports.size > 0 {
    counts_agree(reports[..reports.size - 1], served[..served.size - 1], fault)
  }
}
