// Saves a trace's report as the store's rows, a batch at a time, since other writers wait for each
// change.
import ./analysis { FileReport }
import ./state { FaultKey, FileKey, FileRow, State, Summary, WindowKey, WindowRow, no_window }
import ./totals { TraceReport }
import ./trace { Fault }

// A removal takes this many from each of three tables, and the store warns of a change over 10,000.
pub const rows_per_change = 3_000

// Where a row is in a report, numbered as its key is. A file's own row has window 0 and fault 0,
// and a window's has fault 0. Rows are saved in the order of their places.
pub data Place { file: Int, window: Int = no_window, fault: Int = 0 }

// Saving begins with `clearing`, since an earlier try may have left rows, even from a release that
// analyzed differently.
pub type Progress = clearing | adding(next: Place) | done

// The run was deleted while it was being analyzed.
pub data NotWaiting {}

// Does one change's share of the saving, and the last one marks the run as analyzed.
pub fn save_batch(
  edit state: State,
  run: Int,
  report: TraceReport,
  progress: Progress,
  batch_size: Size,
) -> Progress {
  claim fails == not is_waiting(old state, run)
  claim keeps_other_runs(old state, state, run)
  claim if succeeds and has_reached(old state, run, report, progress) {
    has_reached(state, run, report, result)
  }

  // This holds whatever was there before, so even if two tries overlap.
  claim adds_only_the_report(old state, state, run, report)

  if not state.is_waiting(run) { fail NotWaiting {} }
  match progress {
    :clearing => if remove_rows(edit state, run, batch_size) {
      :adding(Place { file: 1 })
    } else {
      :clearing
    }
    :adding(first) => {
      next = add_rows(edit state, run, report, first, batch_size)
      if next.file <= report.files.size { return :adding(next) }
      state.finish_run(run, :analyzed(Summary { files: report.files.size, totals: report.totals }))
      :done
    }
    :done => :done
  }
}

// Returns the place of the first row that's left.
fn add_rows(edit state: State, run: Int, report: TraceReport, first: Place, limit: Size) -> Place {
  claim identical(state, State {
    ..old state,
    files: state.files,
    windows: state.windows,
    faults: state.faults,
  })

  claim keeps_other_runs(old state, state, run)
    and adds_only_the_report(old state, state, run, report)
  claim if has_rows_before(old state, run, report, first) {
    has_rows_before(state, run, report, result)
  }

  var next = first
  for _ in 0..limit {
    // `next` visits every place in order, so no row is skipped.
    invariant if has_rows_before(old state, run, report, first) {
      has_rows_before(state, run, report, next)
    }

    if next.file > report.files.size { break }
    add_row(edit state, run, report, next)
    next = place_after(report, next)
  }

  next
}

fn add_row(edit state: State, run: Int, report: TraceReport, place: Place) {
  file = report.files[place.file - 1]
  if place.fault != 0 {
    fault = faults_of(file, place.window)[place.fault - 1]
    state.faults.put((run, place.file, place.window, place.fault), fault)
  } else if place.window != no_window {
    it = file.windows[place.window - 1]
    row = WindowRow { window: it.window, served: it.served.size, used: it.used, wasted: it.wasted }
    state.windows.put((run, place.file, place.window), row)
  } else {
    state.files.put((run, place.file), FileRow { name: file.name, totals: totals.of_file(file) })
  }
}

fn place_after(report: TraceReport, place: Place) -> Place {
  file = report.files[place.file - 1]
  if place.fault < faults_of(file, place.window).size {
    Place { ..place, fault: place.fault + 1 }
  } else if place.window < file.windows.size {
    Place { file: place.file, window: place.window + 1 }
  } else {
    Place { file: place.file + 1 }
  }
}

fn faults_of(file: FileReport, window: Int) -> [Fault] {
  if window == no_window { file.uncredited } else { file.windows[window - 1].served }
}

// Removes up to `limit` of the run's rows from each table. Returns true if none are left.
pub fn remove_rows(edit state: State, run: Int, limit: Size) -> Bool {
  claim keeps_other_runs(old state, state, run)
  claim if result { has_no_rows(state, run) }

  files = state.files.remove_range(:under(run), limit)
  windows = state.windows.remove_range(:under(run), limit)
  faults = state.faults.remove_range(:under(run), limit)
  files.size < limit and windows.size < limit and faults.size < limit
}

spec fn is_waiting(state: State, run: Int) -> Bool { state.runs.row(run)?.status is some(:waiting) }

// Whether the store is as `progress` says. Once that's `done`, the run has exactly the report's
// rows.
spec fn has_reached(state: State, run: Int, report: TraceReport, progress: Progress) -> Bool {
  match progress {
    :clearing => is_waiting(state, run)
    :adding(next) => is_waiting(state, run) and has_rows_before(state, run, report, next)
    :done => has_rows_where(state, run, report, (_, _, _) => true)
      and state.runs.row(run)?.status is some(:analyzed(summary))
      and summary.files == report.files.size
      and summary.totals == report.totals
  }
}

spec fn has_rows_before(state: State, run: Int, report: TraceReport, next: Place) -> Bool {
  has_rows_where(state, run, report, (file, window, fault) => {
    file < next.file
      or (file == next.file
        and (window < next.window or (window == next.window and fault < next.fault)))
  })
}

pub spec fn has_no_rows(state: State, run: Int) -> Bool {
  (every file: Int { state.files.row((run, file)) is none })
    and (every file: Int, window: Int { state.windows.row((run, file, window)) is none })
    and every file: Int, window: Int, fault: Int {
      state.faults.row((run, file, window, fault)) is none
    }
}

// Whether the run has the report's row at each place that `is_saved`, and no other rows.
spec fn has_rows_where(
  state: State,
  run: Int,
  report: TraceReport,
  is_saved: fn(Int, Int, Int) -> Bool,
) -> Bool {
  (every key: FileKey {
    if key.0 == run {
      if is_saved(key.1, 0, 0) {
        is_file_row(report, key, state.files.row(key))
      } else {
        state.files.row(key) is none
      }
    }
  })
    and (every key: WindowKey {
      if key.0 == run {
        if is_saved(key.1, key.2, 0) {
          is_window_row(report, key, state.windows.row(key))
        } else {
          state.windows.row(key) is none
        }
      }
    })
    and every key: FaultKey {
      if key.0 == run {
        if is_saved(key.1, key.2, key.3) {
          is_fault_row(report, key, state.faults.row(key))
        } else {
          state.faults.row(key) is none
        }
      }
    }
}

// Whether each row that was added or changed is the one that the report has for its key.
spec fn adds_only_the_report(before: State, after: State, run: Int, report: TraceReport) -> Bool {
  (every key: FileKey {
    row = after.files.row(key)
    row is none or row == before.files.row(key) or (key.0 == run and is_file_row(report, key, row))
  })
    and (every key: WindowKey {
      row = after.windows.row(key)
      row is none
        or row == before.windows.row(key)
        or (key.0 == run and is_window_row(report, key, row))
    })
    and every key: FaultKey {
      row = after.faults.row(key)
      row is none
        or row == before.faults.row(key)
        or (key.0 == run and is_fault_row(report, key, row))
    }
}

spec fn keeps_other_runs(before: State, after: State, run: Int) -> Bool {
  (every key: FileKey {
    key.0 == run or after.files.row(key) == before.files.row(key)
  })
    and (every key: WindowKey {
      key.0 == run or after.windows.row(key) == before.windows.row(key)
    })
    and every key: FaultKey {
      key.0 == run or after.faults.row(key) == before.faults.row(key)
    }
}

// These three say what the report has at a key, which may be no row.
spec fn is_file_row(report: TraceReport, key: FileKey, row: FileRow?) -> Bool {
  file = report.files.get(key.1 - 1) else return row is none
  row is some(saved) and saved.name == file.name and totals.add_up(file, saved.totals)
}

spec fn is_window_row(report: TraceReport, key: WindowKey, row: WindowRow?) -> Bool {
  file = report.files.get(key.1 - 1) else return row is none
  it = file.windows.get(key.2 - 1) else return row is none
  row is some(saved)
    and saved.window == it.window
    and saved.served == it.served.size
    and saved.used == it.used
    and saved.wasted == it.wasted
}

spec fn is_fault_row(report: TraceReport, key: FaultKey, row: Fault?) -> Bool {
  file = report.files.get(key.1 - 1) else return row is none
  if key.2 == no_window { return row == file.uncredited.get(key.3 - 1) }
  window = file.windows.get(key.2 - 1) else return row is none
  row == window.served.get(key.3 - 1)
}
