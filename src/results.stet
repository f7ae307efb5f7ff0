// Turns a trace's report into the store's rows, a batch at a time, since other writers wait for
// each change.
import ./state { FaultKey, FileKey, FileRow, State, WindowKey, WindowRow, no_window }
import ./totals { TraceReport }
import ./trace { Fault }

// A removal takes this many from each of three tables, and the store warns of a change over 10,000.
pub const rows_per_change = 3_000

pub type Row = file(FileKey, FileRow) | window(WindowKey, WindowRow) | fault(FaultKey, Fault)

// Gives `save` all of the run's rows, in batches of up to `batch_size`.
pub fn each_batch<E>(run: Int, report: TraceReport, batch_size: Size, save: fn([Row]) fails E)
    fails E {
  var batch = List<Row>()
  each_row(run, report, row => {
    batch.push(row)
    if batch.size >= batch_size {
      save(batch)
      batch.clear()
    }
  })

  if not batch.is_empty() { save(batch) }
}

fn each_row<E>(run: Int, report: TraceReport, add: fn(take Row) fails E) fails E {
  for file_index, file in report.files {
    file_number = file_index + 1
    add(:file((run, file_number), FileRow { name: file.name, totals: totals.of_file(file) }))
    for i, fault in file.uncredited { add(:fault((run, file_number, no_window, i + 1), fault)) }

    for window_index, it in file.windows {
      window_number = window_index + 1
      row = WindowRow {
        window: it.window,
        served: it.served.size,
        used: it.used,
        wasted: it.wasted,
      }

      add(:window((run, file_number, window_number), row))
      for i, fault in it.served { add(:fault((run, file_number, window_number, i + 1), fault)) }
    }
  }
}

// The run was deleted while it was being analyzed.
pub data NotWaiting {}

pub fn add_rows(edit state: State, run: Int, rows: [Row]) {
  if not state.is_waiting(run) { fail NotWaiting {} }
  for row in rows {
    match row {
      :file(key, file) => state.files.put(key, file)
      :window(key, window) => state.windows.put(key, window)
      :fault(key, fault) => state.faults.put(key, fault)
    }
  }
}

// Removes up to `limit` of the run's rows from each table. Returns true if none are left.
pub fn remove_rows(edit state: State, run: Int, limit: Size) -> Bool {
  files = state.files.remove_range(:under(run), limit)
  windows = state.windows.remove_range(:under(run), limit)
  faults = state.faults.remove_range(:under(run), limit)
  files.size < limit and windows.size < limit and faults.size < limit
}
