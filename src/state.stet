// The stored data, and the rules that every change to it follows.
import codec
import sha256 { Sha256 }
import server/attachments
import server/saved_state { Tx }
import server/store
import ./totals { Totals }
import ./trace { BadLine, Fault, Window }

pub type RunName = Text
  where not it.is_blank() and it.char_count() <= 255, "must have 1 to 255 characters"

// One uploaded trace. `upload_key` is its request's idempotency key.
pub data Run {
  name: RunName,
  uploaded: Moment,
  trace: attachments.File,
  upload_key: Text? = none,
  status: Status = :waiting,
}

pub data RunIndexes { upload_key: store.Index<Text> }

pub RunIndexes is store.Indexes<Int, Run> {
  fn add_keys(edit self, _id: Int, run: Run) {
    if run.upload_key is some(key) { @upload_key.add_unique(key) }
  }
}

// A run is `stopped` if its analysis kept panicking or running out of memory.
pub type Status = waiting | analyzed(Summary) | refused(BadLine) | stopped

pub data Summary { files: Size, totals: Totals }

// A run's results. Files are numbered from 1 in the order of their names, and a file's windows and
// a window's faults from 1 in order of time.
pub type FileKey = (Int, Int)             // run, file
pub type WindowKey = (Int, Int, Int)      // run, file, window
pub type FaultKey = (Int, Int, Int, Int)  // run, file, window or `no_window`, fault

pub const no_window = 0

pub data FileRow { name: Text, totals: Totals }
pub data WindowRow { window: Window, served: Size, used: Size, wasted: Size }

pub type State {
  pub runs: store.Table<Int, Run, store.InMemory, RunIndexes> = store.Table(),  // by id
  pub last_run_id: Int = 0,

  // A copy of each waiting run's trace, by run and chunk, for its worker to read. An attachment can
  // only be sent to a client.
  pub inbox: store.Table<(Int, Int), List<u8>, store.OnDisk> = store.Table(),

  // These are saved in batches, so a run's rows are complete only once it's `analyzed`.
  pub files: store.Table<FileKey, FileRow, store.OnDisk> = store.Table(),
  pub windows: store.Table<WindowKey, WindowRow, store.OnDisk> = store.Table(),
  pub faults: store.Table<FaultKey, Fault, store.OnDisk> = store.Table(),

  // The deleted runs that may still have rows, each with the time to remove the next batch.
  pub sweeps: store.Table<Int, Moment, store.InMemory, SweepIndexes> = store.Table(),
}

pub data SweepIndexes { due: store.Due }

pub SweepIndexes is store.Indexes<Int, Moment> {
  fn add_keys(edit self, _run: Int, time: Moment) { @due.add(time) }
}

pub State is store.Tables

pub const database = saved_state.Database<State>.new()

const chunk_bytes = 64 << 10

// `contents` are the bytes of the run's trace. Returns its id.
pub fn State.add_run(edit self, take run: Run, contents: [u8]) -> Int {
  @last_run_id += 1
  @runs.insert(@last_run_id, run)
  for i, chunk in contents.chunks(chunk_bytes) { @inbox.insert((@last_run_id, i), chunk) }
  @last_run_id
}

// Returns the bytes of a run's trace, or none if the run isn't waiting.
pub fn State.waiting_trace(self, id: Int) -> List<u8>? {
  if not @is_waiting(id) { return none }
  var contents = List<u8>()
  for row in @inbox.all().under(id) { contents.extend(row.value()) }
  contents
}

// Does nothing if the run isn't waiting, as when it has been deleted.
pub fn State.finish_run(edit self, id: Int, status: Status) {
  if not @is_waiting(id) { return }
  _ = @runs.update(id, run => run.status = status)
  _ = @inbox.remove_range(:under(id))
}

pub fn State.delete_run(edit self, id: Int, now: Moment) {
  @runs.remove(id)
  _ = @inbox.remove_range(:under(id))
  @sweeps.put(id, now)
}

pub fn State.is_waiting(self, id: Int) -> Bool { @runs.get(id)?.status is some(:waiting) }

// A deleted run's rows may be removed, but it mustn't get more, which nothing would sweep away.
fn State.may_change_row(self, id: Int, is_removal: Bool) -> Bool {
  @is_waiting(id) or (is_removal and not @runs.has(id))
}

// Whether the inbox has the very bytes that were uploaded if the run is waiting, and otherwise
// none.
fn State.has_right_copy(self, id: Int) -> Bool {
  if @runs.get(id) is some(run) and run.status is :waiting {
    var hash = Sha256.new()
    for row in @inbox.all().under(id) { row.read(chunk => hash.add(chunk)) }
    codec.hex(hash.digest()) == run.trace.sha256
  } else {
    @inbox.count_under(id) == 0
  }
}

fn State.has_all_rows(self, id: Int, summary: Summary) -> Bool {
  @files.count_under(id) == summary.files
    and @windows.count_under(id) == summary.totals.windows
    and @faults.count_under(id) == summary.totals.faults()
}

fn State.has_no_rows(self, id: Int) -> Bool {
  @files.count_under(id) == 0 and @windows.count_under(id) == 0 and @faults.count_under(id) == 0
}

pub State is saved_state.Stored {
  keeps_files = true

  fn rules(before: State, after: State, edit tx: Tx) {
    State { runs, last_run_id, inbox, files, windows, faults, sweeps } = after

    keeps_traces = runs.all_changes(before.runs, (id, old_run, new_run) => {
      run = new_run else return true
      if old_run is some(was) { return run.trace.sha256 == was.trace.sha256 }
      before.last_run_id < id <= last_run_id
    })

    kept_traces = tx.keeps_rule(
      "a run's id always means the same trace",
      keeps_traces and before.last_run_id <= last_run_id,
    )
    proved require kept_traces

    keeps_inbox = runs.all_changes(before.runs, (id, _, _) => after.has_right_copy(id))
      and inbox.all_changes(
        before.inbox,
        (key, _, _) => before.is_waiting(key.0) != after.is_waiting(key.0),
      )

    tx.guard_rule("the inbox has just the traces that are waiting", keeps_inbox)

    are_complete = runs.all_changes(before.runs, (id, _, new_run) => {
      if new_run?.status is some(:analyzed(summary)) {
        after.has_all_rows(id, summary)
      } else {
        true
      }
    })

    tx.guard_rule("a run is analyzed only once all of its rows are saved", are_complete)

    keeps_outcomes = runs.all_changes(before.runs, (id, old_run, new_run) => {
      old_run is none
        or new_run is none
        or before.is_waiting(id)
        or new_run?.status == old_run?.status
    })

    keeps_rows = files.all_changes(
      before.files,
      (key, _, row) => before.may_change_row(key.0, row is none),
    )
      and windows.all_changes(
        before.windows,
        (key, _, row) => before.may_change_row(key.0, row is none),
      )
      and faults.all_changes(
        before.faults,
        (key, _, row) => before.may_change_row(key.0, row is none),
      )

    kept_results =
      tx.keeps_rule("a finished run's results never change", keeps_outcomes and keeps_rows)
    proved require kept_results

    are_swept = runs.all_changes(before.runs, (id, _, run) => run is not none or sweeps.has(id))
      and sweeps.all_changes(
        before.sweeps,
        (id, _, time) => time is not none or after.has_no_rows(id),
      )

    kept_sweeps = tx.keeps_rule("a deleted run has a sweep until its rows are gone", are_swept)
    proved require kept_sweeps
  }
}
