// Each test breaks a rule in `State.rules` on purpose, so that it's noticed if the rule is
// weakened.
import server/attachments { fake_file }

// Returns whether the rules allow this change.
fn allows(before: State, change: fn(edit State)) -> Bool {
  var after = copy before, tx = saved_state.fake_tx("", Moment.epoch())
  change(edit after)
  saved_state.run_rules(before, after, edit tx)
  tx.broken_rule is none
}

fn new_run(trace: Str) -> Run {
  Run { name: "run", uploaded: Moment.epoch(), trace: fake_file(trace) }
}

test "a run's id always means the same trace" {
  var before = State { last_run_id: 1 }
  _ = before.add_run(new_run("a"), "a")
  expect allows(before, state => _ = state.add_run(new_run("b"), "b"))
  expect not allows(before, state => state.runs.put(2, new_run("b")))
  expect not allows(before, state => state.runs.insert(1, new_run("")))
  expect not allows(before, state => state.last_run_id = 1)
}

const a_file = FileRow { name: "a", totals: Totals {} }
const a_fault = Fault { line: 1, time: 0, page: 0 }

const a_window = WindowRow {
  window: Window { line: 2, time: 0, first_page: 0, length: 1 },
  served: 0,
  used: 0,
  wasted: 1,
}

// Run 1 has a row in each table, and is still waiting.
fn with_rows() -> State {
  var state = State {}
  id = state.add_run(new_run(""), "")
  state.files.insert((id, 1), a_file)
  state.windows.insert((id, 1, 1), a_window)
  state.faults.insert((id, 1, no_window, 1), a_fault)
  state
}

fn mark_analyzed(edit state: State, files: Size = 1, windows: Size = 1, uncredited: Size = 1) {
  summary = Summary { files, totals: Totals { windows, uncredited } }
  expect state.runs.update(1, run => run.status = :analyzed(summary))
}

test "a run is analyzed only once all of its rows are saved" {
  expect allows(with_rows(), state => mark_analyzed(edit state))
  wrong: Size = each(0, 2)
  expect not allows(with_rows(), state => mark_analyzed(edit state, files: wrong))
  expect not allows(with_rows(), state => mark_analyzed(edit state, windows: wrong))
  expect not allows(with_rows(), state => mark_analyzed(edit state, uncredited: wrong))
}

test "a finished run's results never change" {
  var before = with_rows()
  expect allows(before, state => state.files.remove((1, 1)))
  mark_analyzed(edit before)
  expect not allows(before, state => state.files.remove((1, 1)))
  expect not allows(before, state => state.windows.insert((1, 1, 2), a_window))
  expect not allows(before, state => state.faults.put((1, 1, 0, 1), Fault { ..a_fault, page: 1 }))
  expect not allows(before, state => _ = state.runs.update(1, run => run.status = :waiting))
}

test "a deleted run can lose its rows, but not gain any" {
  var before = with_rows()
  mark_analyzed(edit before)
  expect allows(before, state => state.delete_run(1, Moment.epoch()))
  before.delete_run(1, Moment.epoch())
  expect allows(before, state => state.files.remove((1, 1)))
  expect not allows(before, state => state.files.insert((1, 2), a_file))
}

test "a deleted run has a sweep until its rows are gone" {
  var before = with_rows()
  expect not allows(before, state => state.runs.remove(1))

  before.delete_run(1, Moment.epoch())
  kept = each("files", "windows", "faults", "nothing")
  if kept != "files" { before.files.remove((1, 1)) }
  if kept != "windows" { before.windows.remove((1, 1, 1)) }
  if kept != "faults" { before.faults.remove((1, 1, no_window, 1)) }
  expect allows(before, state => state.sweeps.remove(1)) == (kept == "nothing")
}

test "the inbox has just the traces that are waiting" {
  trace = "a".repeat(chunk_bytes) + "b"
  expect not allows(State {}, state => _ = state.add_run(new_run(trace), "a"))

  expect allows(State {}, state => _ = state.add_run(new_run(trace), trace))

  var before = State {}
  id = before.add_run(new_run(trace), trace)
  expect before.waiting_trace(id) == copy trace.bytes
  expect allows(before, state => state.finish_run(id, :stopped))
  expect allows(before, state => state.delete_run(id, Moment.epoch()))
  expect not allows(before, state => {
    state.runs.remove(id)
    state.sweeps.put(id, Moment.epoch())
  })

  expect not allows(before, state => state.inbox.put((id, 1), ['c']))

  before.finish_run(id, :stopped)
  expect before.waiting_trace(id) is none
}

test "the inbox's copy has to be the trace that was uploaded, byte for byte" {
  (first, second) = ("a".repeat(chunk_bytes), "b".repeat(chunk_bytes))
  wrong = each(second + first + "c", first + second + "d", first + second + "cc")
  expect not allows(State {}, state => _ = state.add_run(new_run(first + second + "c"), wrong))
}
