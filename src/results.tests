import server/attachments { fake_file }
import ./state { Run }
import ./trace

const text = "1 b window 0 4\n2 b fault 1\n3 b fault 9\n4 b window 1 1\n5 b fault 1\n6 a fault 0"

fn row_count(state: State) -> Int {
  state.files.size() + state.windows.size() + state.faults.size()
}

fn add_waiting(edit state: State, run: Int) {
  state.runs.insert(run, Run { name: "run", uploaded: Moment.epoch(), trace: fake_file(text) })
}

fn save(edit state: State, run: Int, batch_size: Size) {
  add_waiting(edit state, run)
  report = totals.analyze_trace(trace.parse(text))
  var progress = Progress.clearing
  while progress is not :done {
    expect state.is_waiting(run)
    before = row_count(state)
    was_adding = progress is :adding(_)
    progress = save_batch(edit state, run, report, progress, batch_size)
    if was_adding { expect 1 <= row_count(state) - before <= batch_size }
  }
}

test "each fault is saved under its file and its window, whatever the batches' size" {
  var state = State {}
  save(edit state, 7, each(1, 3, 8, 100))
  expect state.files.all()
      .to_list()
      .map(((key, file)) => (key, copy file.name, file.totals.faults()))
    == [((7, 1), "a", 1), ((7, 2), "b", 3)]
  expect state.windows.all()
      .to_list()
      .map(((key, row)) => (key, row.window.line, row.served, row.used, row.wasted))
    == [((7, 2, 1), 1, 1, 1, 3), ((7, 2, 2), 4, 1, 1, 0)]
  expect state.faults.all().to_list().map(((key, fault)) => (key, fault.line))
    == [((7, 1, 0, 1), 6), ((7, 2, 0, 1), 3), ((7, 2, 1, 1), 2), ((7, 2, 2, 1), 5)]
}

test "rows that an earlier try left are replaced" {
  var state = State {}
  for number in 1..=5 {
    state.faults.put((7, 2, 1, number), Fault { line: 99, time: 0, page: 0 })
  }

  save(edit state, 7, 2)
  expect state.faults.all().values().map(fault => fault.line) == [6, 3, 2, 5]
}

test "a run's rows are removed in batches, and other runs keep theirs" {
  var state = State {}
  for run in [1, 2, 3] { save(edit state, run, 100) }
  expect not remove_rows(edit state, 2, 3)
  expect remove_rows(edit state, 2, 3)
  expect state.faults.count_under(2) == 0
  expect (state.files.size(), state.windows.size(), state.faults.size()) == (4, 4, 8)
}

test "a run that has been deleted gets no more rows" {
  var state = State {}
  report = totals.analyze_trace(trace.parse(text))
  expect save_batch(edit state, 1, report, :adding(Place { file: 1 }), 100) fails NotWaiting {}
  expect row_count(state) == 0
}
