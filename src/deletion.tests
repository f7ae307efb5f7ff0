import ./state { no_window }
import ./trace { Fault }

test "a sweep goes on until the run has no rows" {
  var state = State {}, tx = saved_state.fake_tx("", Moment.epoch())
  fault = Fault { line: 1, time: 0, page: 0 }
  for number in 0..=results.rows_per_change {
    state.faults.insert((1, 1, no_window, number), fault)
  }

  state.sweeps.insert(1, tx.now)

  sweep(edit state, edit tx, 1)
  expect state.faults.size() == 1 and state.sweeps.get(1) == tx.now + 1ms
  sweep(edit state, edit tx, 1)
  expect state.faults.size() == 0 and not state.sweeps.has(1)
}
