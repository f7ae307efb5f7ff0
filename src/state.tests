// Each test breaks a rule in `State.rules` on purpose, so that it's noticed if the rule is
// weakened.
import server/attachments { fake_file }

// Returns whether the rules allow this change.
fn allows(before: State, change: fn(edit State)) -> Bool {
  var after = copy before, tx = saved_state.fake_tx("", Moment.epoch())
  change(edit after)
  saved_state.run_rules(before, after, edit tx)
  tx.broken_rule is none
}

fn new_run(trace: Str) -> Run {
  Run { name: "run", uploaded: Moment.epoch(), trace: fake_file(trace) }
}

test "a run's id always means the same trace" {
  var before = State { last_run_id: 2 }
  before.runs.insert(2, new_run("a"))
  expect allows(before, state => _ = state.add_run("next", Moment.epoch(), fake_file("b")))
  expect not allows(before, state => state.runs.put(2, new_run("b")))
  expect not allows(before, state => state.runs.insert(1, new_run("b")))
  expect not allows(before, state => state.last_run_id = 1)
}
