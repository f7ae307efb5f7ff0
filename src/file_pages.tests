import server/attachments { fake_file }
import ./state { Run }
import ./totals { Totals }

test "a run that's only partly saved shows no file" {
  var state = State {}
  id = state.add_run(Run { name: "run", uploaded: Moment.epoch(), trace: fake_file() }, "")
  state.files.insert((id, 1), FileRow { name: "a", totals: Totals {} })
  expect find_file(state, id, 1) fails error.Error { status: 404, .. }
}
