// The stored data, and the rules that every change to it follows.
import server/attachments
import server/saved_state { Tx }
import server/store

pub type RunName = Text
  where not it.is_blank() and it.char_count() <= 255, "must have 1 to 255 characters"

// One uploaded trace.
pub data Run { name: RunName, uploaded: Moment, trace: attachments.File }

pub type State {
  pub runs: store.Table<Int, Run> = store.Table(),  // by id, in the order of their uploads
  pub last_run_id: Int = 0,
}

pub State is store.Tables

pub const database = saved_state.Database<State>.new()

// Returns the new run's id.
pub fn State.add_run(edit self, name: RunName, uploaded: Moment, trace: attachments.File) -> Int {
  @last_run_id += 1
  @runs.insert(@last_run_id, Run { name, uploaded, trace })
  @last_run_id
}

pub State is saved_state.Stored {
  keeps_files = true

  fn rules(before: State, after: State, edit tx: Tx) {
    State { runs, last_run_id } = after

    keeps_traces = runs.all_changes(before.runs, (id, old_run, new_run) => {
      run = new_run else return true
      if old_run is some(was) { return run.trace.sha256 == was.trace.sha256 }
      before.last_run_id < id <= last_run_id
    })

    tx.guard_rule(
      "a run's id always means the same trace",
      keeps_traces and before.last_run_id <= last_run_id,
    )
  }
}
