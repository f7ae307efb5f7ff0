// Deletes a run, to make room for others. It's gone at once, and its rows are swept away afterward.
import error
import markup
import server/http { Anyone, NoLimit, Request, Response }
import server/jobs
import server/rules
import server/saved_state { Tx }
import server/verbs { Verbs }
import ./results
import ./state { Run, State, database }

pub fn add_routes(edit router: http.Router<()>) {
  router.write("POST /runs/:id/delete", delete)
  router.background(() => jobs.when_due(database, state => state.sweeps.times(it => it.due), sweep))
}

// It's folded away against a stray click, except on a waiting run's page, which keeps reloading.
pub fn form(id: Int, run: Run) -> Html {
  """
    <details open={run.status is :waiting}><summary>Delete this run</summary>
    <form method="post" action="/runs/{id}/delete"><button>Delete its trace and results</button></form>
    </details>
    """
}

fn delete(_: Anyone<NoLimit>, request: Request, id: Int) -> Response {
  database.write(request, rules.no_caller(), (state, tx) => {
    if not state.runs.has(id) { fail error.not_found() }
    tx.allow_when_full()
    state.delete_run(id, tx.now)
    http.redirect("/")
  })
}

fn sweep(edit state: State, edit tx: Tx, run: Int) {
  if state.runs.has(run) { panic("only a deleted run has a sweep") }
  tx.allow_when_full()
  if results.remove_rows(edit state, run, results.rows_per_change) {
    state.sweeps.remove(run)
    tx.log_after_commit("run {run} has no rows left")
  } else {
    _ = state.sweeps.update(run, time => time += 1ms)
  }
}
