// A run's status and totals as JSON, for the scripts that upload traces.
import error
import json { Json }
import server/http { Anyone, Request }
import server/verbs { Verbs }
import ./state { Run, Summary, database }

pub fn add_routes(edit router: http.Router<()>) { router.read("GET /api/runs/:id", show_run) }

data RunReply is Json {
  id: Int,
  name: Text,
  status: Text,
  totals: TotalsReply? = none,
  bad_line: BadLineReply? = none,
}

data BadLineReply is Json { line: Int, problem: Text }

data TotalsReply {
  files: Int,
  faults: Int,
  credited: Int,
  uncredited: Int,
  hit_rate: F64?,
  windows: Int,
  unused_windows: Int,
  prefetched: Int,
  used: Int,
  wasted: Int,
  use_rate: F64?,
}

TotalsReply is Json { writes_null = true }

fn show_run(_: Anyone, request: Request, id: Int) -> RunReply {
  run = error.found(database.read(request, state => state.runs.get(id)))
  name = run.name
  match run.status {
    :waiting => RunReply { id, name, status: "waiting" }
    :analyzed(summary) => RunReply { id, name, status: "analyzed", totals: totals_reply(summary) }
    :refused(bad) => RunReply {
      id,
      name,
      status: "refused",
      bad_line: BadLineReply { line: bad.line, problem: bad.problem.message },
    }
    :stopped => RunReply { id, name, status: "stopped" }
  }
}

fn totals_reply(summary: Summary) -> TotalsReply {
  totals = summary.totals
  TotalsReply {
    files: summary.files,
    faults: totals.faults(),
    credited: totals.credited,
    uncredited: totals.uncredited,
    hit_rate: totals.hit_rate(),
    windows: totals.windows,
    unused_windows: totals.unused_windows,
    prefetched: totals.prefetched(),
    used: totals.used,
    wasted: totals.wasted,
    use_rate: totals.use_rate(),
  }
}
