// A run's status, totals and files, and comparisons of runs, as JSON for scripts.
import error
import json { Json }
import server/http { Anyone, Request, Response }
import server/verbs { Verbs }
import ./analyzed_runs
import ./choices { Asked }
import ./chosen_runs { Chosen }
import ./comparison
import ./figures { Amount }
import ./paging { Paging }
import ./run_files
import ./state { Run, Summary, database }
import ./too_large { Outcome }
import ./totals { Totals }

pub fn add_routes(edit router: http.Router<()>) {
  router.read("GET /api/runs/:id", show_run)
  router.read("GET /api/runs/:id/files", list_files)
  router.read("GET /api/compare", compare)
}

data RunReply is Json {
  id: Int,
  name: Text,
  status: Text,
  totals: TotalsReply? = none,
  bad_line: BadLineReply? = none,
}

data BadLineReply is Json { line: Int, problem: Text }

data TotalsReply {
  files: Int,
  faults: Int,
  credited: Int,
  uncredited: Int,
  hit_rate: F64?,
  windows: Int,
  unused_windows: Int,
  prefetched: Int,
  used: Int,
  wasted: Int,
  use_rate: F64?,
}

TotalsReply is Json { writes_null = true }

fn show_run(_: Anyone, request: Request, id: Int) -> RunReply {
  run = error.found(database.read(request, state => state.runs.get(id)))
  name = run.name
  match run.status {
    :waiting => RunReply { id, name, status: "waiting" }
    :analyzed(summary) => RunReply { id, name, status: "analyzed", totals: totals_reply(summary) }
    :refused(bad) => RunReply {
      id,
      name,
      status: "refused",
      bad_line: BadLineReply { line: bad.line, problem: bad.problem.message },
    }
    :stopped => RunReply { id, name, status: "stopped" }
  }
}

data FilesReply { matched: Int, subtotal: TotalsReply, files: List<FileReply>, next: Int? }
data FileReply { name: Text, number: Int, totals: TotalsReply }

FilesReply is Json { writes_null = true }

fn list_files(_: Anyone, request: Request, id: Int, asked: Asked, paging: Paging) -> FilesReply {
  found = database.read(request, state => {
    run = analyzed_runs.find(state, id) else fail error.new(409, "Only an analyzed run has files.")
    within_limits(run_files.list(state, run, asked.for_run(), paging))
  })

  FilesReply {
    matched: found.subtotal.files,
    subtotal: totals_reply(found.subtotal),
    files: found.files.map(file => FileReply {
      name: file.row.name,
      number: file.number,
      totals: file_totals_reply(file.row.totals),
    }),
    next: paging.next(found.subtotal.files),
  }
}

data ComparisonReply {
  runs: List<ComparedRunReply>,
  matched: Int,
  files: List<ComparedFileReply>,
  next: Int?,
}

data ComparedRunReply { id: Int, name: Text, subtotal: TotalsReply }

// `paths` is left out unless folders are ignored.
data ComparedFileReply {
  name: Text,
  paths: List<Text?>??,
  totals: List<TotalsReply?>,
  change: json.RawJson,
}

ComparisonReply is Json { writes_null = true }

// The reply is written inside the read, since with many runs that takes too long to hold the core.
fn compare(_: Anyone, request: Request, chosen: Chosen, asked: Asked, paging: Paging) -> Response {
  database.read(request, state => {
    runs = chosen.runs(state)
    choices = asked.for_comparison(chosen.pair)
    found = within_limits(comparison.list(state, runs, choices, paging))
    http.json_of(200, ComparisonReply {
      runs: List.filled_by(runs.size, i => ComparedRunReply {
        id: runs[i].id,
        name: runs[i].name,
        subtotal: totals_reply(found.subtotals[i]),
      }),
      matched: found.matched,
      files: found.files.map(file => ComparedFileReply {
        name: file.name,
        paths: if choices.pair is :base { some(file.paths(state, runs)) } else { none },
        totals: file.in_runs.map(entry => entry.map(it => file_totals_reply(it.totals))),
        change: amount_reply(file.change),
      }),
      next: paging.next(found.matched),
    })
  })
}

// Fails with 422 if the list was too large.
fn within_limits<T>(take outcome: Outcome<T>) -> T {
  match take outcome {
    :listed(found) => found
    :declined(:files) => fail error.new(
      422,
      "At most {too_large.max_files} files can be searched, ranked or paired.",
      code: "too_many_files",
    )
    :declined(:names) => fail error.new(
      422,
      "To ignore the folders of more than two runs, their files' names can take at most {too_large.max_name_bytes} bytes.",
      code: "names_too_long",
    )
  }
}

fn amount_reply(amount: Amount) -> json.RawJson {
  match amount {
    :count(count) => json.encode_raw(count)
    :rate(rate) => json.encode_raw(rate)
  }
}

fn file_totals_reply(totals: Totals) -> TotalsReply { totals_reply(Summary { files: 1, totals }) }

fn totals_reply(summary: Summary) -> TotalsReply {
  totals = summary.totals
  TotalsReply {
    files: summary.files,
    faults: totals.faults(),
    credited: totals.credited,
    uncredited: totals.uncredited,
    hit_rate: totals.hit_rate(),
    windows: totals.windows,
    unused_windows: totals.unused_windows,
    prefetched: totals.prefetched(),
    used: totals.used,
    wasted: totals.wasted,
    use_rate: totals.use_rate(),
  }
}
