// The list of runs, and each run's page, which lists its files.
import error
import markup
import server/http { Anyone, Request, Response }
import server/verbs { Verbs }
import ./analyzed_runs { AnalyzedRun, NumberedFile }
import ./choices { Asked }
import ./controls { Controls }
import ./deletion
import ./figures { Figure }
import ./layout
import ./list_parts
import ./paging { Paging, rows_per_page }
import ./run_files
import ./state { Run, State, database }
import ./too_large
import ./uploads

pub fn add_routes(edit router: http.Router<()>) {
  router.read("GET /", list_runs)
  router.read("GET /runs/:id", show_run)
}

data RunsWanted is http.Query { cursor: Text = "" }

fn list_runs(_: Anyone, request: Request, wanted: RunsWanted) -> Response {
  runs = database.read(request, state => {
    state.runs.all()
      .reversed()
      .page(wanted.cursor, rows_per_page, (id, run) => some(run_row(id, run)))
  })

  older: Html = if runs.next is some(next) {
    "<p><a href='/?cursor={next}'>Older runs</a></p>"
  } else {
    ""
  }

  list: Html = if runs.items.is_empty() {
    "<p>There are no runs.</p>"
  } else {
    """
      <form action="/compare">
      <table>
      <tr><th></th><th class="text">Run</th><th class="text">Uploaded</th>{layout.totals_headings()}</tr>
      {runs.items}
      </table>
      <p><button>Compare the checked runs</button></p>
      </form>
      {older}
      """
  }

  layout.respond("Runs", [], "{uploads.form}{list}")
}

fn run_row(id: Int, run: Run) -> Html {
  cells = match run.status {
    :analyzed(summary) => layout.totals_cells(summary.totals)
    :waiting => [status_cell("Being analyzed")]
    :refused(bad) => [status_cell("Refused at line {bad.line}")]
    :stopped => [status_cell("Couldn't be analyzed")]
  }

  is_comparable = run.status is :analyzed(_)
  """
    <tr><td><input type="checkbox" name="run" value="{id}" aria-label="Compare" disabled={not is_comparable}></td>
    <td class="text">{run_link(id, run)}</td><td class="text">{upload_time(run)}</td>{cells}</tr>
    """
}

fn status_cell(status: Str) -> Html {
  "<td class='note' colspan='{layout.columns.size}'>{status}</td>"
}

pub fn run_link(id: Int, run: Run) -> Html { "<a href='/runs/{id}'>{run.name}</a>" }

// As in "2027-03-01 09:00 UTC".
fn upload_time(run: Run) -> Text {
  rfc_3339 = "{run.uploaded}"
  "{rfc_3339[..10]} {rfc_3339[11..16]} UTC"
}

fn show_run(_: Anyone, request: Request, id: Int, asked: Asked, paging: Paging) -> Response {
  (run, outcome) = database.read(request, state => {
    found = error.found(state.runs.get(id))
    (copy found, outcome_of(state, id, found, asked, paging))
  })

  response = layout.respond(run.name, [], """
    <p class="note">Run {id}, uploaded {upload_time(run)}.
    <a href="/runs/{id}/trace">Download its trace</a> ({run.trace.blob.size.with_commas()} bytes).</p>
    {outcome}
    {deletion.form(id, run)}
    """)

  if run.status is :waiting { response.header("refresh", "1") } else { response }
}

fn outcome_of(state: State, id: Int, run: Run, asked: Asked, paging: Paging) -> Html {
  match run.status {
    :analyzed(summary) => {
      files = file_list(state, AnalyzedRun { id, name: run.name, summary }, asked, paging)
      "{layout.totals_cards(summary.totals)}<h2>Files</h2>{files}"
    }
    :waiting => "<p>This trace is being analyzed. The page will reload by itself.</p>"
    :refused(bad) => "<p>This trace was refused at line {bad.line}: {bad.problem.message}.</p>"
    :stopped => "<p>This trace couldn't be analyzed, perhaps for lack of memory. The server's log says why.</p>"
  }
}

fn file_list(state: State, run: AnalyzedRun, asked: Asked, paging: Paging) -> Html {
  controls = Controls.for_run(asked)
  found = match run_files.list(state, run, controls.choices, paging) {
    :listed(listed) => listed
    :declined(_) => return unranked_list(state, run, controls, paging)
  }

  if run.summary.files == 0 { return list_parts.no_files(controls.subject) }

  var shown = copy layout.columns
  shown.push_unique(controls.choices.figure())
  matched = found.subtotal.files
  subtotal = list_parts.subtotal_row(matched, layout.totals_cells(found.subtotal.totals, shown))
  table = file_table(run, found.files, shown, subtotal)
  "{controls.form()}{table}{list_parts.footer(matched, controls, paging)}"
}

fn unranked_list(state: State, run: AnalyzedRun, controls: Controls, paging: Paging) -> Html {
  """
    {controls.form()}
    <p>This run has more than {too_large.max_files.with_commas()} files, which is too many to search or
    rank, so all of them are listed by name.</p>
    {file_table(run, run_files.by_name(state, run, :asc, paging), layout.columns)}
    {list_parts.footer(run.summary.files, controls, paging)}
    """
}

fn file_table(
  run: AnalyzedRun,
  files: [NumberedFile],
  shown: [Figure],
  subtotal_row: Html = "",
) -> Html {
  rows = files.map<Html>(file => {
    link: Html = "<a href='/runs/{run.id}/files/{file.number}'>{file.row.name}</a>"
    "<tr><td class='text'>{link}</td>{layout.totals_cells(file.row.totals, shown)}</tr>\n"
  })

  "<table><tr><th class='text'>File</th>{layout.totals_headings(shown)}</tr>{subtotal_row}{rows}</table>"
}
