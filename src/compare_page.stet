// Sets runs' totals side by side, each with its change from the oldest, and then their files.
import markup
import server/http { Anyone, Request, Response }
import server/verbs { Verbs }
import ./analyzed_runs { AnalyzedRun }
import ./choices { Asked }
import ./chosen_runs { Chosen }
import ./comparison { ComparedFile }
import ./controls { Controls }
import ./figures { Amount, Figure }
import ./layout
import ./list_parts
import ./paging { Paging }
import ./state { State, Summary, database }
import ./too_large

pub fn add_routes(edit router: http.Router<()>) { router.read("GET /compare", compare) }

fn compare(_: Anyone, request: Request, chosen: Chosen, asked: Asked, paging: Paging) -> Response {
  database.read(request, state => {
    runs = chosen.runs(state)
    controls = Controls.for_comparison(asked, runs.map(run => run.id), chosen.pair)
    rows = Figure.all.map(figure => figure_row(figure, runs))
    layout.respond("Comparison", [], """
      <table><tr><th></th>{headings(runs)}</tr>{rows}</table>
      <p class="note">Each change is from the first run, which is the oldest.</p>
      <h2>Files</h2>
      {file_list(state, runs, controls, paging)}
      """)
  })
}

fn headings(runs: [AnalyzedRun]) -> List<Html> {
  runs.map<Html>(run => {
    "<th><a href='/runs/{run.id}'>{run.name}</a> <span class='note'>(run {run.id})</span></th>"
  })
}

fn figure_row(figure: Figure, runs: [AnalyzedRun]) -> Html {
  baseline = figure.amount(runs[0].summary.totals)
  var cells = List<Html>()
  for i, run in runs {
    amount = figure.amount(run.summary.totals)
    note: Html = if i > 0 and figures.change(baseline, amount).shown_as_change() is some(text) {
      " <span class='note'>({text})</span>"
    } else {
      ""
    }

    cells.push("<td>{amount.shown()}{note}</td>")
  }

  "<tr><th class='text'>{figure.label}</th>{cells}</tr>\n"
}

fn file_list(state: State, runs: [AnalyzedRun], controls: Controls, paging: Paging) -> Html {
  found = match comparison.list(state, runs, controls.choices, paging) {
    :listed(listed) => listed
    :declined(:files) => return """
      <p>These runs have more than {too_large.max_files.with_commas()} files in all, which is too many to
      pair, so only their totals are compared.</p>
      """
    :declined(:names) => return """
      <p>These runs' file names take more than {too_large.max_name_bytes.with_commas()} bytes in all,
      which is too many to pair while ignoring folders, so only their totals are compared.</p>
      """
  }

  if runs.all(run => run.summary.files == 0) { return list_parts.no_files(controls.subject) }

  figure = controls.choices.figure()
  repeats_note: Html = if found.files.any(file => file.is_name_repeated) {
    """
      <p class="note">Where a run has several files with the same base name, each has its own row.
      They're paired by as many of their last folders as it takes to tell them apart. Their full names
      are shown so that you can check.</p>
      """
  } else {
    ""
  }

  """
    {controls.form()}
    <table>
    <caption>{figure.label} in each run, and the change from the oldest to the newest</caption>
    <tr><th class="text">File</th>{headings(runs)}<th>Change</th></tr>
    {list_parts.subtotal_row(found.matched, subtotal_cells(found.subtotals, figure))}
    {found.files.map(file => file_row(state, runs, file, figure))}
    </table>
    {repeats_note}{list_parts.footer(found.matched, controls, paging)}
    """
}

fn subtotal_cells(subtotals: [Summary], figure: Figure) -> List<Html> {
  amounts = subtotals.map(subtotal => figure.amount(subtotal.totals))
  change = figures.change(amounts[0], amounts[amounts.size - 1])
  amounts.map<Html>(amount => "<td>{amount.shown()}</td>") + [change_cell(change)]
}

fn file_row(state: State, runs: [AnalyzedRun], file: ComparedFile, figure: Figure) -> Html {
  shown_paths = if file.is_name_repeated { file.paths(state, runs) } else { List<Text?>() }
  var cells = List<Html>()
  for i, run in runs {
    note: Html = if shown_paths.get(i) is some(some(path)) {
      "<div class='note path'>{path}</div>"
    } else {
      ""
    }

    cells.push(match file.in_runs[i] {
      some(it) => "<td><a href='/runs/{run.id}/files/{it.number}'>{figure.amount(it.totals).shown()}</a>{note}</td>"
      none => "<td class='note'>absent</td>"
    })
  }

  "<tr><td class='text'>{file.name}</td>{cells}{change_cell(file.change)}</tr>\n"
}

fn change_cell(change: Amount) -> Html { "<td>{change.shown_as_change() else "n/a"}</td>" }
