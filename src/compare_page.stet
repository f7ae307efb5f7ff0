// Sets runs' totals side by side, each with its change from the oldest.
import error
import markup
import server/http { Anyone, Request, Response }
import server/verbs { Verbs }
import ./figures { Figure }
import ./layout
import ./run_pages
import ./state { State, database }
import ./totals { Totals }

pub fn add_routes(edit router: http.Router<()>) { router.read("GET /compare", compare) }

data Chosen is http.Query { run: List<Int> = [] }
data Column { link: Html, totals: Totals }

fn compare(_: Anyone, request: Request, chosen: Chosen) -> Response {
  ids = Set.of(chosen.run).keys().sorted()
  if ids.size < 2 {
    fail error.bad_request("Choose at least two runs to compare.")
  }

  columns = database.read(request, state => ids.map(id => column_of(state, id)))
  headings = columns.map<Html>(column => "<th>{column.link}</th>")
  rows = Figure.all.map(figure => figure_row(figure, columns))
  layout.respond("Comparison", [], """
    <table><tr><th></th>{headings}</tr>{rows}</table>
    <p class="note">Each change is from the first run, which is the oldest.</p>
    """)
}

fn column_of(state: State, id: Int) -> Column {
  run = error.found(state.runs.get(id))
  :analyzed(summary) = run.status else fail error.new(409, "Only analyzed runs can be compared.")
  Column { link: run_pages.run_link(id, run), totals: summary.totals }
}

fn figure_row(figure: Figure, columns: [Column]) -> Html {
  baseline = figure.amount(columns[0].totals)
  var cells = List<Html>()
  for i, column in columns {
    amount = figure.amount(column.totals)
    note: Html = if i > 0 and figures.change(baseline, amount).shown_as_change() is some(text) {
      " <span class='note'>({text})</span>"
    } else {
      ""
    }

    cells.push("<td>{amount.shown()}{note}</td>")
  }

  "<tr><th class='text'>{figure.label}</th>{cells}</tr>\n"
}
