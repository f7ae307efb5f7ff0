// Sets runs' totals side by side, each with its change from the oldest.
import markup
import server/http { Anyone, Request, Response }
import server/verbs { Verbs }
import ./comparison { Chosen }
import ./figures { Figure }
import ./layout
import ./merge { AnalyzedRun }
import ./state { database }

pub fn add_routes(edit router: http.Router<()>) { router.read("GET /compare", compare) }

fn compare(_: Anyone, request: Request, chosen: Chosen) -> Response {
  runs = database.read(request, state => chosen.runs(state))
  headings = runs.map<Html>(run => "<th><a href='/runs/{run.id}'>{run.name}</a></th>")
  rows = Figure.all.map(figure => figure_row(figure, runs))
  layout.respond("Comparison", [], """
    <table><tr><th></th>{headings}</tr>{rows}</table>
    <p class="note">Each change is from the first run, which is the oldest.</p>
    """)
}

fn figure_row(figure: Figure, runs: [AnalyzedRun]) -> Html {
  baseline = figure.amount(runs[0].summary.totals)
  var cells = List<Html>()
  for i, run in runs {
    amount = figure.amount(run.summary.totals)
    note: Html = if i > 0 and figures.change(baseline, amount).shown_as_change() is some(text) {
      " <span class='note'>({text})</span>"
    } else {
      ""
    }

    cells.push("<td>{amount.shown()}{note}</td>")
  }

  "<tr><th class='text'>{figure.label}</th>{cells}</tr>\n"
}
