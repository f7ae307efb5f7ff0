// The parts that the pages share.
import error
import markup
import server/http { Response }
import server/page
import ./figures { Figure }
import ./paging { Paging, rows_per_page }
import ./totals { Totals }

const style: Html = embed "style.html"

// Returns a whole page. `trail` is the links between the list of runs and this page.
pub fn respond(title: Str, trail: [Html], body: Html, status: u16 = 200) -> Response {
  links = trail.map<Html>(link => " › {link}")
  page.html(status, """
    <!doctype html>
    <html lang="en">
    <meta charset="utf-8">
    <meta name="viewport" content="width=device-width, initial-scale=1">
    <title>{title} - Readahead Trace Viewer</title>
    {style}
    <nav><a href="/">Readahead Trace Viewer</a>{links}</nav>
    <h1>{title}</h1>
    {body}
    </html>
    """)
}

pub fn error_page(failure: error.Error) -> Response {
  respond("Error {failure.status}", [], "<p>{failure.public_message()}</p>", failure.status)
}

pub fn card(label: Str, value: Str) -> Html { "<div><dt>{label}</dt><dd>{value}</dd></div>" }

pub fn totals_cards(totals: Totals) -> Html {
  cards = Figure.all.map(figure => card(figure.label, figure.amount(totals).shown()))
  """
    <dl>{cards}</dl>
    <p class="note">The hit rate is the share of faults that were credited to a window. The use rate
    is the share of prefetched pages that were used.</p>
    """
}

// The figures in a table of runs or files.
pub const columns: List<Figure> = [:hit_rate, :faults, :uncredited, :use_rate, :windows, :wasted]

pub fn totals_headings(shown: [Figure] = columns) -> List<Html> {
  shown.map<Html>(figure => "<th>{figure.label}</th>")
}

pub fn totals_cells(totals: Totals, shown: [Figure] = columns) -> List<Html> {
  shown.map<Html>(figure => "<td>{figure.amount(totals).shown()}</td>")
}

// Says which of a list's rows are on this page, and links to the pages beside it. `kept` is the
// links' other parameters, already encoded. Fails with 404 if the page is past the end.
pub fn page_links(paging: Paging, row_count: Size, kept: [Text] = []) -> Html {
  (_, last) = paging.bounds(row_count)
  if paging.from == 1 and row_count <= rows_per_page { return "" }

  previous: Html = if paging.from == 1 {
    ""
  } else {
    page_link("Previous", max(paging.from - rows_per_page, 1), kept)
  }

  next: Html = if paging.next(row_count) is some(from) { page_link("Next", from, kept) } else { "" }
  "<p>{paging.from.with_commas()} to {last.with_commas()} of {row_count.with_commas()} {previous} {next}</p>"
}

fn page_link(text: Str, from: Int, kept: [Text]) -> Html {
  address = "?from={from}{kept.map(parameter => "&{parameter}").join("")}"
  "<a href='{address}'>{text}</a>"
}
