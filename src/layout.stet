// The parts that the pages share.
import error
import markup
import server/http { Request, Response }
import server/page
import ./figures { Figure }
import ./totals { Totals }

const style: Html = embed "style.html"

// Returns a whole page. `trail` is the links between the list of runs and this page.
pub fn respond(title: Str, trail: [Html], body: Html, status: u16 = 200) -> Response {
  links = trail.map<Html>(link => " › {link}")
  page.html(status, """
    <!doctype html>
    <html lang="en">
    <meta charset="utf-8">
    <meta name="viewport" content="width=device-width, initial-scale=1">
    <title>{title} - Readahead Trace Viewer</title>
    {style}
    <nav><a href="/">Readahead Trace Viewer</a>{links}</nav>
    <h1>{title}</h1>
    {body}
    </html>
    """)
}

// Scripts get their errors as JSON, and people get a page.
pub fn errors(request: Request, raised: error.Error) -> Response {
  // A read that's within our limits is never too large, so it's the server that's short of memory.
  is_busy = request.method != "POST" and raised.server_kind() is :over_memory
  failure = if is_busy { error.unavailable() } else { raised }
  if request.path.starts_with("/api/") { return http.coded_errors(request, failure) }
  respond("Error {failure.status}", [], "<p>{failure.public_message()}</p>", failure.status)
}

pub fn card(label: Str, value: Str) -> Html { "<div><dt>{label}</dt><dd>{value}</dd></div>" }

pub fn totals_cards(totals: Totals) -> Html {
  cards = Figure.all.map(figure => card(figure.label, figure.amount(totals).shown()))
  """
    <dl>{cards}</dl>
    <p class="note">The hit rate is the share of faults that were credited to a window. The use rate
    is the share of prefetched pages that were used.</p>
    """
}

// The figures in a table of runs or files.
pub const columns: List<Figure> = [:hit_rate, :faults, :uncredited, :use_rate, :windows, :wasted]

pub fn totals_headings(shown: [Figure] = columns) -> List<Html> {
  shown.map<Html>(figure => "<th>{figure.label}</th>")
}

pub fn totals_cells(totals: Totals, shown: [Figure] = columns) -> List<Html> {
  shown.map<Html>(figure => "<td>{figure.amount(totals).shown()}</td>")
}

pub const rows_per_page = 100

// The number of the first row to show, in a list that's numbered from 1.
type RowNumber = Int where 1 <= it <= 1 << 48
pub data Paging is http.Query { from: RowNumber = 1 }

// Returns the positions at which this page starts and ends, counting from 0. Fails with 404 if it's
// past the end.
pub fn Paging.bounds(self, row_count: Size) -> (Size, Size) {
  claim fails == (@from > 1 and @from > row_count)
  claim if succeeds {
    result.0 == @from - 1 and result.1 == min(@from + 99, row_count)
  }

  if @from > max(row_count, 1) { fail error.not_found() }
  (@from - 1, min(@from - 1 + rows_per_page, row_count))
}

// Returns the next page's `from`.
pub fn Paging.next(self, row_count: Size) -> Int? {
  if @from + rows_per_page <= row_count { @from + rows_per_page } else { none }
}

// The next page starts where this one ends, and there's one unless this ends the list.
pub proof fn next_page_follows(paging: Paging, row_count: Size) {
  claim if paging.bounds(row_count) returns (_, end) {
    paging.next(row_count) == if end < row_count { some(end + 1) } else { none }
  }
}

// Says which of a list's rows are on this page, and links to the pages beside it. `kept` is the
// links' other parameters, already encoded. Fails with 404 if the page is past the end.
pub fn Paging.links(self, row_count: Size, kept: [Text] = []) -> Html {
  (_, last) = @bounds(row_count)
  if @from == 1 and row_count <= rows_per_page { return "" }

  previous: Html = if @from == 1 {
    ""
  } else {
    page_link("Previous", max(@from - rows_per_page, 1), kept)
  }

  next: Html = if @next(row_count) is some(from) { page_link("Next", from, kept) } else { "" }
  "<p>{@from.with_commas()} to {last.with_commas()} of {row_count.with_commas()} {previous} {next}</p>"
}

fn page_link(text: Str, from: Int, kept: [Text]) -> Html {
  address = "?from={from}{kept.map(parameter => "&{parameter}").join("")}"
  "<a href='{address}'>{text}</a>"
}
