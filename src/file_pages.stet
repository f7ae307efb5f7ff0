// The pages about one file of a run: its windows, the faults that each one served, and the faults
// that none did.
import error
import markup
import server/http { Anyone, Request, Response }
import server/verbs { Verbs }
import ./layout { card }
import ./paging { Paging, rows_per_page }
import ./run_pages
import ./state { FileRow, State, WindowRow, database, no_window }
import ./trace { Fault, Window, time_text }

// How many of a window's faults are shown beside it, on its file's page.
const faults_previewed = 8

pub fn add_routes(edit router: http.Router<()>) {
  router.read("GET /runs/:run/files/:file", show_file)
  router.read("GET /runs/:run/files/:file/windows/:window", show_window)
  router.read("GET /runs/:run/files/:file/uncredited", show_uncredited)
}

data FoundFile { run: Int, number: Int, row: FileRow, run_link: Html }

// Every page here starts from this, so none can show the rows of a run that's only partly saved.
fn find_file(state: State, run: Int, number: Int) -> FoundFile {
  found = error.found(state.runs.get(run))
  if found.status is not :analyzed(_) { fail error.not_found() }
  row = error.found(state.files.get((run, number)))
  FoundFile { run, number, row, run_link: run_pages.run_link(run, found) }
}

// Returns up to `limit` of a window's faults, starting with number `from`.
fn FoundFile.faults(self, state: State, window: Int, from: Int, limit: Size) -> List<Fault> {
  faults = state.faults.all().under((@run, @number, window))
  faults.from((@run, @number, window, from)).limit(limit).values()
}

fn FoundFile.trail(self) -> List<Html> {
  [@run_link, "<a href='/runs/{@run}/files/{@number}'>{@row.name}</a>"]
}

fn show_file(_: Anyone, request: Request, run: Int, file: Int, paging: Paging) -> Response {
  database.read(request, state => {
    found = find_file(state, run, file)
    layout.respond(found.row.name, [found.run_link], """
      {layout.totals_cards(found.row.totals)}
      <h2>Faults that no window covered</h2>
      {uncredited_preview(state, found)}
      <h2>Windows</h2>
      {window_list(state, found, paging)}
      """)
  })
}

fn uncredited_preview(state: State, file: FoundFile) -> Html {
  count = file.row.totals.uncredited
  if count == 0 { return "<p>There are none.</p>" }
  """
    <p><a href="/runs/{file.run}/files/{file.number}/uncredited">List them</a>
    ({faults_preview(state, file, no_window, count)})</p>
    """
}

// As in "3, at pages 4, 5, 9".
fn faults_preview(state: State, file: FoundFile, window: Int, count: Size) -> Text {
  if count == 0 { return "none" }
  pages = file.faults(state, window, 1, faults_previewed).map(fault => "{fault.page}").join(", ")
  noun = if count == 1 { "page" } else { "pages" }
  more = if count > faults_previewed { ", …" } else { "" }
  "{count.with_commas()}, at {noun} {pages}{more}"
}

fn window_list(state: State, file: FoundFile, paging: Paging) -> Html {
  links = layout.page_links(paging, file.row.totals.windows)
  if file.row.totals.windows == 0 { return "<p>There are none.</p>" }

  var rows = List<Html>()
  windows = state.windows.all().under((file.run, file.number))
  for row in windows.from((file.run, file.number, paging.from)).limit(rows_per_page) {
    rows.push(window_row(state, file, row.key().2, row.value()))
  }

  """
    <table>
    <tr><th>Window</th><th>Line</th><th>Time</th><th>Pages</th><th>Length</th><th>Used</th>
    <th>Wasted</th><th></th><th class="text">Faults served</th></tr>
    {rows}
    </table>
    {links}
    """
}

fn window_row(state: State, file: FoundFile, number: Int, row: WindowRow) -> Html {
  window = row.window
  """
    <tr><td><a href="/runs/{file.run}/files/{file.number}/windows/{number}">{number}</a></td>
    <td>{window.line}</td><td>{time_text(window.time)}</td><td>{page_range(window)}</td>
    <td>{window.length.with_commas()}</td>
    <td>{row.used.with_commas()}</td><td>{row.wasted.with_commas()}</td>
    <td><progress value="{row.used}" max="{window.length}" aria-label="Used pages"></progress></td>
    <td class="text">{faults_preview(state, file, number, row.served)}</td></tr>
    """
}

fn page_range(window: Window) -> Text {
  "{window.first_page}–{window.first_page + window.length - 1}"
}

fn show_window(
  _: Anyone,
  request: Request,
  run: Int,
  file: Int,
  window: Int,
  paging: Paging,
) -> Response {
  database.read(request, state => {
    found = find_file(state, run, file)
    row = error.found(state.windows.get((run, file, window)))
    cards = [
      card("Line", "{row.window.line}"),
      card("Time", time_text(row.window.time)),
      card("Pages", page_range(row.window)),
      card("Length", row.window.length.with_commas()),
      card("Used pages", row.used.with_commas()),
      card("Wasted pages", row.wasted.with_commas()),
    ]

    layout.respond("Window {window}", found.trail(), """
      <dl>{cards}</dl>
      <h2>Faults served</h2>
      {fault_list(state, found, window, row.served, paging)}
      """)
  })
}

fn show_uncredited(_: Anyone, request: Request, run: Int, file: Int, paging: Paging) -> Response {
  database.read(request, state => {
    found = find_file(state, run, file)
    list = fault_list(state, found, no_window, found.row.totals.uncredited, paging)
    layout.respond("Faults that no window covered", found.trail(), list)
  })
}

fn fault_list(state: State, file: FoundFile, window: Int, count: Size, paging: Paging) -> Html {
  links = layout.page_links(paging, count)
  if count == 0 { return "<p>There are none.</p>" }

  rows = file.faults(state, window, paging.from, rows_per_page).map<Html>(fault => {
    "<tr><td>{fault.line}</td><td>{time_text(fault.time)}</td><td>{fault.page}</td></tr>\n"
  })

  "<table class='narrow'><tr><th>Line</th><th>Time</th><th>Page</th></tr>{rows}</table>{links}"
}
