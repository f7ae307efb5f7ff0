// The list of runs, and the pages about a run, a file or a window.
import server/scenarios { anonymous }
import ../main { with_server }
import ../model { Event, PlainFile }
import ./browsing { link_on, text_of }
import ./client { add_run, upload }
import ./traces { sample }

with scenarios

test "the list has each run's rates or its status, newest first" {
  with_server(() => {
    expect text_of("/").contains("There are no runs.")
    add_run("base", sample)
    add_run("broken", "x")
    add_run("empty", "")
    expect text_of("/").ends_with(
      "Run Uploaded Hit rate Faults Uncredited Use rate Windows Wasted pages "
        + "empty 2027-03-01 09:00 UTC n/a 0 0 n/a 0 0 "
        + "broken 2027-03-01 09:00 UTC Refused at line 1 "
        + "base 2027-03-01 09:00 UTC 75.00% 4 1 20.00% 2 8 Compare the checked runs"
    )
  })
}

test "the list of runs goes on to older ones, even if a run is added meanwhile" {
  set_time_limit(120s)
  with_server(() => {
    for i in 1..=102 { _ = upload("run{i}.", "") }
    first = text_of("/")
    expect every i in 3..=102 { first.count("run{i}.") == 1 } and not first.contains("run2.")

    older = link_on("/", "Older runs")
    _ = upload("new", "")
    rest = text_of(older)
    expect rest.count(" UTC") == 2 and rest.contains("run2.") and rest.contains("run1.")
    expect not rest.contains("Older runs")
  })
}

test "a run's page has its totals and each file's" {
  with_server(() => {
    add_run("base", sample)
    text = text_of("/runs/1")
    expect text.contains(
      "Hit rate 75.00% Faults 4 Credited 3 Uncredited 1 Use rate 20.00% Prefetched pages 10 "
        + "Used pages 2 Wasted pages 8 Windows 2 Unused windows 1"
    )
    expect text.contains("a.db 75.00% 4 1 50.00% 1 2 b.db n/a 0 0 0.00% 1 6")
  })
}

test "a file's page has its windows, what each served, and what none covered" {
  with_server(() => {
    add_run("base", "{sample}\n0.5 a.db window 20 2")
    expect anonymous().get("/runs/1").contains("/runs/1/files/2")
    expect text_of("/runs/1/files/1").ends_with(
      "Faults that no window covered List them (1, at page 9) "
        + "Windows Window Line Time Pages Length Used Wasted Faults served "
        + "1 7 0.5 20–21 2 0 2 none "
        + "2 1 1 0–3 4 2 2 3, at pages 0, 0, 1"
    )

    expect text_of("/runs/1/files/1/windows/2").ends_with(
      "Line 1 Time 1 Pages 0–3 Length 4 Used pages 2 Wasted pages 2 "
        + "Faults served Line Time Page 2 2 0 3 3 0 4 4 1"
    )

    expect text_of("/runs/1/files/1/uncredited").ends_with("Line Time Page 5 5 9")
    expect text_of("/runs/1/files/1/windows/1").ends_with("There are none.")
    expect text_of("/runs/1/files/2/uncredited").ends_with("There are none.")
    for path in [
      "2/files/1", "1/files/0", "1/files/3", "1/files/1/windows/0", "1/files/2/windows/2",
    ] {
      expect anonymous().get("/runs/{path}").status() == 404
    }
  })
}

test "windows and faults come a page at a time" {
  with_server(() => {
    lines = ["1 a window 0 1\n", "2 a fault 0\n", "2 a fault 7\n"]
    add_run("long", lines.map(line => line.repeat(101)).join(""))
    expect text_of("/runs/1/files/1").ends_with("100 100 1 0–0 1 0 1 none 1 to 100 of 101 Next")
    expect text_of("/runs/1/files/1?from=101").ends_with(
      "served 101 101 1 0–0 1 1 0 101, at pages 0, 0, 0, 0, 0, 0, 0, 0, … "
        + "101 to 101 of 101 Previous"
    )

    expect text_of("/runs/1/files/1/windows/101").ends_with("201 2 0 1 to 100 of 101 Next")
    expect text_of("/runs/1/files/1/windows/101?from=101").contains("Page 202 2 0 101 to 101")
    expect text_of("/runs/1/files/1/uncredited?from=101").contains("Page 303 2 7 101 to 101")
  })
}

test "the links between pages skip no row" {
  with_server(() => {
    add_run("many", "1 a fault 0\n".repeat(250))
    path = "/runs/1/files/1/uncredited"
    expect link_on("{path}?from=101", "Next") == "?from=201"
    expect link_on("{path}?from=201", "Previous") == "?from=101"
    expect link_on("{path}?from=50", "Previous") == "?from=1"
  })
}

test "the names of runs and files are shown as text" {
  with_server(() => {
    add_run("<b>run", "1 <b>file window 0 1")
    file = "/runs/1/files/1"
    for path in ["/", "/runs/1", file, "{file}/windows/1", "{file}/uncredited"] {
      body = anonymous().get(path).body
      expect body.contains("&lt;b&gt;run") and not body.contains("<b>")
    }
  })
}

// The cards at the top of a run's page or a file's, apart from the rates.
fn expect_totals(page: Str, files: [PlainFile]) {
  windows = files.flat_map(file => copy file.windows)
  credited = windows.sum(window => window.served.size)
  uncredited = files.sum(file => file.uncredited.size)
  prefetched = windows.sum(window => window.length)
  used = windows.sum(window => window.used)
  expect page.contains(
    "Faults {credited + uncredited} Credited {credited} Uncredited {uncredited} Use rate"
  )
  expect page.contains(
    "Prefetched pages {prefetched} Used pages {used} Wasted pages {prefetched - used} "
      + "Windows {windows.size} Unused windows {windows.count(it => it.served.is_empty())} "
  )
}

fn fault_table(faults: [Event]) -> Text {
  if faults.is_empty() { return "There are none." }
  rows = faults.map(fault => "{fault.number} {fault.line.time.shown} {fault.line.page}")
  "Line Time Page {rows.join(" ")}"
}

// Few enough that every list fits on one page.
type ShortTrace = List<model.Line> where it.size <= 30

test "the pages of any trace match a plain reading of the spec" (lines: ShortTrace) {
  set_time_limit(120s)
  with_server(() => {
    add_run("other", sample)
    add_run("drawn", model.trace_of(lines))
    files = model.plain_files(lines)
    expect_totals(text_of("/runs/2"), files)
    expect anonymous().get("/runs/2/files/{files.size + 1}").status() == 404
    for i, file in files {
      path = "/runs/2/files/{i + 1}"
      page = text_of(path)
      expect page.contains("› drawn {file.name} Hit rate")
      expect_totals(page, [file])
      expect text_of("{path}/uncredited").ends_with(fault_table(file.uncredited))
      expect anonymous().get("{path}/windows/{file.windows.size + 1}").status() == 404
      for j, window in file.windows {
        Event { number, line } = window.event
        pages = "{line.page}–{line.page + window.length - 1}"
        wasted = window.length - window.used
        expect page.contains(
          " {j + 1} {number} {line.time.shown} {pages} {window.length} {window.used} {wasted} "
        )
        expect text_of("{path}/windows/{j + 1}").ends_with(
          "Line {number} Time {line.time.shown} Pages {pages} Length {window.length} "
            + "Used pages {window.used} Wasted pages {wasted} "
            + "Faults served {fault_table(window.served)}"
        )
      }
    }
  })
}
