// A scene runs the real server on a simulated network, disk and clock. Those about one subject are
// in scenes/, with the helpers that they share.
import json
import random
import server/scenarios { anonymous, power_loss, start }
import ./list_model { DrawnFile, DrawnRun }
import ./scenes/browsing { Visit, link_on, text_of }
import ./scenes/client { add_run, add_two_runs, finished }
import ./scenes/json_lists { figure_names, listed, no_totals, pages_of }
import ./scenes/traces { first_trace, many_files, sample }

with scenarios

pub fn with_server(scenario: fn()) { scenarios.run(main, scenario) }

test "an error is a page for a person, and JSON for a script" {
  with_server(() => {
    missing = anonymous().get("/runs/1")
    expect missing.status() == 404 and missing.header("content-type").starts_with("text/html")
    expect anonymous().get("/api/runs/1").text_at("error") == "not_found"
  })
}

test "runs are compared with the oldest" {
  with_server(() => {
    add_run("base", sample)
    add_run("tuned", "1 a.db window 0 2\n2 a.db fault 0\n3 a.db fault 5")
    add_run("empty", "")
    text = text_of("/compare?run=3&run=1&run=2&run=1")
    expect text.contains(
      "base (run 1) tuned (run 2) empty (run 3) Hit rate 75.00% 50.00% (−25.00 points) n/a Faults"
    )
    expect text.contains("Uncredited 1 1 (+0) 0 (−1) Use rate 20.00% 50.00% (+30.00 points) n/a")
  })
}

test "a comparison needs two runs that have been analyzed" {
  with_server(() => {
    add_run("base", sample)
    add_run("broken", "x")
    expect anonymous().get("/compare").status() == 400
    expect anonymous().get("/compare?run=1&run=1").status() == 400
    expect anonymous().get("/compare?run=1&run=2").status() == 409
    expect anonymous().get("/compare?run=1&run=3").status() == 404
  })
}

test "files are compared by their change in waste, and the same after a restart" {
  with_server(() => {
    add_two_runs()
    path = "/api/compare?run=2&run=1"
    found = anonymous().get(path)
    expect found.int_at("runs.size") == 2 and found.text_at("runs.1.name") == "trace.txt"
    expect found.int_at("runs.0.id") == 1 and found.int_at("runs.0.subtotal.wasted") == 12
    expect found.int_at("runs.1.id") == 2 and found.int_at("runs.1.subtotal.wasted") == 18
    expect found.int_at("matched") == 5 and found.json_at("next") == "null"
    expect listed(path, "change") == "/db/b 11, /db/new 2, /log/x 0, /db/gone -3, /db/a -4"
    for i, in_runs in [[some(3), 14], [none, 2], [0, 0], [3, none], [6, 2]] {
      for run, wasted in in_runs {
        match wasted {
          some(pages) => expect found.int_at("files.{i}.totals.{run}.wasted") == pages
          none => expect found.json_at("files.{i}.totals.{run}") == "null"
        }
      }
    }

    expect listed("{path}&sort=name", "change")
      == "/db/a -4, /db/b 11, /db/gone -3, /db/new 2, /log/x 0"

    power_loss()
    start([])
    expect anonymous().get(path).body == found.body
  })
}

test "a rate's change to or from n/a is n/a, and comes last in either order" {
  with_server(() => {
    add_two_runs()
    path = "/api/compare?run=1&run=2&sort=hit_rate&match=/db/"
    found = anonymous().get(path)
    expect found.json_at("runs.0.subtotal.hit_rate") == "0.8"
    expect found.json_at("runs.1.subtotal.hit_rate") == "1"
    expect listed(path, "change") == "/db/b 0.5, /db/a 0, /db/gone null, /db/new null"
    expect listed("{path}&order=asc", "change") == "/db/a 0, /db/b 0.5, /db/gone null, /db/new null"
  })
}

test "a change is from the oldest run to the newest, but any run's files are listed" {
  with_server(() => {
    add_two_runs()
    add_run("again", first_trace)
    path = "/api/compare?run=1&run=2&run=3"
    expect listed(path, "change") == "/db/a 0, /db/b 0, /db/gone 0, /db/new 0, /log/x 0"
    found = anonymous().get(path)
    expect found.json_at("files.3.totals.0") == "null"
      and found.json_at("files.3.totals.2") == "null"
    expect found.int_at("files.3.totals.1.wasted") == 2
  })
}

test "comparing files needs two analyzed runs, and choices that are known" {
  with_server(() => {
    add_two_runs()
    add_run("broken", "oops")
    for (query, status) in [
      ("", 400),
      ("run=1&run=1", 400),
      ("run=1&run=2&sort=size", 400),
      ("run=1&run=2&order=up", 400),
      ("run=1&run=3", 409),
      ("run=1&run=99", 404),
      ("run=1&run=2&from=5", 200),
      ("run=1&run=2&from=6", 404),
      ("run=1&run=2&match=none", 200),
      ("run=1&run=2&match=none&from=2", 404),
    ] {
      for path in ["/api/compare", "/compare"] {
        expect anonymous().get("{path}?{query}").status() == status
        expect anonymous().get("{path}?{query}&pair=base").status() == status
      }
    }
  })
}

test "a comparison's page lists each file's waste, linked to its page in that run" {
  with_server(() => {
    add_two_runs()
    path = "/compare?run=2&run=1"
    expect text_of(path).ends_with(
      "Wasted pages in each run, and the change from the oldest to the newest "
        + "File trace.txt (run 1) trace.txt (run 2) Change Subtotal of 5 matching 12 18 +6 "
        + "/db/b 3 14 +11 /db/new absent 2 +2 /log/x 0 0 +0 /db/gone 3 absent −3 /db/a 6 2 −4"
    )

    expect link_on("{path}&match=new", "2") == "/runs/2/files/3"
    expect link_on("{path}&match=gone", "3") == "/runs/1/files/3"
    expect text_of("{path}&sort=name&order=desc&match=e")
      .ends_with("Subtotal of 2 matching 3 2 −1 /db/new absent 2 +2 /db/gone 3 absent −3")
    expect text_of("{path}&match=/DB/")
      .ends_with("Subtotal of 0 matching 0 0 +0 No name contains that text.")
  })
}

test "a comparison's page shows the sorted figure, below the whole runs' figures" {
  with_server(() => {
    add_two_runs()
    text = text_of("/compare?run=1&run=2&sort=hit_rate&match=/db/")
    expect text.contains("Hit rate 66.67% 100.00% (+33.33 points) Faults 6 5 (−1)")
    expect text.contains("Hit rate in each run")
      and text.ends_with(
        "Subtotal of 4 matching 80.00% 100.00% +20.00 points /db/b 50.00% 100.00% +50.00 points "
          + "/db/a 100.00% 100.00% +0.00 points /db/gone n/a absent n/a /db/new absent n/a n/a"
      )
  })
}

test "runs with no files can be compared" {
  with_server(() => {
    for _ in 0..2 { add_run("empty", "") }
    expect text_of("/compare?run=1&run=2").ends_with("These traces have no faults or windows.")
    expect listed("/api/compare?run=1&run=2", "change") == ""
  })
}

test "each control on a comparison's page keeps the runs and the other choices" {
  with_server(() => {
    for trace in ["", "1 <b>24 fault 0", many_files()] { add_run("<b>run", trace) }
    var visit = Visit { address: "/compare?run=3&run=1&run=2" }
    expect visit.names() == "f250 to f151 (100)"
    visit.submit([("match", "1")])
    expect visit.names() == "f241 to f114 (100)"
    visit.click("Next")
    expect visit.names() == "f113 to f001 (33)"
    visit.click("Reverse the order")
    expect visit.names() == "f001 to f180 (100)"
    visit.click("Next")
    visit.click("Previous")
    expect visit.address == "/compare?from=1&run=1&run=2&run=3&match=1&sort=wasted&order=asc"
    visit.submit([("sort", "name"), ("match", "24")])
    expect visit.address == "/compare?match=24&sort=name&run=1&run=2&run=3&order=asc"
    expect visit.names() == "<b>24 to f249 (14)"
    expect not anonymous().get(visit.address).body.contains("<b>")
  })
}

const in_first_folder = """
  1 /tmp/t1/a window 0 8
  2 /tmp/t1/a fault 0
  1 /tmp/t1/old/c window 0 3
  1 /tmp/t1/z/b window 0 4
  2 /tmp/t1/z/b fault 0
  3 /tmp/t1/z/b fault 9
  """

const in_second_folder = """
  1 /tmp/t2/a window 0 4
  2 /tmp/t2/a fault 0
  1 /tmp/t2/b window 0 16
  2 /tmp/t2/b fault 0
  3 /tmp/t2/b fault 9
  1 /tmp/t2/e/ window 0 2
  1 d window 0 2
  """

fn add_seven_runs() {
  add_two_runs()
  for trace in [first_trace, many_files(), "oops", in_first_folder, in_second_folder] {
    add_run("trace.txt", trace)
  }
}

// Returns each compared file's wasted pages in each run, as in "a 7 3, c 3 absent".
fn wasted_in_runs(path: Str) -> Text {
  json.parse(anonymous().get(path).body)
    .at("files")
    .items()
    .map(file => {
      cells = file.at("totals").items().map(totals => {
        if totals.json() == "null" { "absent" } else { "{totals.at("wasted").int()}" }
      })

      "{file.at("name").text()} {cells.join(" ")}"
    })
    .join(", ")
}

test "files in different folders are paired by base name" {
  with_server(() => {
    add_seven_runs()
    path = "/api/compare?run=6&run=7&pair=base"
    expect anonymous().get(path).int_at("matched") == 5
    expect wasted_in_runs(path) == "b 3 14, /tmp/t2/e/ absent 2, d absent 2, c 3 absent, a 7 3"
    expect listed(path, "change") == "b 11, /tmp/t2/e/ 2, d 2, c -3, a -4"
    expect listed("{path}&sort=name", "paths")
      == `/tmp/t2/e/ [null,"/tmp/t2/e/"], a ["/tmp/t1/a","/tmp/t2/a"], `
        + `b ["/tmp/t1/z/b","/tmp/t2/b"], c ["/tmp/t1/old/c",null], d [null,"d"]`

    three_runs = "/api/compare?run=7&run=1&run=6&pair=base&match=a"
    expect wasted_in_runs(three_runs) == "a 6 7 3" and listed(three_runs, "change") == "a -3"
    expect listed(three_runs, "paths") == `a ["/db/a","/tmp/t1/a","/tmp/t2/a"]`
  })
}

test "a search by base name doesn't see the folders, and nor do its subtotals" {
  with_server(() => {
    add_seven_runs()
    path = "/api/compare?run=6&run=7&pair=base"
    expect wasted_in_runs("{path}&match=b") == "b 3 14"
    found = anonymous().get("{path}&match=b")
    expect found.int_at("runs.0.subtotal.wasted") == 3
    expect found.int_at("runs.1.subtotal.wasted") == 14

    in_folder = anonymous().get("{path}&match=t1")
    expect in_folder.int_at("matched") == 0 and in_folder.json_at("files") == "[]"
    for run in 0..2 { expect in_folder.json_at("runs.{run}.subtotal") == no_totals }
  })
}

test "folders count unless I ask a comparison to ignore them" {
  with_server(() => {
    add_seven_runs()
    path = "/api/compare?run=6&run=7"
    found = anonymous().get(path)
    expect found.int_at("matched") == 7 and not found.body.contains("paths")
    expect wasted_in_runs(path).starts_with("/tmp/t2/b absent 14, ")
    expect found.int_at("files.0.change") == 14
    for comparison in [path, "/compare?run=6&run=7", "/compare?run=4&run=7"] {
      for pair in ["path", ""] {
        expect anonymous().get("{comparison}&pair={pair}").body == anonymous().get(comparison).body
      }

      for pair in ["folder", "BASE"] {
        expect anonymous().get("{comparison}&pair={pair}").status() == 400
      }
    }

    for own in ["/runs/6?match=t1", "/api/runs/6/files?match=t1", "/runs/4?sort=wasted"] {
      for pair in ["base", "folder"] {
        expect anonymous().get("{own}&pair={pair}").body == anonymous().get(own).body
      }
    }
  })
}

fn add_runs_with_repeated_base_names() {
  add_run("old", "1 /1/y/log window 0 2\n1 /1/x/log window 0 1\n1 /1/x/m window 0 4")
  add_run(
    "new",
    """
      1 /2/x/log window 0 11
      1 /2/x/Log window 0 8
      1 /2/x/m window 0 4
      1 /2/y/log window 0 12
      1 log window 0 40
      """,
  )
}

test "a run's files with the same base name each keep a row" {
  with_server(() => {
    add_runs_with_repeated_base_names()
    path = "/api/compare?run=1&run=2&pair=base"
    expect wasted_in_runs(path) == "log absent 40, log 1 11, log 2 12, Log absent 8, m 4 4"
    expect listed("{path}&sort=name&order=desc&match=log", "paths")
      == `log ["/1/y/log","/2/y/log"], log ["/1/x/log","/2/x/log"], log [null,"log"]`
    found = anonymous().get("{path}&match=log")
    expect found.int_at("matched") == 3
    expect found.int_at("runs.0.subtotal.wasted") == 3
    expect found.int_at("runs.1.subtotal.wasted") == 63
  })
}

test "long base names are paired and ordered by all of their text" {
  with_server(() => {
    long = "n".repeat(each(63, 64, 4_000))
    add_run("old", "1 /a/{long}2 window 0 1\n1 /b/{long}1 window 0 2\n1 /c/{long} window 0 3")
    add_run("new", "1 /d/b/{long}1 window 0 4\n1 /e/{long}1 window 0 5\n1 /f/o window 0 6")
    expect wasted_in_runs("/api/compare?run=1&run=2&pair=base&sort=name")
      == "{long} 3 absent, {long}1 2 4, {long}1 absent 5, {long}2 1 absent, o absent 6"
  })
}

test "a page that ignores folders links each figure to its own file" {
  with_server(() => {
    add_seven_runs()
    path = "/compare?run=6&run=7&pair=base"
    expect text_of(path).ends_with(
      "Subtotal of 5 matching 13 21 +8 b 3 14 +11 /tmp/t2/e/ absent 2 +2 d absent 2 +2 "
        + "c 3 absent −3 a 7 3 −4"
    )

    expect link_on(path, "3") == "/runs/6/files/3" and link_on(path, "14") == "/runs/7/files/2"
    expect not text_of("/runs/6?pair=base").contains("Ignore folders")
  })
}

test "the box that ignores folders keeps the other choices, and they keep it" {
  with_server(() => {
    add_seven_runs()
    add_run("moved", many_files().replace(" f", " /mnt/f"))
    var visit = Visit { address: "/compare?run=4&run=8&sort=name" }
    expect text_of(visit.address).contains("Subtotal of 500 matching")
    expect not visit.is_checked("Ignore folders")
    visit.submit([("pair", "base")])
    expect text_of(visit.address).contains("Subtotal of 250 matching")
    expect visit.names() == "f001 to f100 (100)"

    // with the subtotal
    expect anonymous().get(visit.address).body.count("<td>+0</td></tr>") == 101
    for (link, names) in [
      ("Next", "f101 to f200 (100)"),
      ("Reverse the order", "f250 to f151 (100)"),
      ("Next", "f150 to f051 (100)"),
      ("Previous", "f250 to f151 (100)"),
    ] {
      visit.click(link)
      expect visit.names() == names and visit.is_checked("Ignore folders")
    }

    visit.submit([("match", "1"), ("sort", "used")])
    expect visit.address == "/compare?match=1&sort=used&pair=base&run=4&run=8&order=desc"
    visit.click("Next")
    visit.submit([("pair", "")])
    expect visit.address == "/compare?match=1&sort=used&run=4&run=8&order=desc"
    visit.click("Next")
    visit.submit([("pair", "base")])
    expect visit.address == "/compare?match=1&sort=used&pair=base&run=4&run=8&order=desc"
  })
}

test "rows that share a base name show their files' full names" {
  with_server(() => {
    add_runs_with_repeated_base_names()
    path = "/compare?run=1&run=2&pair=base"
    expect text_of("{path}&sort=name").contains(
      "Log absent 8 +8 log absent 40 log +40 log 1 /1/x/log 11 /2/x/log +10 "
        + "log 2 /1/y/log 12 /2/y/log +10 m 4 4 +0 Where a run has several files with the same base name"
    )

    expect link_on(path, "2") == "/runs/1/files/3" and link_on(path, "12") == "/runs/2/files/4"
    expect text_of("{path}&match=m").ends_with("m 4 4 +0")

    add_run("markup", "1 <b>/log fault 0")
    expect not anonymous().get("{path}&run=3").body.contains("<b>")
  })
}

fn add_runs_of_logs() {
  for trace in [
    "1 /t1/x/log window 0 100\n1 /t1/y/log window 0 5",
    "1 /t1/y/log window 0 5",
    "1 /t2/a/y/log window 0 7\n1 /t2/b/y/log window 0 2\n1 /t2/x/log window 0 60",
    "1 /t3/log window 0 1\n1 /t3/y/log window 0 6\n1 log window 0 3",
    "1 /t4/z/log window 0 9",
  ] {
    add_run("logs", trace)
  }
}

// Returns each row's paths with their wasted pages, and its change, as in "a/log 5, absent: -5".
fn rows_of_logs(query: Str) -> List<Text> {
  reply = json.parse(anonymous().get("/api/compare?pair=base&{query}").body)
  rows = reply.at("files").items().map(file => {
    expect file.at("name").text() == "log"
    paths = file.at("paths").decode<List<Text?>>()
    cells = List.filled_by(paths.size, run => {
      totals = file.at("totals").item(run)
      expect (paths[run] is none) == (totals.json() == "null")
      if paths[run] is some(path) { "{path} {totals.at("wasted").int()}" } else { "absent" }
    })

    "{cells.join(", ")}: {file.at("change").int()}"
  })

  expect reply.at("matched").int() == rows.size
  rows
}

test "a run that lacks one of two files with a base name has the other in its own row" {
  with_server(() => {
    add_runs_of_logs()
    expect rows_of_logs("run=1&run=2")
      == ["/t1/y/log 5, /t1/y/log 5: 0", "/t1/x/log 100, absent: -100"]

    path = "/compare?run=1&run=2&pair=base"
    found = anonymous().get("/api{path}")
    expect found.int_at("runs.0.subtotal.wasted") == 105
    expect found.int_at("runs.1.subtotal.wasted") == 5
    expect text_of(path).contains(
      "Subtotal of 2 matching 105 5 −100 log 5 /t1/y/log 5 /t1/y/log +0 log 100 /t1/x/log absent −100"
    )

    first_row = anonymous().get(path).body.split_text("<tr><td class='text'>").list()[1]
    expect first_row.contains("'/runs/1/files/2'") and first_row.contains("'/runs/2/files/1'")
  })
}

test "rows with one base name go in the order of their endings, which a search doesn't see" {
  with_server(() => {
    add_runs_of_logs()
    by_name: List<Text> = [
      "absent, /t2/a/y/log 7: 7",
      "absent, /t2/b/y/log 2: 2",
      "/t1/y/log 5, absent: -5",
      "/t1/x/log 100, /t2/x/log 60: -40",
    ]

    expect rows_of_logs("run=1&run=3&sort=name") == by_name
    expect rows_of_logs("run=1&run=3&sort=name&order=desc") == by_name.reversed()
    expect rows_of_logs("run=1&run=3&sort=name&match=x").is_empty()
  })
}

test "a file whose every ending is on another file too is paired by its whole name" {
  with_server(() => {
    add_runs_of_logs()
    expect rows_of_logs("run=2&run=4")
      == ["absent, log 3: 3", "absent, /t3/log 1: 1", "/t1/y/log 5, /t3/y/log 6: 1"]
  })
}

test "any chosen run can keep two others' files apart" {
  with_server(() => {
    add_runs_of_logs()
    expect rows_of_logs("run=2&run=5") == ["/t1/y/log 5, /t4/z/log 9: 4"]
    expect rows_of_logs("run=1&run=2&run=5") == [
      "absent, absent, /t4/z/log 9: 9",
      "/t1/y/log 5, /t1/y/log 5, absent: -5",
      "/t1/x/log 100, absent, absent: -100",
    ]
  })
}

fn expect_figures(totals: json.Node, files: [DrawnFile]) {
  for figure in figure_names + ["files"] {
    expect totals.at(figure).opt_float() == list_model.value_of(files, figure)
  }
}

fn expect_run_list(path: Str, run: DrawnRun, search: Str, rows: [list_model.Row]) {
  var names = List<Text>()
  for page in pages_of(path) {
    expect page.at("matched").int() == rows.size
    expect_figures(page.at("subtotal"), run.matching(search))
    for file in page.at("files").items() {
      name = file.at("name").text()
      expect file.at("number").int() == run.number_of(name)
      expect_figures(file.at("totals"), run.named(name))
      names.push(name)
    }
  }

  expect names == rows.map(row => copy row.name)
}

fn expect_comparison(path: Str, runs: [DrawnRun], search: Str, rows: [list_model.Row]) {
  var found = List<list_model.Row>()
  for page in pages_of(path) {
    expect page.at("matched").int() == rows.size
    for i, run in runs {
      expect_figures(page.at("runs").item(i).at("subtotal"), run.matching(search))
    }

    for file in page.at("files").items() {
      name = file.at("name").text()
      found.push(list_model.Row { name, value: file.at("change").opt_float() })
      for i, run in runs {
        totals = file.at("totals").item(i)
        named = run.named(name)
        if named.is_empty() {
          expect totals.json() == "null"
        } else {
          expect_figures(totals, named)
        }
      }
    }
  }

  expect found == rows
}

type RunCount = Int where 2 <= it <= 5

test "paging through any list gives what a plain reading of the rules does" (
  seed: u64,
  count: RunCount,
) {
  set_time_limit(120s)
  with_server(() => {
    var rng = random.new(seed)
    runs = List.filled_by(count, _ => list_model.draw_run(edit rng))
    for run in runs { add_run("drawn", run.trace()) }

    chosen = List.filled_by(count, i => "run={count - i}").join("&")
    for _ in 0..2 {
      search = ["", "", "a", "é/", "b"][rng.below(5)]
      sort = (figure_names + ["name", "name"])[rng.below(12)]
      order = ["asc", "desc"][rng.below(2)]
      query = "match={search.percent_encode()}&sort={sort}&order={order}"
      rows = list_model.plain_list(runs, search, sort, order == "desc")
      expect_comparison("/api/compare?{chosen}&{query}", runs, search, rows)

      own_rows = list_model.plain_list(runs[1..2], search, sort, order == "desc")
      expect_run_list("/api/runs/2/files?{query}", runs[1], search, own_rows)
    }
  })
}

fn expect_comparison_by_base(path: Str, runs: [DrawnRun], search: Str, rows: [list_model.Row]) {
  var found = List<list_model.Row>()
  for page in pages_of(path) {
    expect page.at("matched").int() == rows.size
    for i, run in runs {
      expect_figures(page.at("runs").item(i).at("subtotal"), run.matching_by_base(search))
    }

    for file in page.at("files").items() {
      paths = file.at("paths").decode<List<Text?>>()
      for i, run in runs {
        totals = file.at("totals").item(i)
        match paths[i] {
          some(full_name) => expect_figures(totals, run.named(full_name))
          none => expect totals.json() == "null"
        }
      }

      found.push(list_model.Row {
        name: file.at("name").text(),
        value: file.at("change").opt_float(),
        paths,
      })
    }
  }

  // However the files are paired, each is beside itself in every run that has it.
  for row in found {
    for full_name in row.paths.filter_map(it => copy it) {
      for i, run in runs {
        expect run.named(full_name).is_empty() or row.paths[i] == full_name
      }
    }
  }

  expect found == rows

  // Nor may any be lost or listed twice.
  for i, run in runs {
    expect found.filter_map(row => copy row.paths[i]).sorted()
      == run.matching_by_base(search).map(file => copy file.name).sorted()
  }
}

test "paging through a comparison by base name gives what a plain reading of the rules does" (
  seed: u64,
  count: RunCount,
) {
  set_time_limit(120s)
  with_server(() => {
    var rng = random.new(seed)
    pieces = if rng.below(2) == 0 { list_model.letters } else { list_model.folders }
    runs = List.filled_by(count, _ => list_model.draw_run(edit rng, pieces))
    for run in runs { add_run("drawn", run.trace()) }

    chosen = List.filled_by(count, i => "run={count - i}").join("&")
    for _ in 0..2 {
      search = ["", "", "a", "é/", "b"][rng.below(5)]
      sort = (figure_names + ["name", "name"])[rng.below(12)]
      order = ["asc", "desc"][rng.below(2)]
      query = "pair=base&match={search.percent_encode()}&sort={sort}&order={order}"
      rows = list_model.plain_list_by_base(runs, search, sort, order == "desc")
      expect_comparison_by_base("/api/compare?{chosen}&{query}", runs, search, rows)
    }
  })
}

// Whether the changes over all of the pages add up to the change between these two totals.
fn changes_add_up(pages: [json.Doc], figure: Str, oldest: json.Node, newest: json.Node) -> Bool {
  pages.sum(page => page.at("files").items().map(file => file.at("change").int()).sum())
    == newest.at(figure).int() - oldest.at(figure).int()
}

test "no change in a count goes missing from a comparison" (seed: u64) {
  set_time_limit(120s)
  with_server(() => {
    var rng = random.new(seed)
    for _ in 0..3 { add_run("drawn", list_model.draw_run(edit rng).trace()) }
    counts = figure_names.filter(name => not name.ends_with("_rate"))
    figure = counts[rng.below(counts.size)]
    (oldest, newest) = (json.parse(finished(1).body), json.parse(finished(3).body))
    for pair in ["", "&pair=base"] {
      path = "/api/compare?run=1&run=2&run=3&sort={figure}{pair}"
      expect changes_add_up(pages_of(path), figure, oldest.at("totals"), newest.at("totals"))

      pages = pages_of("{path}&match=B")
      runs = pages[0].at("runs")
      expect changes_add_up(pages, figure, runs.item(0).at("subtotal"), runs.item(2).at("subtotal"))
    }
  })
}
