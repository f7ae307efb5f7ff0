// Comparing runs by their files' full names, as JSON and on the page.
import server/scenarios { anonymous, power_loss, start }
import ../main { with_server }
import ./browsing { Visit, link_on, text_of }
import ./client { add_run, add_two_runs }
import ./json_lists { listed }
import ./traces { first_trace, many_files, sample }

with scenarios

test "runs are compared with the oldest" {
  with_server(() => {
    add_run("base", sample)
    add_run("tuned", "1 a.db window 0 2\n2 a.db fault 0\n3 a.db fault 5")
    add_run("empty", "")
    text = text_of("/compare?run=3&run=1&run=2&run=1")
    expect text.contains(
      "base (run 1) tuned (run 2) empty (run 3) Hit rate 75.00% 50.00% (−25.00 points) n/a Faults"
    )
    expect text.contains("Uncredited 1 1 (+0) 0 (−1) Use rate 20.00% 50.00% (+30.00 points) n/a")
  })
}

test "a comparison needs two runs that have been analyzed" {
  with_server(() => {
    add_run("base", sample)
    add_run("broken", "x")
    expect anonymous().get("/compare").status() == 400
    alone = anonymous().get("/compare?run=1")
    expect alone.status() == 400 and alone.contains("<p>Choose at least two runs to compare.</p>")
    expect anonymous().get("/compare?run=1&run=1").status() == 400
    expect anonymous().get("/compare?run=1&run=2").status() == 409
    expect anonymous().get("/compare?run=1&run=3").status() == 404
  })
}

test "files are compared by their change in waste, and the same after a restart" {
  with_server(() => {
    add_two_runs()
    path = "/api/compare?run=2&run=1"
    found = anonymous().get(path)
    expect found.int_at("runs.size") == 2 and found.text_at("runs.1.name") == "trace.txt"
    expect found.int_at("runs.0.id") == 1 and found.int_at("runs.0.subtotal.wasted") == 12
    expect found.int_at("runs.1.id") == 2 and found.int_at("runs.1.subtotal.wasted") == 18
    expect found.int_at("matched") == 5 and found.json_at("next") == "null"
    expect listed(path, ["change"])
      == ["/db/b 11", "/db/new 2", "/log/x 0", "/db/gone -3", "/db/a -4"]
    for i, in_runs in [[some(3), 14], [none, 2], [0, 0], [3, none], [6, 2]] {
      for run, wasted in in_runs {
        match wasted {
          some(pages) => expect found.int_at("files.{i}.totals.{run}.wasted") == pages
          none => expect found.json_at("files.{i}.totals.{run}") == "null"
        }
      }
    }

    expect listed("{path}&sort=name", ["change"])
      == ["/db/a -4", "/db/b 11", "/db/gone -3", "/db/new 2", "/log/x 0"]

    power_loss()
    start([])
    expect anonymous().get(path).body == found.body
  })
}

test "a rate's change to or from n/a is n/a, and comes last in either order" {
  with_server(() => {
    add_two_runs()
    path = "/api/compare?run=1&run=2&sort=hit_rate&match=/db/"
    found = anonymous().get(path)
    expect found.json_at("runs.0.subtotal.hit_rate") == "0.8"
    expect found.json_at("runs.1.subtotal.hit_rate") == "1"
    expect listed(path, ["change"]) == ["/db/b 0.5", "/db/a 0", "/db/gone null", "/db/new null"]
    expect listed("{path}&order=asc", ["change"])
      == ["/db/a 0", "/db/b 0.5", "/db/gone null", "/db/new null"]
  })
}

test "a change is from the oldest run to the newest, but any run's files are listed" {
  with_server(() => {
    add_two_runs()
    add_run("again", first_trace)
    path = "/api/compare?run=1&run=2&run=3"
    expect listed(path, ["change"]) == ["/db/a 0", "/db/b 0", "/db/gone 0", "/db/new 0", "/log/x 0"]
    found = anonymous().get(path)
    expect found.json_at("files.3.totals.0") == "null"
      and found.json_at("files.3.totals.2") == "null"
    expect found.int_at("files.3.totals.1.wasted") == 2
  })
}

test "comparing files needs two analyzed runs, and choices that are known" {
  with_server(() => {
    add_two_runs()
    add_run("broken", "oops")
    for (query, status) in [
      ("", 400),
      ("run=1&run=1", 400),
      ("run=1&run=2&sort=size", 400),
      ("run=1&run=2&order=up", 400),
      ("run=1&run=3", 409),
      ("run=1&run=99", 404),
      ("run=1&run=2&from=5", 200),
      ("run=1&run=2&from=6", 404),
      ("run=1&run=2&match=none", 200),
      ("run=1&run=2&match=none&from=2", 404),
    ] {
      for path in ["/api/compare", "/compare"] {
        expect anonymous().get("{path}?{query}").status() == status
        expect anonymous().get("{path}?{query}&pair=base").status() == status
      }
    }
  })
}

test "a comparison's page lists each file's waste, linked to its page in that run" {
  with_server(() => {
    add_two_runs()
    path = "/compare?run=2&run=1"
    expect text_of(path).ends_with(
      "Wasted pages in each run, and the change from the oldest to the newest "
        + "File trace.txt (run 1) trace.txt (run 2) Change Subtotal of 5 matching 12 18 +6 "
        + "/db/b 3 14 +11 /db/new absent 2 +2 /log/x 0 0 +0 /db/gone 3 absent −3 /db/a 6 2 −4"
    )

    expect link_on("{path}&match=new", "2") == "/runs/2/files/3"
    expect link_on("{path}&match=gone", "3") == "/runs/1/files/3"
    expect text_of("{path}&sort=name&order=desc&match=e")
      .ends_with("Subtotal of 2 matching 3 2 −1 /db/new absent 2 +2 /db/gone 3 absent −3")
    expect text_of("{path}&match=/DB/")
      .ends_with("Subtotal of 0 matching 0 0 +0 No name contains that text.")
  })
}

test "a comparison's page shows the sorted figure, below the whole runs' figures" {
  with_server(() => {
    add_two_runs()
    text = text_of("/compare?run=1&run=2&sort=hit_rate&match=/db/")
    expect text.contains("Hit rate 66.67% 100.00% (+33.33 points) Faults 6 5 (−1)")
    expect text.contains("Hit rate in each run")
      and text.ends_with(
        "Subtotal of 4 matching 80.00% 100.00% +20.00 points /db/b 50.00% 100.00% +50.00 points "
          + "/db/a 100.00% 100.00% +0.00 points /db/gone n/a absent n/a /db/new absent n/a n/a"
      )
  })
}

test "runs with no files can be compared" {
  with_server(() => {
    for _ in 0..2 { add_run("empty", "") }
    expect text_of("/compare?run=1&run=2").ends_with("These traces have no faults or windows.")
    expect listed("/api/compare?run=1&run=2", ["change"]).is_empty()
  })
}

test "each control on a comparison's page keeps the runs and the other choices" {
  with_server(() => {
    for trace in ["", "1 <b>24 fault 0", many_files()] { add_run("<b>run", trace) }
    var visit = Visit { address: "/compare?run=3&run=1&run=2" }
    expect visit.names() == "f250 to f151 (100)"
    visit.submit([("match", "1")])
    expect visit.names() == "f241 to f114 (100)"
    visit.click("Next")
    expect visit.names() == "f113 to f001 (33)"
    visit.click("Reverse the order")
    expect visit.names() == "f001 to f180 (100)"
    visit.click("Next")
    visit.click("Previous")
    expect visit.address == "/compare?from=1&run=1&run=2&run=3&match=1&sort=wasted&order=asc"
    visit.submit([("sort", "name"), ("match", "24")])
    expect visit.address == "/compare?match=24&sort=name&run=1&run=2&run=3&order=asc"
    expect visit.names() == "<b>24 to f249 (14)"
    expect not anonymous().get(visit.address).body.contains("<b>")
  })
}
