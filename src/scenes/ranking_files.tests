// Searching, ranking and paging through one run's files, as JSON and on its page.
import server/scenarios { anonymous }
import ../main { with_server }
import ./browsing { Visit, link_on, text_of }
import ./client { add_run }
import ./json_lists { figure_names, listed, no_totals }
import ./traces { first_trace, many_files }

with scenarios

test "a run's files are ranked, with ties by name and n/a last in either order" {
  with_server(() => {
    add_run("trace.txt", first_trace)
    path = "/api/runs/1/files"
    expect listed(path, ["number"]) == ["/db/a 1", "/db/b 2", "/db/gone 3", "/log/x 4"]
    expect listed("{path}?order=desc", ["number"])
      == ["/log/x 4", "/db/gone 3", "/db/b 2", "/db/a 1"]
    expect listed("{path}?sort=wasted", ["totals.wasted"])
      == ["/db/a 6", "/db/b 3", "/db/gone 3", "/log/x 0"]
    expect listed("{path}?sort=wasted&order=asc", ["number"])
      == ["/log/x 4", "/db/b 2", "/db/gone 3", "/db/a 1"]
    expect listed("{path}?sort=hit_rate&order=asc", ["totals.hit_rate"])
      == ["/log/x 0", "/db/b 0.5", "/db/a 1", "/db/gone null"]
    expect listed("{path}?sort=hit_rate", ["totals.hit_rate"])
      == ["/db/a 1", "/db/b 0.5", "/log/x 0", "/db/gone null"]
  })
}

test "rates that a page would round alike don't tie" {
  with_server(() => {
    add_run("close", "1 a window 0 100001\n2 a fault 0\n1 b window 0 100000\n2 b fault 0")
    expect listed("/api/runs/1/files?sort=use_rate", ["number"]) == ["b 2", "a 1"]
  })
}

test "a search has a subtotal, even if nothing matches" {
  with_server(() => {
    add_run("trace.txt", first_trace)
    found = anonymous().get("/api/runs/1/files?match=/db/")
    expect found.int_at("matched") == 3
    expect found.json_at("subtotal")
      == `{"files":3,"faults":5,"credited":4,"uncredited":1,"hit_rate":0.8,"windows":3,`
        + `"unused_windows":1,"prefetched":15,"used":3,"wasted":12,"use_rate":0.2}`
    expect anonymous().get("/api/runs/1/files?match=/DB/").body
      == `{"matched":0,"subtotal":` + no_totals + `,"files":[],"next":null}`
  })
}

test "a search is for the exact text" {
  with_server(() => {
    add_run("odd", "1 a b fault 0\n1 a+b fault 0\n1 a.*%_ fault 0\n1 ab fault 0\n1 é fault 0")
    for (search, found) in [
      ("", "a b 1, a+b 2, a.*%_ 3, ab 4, é 5"),
      (" ", "a b 1"),
      ("+", "a+b 2"),
      (".", "a.*%_ 3"),
      ("*", "a.*%_ 3"),
      ("%_", "a.*%_ 3"),
      ("é", "é 5"),
      ("É", ""),
    ] {
      expect listed("/api/runs/1/files?match={search.percent_encode()}", ["number"]).join(", ")
        == found
    }
  })
}

test "a ranked search comes a page at a time, each with the whole subtotal" {
  with_server(() => {
    add_run("many", many_files())
    path = "/api/runs/1/files?match=1&sort=wasted"
    first = anonymous().get(path)
    expect first.int_at("files.size") == 100 and first.int_at("next") == 101
    expect first.text_at("files.0.name") == "f241" and first.text_at("files.99.name") == "f114"
    last = anonymous().get("{path}&from=101")
    expect last.int_at("files.size") == 33 and last.json_at("next") == "null"
    expect last.text_at("files.0.name") == "f113" and last.text_at("files.32.name") == "f001"
    for page in [first, last] {
      expect page.int_at("matched") == 133 and page.int_at("subtotal.wasted") == 18_583
    }

    expect anonymous().get("{path}&from=33").int_at("next") == 133
    expect anonymous().get("{path}&from=34").json_at("next") == "null"
    expect listed("{path}&from=133", ["number"]) == ["f001 1"]
    expect anonymous().get("{path}&from=134").status() == 404
  })
}

test "a list of files needs an analyzed run, and choices that are known" {
  with_server(() => {
    add_run("trace.txt", first_trace)
    add_run("broken", "oops")
    for (path, status) in [
      ("/api/runs/2/files", 409),
      ("/api/runs/99/files", 404),
      ("/api/runs/1/files?from=5", 404),
      ("/api/runs/1/files?match=none&from=2", 404),
      ("/api/runs/1/files?sort=size", 400),
      ("/api/runs/1/files?sort=files", 400),
      ("/api/runs/1/files?order=up", 400),
      ("/api/runs/1/files?order=DESC", 400),
      ("/api/runs/1/files?sort=&order=", 200),
    ] {
      expect anonymous().get(path).status() == status
    }
  })
}

test "a run's files come a page at a time" {
  with_server(() => {
    add_run("many", List.filled_by(101, i => "1 file{(i + 1).zero_pad(3)} fault 0").join("\n"))
    first = text_of("/runs/1")
    expect first.count("file") == 100 and first.contains("1 to 100 of 101 Next")
    expect anonymous().get("/runs/1").contains("?from=101")
    last = text_of("/runs/1?from=101")
    expect last.count("file") == 1 and last.contains("file101")
    expect last.contains("101 to 101 of 101 Previous")
    expect anonymous().get("/runs/1?from=102").status() == 404
    expect anonymous().get("/runs/1?from=0").status() == 400
  })
}

test "a repeated search is refused, and a misspelled one is ignored" {
  with_server(() => {
    add_run("trace.txt", first_trace)
    path = "/api/runs/1/files"
    repeated = anonymous().get("{path}?match=a&match=b")
    expect repeated.status() == 400 and repeated.text_at("field") == "match"
    expect anonymous().get("{path}?mtach=log").body == anonymous().get(path).body
  })
}

test "a run's page has a subtotal of the matching files, below the whole run's figures" {
  with_server(() => {
    add_run("trace.txt", first_trace)
    text = text_of("/runs/1?match=/db/&sort=wasted&order=asc")
    expect text.contains("Hit rate 66.67% Faults 6 ")
    expect text.contains(
      "Wasted pages Subtotal of 3 matching 80.00% 5 1 20.00% 3 12 "
        + "/db/b 50.00% 2 1 25.00% 1 3 /db/gone n/a 0 0 0.00% 1 3 /db/a 100.00% 3 0 25.00% 1 6 "
    )

    expect link_on("/runs/1?sort=wasted&order=asc", "/log/x") == "/runs/1/files/4"
    expect text_of("/runs/1?match=/DB/")
      .contains("Subtotal of 0 matching n/a 0 0 n/a 0 0 No name contains that text.")
    expect anonymous().get("/runs/1?order=up").status() == 400
    expect anonymous().get("/runs/1?sort=size").status() == 400
  })
}

test "a run's page shows the sorted figure, even if it has no usual column" {
  with_server(() => {
    add_run("trace.txt", first_trace)
    (sort, label, subtotal, first_row) = each(
      ("credited", "Credited", 4, "/db/a 100.00% 3 0 25.00% 1 6 3"),
      ("prefetched", "Prefetched pages", 15, "/db/a 100.00% 3 0 25.00% 1 6 8"),
      ("used", "Used pages", 3, "/db/a 100.00% 3 0 25.00% 1 6 2"),
      ("unused_windows", "Unused windows", 1, "/db/gone n/a 0 0 0.00% 1 3 1"),
    )

    expect text_of("/runs/1?sort={sort}").contains(
      "Wasted pages {label} Subtotal of 4 matching 66.67% 6 2 20.00% 3 12 {subtotal} {first_row} "
    )
  })
}

test "each control on a run's page keeps the other choices" {
  with_server(() => {
    add_run("many", many_files())
    var visit = Visit { address: "/runs/1?from=201" }
    visit.submit([("match", "1")])
    expect visit.names() == "f001 to f180 (100)"
    visit.submit([("sort", "wasted")])
    expect visit.names() == "f241 to f114 (100)"
    visit.click("Next")
    expect visit.names() == "f113 to f001 (33)"
    visit.click("Previous")
    expect visit.names() == "f241 to f114 (100)"
    visit.click("Reverse the order")
    expect visit.names() == "f001 to f180 (100)"
    visit.click("Next")
    expect visit.names() == "f181 to f241 (33)"
    visit.submit([("match", "24")])
    expect visit.names() == "f024 to f249 (13)"
    for figure in figure_names {
      visit.submit([("sort", figure)])
      expect visit.address == "/runs/1?match=24&sort={figure}&order=asc"
    }
  })
}

const odd_text = `a &order=up+%41#"'<b>é`

test "a search for odd text survives the form and the links" {
  with_server(() => {
    add_run("odd", "{many_files().replace(" f", " {odd_text}")}\n1 a fault 0")
    var visit = Visit { address: "/runs/1" }
    visit.submit([("match", odd_text)])
    for link in ["Next", "Previous", "Reverse the order"] {
      visit.click(link)
      expect text_of(visit.address).contains("Subtotal of 250 matching")
    }

    visit.submit()
    expect visit.names() == "{odd_text}250 to {odd_text}151 (100)"
    expect text_of(visit.address).contains("Subtotal of 250 matching")
    expect not anonymous().get(visit.address).body.contains("<b>")
  })
}
