// Comparing runs with `pair=base`, as JSON and on the page.
import server/scenarios { anonymous }
import ../main { with_server }
import ./browsing { Visit, link_on, text_of }
import ./client { add_run, add_two_runs }
import ./json_lists { listed, no_totals }
import ./traces { first_trace, many_files }

with scenarios

const in_first_folder = """
  1 /tmp/t1/a window 0 8
  2 /tmp/t1/a fault 0
  1 /tmp/t1/old/c window 0 3
  1 /tmp/t1/z/b window 0 4
  2 /tmp/t1/z/b fault 0
  3 /tmp/t1/z/b fault 9
  """

const in_second_folder = """
  1 /tmp/t2/a window 0 4
  2 /tmp/t2/a fault 0
  1 /tmp/t2/b window 0 16
  2 /tmp/t2/b fault 0
  3 /tmp/t2/b fault 9
  1 /tmp/t2/e/ window 0 2
  1 d window 0 2
  """

fn add_seven_runs() {
  add_two_runs()
  for trace in [first_trace, many_files(), "oops", in_first_folder, in_second_folder] {
    add_run("trace.txt", trace)
  }
}

test "files in different folders are paired by base name" {
  with_server(() => {
    add_seven_runs()
    path = "/api/compare?run=6&run=7&pair=base"
    expect anonymous().get(path).int_at("matched") == 5
    expect listed(path, ["totals.wasted", "change"])
      == ["b 3 14 11", "/tmp/t2/e/ absent 2 2", "d absent 2 2", "c 3 absent -3", "a 7 3 -4"]
    expect listed("{path}&sort=name", ["paths"]) == [
      `/tmp/t2/e/ absent "/tmp/t2/e/"`,
      `a "/tmp/t1/a" "/tmp/t2/a"`,
      `b "/tmp/t1/z/b" "/tmp/t2/b"`,
      `c "/tmp/t1/old/c" absent`,
      `d absent "d"`,
    ]

    three_runs = "/api/compare?run=7&run=1&run=6&pair=base&match=a"
    expect listed(three_runs, ["paths", "totals.wasted", "change"])
      == [`a "/db/a" "/tmp/t1/a" "/tmp/t2/a" 6 7 3 -3`]
  })
}

test "a search by base name doesn't see the folders, and nor do its subtotals" {
  with_server(() => {
    add_seven_runs()
    path = "/api/compare?run=6&run=7&pair=base"
    expect listed("{path}&match=b", ["totals.wasted"]) == ["b 3 14"]
    found = anonymous().get("{path}&match=b")
    expect found.int_at("runs.0.subtotal.wasted") == 3
    expect found.int_at("runs.1.subtotal.wasted") == 14

    in_folder = anonymous().get("{path}&match=t1")
    expect in_folder.int_at("matched") == 0 and in_folder.json_at("files") == "[]"
    for run in 0..2 { expect in_folder.json_at("runs.{run}.subtotal") == no_totals }
  })
}

test "folders count unless I ask a comparison to ignore them" {
  with_server(() => {
    add_seven_runs()
    path = "/api/compare?run=6&run=7"
    found = anonymous().get(path)
    expect found.int_at("matched") == 7 and not found.body.contains("paths")
    expect listed(path, ["totals.wasted", "change"])[0] == "/tmp/t2/b absent 14 14"
    for comparison in [path, "/compare?run=6&run=7", "/compare?run=4&run=7"] {
      for pair in ["path", ""] {
        expect anonymous().get("{comparison}&pair={pair}").body == anonymous().get(comparison).body
      }

      for pair in ["folder", "BASE"] {
        expect anonymous().get("{comparison}&pair={pair}").status() == 400
      }
    }

    for own in ["/runs/6?match=t1", "/api/runs/6/files?match=t1", "/runs/4?sort=wasted"] {
      for pair in ["base", "folder"] {
        expect anonymous().get("{own}&pair={pair}").body == anonymous().get(own).body
      }
    }
  })
}

fn add_runs_with_repeated_base_names() {
  add_run("old", "1 /1/y/log window 0 2\n1 /1/x/log window 0 1\n1 /1/x/m window 0 4")
  add_run(
    "new",
    """
      1 /2/x/log window 0 11
      1 /2/x/Log window 0 8
      1 /2/x/m window 0 4
      1 /2/y/log window 0 12
      1 log window 0 40
      """,
  )
}

test "a run's files with the same base name each keep a row" {
  with_server(() => {
    add_runs_with_repeated_base_names()
    path = "/api/compare?run=1&run=2&pair=base"
    expect listed(path, ["totals.wasted"])
      == ["log absent 40", "log 1 11", "log 2 12", "Log absent 8", "m 4 4"]
    expect listed("{path}&sort=name&order=desc&match=log", ["paths"])
      == [`log "/1/y/log" "/2/y/log"`, `log "/1/x/log" "/2/x/log"`, `log absent "log"`]
    found = anonymous().get("{path}&match=log")
    expect found.int_at("matched") == 3
    expect found.int_at("runs.0.subtotal.wasted") == 3
    expect found.int_at("runs.1.subtotal.wasted") == 63
  })
}

test "long base names are paired and ordered by all of their text" {
  with_server(() => {
    long = "n".repeat(each(63, 64, 4_000))
    add_run("old", "1 /a/{long}2 window 0 1\n1 /b/{long}1 window 0 2\n1 /c/{long} window 0 3")
    add_run("new", "1 /d/b/{long}1 window 0 4\n1 /e/{long}1 window 0 5\n1 /f/o window 0 6")
    expect listed("/api/compare?run=1&run=2&pair=base&sort=name", ["totals.wasted"])
      == ["{long} 3 absent", "{long}1 2 4", "{long}1 absent 5", "{long}2 1 absent", "o absent 6"]
  })
}

test "a page that ignores folders links each figure to its own file" {
  with_server(() => {
    add_seven_runs()
    path = "/compare?run=6&run=7&pair=base"
    expect text_of(path).ends_with(
      "Subtotal of 5 matching 13 21 +8 b 3 14 +11 /tmp/t2/e/ absent 2 +2 d absent 2 +2 "
        + "c 3 absent −3 a 7 3 −4"
    )

    expect link_on(path, "3") == "/runs/6/files/3" and link_on(path, "14") == "/runs/7/files/2"
    expect not text_of("/runs/6?pair=base").contains("Ignore folders")
  })
}

test "the box that ignores folders keeps the other choices, and they keep it" {
  with_server(() => {
    add_seven_runs()
    add_run("moved", many_files().replace(" f", " /mnt/f"))
    var visit = Visit { address: "/compare?run=4&run=8&sort=name" }
    expect text_of(visit.address).contains("Subtotal of 500 matching")
    expect not visit.is_checked("Ignore folders")
    visit.submit([("pair", "base")])
    expect text_of(visit.address).contains("Subtotal of 250 matching")
    expect visit.names() == "f001 to f100 (100)"

    // with the subtotal
    expect anonymous().get(visit.address).body.count("<td>+0</td></tr>") == 101
    for (link, names) in [
      ("Next", "f101 to f200 (100)"),
      ("Reverse the order", "f250 to f151 (100)"),
      ("Next", "f150 to f051 (100)"),
      ("Previous", "f250 to f151 (100)"),
    ] {
      visit.click(link)
      expect visit.names() == names and visit.is_checked("Ignore folders")
    }

    visit.submit([("match", "1"), ("sort", "used")])
    expect visit.address == "/compare?match=1&sort=used&pair=base&run=4&run=8&order=desc"
    visit.click("Next")
    visit.submit([("pair", "")])
    expect visit.address == "/compare?match=1&sort=used&run=4&run=8&order=desc"
    visit.click("Next")
    visit.submit([("pair", "base")])
    expect visit.address == "/compare?match=1&sort=used&pair=base&run=4&run=8&order=desc"
  })
}

test "rows that share a base name show their files' full names" {
  with_server(() => {
    add_runs_with_repeated_base_names()
    path = "/compare?run=1&run=2&pair=base"
    expect text_of("{path}&sort=name").contains(
      "Log absent 8 +8 log absent 40 log +40 log 1 /1/x/log 11 /2/x/log +10 "
        + "log 2 /1/y/log 12 /2/y/log +10 m 4 4 +0 Where a run has several files with the same base name"
    )

    expect link_on(path, "2") == "/runs/1/files/3" and link_on(path, "12") == "/runs/2/files/4"
    expect text_of("{path}&match=m").ends_with("m 4 4 +0")

    add_run("markup", "1 <b>/log fault 0")
    expect not anonymous().get("{path}&run=3").body.contains("<b>")
  })
}

fn add_runs_of_logs() {
  for trace in [
    "1 /t1/x/log window 0 100\n1 /t1/y/log window 0 5",
    "1 /t1/y/log window 0 5",
    "1 /t2/a/y/log window 0 7\n1 /t2/b/y/log window 0 2\n1 /t2/x/log window 0 60",
    "1 /t3/log window 0 1\n1 /t3/y/log window 0 6\n1 log window 0 3",
    "1 /t4/z/log window 0 9",
  ] {
    add_run("logs", trace)
  }
}

fn rows_of_logs(query: Str) -> List<Text> {
  listed("/api/compare?pair=base&{query}", ["paths", "totals.wasted", "change"])
}

test "a run that lacks one of two files with a base name has the other in its own row" {
  with_server(() => {
    add_runs_of_logs()
    expect rows_of_logs("run=1&run=2")
      == [`log "/t1/y/log" "/t1/y/log" 5 5 0`, `log "/t1/x/log" absent 100 absent -100`]

    path = "/compare?run=1&run=2&pair=base"
    found = anonymous().get("/api{path}")
    expect found.int_at("runs.0.subtotal.wasted") == 105
    expect found.int_at("runs.1.subtotal.wasted") == 5
    expect text_of(path).contains(
      "Subtotal of 2 matching 105 5 −100 log 5 /t1/y/log 5 /t1/y/log +0 log 100 /t1/x/log absent −100"
    )

    first_row = anonymous().get(path).body.split_text("<tr><td class='text'>").list()[1]
    expect first_row.contains("'/runs/1/files/2'") and first_row.contains("'/runs/2/files/1'")
  })
}

test "rows with one base name go in the order of their endings, which a search doesn't see" {
  with_server(() => {
    add_runs_of_logs()
    by_name: List<Text> = [
      `log absent "/t2/a/y/log" absent 7 7`,
      `log absent "/t2/b/y/log" absent 2 2`,
      `log "/t1/y/log" absent 5 absent -5`,
      `log "/t1/x/log" "/t2/x/log" 100 60 -40`,
    ]

    expect rows_of_logs("run=1&run=3&sort=name") == by_name
    expect rows_of_logs("run=1&run=3&sort=name&order=desc") == by_name.reversed()
    expect rows_of_logs("run=1&run=3&sort=name&match=x").is_empty()
  })
}

test "a file whose every ending is on another file too is paired by its whole name" {
  with_server(() => {
    add_runs_of_logs()
    expect rows_of_logs("run=2&run=4") == [
      `log absent "log" absent 3 3`,
      `log absent "/t3/log" absent 1 1`,
      `log "/t1/y/log" "/t3/y/log" 5 6 1`,
    ]
  })
}

test "any chosen run can keep two others' files apart" {
  with_server(() => {
    add_runs_of_logs()
    expect rows_of_logs("run=2&run=5") == [`log "/t1/y/log" "/t4/z/log" 5 9 4`]
    expect rows_of_logs("run=1&run=2&run=5") == [
      `log absent absent "/t4/z/log" absent absent 9 9`,
      `log "/t1/y/log" "/t1/y/log" absent 5 5 absent -5`,
      `log "/t1/x/log" absent absent 100 absent absent -100`,
    ]
  })
}
