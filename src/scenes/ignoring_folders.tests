// Comparing runs with `pair=base`, as JSON and on the page.
import server/scenarios { anonymous }
import ../main { with_server }
import ./browsing { Visit, link_on, text_of }
import ./client { add_run }
import ./json_lists { listed, no_totals }
import ./traces { first_trace, many_files }

with scenarios

const in_first_folder = """
  1 /tmp/t1/a window 0 8
  2 /tmp/t1/a fault 0
  1 /tmp/t1/old/c window 0 3
  1 /tmp/t1/z/b window 0 4
  2 /tmp/t1/z/b fault 0
  3 /tmp/t1/z/b fault 9
  """

const in_second_folder = """
  1 /tmp/t2/a window 0 4
  2 /tmp/t2/a fault 0
  1 /tmp/t2/b window 0 16
  2 /tmp/t2/b fault 0
  3 /tmp/t2/b fault 9
  1 /tmp/t2/e/ window 0 2
  1 d window 0 2
  """

test "files in different folders are paired by base name" {
  with_server(() => {
    db = add_run("db", first_trace)
    t1 = add_run("t1", in_first_folder)
    t2 = add_run("t2", in_second_folder)
    path = "/api/compare?run={t1}&run={t2}&pair=base"
    expect anonymous().get(path).int_at("matched") == 5
    expect listed(path, ["totals.wasted", "change"])
      == ["b 3 14 11", "/tmp/t2/e/ absent 2 2", "d absent 2 2", "c 3 absent -3", "a 7 3 -4"]
    expect listed("{path}&sort=name", ["paths"]) == [
      `/tmp/t2/e/ absent "/tmp/t2/e/"`,
      `a "/tmp/t1/a" "/tmp/t2/a"`,
      `b "/tmp/t1/z/b" "/tmp/t2/b"`,
      `c "/tmp/t1/old/c" absent`,
      `d absent "d"`,
    ]

    three_runs = "/api/compare?run={t2}&run={db}&run={t1}&pair=base&match=a"
    expect listed(three_runs, ["paths", "totals.wasted", "change"])
      == [`a "/db/a" "/tmp/t1/a" "/tmp/t2/a" 6 7 3 -3`]
  })
}

test "a search by base name doesn't see the folders, and nor do its subtotals" {
  with_server(() => {
    add_run("not chosen", first_trace)
    t1 = add_run("t1", in_first_folder)
    t2 = add_run("t2", in_second_folder)
    path = "/api/compare?run={t1}&run={t2}&pair=base"
    expect listed("{path}&match=b", ["totals.wasted"]) == ["b 3 14"]
    found = anonymous().get("{path}&match=b")
    expect found.int_at("runs.0.subtotal.wasted") == 3
    expect found.int_at("runs.1.subtotal.wasted") == 14

    in_folder = anonymous().get("{path}&match=t1")
    expect in_folder.int_at("matched") == 0 and in_folder.json_at("files") == "[]"
    for run in 0..2 { expect in_folder.json_at("runs.{run}.subtotal") == no_totals }
  })
}

test "folders count unless I ask a comparison to ignore them" {
  with_server(() => {
    many = add_run("many", many_files())
    t1 = add_run("t1", in_first_folder)
    t2 = add_run("t2", in_second_folder)
    path = "/api/compare?run={t1}&run={t2}"
    found = anonymous().get(path)
    expect found.int_at("matched") == 7 and not found.body.contains("paths")
    expect listed(path, ["totals.wasted", "change"])[0] == "/tmp/t2/b absent 14 14"
    for comparison in [path, "/compare?run={t1}&run={t2}", "/compare?run={many}&run={t2}"] {
      for pair in ["path", ""] {
        expect anonymous().get("{comparison}&pair={pair}").body == anonymous().get(comparison).body
      }

      for pair in ["folder", "BASE"] {
        expect anonymous().get("{comparison}&pair={pair}").status() == 400
      }
    }

    for own in [
      "/runs/{t1}?match=t1",
      "/api/runs/{t1}/files?match=t1",
      "/runs/{many}?sort=wasted",
    ] {
      for pair in ["base", "folder"] {
        expect anonymous().get("{own}&pair={pair}").body == anonymous().get(own).body
      }
    }
  })
}

test "long base names are paired and ordered by all of their text" {
  with_server(() => {
    long = "n".repeat(each(63, 64, 4_000))
    add_run("old", "1 /a/{long}2 window 0 1\n1 /b/{long}1 window 0 2\n1 /c/{long} window 0 3")
    add_run("new", "1 /d/b/{long}1 window 0 4\n1 /e/{long}1 window 0 5\n1 /f/o window 0 6")
    expect listed("/api/compare?run=1&run=2&pair=base&sort=name", ["totals.wasted"])
      == ["{long} 3 absent", "{long}1 2 4", "{long}1 absent 5", "{long}2 1 absent", "o absent 6"]
  })
}

test "a page that ignores folders links each figure to its own file" {
  with_server(() => {
    add_run("not chosen", first_trace)
    t1 = add_run("t1", in_first_folder)
    t2 = add_run("t2", in_second_folder)
    path = "/compare?run={t1}&run={t2}&pair=base"
    expect text_of(path).ends_with(
      "Subtotal of 5 matching 13 21 +8 b 3 14 +11 /tmp/t2/e/ absent 2 +2 d absent 2 +2 "
        + "c 3 absent −3 a 7 3 −4"
    )

    expect link_on(path, "3") == "/runs/{t1}/files/3"
      and link_on(path, "14") == "/runs/{t2}/files/2"
    expect not text_of("/runs/{t1}?pair=base").contains("Ignore folders")
  })
}

test "the box that ignores folders keeps the other choices, and they keep it" {
  with_server(() => {
    add_run("not chosen", first_trace)
    many = add_run("many", many_files())
    moved = add_run("moved", many_files().replace(" f", " /mnt/f"))
    var visit = Visit { address: "/compare?run={many}&run={moved}&sort=name" }
    expect text_of(visit.address).contains("Subtotal of 500 matching")
    expect not visit.is_checked("Ignore folders")
    visit.submit([("pair", "base")])
    expect text_of(visit.address).contains("Subtotal of 250 matching")
    expect visit.names() == "f001 to f100 (100)"

    // The 100 rows and the subtotal are all unchanged.
    expect anonymous().get(visit.address).body.count("<td>+0</td></tr>") == 101
    for (link, names) in [
      ("Next", "f101 to f200 (100)"),
      ("Reverse the order", "f250 to f151 (100)"),
      ("Next", "f150 to f051 (100)"),
      ("Previous", "f250 to f151 (100)"),
    ] {
      visit.click(link)
      expect visit.names() == names and visit.is_checked("Ignore folders")
    }

    visit.submit([("match", "1"), ("sort", "used")])
    expect visit.address == "/compare?match=1&sort=used&pair=base&run={many}&run={moved}&order=desc"
    visit.click("Next")
    visit.submit([("pair", "")])
    expect visit.address == "/compare?match=1&sort=used&run={many}&run={moved}&order=desc"
    visit.click("Next")
    visit.submit([("pair", "base")])
    expect visit.address == "/compare?match=1&sort=used&pair=base&run={many}&run={moved}&order=desc"
  })
}
