// Ignoring folders where a run has several files with one base name, which are paired by their
// endings.
import server/scenarios { anonymous }
import ../main { with_server }
import ./browsing { link_on, text_of }
import ./client { add_run, choosing, delete }
import ./json_lists { listed }

with scenarios

fn add_runs_with_repeated_base_names() {
  add_run("old", "1 /1/y/log window 0 2\n1 /1/x/log window 0 1\n1 /1/x/m window 0 4")
  add_run(
    "new",
    """
      1 /2/x/log window 0 11
      1 /2/x/Log window 0 8
      1 /2/x/m window 0 4
      1 /2/y/log window 0 12
      1 log window 0 40
      """,
  )
}

test "a run's files with the same base name each keep a row" {
  with_server(() => {
    add_runs_with_repeated_base_names()
    path = "/api/compare?run=1&run=2&pair=base"
    expect listed(path, ["totals.wasted"])
      == ["log absent 40", "log 1 11", "log 2 12", "Log absent 8", "m 4 4"]
    expect listed("{path}&sort=name&order=desc&match=log", ["paths"])
      == [`log "/1/y/log" "/2/y/log"`, `log "/1/x/log" "/2/x/log"`, `log absent "log"`]
    found = anonymous().get("{path}&match=log")
    expect found.int_at("matched") == 3
    expect found.int_at("runs.0.subtotal.wasted") == 3
    expect found.int_at("runs.1.subtotal.wasted") == 63
  })
}

test "rows that share a base name show their files' full names" {
  with_server(() => {
    add_runs_with_repeated_base_names()
    path = "/compare?run=1&run=2&pair=base"
    expect text_of("{path}&sort=name").contains(
      "Log absent 8 +8 log absent 40 log +40 log 1 /1/x/log 11 /2/x/log +10 "
        + "log 2 /1/y/log 12 /2/y/log +10 m 4 4 +0 Where a run has several files with the same base name"
    )

    expect link_on(path, "2") == "/runs/1/files/3" and link_on(path, "12") == "/runs/2/files/4"
    expect text_of("{path}&match=m").ends_with("m 4 4 +0")

    add_run("markup", "1 <b>/log fault 0")
    expect not anonymous().get("{path}&run=3").body.contains("<b>")
  })
}

// The ids of runs whose files all have the base name log.
data Logs { x_and_y: Int, just_y: Int, deep: Int, shallow: Int, just_z: Int }

// A test chooses some of these, and the rest mustn't affect how their files are paired.
fn add_runs_of_logs() -> Logs {
  x_and_y = add_run("logs", "1 /t1/x/log window 0 100\n1 /t1/y/log window 0 5")
  just_y = add_run("logs", "1 /t1/y/log window 0 5")
  deep =
    add_run("logs", "1 /t2/a/y/log window 0 7\n1 /t2/b/y/log window 0 2\n1 /t2/x/log window 0 60")
  shallow = add_run("logs", "1 /t3/log window 0 1\n1 /t3/y/log window 0 6\n1 log window 0 3")
  just_z = add_run("logs", "1 /t4/z/log window 0 9")
  Logs { x_and_y, just_y, deep, shallow, just_z }
}

// Each row has its full names, its wasted pages and its change.
fn rows_by_base(runs: [Int], query: Str = "") -> List<Text> {
  listed("/api/compare?pair=base&{choosing(runs)}&{query}", ["paths", "totals.wasted", "change"])
}

test "a run that lacks one of two files with a base name has the other in its own row" {
  with_server(() => {
    logs = add_runs_of_logs()
    expect rows_by_base([logs.x_and_y, logs.just_y])
      == [`log "/t1/y/log" "/t1/y/log" 5 5 0`, `log "/t1/x/log" absent 100 absent -100`]

    path = "/compare?run={logs.x_and_y}&run={logs.just_y}&pair=base"
    found = anonymous().get("/api{path}")
    expect found.int_at("runs.0.subtotal.wasted") == 105
    expect found.int_at("runs.1.subtotal.wasted") == 5
    expect text_of(path).contains(
      "Subtotal of 2 matching 105 5 −100 log 5 /t1/y/log 5 /t1/y/log +0 log 100 /t1/x/log absent −100"
    )

    first_row = anonymous().get(path).body.split_text("<tr><td class='text'>").list()[1]
    expect first_row.contains("'/runs/{logs.x_and_y}/files/2'")
      and first_row.contains("'/runs/{logs.just_y}/files/1'")
  })
}

test "rows with one base name go in the order of their endings, which a search doesn't see" {
  with_server(() => {
    logs = add_runs_of_logs()
    by_name: List<Text> = [
      `log absent "/t2/a/y/log" absent 7 7`,
      `log absent "/t2/b/y/log" absent 2 2`,
      `log "/t1/y/log" absent 5 absent -5`,
      `log "/t1/x/log" "/t2/x/log" 100 60 -40`,
    ]

    expect rows_by_base([logs.x_and_y, logs.deep], "sort=name") == by_name
    expect rows_by_base([logs.x_and_y, logs.deep], "sort=name&order=desc") == by_name.reversed()
    expect rows_by_base([logs.x_and_y, logs.deep], "sort=name&match=x").is_empty()
  })
}

test "a file whose every ending is on another file too is paired by its whole name" {
  with_server(() => {
    logs = add_runs_of_logs()
    expect rows_by_base([logs.just_y, logs.shallow]) == [
      `log absent "log" absent 3 3`,
      `log absent "/t3/log" absent 1 1`,
      `log "/t1/y/log" "/t3/y/log" 5 6 1`,
    ]
  })
}

test "any chosen run can keep two others' files apart" {
  with_server(() => {
    logs = add_runs_of_logs()
    expect rows_by_base([logs.just_y, logs.just_z]) == [`log "/t1/y/log" "/t4/z/log" 5 9 4`]
    expect rows_by_base([logs.x_and_y, logs.just_y, logs.just_z]) == [
      `log absent absent "/t4/z/log" absent absent 9 9`,
      `log "/t1/y/log" "/t1/y/log" absent 5 5 absent -5`,
      `log "/t1/x/log" absent absent 100 absent absent -100`,
    ]
  })
}

test "rows that share a base name show their full names, even on different pages" {
  with_server(() => {
    logs = add_runs_of_logs()
    others = List.filled_by(99, i => "1 /t1/f{101 + i} window 0 1\n").join("")
    long = add_run("long", "{others}1 /t1/x/log window 0 2\n1 /t1/y/log window 0 3")
    path = "/compare?{choosing([logs.just_y, long])}&pair=base&sort=name"
    note = "Where a run has several files with the same base name"

    first = text_of(path)
    expect first.contains("Subtotal of 101 matching 5 104 +99 f101 absent 1 +1 ")
    expect first.contains("f199 absent 1 +1 log absent 2 /t1/x/log +2 {note}")
    expect first.count("/t1/") == 1
    expect text_of("{path}&from=101")
      .contains("Subtotal of 101 matching 5 104 +99 log 5 /t1/y/log 3 /t1/y/log −2 {note}")
  })
}

test "rows with one base name rank by a rate's change, and by their endings if that's n/a" {
  with_server(() => {
    logs = add_runs_of_logs()
    used = add_run(
      "used",
      "1 /t5/x/log window 0 4\n2 /t5/x/log fault 0\n1 /t5/y/log window 0 2\n2 /t5/y/log fault 1",
    )

    path = "/api/compare?{choosing([logs.x_and_y, used])}&pair=base"
    expect listed("{path}&sort=use_rate", ["paths", "change"])
      == [`log "/t1/y/log" "/t5/y/log" 0.5`, `log "/t1/x/log" "/t5/x/log" 0.25`]
    for order in ["asc", "desc"] {
      expect listed("{path}&sort=hit_rate&order={order}", ["paths", "change"])
        == [`log "/t1/x/log" "/t5/x/log" null`, `log "/t1/y/log" "/t5/y/log" null`]
    }
  })
}

test "a doubled slash is an empty folder, and a name that ends in a slash is its own base name" {
  with_server(() => {
    logs = add_runs_of_logs()
    slashes =
      add_run("slashes", "1 /t6//log window 0 1\n1 /t6/log window 0 2\n1 /t6/log/ window 0 4")
    expect rows_by_base([logs.shallow, slashes], "sort=name") == [
      `/t6/log/ absent "/t6/log/" absent 4 4`,
      `log absent "/t6//log" absent 1 1`,
      `log "log" absent 3 absent -3`,
      `log "/t3/log" absent 1 absent -1`,
      `log absent "/t6/log" absent 2 2`,
      `log "/t3/y/log" absent 6 absent -6`,
    ]
  })
}

test "a deleted run can't be compared, and doesn't keep others' files apart" {
  with_server(() => {
    logs = add_runs_of_logs()
    expect delete(logs.x_and_y).status() == 303
    all_three = choosing([logs.x_and_y, logs.just_y, logs.just_z])
    expect anonymous().get("/api/compare?{all_three}&pair=base").status() == 404
    expect rows_by_base([logs.just_y, logs.just_z]) == [`log "/t1/y/log" "/t4/z/log" 5 9 4`]
  })
}
