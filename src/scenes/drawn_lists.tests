// Pages through the lists of drawn runs, and checks them against list_model.tests.
import json
import random
import server/scenarios
import ../list_model { DrawnFile, DrawnRun, Row }
import ../main { with_server }
import ./client { add_run, choosing, finished }
import ./json_lists { figure_names, pages_of }

with scenarios

fn expect_figures(totals: json.Node, files: [DrawnFile]) {
  for figure in figure_names + ["files"] {
    expect totals.at(figure).opt_float() == list_model.value_of(files, figure)
  }
}

fn expect_run_list(path: Str, run: DrawnRun, search: Str, rows: [Row]) {
  var names = List<Text>()
  for page in pages_of(path) {
    expect page.at("matched").int() == rows.size
    expect_figures(page.at("subtotal"), run.matching(search))
    for file in page.at("files").items() {
      name = file.at("name").text()
      expect file.at("number").int() == run.number_of(name)
      expect_figures(file.at("totals"), run.named(name))
      names.push(name)
    }
  }

  expect names == rows.map(row => copy row.name)
}

type Pairing = path | base

fn Pairing.matching(self, run: DrawnRun, search: Str) -> List<DrawnFile> {
  match self {
    :path => run.matching(search)
    :base => run.matching_by_base(search)
  }
}

// A row's full name in each run. By path, that's its own name wherever the run has such a file.
fn Pairing.full_names(self, row: Row, runs: [DrawnRun]) -> List<Text?> {
  match self {
    :path => runs.map(run => run.named(row.name).first().map(file => copy file.name))
    :base => row.paths
  }
}

fn expect_comparison(path: Str, pairing: Pairing, runs: [DrawnRun], search: Str, rows: [Row]) {
  var found = List<Row>()
  for page in pages_of(path) {
    expect page.at("matched").int() == rows.size
    for i, run in runs {
      expect_figures(page.at("runs").item(i).at("subtotal"), pairing.matching(run, search))
    }

    for file in page.at("files").items() {
      row = Row {
        name: file.at("name").text(),
        value: file.at("change").opt_float(),
        paths: file.at("paths").opt_list(it => it.opt_text()) else [],
      }

      for i, full_name in pairing.full_names(row, runs) {
        totals = file.at("totals").item(i)
        match full_name {
          some(name) => expect_figures(totals, runs[i].named(name))
          none => expect totals.json() == "null"
        }
      }

      found.push(row)
    }
  }

  expect_each_file_once(found.map(row => pairing.full_names(row, runs)), pairing, runs, search)
  expect found == rows
}

// This holds however the files are paired. `rows` has each row's full names.
fn expect_each_file_once(rows: [List<Text?>], pairing: Pairing, runs: [DrawnRun], search: Str) {
  for i, run in runs {
    // No file is lost or listed twice.
    expect rows.filter_map(row => copy row[i]).sorted()
      == pairing.matching(run, search).map(file => copy file.name).sorted()

    // Each is beside itself in every run that has it.
    for row in rows {
      for full_name in row.filter_map(it => copy it) {
        expect run.named(full_name).is_empty() or row[i] == full_name
      }
    }
  }
}

type RunCount = Int where 2 <= it <= 5

// Draws the runs, and then two searches and orders for their comparison and the second run's list.
fn expect_drawn_lists(pairing: Pairing, seed: u64, count: RunCount) {
  var rng = random.new(seed)
  has_deep_names = pairing is :base and rng.below(2) == 1
  pieces = if has_deep_names { list_model.folders } else { list_model.letters }
  runs = List.filled_by(count, _ => list_model.draw_run(edit rng, pieces))
  ids = runs.map(run => add_run("drawn", run.trace()))

  for _ in 0..2 {
    search = ["", "", "a", "é/", "b"][rng.below(5)]
    sort = (figure_names + ["name", "name"])[rng.below(12)]
    order = ["asc", "desc"][rng.below(2)]
    query = "match={search.percent_encode()}&sort={sort}&order={order}"
    (pair, rows) = match pairing {
      :path => ("", list_model.plain_list(runs, search, sort, order == "desc"))
      :base => ("&pair=base", list_model.plain_list_by_base(runs, search, sort, order == "desc"))
    }

    path = "/api/compare?{choosing(ids.reversed())}&{query}{pair}"
    expect_comparison(path, pairing, runs, search, rows)

    own_rows = list_model.plain_list(runs[1..2], search, sort, order == "desc")
    expect_run_list("/api/runs/{ids[1]}/files?{query}", runs[1], search, own_rows)
  }
}

test "paging through any list gives what a plain reading of the rules does" (
  seed: u64,
  count: RunCount,
) {
  set_time_limit(120s)
  with_server(() => expect_drawn_lists(:path, seed, count))
}

test "paging through a comparison by base name gives what a plain reading of the rules does" (
  seed: u64,
  count: RunCount,
) {
  set_time_limit(120s)
  with_server(() => expect_drawn_lists(:base, seed, count))
}

// Whether the changes over all of the pages add up to the change between these two totals.
fn changes_add_up(pages: [json.Doc], figure: Str, oldest: json.Node, newest: json.Node) -> Bool {
  pages.sum(page => page.at("files").items().map(file => file.at("change").int()).sum())
    == newest.at(figure).int() - oldest.at(figure).int()
}

test "no change in a count goes missing from a comparison" (seed: u64) {
  set_time_limit(120s)
  with_server(() => {
    var rng = random.new(seed)
    for _ in 0..3 { add_run("drawn", list_model.draw_run(edit rng).trace()) }
    counts = figure_names.filter(name => not name.ends_with("_rate"))
    figure = counts[rng.below(counts.size)]
    (oldest, newest) = (json.parse(finished(1).body), json.parse(finished(3).body))
    for pair in ["", "&pair=base"] {
      path = "/api/compare?run=1&run=2&run=3&sort={figure}{pair}"
      expect changes_add_up(pages_of(path), figure, oldest.at("totals"), newest.at("totals"))

      pages = pages_of("{path}&match=B")
      runs = pages[0].at("runs")
      expect changes_add_up(pages, figure, runs.item(0).at("subtotal"), runs.item(2).at("subtotal"))
    }
  })
}
