// Pages through the lists of drawn runs, and checks them against list_model.tests.
import json
import random
import server/scenarios
import ../list_model { DrawnFile, DrawnRun }
import ../main { with_server }
import ./client { add_run, finished }
import ./json_lists { figure_names, pages_of }

with scenarios

fn expect_figures(totals: json.Node, files: [DrawnFile]) {
  for figure in figure_names + ["files"] {
    expect totals.at(figure).opt_float() == list_model.value_of(files, figure)
  }
}

fn expect_run_list(path: Str, run: DrawnRun, search: Str, rows: [list_model.Row]) {
  var names = List<Text>()
  for page in pages_of(path) {
    expect page.at("matched").int() == rows.size
    expect_figures(page.at("subtotal"), run.matching(search))
    for file in page.at("files").items() {
      name = file.at("name").text()
      expect file.at("number").int() == run.number_of(name)
      expect_figures(file.at("totals"), run.named(name))
      names.push(name)
    }
  }

  expect names == rows.map(row => copy row.name)
}

fn expect_comparison(path: Str, runs: [DrawnRun], search: Str, rows: [list_model.Row]) {
  var found = List<list_model.Row>()
  for page in pages_of(path) {
    expect page.at("matched").int() == rows.size
    for i, run in runs {
      expect_figures(page.at("runs").item(i).at("subtotal"), run.matching(search))
    }

    for file in page.at("files").items() {
      name = file.at("name").text()
      found.push(list_model.Row { name, value: file.at("change").opt_float() })
      for i, run in runs {
        totals = file.at("totals").item(i)
        named = run.named(name)
        if named.is_empty() {
          expect totals.json() == "null"
        } else {
          expect_figures(totals, named)
        }
      }
    }
  }

  expect found == rows
}

type RunCount = Int where 2 <= it <= 5

test "paging through any list gives what a plain reading of the rules does" (
  seed: u64,
  count: RunCount,
) {
  set_time_limit(120s)
  with_server(() => {
    var rng = random.new(seed)
    runs = List.filled_by(count, _ => list_model.draw_run(edit rng))
    for run in runs { add_run("drawn", run.trace()) }

    chosen = List.filled_by(count, i => "run={count - i}").join("&")
    for _ in 0..2 {
      search = ["", "", "a", "é/", "b"][rng.below(5)]
      sort = (figure_names + ["name", "name"])[rng.below(12)]
      order = ["asc", "desc"][rng.below(2)]
      query = "match={search.percent_encode()}&sort={sort}&order={order}"
      rows = list_model.plain_list(runs, search, sort, order == "desc")
      expect_comparison("/api/compare?{chosen}&{query}", runs, search, rows)

      own_rows = list_model.plain_list(runs[1..2], search, sort, order == "desc")
      expect_run_list("/api/runs/2/files?{query}", runs[1], search, own_rows)
    }
  })
}

fn expect_comparison_by_base(path: Str, runs: [DrawnRun], search: Str, rows: [list_model.Row]) {
  var found = List<list_model.Row>()
  for page in pages_of(path) {
    expect page.at("matched").int() == rows.size
    for i, run in runs {
      expect_figures(page.at("runs").item(i).at("subtotal"), run.matching_by_base(search))
    }

    for file in page.at("files").items() {
      paths = file.at("paths").decode<List<Text?>>()
      for i, run in runs {
        totals = file.at("totals").item(i)
        match paths[i] {
          some(full_name) => expect_figures(totals, run.named(full_name))
          none => expect totals.json() == "null"
        }
      }

      found.push(list_model.Row {
        name: file.at("name").text(),
        value: file.at("change").opt_float(),
        paths,
      })
    }
  }

  // However the files are paired, each is beside itself in every run that has it.
  for row in found {
    for full_name in row.paths.filter_map(it => copy it) {
      for i, run in runs {
        expect run.named(full_name).is_empty() or row.paths[i] == full_name
      }
    }
  }

  expect found == rows

  // Nor may any be lost or listed twice.
  for i, run in runs {
    expect found.filter_map(row => copy row.paths[i]).sorted()
      == run.matching_by_base(search).map(file => copy file.name).sorted()
  }
}

test "paging through a comparison by base name gives what a plain reading of the rules does" (
  seed: u64,
  count: RunCount,
) {
  set_time_limit(120s)
  with_server(() => {
    var rng = random.new(seed)
    pieces = if rng.below(2) == 0 { list_model.letters } else { list_model.folders }
    runs = List.filled_by(count, _ => list_model.draw_run(edit rng, pieces))
    for run in runs { add_run("drawn", run.trace()) }

    chosen = List.filled_by(count, i => "run={count - i}").join("&")
    for _ in 0..2 {
      search = ["", "", "a", "é/", "b"][rng.below(5)]
      sort = (figure_names + ["name", "name"])[rng.below(12)]
      order = ["asc", "desc"][rng.below(2)]
      query = "pair=base&match={search.percent_encode()}&sort={sort}&order={order}"
      rows = list_model.plain_list_by_base(runs, search, sort, order == "desc")
      expect_comparison_by_base("/api/compare?{chosen}&{query}", runs, search, rows)
    }
  })
}

// Whether the changes over all of the pages add up to the change between these two totals.
fn changes_add_up(pages: [json.Doc], figure: Str, oldest: json.Node, newest: json.Node) -> Bool {
  pages.sum(page => page.at("files").items().map(file => file.at("change").int()).sum())
    == newest.at(figure).int() - oldest.at(figure).int()
}

test "no change in a count goes missing from a comparison" (seed: u64) {
  set_time_limit(120s)
  with_server(() => {
    var rng = random.new(seed)
    for _ in 0..3 { add_run("drawn", list_model.draw_run(edit rng).trace()) }
    counts = figure_names.filter(name => not name.ends_with("_rate"))
    figure = counts[rng.below(counts.size)]
    (oldest, newest) = (json.parse(finished(1).body), json.parse(finished(3).body))
    for pair in ["", "&pair=base"] {
      path = "/api/compare?run=1&run=2&run=3&sort={figure}{pair}"
      expect changes_add_up(pages_of(path), figure, oldest.at("totals"), newest.at("totals"))

      pages = pages_of("{path}&match=B")
      runs = pages[0].at("runs")
      expect changes_add_up(pages, figure, runs.item(0).at("subtotal"), runs.item(2).at("subtotal"))
    }
  })
}
