// Reads a run's files or a comparison's from the JSON.
import json
import server/scenarios { anonymous }

pub const figure_names: List<Text> = [
  "hit_rate", "faults", "credited", "uncredited", "use_rate", "prefetched", "used", "wasted",
  "windows", "unused_windows",
]

pub const no_totals = `{"files":0,"faults":0,"credited":0,"uncredited":0,"hit_rate":null,`
  + `"windows":0,"unused_windows":0,"prefetched":0,"used":0,"wasted":0,"use_rate":null}`

// Returns a page of a list. Each row is its file's name and then the JSON of these fields, so
// ["totals.wasted", "change"] can give "a 7 3 -4" and "b absent 2 2" for two runs.
pub fn listed(path: Str, fields: [Str]) -> List<Text> {
  reply = anonymous().get(path)
  expect reply.status() == 200
  page = json.parse(reply.body)
  rows = page.at("files").items().map(file => {
    "{file.at("name").text()} {fields.map(field => cells(file, field.split('.').list())).join(" ")}"
  })

  expect path.contains("from=") or rows.size == min(page.at("matched").int(), 100)
  rows
}

// Follows the names down from `node`. A list has a cell for each run, and its nulls are "absent".
fn cells(node: json.Node, names: [Str]) -> Text {
  if node.as_list() is some(runs) {
    return runs
      .map(run => if run.json() == "null" { "absent" } else { cells(run, names) })
      .join(" ")
  }

  name = names.first() else return node.json()
  cells(node.get(name) else panic("no such field"), names[1..])
}

// Follows `next` from the first page to the last.
pub fn pages_of(path: Str) -> List<json.Doc> {
  var pages = List<json.Doc>(), from: Int? = 1
  while from is some(first) {
    page = json.parse(anonymous().get("{path}&from={first}").body)
    from = page.at("next").opt_int()
    expect from is none or (from == first + 100 and page.at("files").items().count() == 100)
    pages.push(page)
  }

  pages
}
