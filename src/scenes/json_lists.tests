// Reads a run's files or a comparison's from the JSON.
import json
import server/scenarios { anonymous }

pub const figure_names: List<Text> = [
  "hit_rate", "faults", "credited", "uncredited", "use_rate", "prefetched", "used", "wasted",
  "windows", "unused_windows",
]

pub const no_totals = `{"files":0,"faults":0,"credited":0,"uncredited":0,"hit_rate":null,`
  + `"windows":0,"unused_windows":0,"prefetched":0,"used":0,"wasted":0,"use_rate":null}`

// Returns each listed file's name and the JSON of its `field`, as in "a 1, b null".
pub fn listed(path: Str, field: Str) -> Text {
  reply = anonymous().get(path)
  expect reply.status() == 200
  List
    .filled_by(
      reply.int_at("files.size"),
      i => "{reply.text_at("files.{i}.name")} {reply.json_at("files.{i}.{field}")}",
    )
    .join(", ")
}

// Follows `next` from the first page to the last.
pub fn pages_of(path: Str) -> List<json.Doc> {
  var pages = List<json.Doc>(), from: Int? = 1
  while from is some(first) {
    page = json.parse(anonymous().get("{path}&from={first}").body)
    from = page.at("next").opt_int()
    expect from is none or (from == first + 100 and page.at("files").items().count() == 100)
    pages.push(page)
  }

  pages
}
