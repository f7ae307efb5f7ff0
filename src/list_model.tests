// Drawn runs, and the lists of their files that a plain reading of the rules gives. It shares no
// code with the program.
import random

// It has `windows` windows of `length` pages. `hits` faults come on the first one's first page, and
// `misses` come outside them all.
pub data DrawnFile { name: Text, windows: Int, length: Int, hits: Int, misses: Int }
pub data DrawnRun { files: List<DrawnFile> }

pub const letters: List<Text> = ["a", "B", "é", "/"]

// These make deep names, with folders that end alike, even inside a character, and that sort on
// either side of a slash.
pub const folders: List<Text> = ["a/", "a/", "-a/", "é/", "©/", "/", "a", "log"]

// The names overlap between runs and begin with each other, and the counts are small, so many tie.
pub fn draw_run(edit rng: random.Rng, pieces: [Text] = letters) -> DrawnRun {
  var names = Set<Text>()
  for _ in 0..[0, 3, 30, 300][rng.below(4)] {
    names.add(List.filled_by(1 + rng.below(5), _ => copy pieces[rng.below(pieces.size)]).join(""))
  }

  DrawnRun {
    files: names.keys().map(name => {
      windows = rng.below(3)
      hits = if windows == 0 { 0 } else { rng.below(4) }
      misses = rng.below(3) + if windows == 0 { 1 } else { 0 }
      DrawnFile { name, windows, length: 1 + rng.below(4), hits, misses }
    }),
  }
}

pub fn DrawnRun.trace(self) -> Text {
  @files
    .map(file => {
      List.filled_by(file.windows, i => "1 {file.name} window {10 * i} {file.length}\n").join("")
        + "2 {file.name} fault 0\n".repeat(file.hits)
        + "2 {file.name} fault 99\n".repeat(file.misses)
    })
    .join("")
}

pub fn DrawnRun.matching(self, search: Str) -> List<DrawnFile> {
  @files.filter(file => file.name.contains(search))
}

// It's empty if the run lacks the file.
pub fn DrawnRun.named(self, name: Str) -> List<DrawnFile> {
  @files.filter(file => file.name == name)
}

pub fn DrawnRun.number_of(self, name: Str) -> Int { @files.count(file => file.name <= name) }

// A figure of these files together, by its JSON name. The counts are small enough to be floats.
pub fn value_of(files: [DrawnFile], figure: Str) -> F64? {
  hits = files.sum(file => file.hits)
  faults = files.sum(file => file.hits + file.misses)
  windows = files.sum(file => file.windows)
  prefetched = files.sum(file => file.windows * file.length)
  used = files.count(file => file.hits > 0)
  match figure {
    "files" => F64(files.size)
    "hit_rate" => if faults == 0 { none } else { F64(hits) / F64(faults) }
    "faults" => F64(faults)
    "credited" => F64(hits)
    "uncredited" => F64(faults - hits)
    "use_rate" => if prefetched == 0 { none } else { F64(used) / F64(prefetched) }
    "prefetched" => F64(prefetched)
    "used" => F64(used)
    "wasted" => F64(prefetched - used)
    "windows" => F64(windows)
    "unused_windows" => F64(windows - used)
    else => panic("no such figure")
  }
}

// `paths` is empty unless folders are ignored.
pub data Row { name: Text, value: F64?, paths: List<Text?> = [] }

// The whole list. A row's value is its figure if there's one run, and otherwise its change.
pub fn plain_list(runs: [DrawnRun], search: Str, sort: Str, is_descending: Bool) -> List<Row> {
  figure = if sort == "name" { "wasted" } else { sort }
  names = Set.of(runs.flat_map(run => run.matching(search).map(file => copy file.name))).keys()
  rows = names.sorted().map(name => Row { name, value: value_in(runs, name, figure) })
  in_order(rows, sort, is_descending)
}

pub fn base_name(path: Str) -> Text {
  if path.ends_with("/") { path } else { path.split('/').list().last() else path }
}

pub fn DrawnRun.matching_by_base(self, search: Str) -> List<DrawnFile> {
  @files.filter(file => base_name(file.name).contains(search))
}

// From the base name to the whole name.
fn endings(path: Str) -> List<Text> {
  if path.ends_with("/") { return [path] }
  parts = path.split('/').list()
  List.filled_by(parts.size, i => parts.last_items(i + 1).join("/"))
}

// The whole comparison, ignoring folders.
pub fn plain_list_by_base(
  runs: [DrawnRun],
  search: Str,
  sort: Str,
  is_descending: Bool,
) -> List<Row> {
  var on_two_files = Set<Text>()
  for run in runs {
    var seen = Set<Text>()
    for ending in run.files.flat_map(file => endings(file.name)) {
      if seen.has(ending) { on_two_files.add(ending) }
      seen.add(ending)
    }
  }

  var paths_by_ending = Map<Text, List<Text?>>()
  for column, run in runs {
    for file in run.matching_by_base(search) {
      own = endings(file.name)
      ending = own.first_where(it => not on_two_files.has(it)) else file.name
      paths_by_ending.get_or_insert(ending, List<Text?>.filled(runs.size, none))[column] = file.name
    }
  }

  figure = if sort == "name" { "wasted" } else { sort }
  rows = paths_by_ending.keys()
    .sorted_by(ending => (base_name(ending), copy ending))
    .map(ending => {
      paths = paths_by_ending.get(ending) else panic("it's a key")
      values =
        List.filled_by(runs.size, run => value_of(runs[run].named(paths[run] else ""), figure))
      Row { name: base_name(ending), value: change_in(values), paths }
    })

  in_order(rows, sort, is_descending)
}

fn change_in(values: [F64?]) -> F64? { (try values[values.size - 1]) - (try values[0]) }

// `rows` are in the order of their names.
fn in_order(rows: List<Row>, sort: Str, is_descending: Bool) -> List<Row> {
  if sort == "name" {
    return if is_descending { rows.reversed() } else { rows }
  }

  var values = rows.filter_map(row => row.value).sorted()
  values.dedup()
  if is_descending { values.reverse() }
  values.flat_map(value => rows.filter(row => row.value == value))
    + rows.filter(row => row.value is none)
}

fn value_in(runs: [DrawnRun], name: Str, figure: Str) -> F64? {
  newest = try value_of(runs[runs.size - 1].named(name), figure)
  if runs.size == 1 { newest } else { newest - try value_of(runs[0].named(name), figure) }
}
