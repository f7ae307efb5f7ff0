// Gives one run's files in the order in which a comparison pairs them.
import ./choices { Choices }
import ./figures { Amount }
import ./pairing { Pair }
import ./run_files { Walk, file_at, next_row, reads_files, row_at }
import ./state { State }

// Files share a row of a comparison if they have the same `name` and `turn`. `name` is the one that
// the list shows, and `turn` counts the run's earlier files that have it too.
pub data Entry { number: Size, name: Text, turn: Size, amount: Amount }

// A million names of this size fit in a request's memory, and longer ones may not.
const max_kept_name_bytes = 64

// Returns the run's `count` files by base name, with long names left blank. It's empty if files are
// paired by path, since they're saved in that order.
pub fn presorted(state: State, run: Int, count: Size, choices: Choices) -> List<Entry> {
  if choices.pair is :path { return [] }

  // One run's names do fit, since they all came from its trace.
  var walk = state.files.all().under(run), entries = List<Entry>()
  entries.reserve(count)
  for number in 1..count + 1 { entries.push(read_entry(edit walk, run, number, choices)) }

  // The sort is stable, so files with the same base name stay in the order of their full names.
  entries.sort_with((a, b) => a.name < b.name)
  for at in 1..entries.size {
    if entries[at].name == entries[at - 1].name { entries[at].turn = entries[at - 1].turn + 1 }
  }

  for edit entry in entries {
    if entry.name.size > max_kept_name_bytes { entry.name = "" }
  }

  entries
}

// Returns the run's file at this position in the order. `sorted` is from `presorted`, and `walk`
// has given the files before it.
pub fn entry_at(
  state: State,
  run: Int,
  choices: Choices,
  sorted: [Entry],
  edit walk: Walk,
  at: Size,
) -> Entry {
  if choices.pair is :path { return read_entry(edit walk, run, at + 1, choices) }
  entry = sorted[at]
  if not entry.name.is_empty() { return entry }
  Entry { ..entry, name: choices.pair.name_of(file_at(state, run, entry.number).row.name) }
}

fn read_entry(edit walk: Walk, run: Int, number: Size, choices: Choices) -> Entry {
  row = next_row(edit walk, (run, number))
  name = choices.pair.name_of(row.name)
  Entry { number, name, turn: 0, amount: choices.figure().amount(row.totals) }
}

// What the files in one row of a comparison have in common.
pub spec data Key { name: Text, turn: Int }

pub spec fn Entry.key(self) -> Key { Key { name: @name, turn: @turn } }

pub spec fn key_at(state: State, run: Int, pair: Pair, number: Int) -> Key {
  name = name_at(state, run, pair, number)
  earlier = range_list(1, number).count(other => name_at(state, run, pair, other) == name)
  Key { name, turn: if pair is :path { 0 } else { earlier } }
}

pub spec fn name_at(state: State, run: Int, pair: Pair, number: Int) -> Text {
  pair.name_of(row_at(state, run, number).name)
}

pub spec fn is_before(a: Key, b: Key) -> Bool {
  a.name < b.name or (a.name == b.name and a.turn < b.turn)
}

pub spec fn number_at(pair: Pair, sorted: [Entry], at: Int) -> Int {
  if pair is :path { at + 1 } else { sorted.get(at)?.number else 0 }
}

pub spec fn is_entry(state: State, run: Int, choices: Choices, entry: Entry) -> Bool {
  key = key_at(state, run, choices.pair, entry.number)
  entry.name == key.name
    and entry.turn == key.turn
    and identical(entry.amount, choices.figure().amount(row_at(state, run, entry.number).totals))
}
