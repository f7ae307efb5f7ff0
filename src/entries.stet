// Gives one run's files in the order in which a comparison pairs them.
part proofs/entries

import ./choices { Choices }
import ./figures { Amount }
import ./pairing { Pair }
import ./run_files { Walk, file_at, next_row, reads_files, row_at }
import ./state { State }

// Files share a row of a comparison if they have the same `name` and `turn`. `name` is the one that
// the list shows, and `turn` counts the run's earlier files that have it too.
pub data Entry { number: Size, name: Text, turn: Size, amount: Amount }

// A million names of this size fit in a request's memory, and longer ones may not.
const max_kept_name_bytes = 64

// Returns the run's `count` files by base name, with long names left blank. It's empty if files are
// paired by path, since they're saved in that order.
pub fn presorted(state: State, run: Int, count: Size, choices: Choices) -> List<Entry> {
  claim is_presorted(state, run, count, choices, result)

  if choices.pair is :path {
    prove every number in 1..=count { number_at(choices.pair, [], number - 1) == number }
    return []
  }

  // One run's names do fit, since they all came from its trace.
  var walk = state.files.all().under(run), entries = List<Entry>()
  entries.reserve(count)
  for number in 1..count + 1 {
    invariant reads_files(walk, state) and entries.size == number - 1
    invariant every at, entry in entries {
      entry.number == at + 1 and entry.turn == 0 and is_file(state, run, choices, entry)
    }

    entries.push(read_entry(edit walk, run, number, choices))
  }

  sort_by_name(edit entries)
  prove every entry in entries { is_file(state, run, choices, entry) }
  prove is_by_name(state, run, choices.pair, entries.map(entry => Int(entry.number)))
  spec numbers = entries.map(entry => Int(entry.number))
  for at in 0..entries.size {
    invariant entries.size == count and every i, entry in entries {
      entry.number == numbers[i]
        and is_file(state, run, choices, entry)
        and entry.turn
          == if i < at { key_at(state, run, choices.pair, entry.number).turn } else { 0 }
    }

    proof turn_follows(state, run, choices.pair, numbers, at)
    if at > 0 and entries[at].name == entries[at - 1].name {
      entries[at].turn = entries[at - 1].turn + 1
    }
  }

  proof keys_ascend(state, run, choices.pair, numbers)
  for at in 0..entries.size {
    invariant entries.size == count and every i, entry in entries {
      entry.number == numbers[i] and is_kept_entry(state, run, choices, entry)
    }

    if entries[at].name.size > max_kept_name_bytes { entries[at].name = "" }
  }

  prove every at in 0..count { number_at(choices.pair, entries, at) == numbers[at] }
  entries
}

// The sort is stable, so files with the same base name stay in the order of their full names.
fn sort_by_name(edit entries: List<Entry>) {
  proved require every at, entry in entries { entry.number == at + 1 }
  claim entries.size == (old entries).size
  claim every entry in entries {
    1 <= entry.number <= entries.size and identical(entry, (old entries)[entry.number - 1])
  }

  claim every number in 1..=entries.size {
    any entry in entries { entry.number == number }
  }

  claim every i, entry in entries {
    every earlier in entries[..i] {
      earlier.name < entry.name or (earlier.name == entry.name and earlier.number < entry.number)
    }
  }

  spec unsorted = entries
  entries.sort_with((a, b) => a.name < b.name)

  prove every number in 1..=entries.size {
    any entry in entries { entry.number == number }
  } by {
    prove unsorted[number - 1].number == number
  }
}

// Returns the run's file at this position in the order. `sorted` is from `presorted`, and `walk`
// has given the files before it.
pub fn entry_at(
  state: State,
  run: Int,
  choices: Choices,
  sorted: [Entry],
  edit walk: Walk,
  at: Size,
) -> Entry {
  proved require reads_files(walk, state)
  proved require every entry in sorted { is_kept_entry(state, run, choices, entry) }
  claim reads_files(walk, state)
  claim result.number == number_at(choices.pair, sorted, at)
    and is_entry(state, run, choices, result)

  if choices.pair is :path { return read_entry(edit walk, run, at + 1, choices) }
  entry = sorted[at]
  if not entry.name.is_empty() { return entry }
  Entry { ..entry, name: choices.pair.name_of(file_at(state, run, entry.number).row.name) }
}

fn read_entry(edit walk: Walk, run: Int, number: Size, choices: Choices) -> Entry {
  claim identical(walk.plan.rows, old walk.plan.rows)
  claim result.number == number and result.turn == 0
  claim every state: State {
    if reads_files(walk, state) { is_file(state, run, choices, result) }
  }

  row = next_row(edit walk, (run, number))
  name = choices.pair.name_of(row.name)
  Entry { number, name, turn: 0, amount: choices.figure().amount(row.totals) }
}

// What the files in one row of a comparison have in common.
pub spec data Key { name: Text, turn: Int }

pub spec fn Entry.key(self) -> Key { Key { name: @name, turn: @turn } }

pub spec fn key_at(state: State, run: Int, pair: Pair, number: Int) -> Key {
  name = name_at(state, run, pair, number)
  earlier = range_list(1, number).count(other => name_at(state, run, pair, other) == name)
  Key { name, turn: if pair is :path { 0 } else { earlier } }
}

pub spec fn name_at(state: State, run: Int, pair: Pair, number: Int) -> Text {
  pair.name_of(row_at(state, run, number).name)
}

pub spec fn is_before(a: Key, b: Key) -> Bool {
  a.name < b.name or (a.name == b.name and a.turn < b.turn)
}

pub spec fn number_at(pair: Pair, sorted: [Entry], at: Int) -> Int {
  if pair is :path { at + 1 } else { sorted.get(at)?.number else 0 }
}

pub spec fn is_entry(state: State, run: Int, choices: Choices, entry: Entry) -> Bool {
  is_file(state, run, choices, entry)
    and entry.turn == key_at(state, run, choices.pair, entry.number).turn
}

// Whether the entry has the name and the amount of the file with its number.
spec fn is_file(state: State, run: Int, choices: Choices, entry: Entry) -> Bool {
  entry.name == name_at(state, run, choices.pair, entry.number)
    and identical(entry.amount, choices.figure().amount(row_at(state, run, entry.number).totals))
}

// Whether the entry is right, apart from a name that was left blank.
spec fn is_kept_entry(state: State, run: Int, choices: Choices, entry: Entry) -> Bool {
  (entry.name.is_empty() or entry.name == name_at(state, run, choices.pair, entry.number))
    and entry.turn == key_at(state, run, choices.pair, entry.number).turn
    and identical(entry.amount, choices.figure().amount(row_at(state, run, entry.number).totals))
}

// Whether `entry_at` gives each of the run's files from `sorted`, and by base name does so in
// order.
pub spec fn is_presorted(
  state: State,
  run: Int,
  count: Int,
  choices: Choices,
  sorted: [Entry],
) -> Bool {
  pair = choices.pair
  (every entry in sorted { is_kept_entry(state, run, choices, entry) })
    and (every at in 0..count { 1 <= number_at(pair, sorted, at) <= count })
    and (every number in 1..=count {
      any at in 0..count { number_at(pair, sorted, at) == number }
    })
    and (pair is :path or every at in 0..count {
      every earlier in 0..at {
        is_before(
          key_at(state, run, pair, number_at(pair, sorted, earlier)),
          key_at(state, run, pair, number_at(pair, sorted, at)),
        )
      }
    })
}
