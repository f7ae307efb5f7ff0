// Gives one run's files in the order in which a comparison pairs them.
import ./analyzed_runs { AnalyzedRun, Walk, are_numbered_by_name, next_row, reads_files, row_at }
import ./choices { Choices }
import ./endings { SharedEndings }
import ./figures { Amount }
import ./pairing { Pair }
import ./state { FileRow, State }

// Files share a row of a comparison if they have the same `name` and `ending`. `name` is the one
// that the list shows, and `ending` is empty unless folders are ignored.
pub data Entry { number: Size, name: Text, ending: Text, amount: Amount }

// Returns each run's files by base name and then by ending. The lists are empty if files are paired
// by path, since they're saved in that order.
pub fn presorted(state: State, runs: [AnalyzedRun], choices: Choices) -> List<List<Entry>> {
  claim result.size == runs.size
    and every column, run in runs { is_presorted(state, runs, run, choices, result[column]) }

  if choices.pair is :path {
    prove every run in runs {
      every number in 1..=run.summary.files { number_at(choices.pair, [], number - 1) == number }
    }

    return runs.map(_ => List<Entry>())
  }

  shared = endings.find_shared(state, runs)
  List.filled_by(runs.size, column => sorted_entries(state, runs, column, choices, shared))
}

fn sorted_entries(
  state: State,
  runs: [AnalyzedRun],
  column: Size,
  choices: Choices,
  shared: SharedEndings,
) -> List<Entry> {
  proved require column < runs.size, choices.pair is :base, shared.are_those_of(state, runs)
  claim is_presorted(state, runs, runs[column], choices, result)

  run = runs[column]
  var walk = state.files.all().under(run.id), entries = List<Entry>()
  entries.reserve(run.summary.files)
  for number in 1..run.summary.files + 1 {
    invariant reads_files(walk, state) and entries.size == number - 1
    invariant every at, entry in entries {
      entry.number == at + 1 and is_entry(state, runs, run, choices, entry)
    }

    row = next_row(edit walk, (run.id, number))
    entries.push(entry_for(number, row, shared.pairing_ending(row.name), choices))
  }

  sort_by_key(edit entries)
  prove every entry in entries { is_entry(state, runs, run, choices, entry) }
  proof if are_numbered_by_name(state, runs) { keys_are_distinct(state, runs, choices.pair) }
  prove every at, entry in entries { number_at(choices.pair, entries, at) == entry.number }
  entries
}

fn sort_by_key(edit entries: List<Entry>) {
  proved require every at, entry in entries { entry.number == at + 1 }
  claim entries.size == (old entries).size
  claim every entry in entries {
    1 <= entry.number <= entries.size and identical(entry, (old entries)[entry.number - 1])
  }

  claim every number in 1..=entries.size {
    any entry in entries { entry.number == number }
  }

  claim every i, entry in entries {
    every earlier in entries[..i] {
      earlier.number != entry.number and not is_before(entry.key(), earlier.key())
    }
  }

  spec unsorted = entries
  entries.sort_by(entry => (entry.name[..], entry.ending[..]))

  prove every number in 1..=entries.size {
    any entry in entries { entry.number == number }
  } by {
    prove unsorted[number - 1].number == number
  }
}

// Returns the run's file at this position in the order. `sorted` is from `presorted`, and `walk`
// has given the files before it.
pub fn entry_at(
  state: State,
  runs: [AnalyzedRun],
  column: Size,
  choices: Choices,
  sorted: [Entry],
  edit walk: Walk,
  at: Size,
) -> Entry {
  proved require column < runs.size, reads_files(walk, state)
  proved require every entry in sorted { is_entry(state, runs, runs[column], choices, entry) }
  claim reads_files(walk, state)
  claim result.number == number_at(choices.pair, sorted, at)
    and is_entry(state, runs, runs[column], choices, result)

  if choices.pair is :base { return sorted[at] }
  entry_for(at + 1, next_row(edit walk, (runs[column].id, at + 1)), "", choices)
}

fn entry_for(number: Size, row: FileRow, ending: Str, choices: Choices) -> Entry {
  name = choices.pair.name_of(row.name)
  Entry { number, name, ending, amount: choices.figure().amount(row.totals) }
}

// What the files in one row of a comparison have in common.
pub spec data Key { name: Text, ending: List<u8> }

pub spec fn Entry.key(self) -> Key { Key { name: @name, ending: @ending.bytes } }

// `run` is one of the chosen `runs`.
pub spec fn key_at(
  state: State,
  runs: [AnalyzedRun],
  run: AnalyzedRun,
  pair: Pair,
  number: Int,
) -> Key {
  path = row_at(state, run, number).name
  ending: [u8] = if pair is :path { [] } else { endings.ending_for(state, runs, path) }
  Key { name: pair.name_of(path), ending }
}

pub spec fn is_before(a: Key, b: Key) -> Bool {
  a.name < b.name or (a.name == b.name and a.ending.less(b.ending))
}

pub spec fn number_at(pair: Pair, sorted: [Entry], at: Int) -> Int {
  if pair is :path { at + 1 } else { sorted.get(at)?.number else 0 }
}

// Whether the entry has the key and the amount of the file with its number.
pub spec fn is_entry(
  state: State,
  runs: [AnalyzedRun],
  run: AnalyzedRun,
  choices: Choices,
  entry: Entry,
) -> Bool {
  entry.key() == key_at(state, runs, run, choices.pair, entry.number)
    and identical(entry.amount, choices.figure().amount(row_at(state, run, entry.number).totals))
}

// Whether `entry_at` gives each of the run's files from `sorted`, and by base name does so in
// order.
pub spec fn is_presorted(
  state: State,
  runs: [AnalyzedRun],
  run: AnalyzedRun,
  choices: Choices,
  sorted: [Entry],
) -> Bool {
  pair = choices.pair
  count = run.summary.files
  (every entry in sorted { is_entry(state, runs, run, choices, entry) })
    and (every at in 0..count { 1 <= number_at(pair, sorted, at) <= count })
    and (every number in 1..=count {
      any at in 0..count { number_at(pair, sorted, at) == number }
    })
    and (pair is :path or not are_numbered_by_name(state, runs) or every at in 0..count {
      every earlier in 0..at {
        is_before(
          key_at(state, runs, run, pair, number_at(pair, sorted, earlier)),
          key_at(state, runs, run, pair, number_at(pair, sorted, at)),
        )
      }
    })
}

// No two files of one run can share a row.
pub proof fn keys_are_distinct(state: State, runs: [AnalyzedRun], pair: Pair) {
  require are_numbered_by_name(state, runs)
  claim every run in runs {
    every later in 1..=run.summary.files {
      every earlier in 1..later {
        key_at(state, runs, run, pair, earlier) != key_at(state, runs, run, pair, later)
      }
    }
  }
}
