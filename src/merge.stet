// Reads several runs' files as one list, in the order of their names. Unless folders are ignored,
// it holds one name from each run at a time, since a million names can take gigabytes.
import ./analyzed_runs { AnalyzedRun, are_numbered_by_name, reads_files, row_at }
import ./choices { Choices }
import ./entries { Entry, Key, entry_at, is_before, key_at, number_at }
import ./figures { Amount }
import ./pairing { Pair }
import ./state { State }

// `column` is its run's position among the runs. `starts_name` is false if the file before it has
// the same name, and `starts_row` is false if it has the same ending too.
pub data MergedFile {
  column: Size,
  number: Size,
  amount: Amount,
  starts_name: Bool,
  starts_row: Bool,
}

// A run's first file that hasn't been merged. `at` of the run's files come before it.
data Head { column: Size, at: Size, entry: Entry }

// Returns the matching files, by name, then by ending and then by run.
pub fn matching_files(state: State, runs: [AnalyzedRun], choices: Choices) -> List<MergedFile> {
  claim every file in result { is_match(state, runs, choices, file) }
  claim every column, run in runs { has_matches(state, runs, run, column, choices, result) }
  claim marks_rows(state, runs, choices.pair, result)
  claim if are_numbered_by_name(state, runs) { is_in_order(state, runs, choices.pair, result) }

  sorted = entries.presorted(state, runs, choices)
  var walks = runs.map(run => state.files.all().under(run.id)), heads = Heap<Head>()

  // How many of each run's files have been merged or passed over.
  spec var done = runs.map(_ => 0)
  for column, run in runs {
    invariant walks.size == runs.size and every walk in walks { reads_files(walk, state) }
    invariant is_heap(heads.items(), comes_first)
    invariant every head in heads.items() { is_head(state, runs, choices, sorted, done, head) }
    invariant every at, other in runs {
      heads.items().count(head => head.column == at)
        == if at < column and other.summary.files > 0 { 1 } else { 0 }
    }

    if run.summary.files > 0 {
      entry = entry_at(state, runs, column, choices, sorted[column], edit walks[column], 0)
      heads.push(Head { column, at: 0, entry }, comes_first)
    }
  }

  var merged = List<MergedFile>(), last_name = "", last_ending = ""
  loop {
    invariant walks.size == runs.size and every walk in walks { reads_files(walk, state) }
    invariant done.size == runs.size
      and every at, run in runs { 0 <= done[at] <= run.summary.files }
    invariant is_heap(heads.items(), comes_first)
    invariant every head in heads.items() { is_head(state, runs, choices, sorted, done, head) }
    invariant every at, run in runs {
      heads.items().count(head => head.column == at)
        == if done[at] < run.summary.files { 1 } else { 0 }
    }

    invariant every file in merged { is_match(state, runs, choices, file) }
    invariant every column, run in runs {
      every at in 0..done[column] {
        is_accounted_for(
          state,
          runs,
          run,
          column,
          choices,
          number_at(choices.pair, sorted[column], at),
          merged,
        )
      }
    }

    invariant marks_rows(state, runs, choices.pair, merged)
    invariant merged.size == 0
      or Key { name: last_name, ending: last_ending.bytes }
        == key_of(state, runs, choices.pair, merged[merged.size - 1])
    invariant if are_numbered_by_name(state, runs) {
      is_in_order(state, runs, choices.pair, merged)
    }

    invariant if are_numbered_by_name(state, runs) {
      every file in merged {
        every head in heads.items() {
          precedes(
            key_of(state, runs, choices.pair, file),
            file.column,
            head.entry.key(),
            head.column,
          )
        }
      }
    }

    spec waiting = heads.items()
    prove is_strict_weak_order(waiting, comes_first)
    first = heads.pop(comes_first) else break
    prove is_head(state, runs, choices, sorted, done, first)
    prove every at in 0..runs.size {
      heads.items().count(head => head.column == at) + (if first.column == at { 1 } else { 0 })
        == waiting.count(head => head.column == at)
    }

    prove heads.items().count(head => head.column == first.column) == 0
    prove every head in heads.items() { head.column != first.column }
    Head { column, at, entry } = take first
    prove every head in heads.items() {
      precedes(entry.key(), column, head.entry.key(), head.column)
    }

    spec done = done.with_item_at(column, at + 1)
    if at + 1 < runs[column].summary.files {
      next = entry_at(state, runs, column, choices, sorted[column], edit walks[column], at + 1)
      heads.push(Head { column, at: at + 1, entry: next }, comes_first)
    }

    Entry { number, name, ending, amount } = take entry
    if name.contains(choices.search) {
      starts_name = merged.is_empty() or name != last_name
      starts_row = starts_name or ending != last_ending
      merged.push(MergedFile { column, number, amount, starts_name, starts_row })
      last_name = name
      last_ending = ending
    }
  }

  merged
}

fn comes_first(a: Head, b: Head) -> Bool {
  if a.entry.name != b.entry.name { return a.entry.name < b.entry.name }
  if a.entry.ending != b.entry.ending { return a.entry.ending < b.entry.ending }
  a.column < b.column
}

pub spec fn key_of(state: State, runs: [AnalyzedRun], pair: Pair, file: MergedFile) -> Key {
  run = runs.get(file.column) else return Key { name: "", ending: [] }
  key_at(state, runs, run, pair, file.number)
}

pub spec fn is_match(
  state: State,
  runs: [AnalyzedRun],
  choices: Choices,
  file: MergedFile,
) -> Bool {
  run = runs.get(file.column) else return false
  key = key_at(state, runs, run, choices.pair, file.number)
  1 <= file.number <= run.summary.files
    and key.name.contains(choices.search)
    and identical(file.amount, choices.figure().amount(row_at(state, run, file.number).totals))
}

// Whether `merged` has each of the run's files that matches.
pub spec fn has_matches(
  state: State,
  runs: [AnalyzedRun],
  run: AnalyzedRun,
  column: Int,
  choices: Choices,
  merged: [MergedFile],
) -> Bool {
  every number in 1..=run.summary.files {
    is_accounted_for(state, runs, run, column, choices, number, merged)
  }
}

spec fn is_accounted_for(
  state: State,
  runs: [AnalyzedRun],
  run: AnalyzedRun,
  column: Int,
  choices: Choices,
  number: Int,
  merged: [MergedFile],
) -> Bool {
  not key_at(state, runs, run, choices.pair, number).name.contains(choices.search)
    or any file in merged { file.column == column and file.number == number }
}

pub spec fn marks_rows(
  state: State,
  runs: [AnalyzedRun],
  pair: Pair,
  merged: [MergedFile],
) -> Bool {
  every i, file in merged {
    file.starts_row
      == (i == 0 or key_of(state, runs, pair, file) != key_of(state, runs, pair, merged[i - 1]))
  }
}

pub spec fn is_in_order(
  state: State,
  runs: [AnalyzedRun],
  pair: Pair,
  merged: [MergedFile],
) -> Bool {
  every i, file in merged {
    every j in 0..i {
      precedes(
        key_of(state, runs, pair, merged[j]),
        merged[j].column,
        key_of(state, runs, pair, file),
        file.column,
      )
    }
  }
}

spec fn precedes(key: Key, column: Int, other_key: Key, other_column: Int) -> Bool {
  is_before(key, other_key) or (key == other_key and column < other_column)
}

spec fn is_head(
  state: State,
  runs: [AnalyzedRun],
  choices: Choices,
  sorted: [List<Entry>],
  done: [Int],
  head: Head,
) -> Bool {
  run = runs.get(head.column) else return false
  done.get(head.column) == head.at
    and head.at < run.summary.files
    and head.entry.number == number_at(choices.pair, sorted.get(head.column) else [], head.at)
    and entries.is_entry(state, runs, run, choices, head.entry)
}
