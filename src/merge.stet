// Reads several runs' files as one list, in the order of their names. It holds one name from each
// run at a time, since a million names can take gigabytes.
import ./figures { Amount, Figure }
import ./run_files { next_row, reads_files, row_at }
import ./state { FileRow, State, Summary }

pub data AnalyzedRun { id: Int, name: Text, summary: Summary }

// `column` is its run's position among the runs, and `is_new_name` is false if the file before it
// has the same name.
pub data MergedFile { column: Size, number: Size, amount: Amount, is_new_name: Bool }

// A run's first file that hasn't been merged.
data Head { column: Size, number: Int, row: FileRow }

// Returns the files whose names contain `search`, by name and then by run.
pub fn matching_files(
  state: State,
  runs: [AnalyzedRun],
  search: Str,
  figure: Figure,
) -> List<MergedFile> {
  claim every file in result { is_match(state, runs, search, figure, file) }
  claim every column, run in runs {
    has_matches(state, run, column, run.summary.files, search, result)
  }

  claim marks_new_names(state, runs, result)
  claim if are_numbered_by_name(state, runs) { is_in_order(state, runs, result) }

  var walks = runs.map(run => state.files.all().under(run.id)), heads = Heap<Head>()

  // How many of each run's files have been merged or passed over.
  spec var done = runs.map(_ => 0)
  for column, run in runs {
    invariant walks.size == runs.size and every walk in walks { reads_files(walk, state) }
    invariant is_heap(heads.items(), comes_first)
    invariant every head in heads.items() { is_head(state, runs, done, head) }
    invariant every at, other in runs {
      heads.items().count(head => head.column == at)
        == if at < column and other.summary.files > 0 { 1 } else { 0 }
    }

    if run.summary.files > 0 {
      heads.push(
        Head { column, number: 1, row: next_row(edit walks[column], (run.id, 1)) },
        comes_first,
      )
    }
  }

  var merged = List<MergedFile>(), last_name = ""
  loop {
    invariant walks.size == runs.size and every walk in walks { reads_files(walk, state) }
    invariant done.size == runs.size
      and every at, run in runs { 0 <= done[at] <= run.summary.files }
    invariant is_heap(heads.items(), comes_first)
    invariant every head in heads.items() { is_head(state, runs, done, head) }
    invariant every at, run in runs {
      heads.items().count(head => head.column == at)
        == if done[at] < run.summary.files { 1 } else { 0 }
    }

    invariant every file in merged { is_match(state, runs, search, figure, file) }
    invariant every at, run in runs { has_matches(state, run, at, done[at], search, merged) }
    invariant marks_new_names(state, runs, merged)
    invariant merged.size == 0 or last_name == name_of(state, runs, merged[merged.size - 1])
    invariant if are_numbered_by_name(state, runs) { is_in_order(state, runs, merged) }
    invariant if are_numbered_by_name(state, runs) {
      every file in merged {
        every head in heads.items() {
          precedes(name_of(state, runs, file), file.column, head.row.name, head.column)
        }
      }
    }

    spec waiting = heads.items()
    prove is_strict_weak_order(waiting, comes_first)
    first = heads.pop(comes_first) else break
    prove is_head(state, runs, done, first)
    prove every at in 0..runs.size {
      heads.items().count(head => head.column == at) + (if first.column == at { 1 } else { 0 })
        == waiting.count(head => head.column == at)
    }

    prove heads.items().count(head => head.column == first.column) == 0
    prove every head in heads.items() { head.column != first.column }
    Head { column, number, row } = take first
    prove every head in heads.items() { precedes(row.name, column, head.row.name, head.column) }
    spec done = done.with_item_at(column, number)
    if number < runs[column].summary.files {
      next = next_row(edit walks[column], (runs[column].id, number + 1))
      prove next == row_at(state, runs[column].id, number + 1)
      heads.push(Head { column, number: number + 1, row: next }, comes_first)
    }

    if row.name.contains(search) {
      is_new_name = merged.is_empty() or row.name != last_name
      merged.push(MergedFile { column, number, amount: figure.amount(row.totals), is_new_name })
      last_name = row.name
    }
  }

  merged
}

fn comes_first(a: Head, b: Head) -> Bool {
  a.row.name < b.row.name or (a.row.name == b.row.name and a.column < b.column)
}

// The analysis saves every run like this.
pub spec fn are_numbered_by_name(state: State, runs: [AnalyzedRun]) -> Bool {
  every run in runs {
    every later in 1..=run.summary.files {
      every earlier in 1..later {
        row_at(state, run.id, earlier).name < row_at(state, run.id, later).name
      }
    }
  }
}

pub spec fn name_of(state: State, runs: [AnalyzedRun], file: MergedFile) -> Text {
  run = runs.get(file.column) else return ""
  row_at(state, run.id, file.number).name
}

pub spec fn is_match(
  state: State,
  runs: [AnalyzedRun],
  search: Str,
  figure: Figure,
  file: MergedFile,
) -> Bool {
  run = runs.get(file.column) else return false
  row = row_at(state, run.id, file.number)
  1 <= file.number <= run.summary.files
    and row.name.contains(search)
    and identical(file.amount, figure.amount(row.totals))
}

// Whether `merged` has each of the run's first `count` files that matches.
pub spec fn has_matches(
  state: State,
  run: AnalyzedRun,
  column: Int,
  count: Int,
  search: Str,
  merged: [MergedFile],
) -> Bool {
  every number in 1..=count {
    if row_at(state, run.id, number).name.contains(search) {
      any file in merged { file.column == column and file.number == number }
    }
  }
}

pub spec fn marks_new_names(state: State, runs: [AnalyzedRun], merged: [MergedFile]) -> Bool {
  every i, file in merged {
    file.is_new_name
      == (i == 0 or name_of(state, runs, file) != name_of(state, runs, merged[i - 1]))
  }
}

pub spec fn is_in_order(state: State, runs: [AnalyzedRun], merged: [MergedFile]) -> Bool {
  every i, file in merged {
    every j in 0..i {
      precedes(
        name_of(state, runs, merged[j]),
        merged[j].column,
        name_of(state, runs, file),
        file.column,
      )
    }
  }
}

spec fn precedes(name: Str, column: Int, other_name: Str, other_column: Int) -> Bool {
  name < other_name or (name == other_name and column < other_column)
}

spec fn is_head(state: State, runs: [AnalyzedRun], done: [Int], head: Head) -> Bool {
  run = runs.get(head.column) else return false
  done.get(head.column) == head.number - 1
    and 1 <= head.number <= run.summary.files
    and head.row == row_at(state, run.id, head.number)
}
