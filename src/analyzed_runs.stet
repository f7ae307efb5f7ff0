// Reads an analyzed run's saved files, for the lists that search, rank and pair them.
import error
import server/store
import ./state { FileKey, FileRow, State, Summary }
import ./totals { Totals }

pub data AnalyzedRun { id: Int, name: Text, summary: Summary }
pub data NumberedFile { number: Int, row: FileRow }

// Returns none if the run isn't analyzed, and fails with 404 if there's no such run.
pub fn find(state: State, id: Int) -> AnalyzedRun? {
  run = error.found(state.runs.get(id))
  :analyzed(summary) = run.status else return none
  AnalyzedRun { id, name: run.name, summary }
}

// The full names of the run's files. They fit in memory, since they came from one trace.
pub fn names(state: State, run: AnalyzedRun) -> List<Text> {
  claim result.size == run.summary.files
    and every at, name in result { name == row_at(state, run, at + 1).name }

  var walk = state.files.all().under(run.id), found = List<Text>()
  for number in 1..run.summary.files + 1 { found.push(next_row(edit walk, (run.id, number)).name) }

  found
}

pub type Walk = store.Iter<FileKey, FileRow, store.OnDisk>

// A walk is several times faster than looking up each key.
pub fn next_row(edit walk: Walk, key: FileKey) -> FileRow {
  claim identical(walk.plan.rows, old walk.plan.rows) and walk.plan.rows.get(key) == result

  if walk.next() is some(row) and row.key() == key { return row.value() }
  panic("an analyzed run has all of its files")
}

pub fn file_at(state: State, run: AnalyzedRun, number: Int) -> NumberedFile {
  claim result.number == number and state.files.row((run.id, number)) == result.row

  row = state.files.get((run.id, number)) else panic("an analyzed run has all of its files")
  NumberedFile { number, row }
}

pub spec fn reads_files(walk: Walk, state: State) -> Bool {
  every key: FileKey {
    walk.plan.rows.get(key) is none or walk.plan.rows.get(key) == state.files.row(key)
  }
}

// An analyzed run has a row for each of its files, so the blank one doesn't arise.
pub spec fn row_at(state: State, run: AnalyzedRun, number: Int) -> FileRow {
  blank = FileRow { name: "", totals: Totals {} }
  if 0 <= number <= 1 << 56 { state.files.row((run.id, number)) else blank } else { blank }
}

// The analysis saves every run like this.
pub spec fn are_numbered_by_name(state: State, runs: [AnalyzedRun]) -> Bool {
  every run in runs {
    every later in 1..=run.summary.files {
      every earlier in 1..later {
        row_at(state, run, earlier).name < row_at(state, run, later).name
      }
    }
  }
}
