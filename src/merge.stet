// Reads several runs' files as one list, in the order of their names. It holds one name from each
// run at a time, since a million names can take gigabytes.
import ./figures { Amount, Figure }
import ./run_files { next_row }
import ./state { FileRow, State, Summary }

pub data AnalyzedRun { id: Int, name: Text, summary: Summary }

// `column` is its run's position among the runs, and `is_new_name` is false if the file before it
// has the same name.
pub data MergedFile { column: Size, number: Int, amount: Amount, is_new_name: Bool }

// A run's first file that hasn't been merged.
data Head { column: Size, number: Int, row: FileRow }

// Returns the files whose names contain `search`, by name and then by run.
pub fn matching_files(
  state: State,
  runs: [AnalyzedRun],
  search: Str,
  figure: Figure,
) -> List<MergedFile> {
  var walks = runs.map(run => state.files.all().under(run.id)), heads = Heap<Head>()
  for column, run in runs {
    if run.summary.files > 0 {
      heads.push(
        Head { column, number: 1, row: next_row(edit walks[column], (run.id, 1)) },
        comes_first,
      )
    }
  }

  var merged = List<MergedFile>(), last_name = ""
  while heads.pop(comes_first) is some(head) {
    Head { column, number, row } = take head
    if number < runs[column].summary.files {
      next = next_row(edit walks[column], (runs[column].id, number + 1))
      heads.push(Head { column, number: number + 1, row: next }, comes_first)
    }

    if row.name.contains(search) {
      is_new_name = merged.is_empty() or row.name != last_name
      merged.push(MergedFile { column, number, amount: figure.amount(row.totals), is_new_name })
      last_name = row.name
    }
  }

  merged
}

fn comes_first(a: Head, b: Head) -> Bool {
  a.row.name < b.row.name or (a.row.name == b.row.name and a.column < b.column)
}
