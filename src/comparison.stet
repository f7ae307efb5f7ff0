// Pairs the files of several runs by name, and ranks them by how they changed.
import error
import server/http
import ./choices { Choices }
import ./figures { Amount, Figure }
import ./layout { Paging }
import ./merge { AnalyzedRun, MergedFile }
import ./ranking
import ./run_files
import ./state { State, Summary }
import ./totals { Totals }

pub data Chosen is http.Query { run: List<Int> = [] }

// Returns the chosen runs, oldest first.
pub fn Chosen.runs(self, state: State) -> List<AnalyzedRun> {
  ids = Set.of(@run).keys().sorted()
  if ids.size < 2 {
    fail error.bad_request("Choose at least two runs to compare.")
  }

  ids.map(id => {
    run = error.found(state.runs.get(id))
    :analyzed(summary) = run.status else fail error.new(409, "Only analyzed runs can be compared.")
    AnalyzedRun { id, name: run.name, summary }
  })
}

pub data FileInRun { number: Int, totals: Totals }

// `in_runs` has an entry for each run, which is none if the file is absent.
pub data ComparedFile { name: Text, in_runs: List<FileInRun?>, change: Amount }

// `matched` and each run's subtotal cover all of the matching files, and `files` has one page of
// them.
pub data ComparedFiles { matched: Size, subtotals: List<Summary>, files: List<ComparedFile> }

// Returns none if the runs have too many files to pair, and fails with 404 if the page is past the
// end.
pub fn list(state: State, runs: [AnalyzedRun], choices: Choices, paging: Paging) -> ComparedFiles? {
  if runs.sum(run => run.summary.files) > ranking.max_files { return none }
  merged = merge.matching_files(state, runs, choices.search, choices.figure())
  groups = group_by_name(merged)
  changes =
    groups.map(group => change_of(merged[group.start..group.end], runs.size, choices.figure()))
  ComparedFiles {
    matched: groups.size,
    subtotals: runs.map(run => run_files.subtotal(state, run.id, run.summary, choices)),
    files: ranking.page(changes, choices, paging).map(at => {
      compared_file(state, runs, merged[groups[at].start..groups[at].end], changes[at])
    }),
  }
}

// Where the files that have one name are in the merged list.
data Group { start: Size, end: Size }

fn group_by_name(merged: [MergedFile]) -> List<Group> {
  var groups = List<Group>()
  for at, file in merged {
    if file.is_new_name {
      groups.push(Group { start: at, end: at + 1 })
    } else {
      groups[groups.size - 1].end = at + 1
    }
  }

  groups
}

// An absent file counts as one with no faults or windows, so its counts are 0 and its rates "n/a".
fn change_of(group: [MergedFile], run_count: Size, figure: Figure) -> Amount {
  absent = figure.amount(Totals {})
  first = group[0]
  last = group[group.size - 1]
  figures.change(
    if first.column == 0 { first.amount } else { absent },
    if last.column == run_count - 1 { last.amount } else { absent },
  )
}

fn compared_file(
  state: State,
  runs: [AnalyzedRun],
  group: [MergedFile],
  change: Amount,
) -> ComparedFile {
  var name = "", in_runs = List<FileInRun?>.filled(runs.size, none)
  for file in group {
    row = run_files.file_at(state, runs[file.column].id, file.number).row
    in_runs[file.column] = FileInRun { number: file.number, totals: row.totals }
    name = row.name
  }

  ComparedFile { name, in_runs, change }
}
