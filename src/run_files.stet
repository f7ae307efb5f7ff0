// Searches and ranks one run's files. It works from the saved rows alone, so it suits a run that
// any release analyzed.
import ./choices { Choices, Order }
import ./figures { Amount }
import ./layout { Paging }
import ./ranking
import ./state { FileRow, State, Summary }
import ./totals { Totals }

pub data NumberedFile { number: Int, row: FileRow }

// `subtotal` covers all of the matching files, and `files` has one page of them.
pub data RunFiles { subtotal: Summary, files: List<NumberedFile> }

// `summary` is the run's. Returns none if it has too many files to search or rank, and fails with
// 404 if the page is past the end.
pub fn list(
  state: State,
  run: Int,
  summary: Summary,
  choices: Choices,
  paging: Paging,
) -> RunFiles? {
  if choices.search.is_empty() and choices.sort is :by_name {
    return RunFiles {
      subtotal: summary,
      files: by_name(state, run, summary, choices.order, paging),
    }
  }

  if summary.files > ranking.max_files { return none }
  matches = find_matches(state, run, choices)
  positions = ranking.page(matches.amounts, choices, paging)
  RunFiles {
    subtotal: matches.subtotal,
    files: positions.map(at => file_at(state, run, matches.numbers[at])),
  }
}

// Files are numbered in the order of their names, so this reads just the page's rows.
pub fn by_name(
  state: State,
  run: Int,
  summary: Summary,
  order: Order,
  paging: Paging,
) -> List<NumberedFile> {
  ranking.page_by_name(summary.files, order, paging).map(at => file_at(state, run, at + 1))
}

// Adds up the run's matching files. `summary` is the run's.
pub fn subtotal(state: State, run: Int, summary: Summary, choices: Choices) -> Summary {
  if choices.search.is_empty() { summary } else { find_matches(state, run, choices).subtotal }
}

// It leaves out the files' names, which could take most of a request's memory.
data Matches { numbers: List<Int>, amounts: List<Amount>, subtotal: Summary }

fn find_matches(state: State, run: Int, choices: Choices) -> Matches {
  var numbers = List<Int>(), amounts = List<Amount>(), sum = Totals {}
  for row in state.files.all().under(run) {
    file = row.value()
    if not file.name.contains(choices.search) { continue }
    numbers.push(row.key().1)
    amounts.push(choices.figure().amount(file.totals))
    sum.add(file.totals)
  }

  Matches { numbers, amounts, subtotal: Summary { files: numbers.size, totals: sum } }
}

pub fn file_at(state: State, run: Int, number: Int) -> NumberedFile {
  row = state.files.get((run, number)) else panic("an analyzed run has all of its files")
  NumberedFile { number, row }
}
