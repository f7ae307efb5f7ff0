// Searches and ranks one run's files. It works from the saved rows alone, so it suits a run that
// any release analyzed.
import ./analyzed_runs { AnalyzedRun, NumberedFile, file_at, next_row, reads_files, row_at }
import ./choices { Choices, Order }
import ./figures { Amount, Figure }
import ./paging { Paging }
import ./ranking
import ./state { State, Summary }
import ./too_large { Outcome }
import ./totals { Totals }

// `subtotal` covers all of the matching files, and `files` has one page of them.
pub data RunFiles { subtotal: Summary, files: List<NumberedFile> }

// A run of any size can be listed by name, but one may be too large to search or rank. Fails with
// 404 if the page is past the end.
pub fn list(state: State, run: AnalyzedRun, choices: Choices, paging: Paging) -> Outcome<RunFiles> {
  proved require choices.pair is :path
  spec numbers = matching_numbers(state, run, run.summary.files, choices)
  spec amounts = numbers.map(number => choices.figure().amount(row_at(state, run, number).totals))
  claim if run.summary.files <= 1_000_000 and paging.from <= max(numbers.size, 1) {
    succeeds and result is :listed(_)
  }

  claim if succeeds and result is :listed(found) {
    found.subtotal.files == numbers.size and is_subtotal(found.subtotal, state, run, choices)
  }

  claim if succeeds and result is :listed(found) {
    paging.from <= max(numbers.size, 1)
      and found.files.size == min(100, numbers.size - (paging.from - 1))
      and every i, file in found.files {
        state.files.row((run.id, file.number)) == file.row and any at in 0..numbers.size {
          numbers[at] == file.number and ranking.place_of(amounts, choices, at) == paging.from + i
        }
      }
  }

  if choices.search.is_empty() and choices.sort is :by_name {
    files = by_name(state, run, choices.order, paging)
    prove numbers == range_list(1, run.summary.files + 1)

    return :listed(RunFiles { subtotal: run.summary, files })
  }

  if too_large.excess(state, [run], choices.pair) is some(excess) { return :declined(excess) }
  matches = find_matches(state, run, choices)
  positions = ranking.page(matches.amounts, choices, paging)
  files = positions.map(at => file_at(state, run, matches.numbers[at]))

  :listed(RunFiles { subtotal: matches.subtotal, files })
}

// Files are numbered in the order of their names, so this reads just the page's rows.
pub fn by_name(state: State, run: AnalyzedRun, order: Order, paging: Paging) -> List<NumberedFile> {
  claim fails == (paging.from > max(run.summary.files, 1))
  claim if succeeds {
    result.size == min(100, run.summary.files - (paging.from - 1))
  }

  claim if succeeds {
    every i, file in result {
      state.files.row((run.id, file.number)) == file.row
        and 1 <= file.number <= run.summary.files
        and ranking.place_by_name(run.summary.files, order, file.number - 1) == paging.from + i
    }
  }

  ranking.page_by_name(run.summary.files, order, paging).map(at => file_at(state, run, at + 1))
}

// Adds up the run's matching files.
pub fn subtotal(state: State, run: AnalyzedRun, choices: Choices) -> Summary {
  claim is_subtotal(result, state, run, choices)

  if choices.search.is_empty() { run.summary } else { find_matches(state, run, choices).subtotal }
}

// It leaves out the files' names, which could take most of a request's memory.
data Matches { numbers: List<Int>, amounts: List<Amount>, subtotal: Summary }

fn find_matches(state: State, run: AnalyzedRun, choices: Choices) -> Matches {
  claim result.numbers == matching_numbers(state, run, run.summary.files, choices)
  claim identical(
    result.amounts,
    result.numbers.map(number => choices.figure().amount(row_at(state, run, number).totals)),
  )
  claim is_sum(result.subtotal, state, run, result.numbers)
  claim ranking.are_comparable(result.amounts)

  var walk = state.files.all().under(run.id)
  var numbers = List<Int>(), amounts = List<Amount>(), sum = Totals {}
  for number in 1..run.summary.files + 1 {
    invariant reads_files(walk, state)
    invariant numbers == matching_numbers(state, run, number - 1, choices)
    invariant identical(
      amounts,
      numbers.map(it => choices.figure().amount(row_at(state, run, it).totals)),
    )
    invariant are_sums(sum, state, run, numbers)

    file = next_row(edit walk, (run.id, number))
    prove file == row_at(state, run, number)
    prove range_list(1, number + 1) == range_list(1, number) + [number]
    if not choices.matches(file.name) { continue }
    numbers.push(number)
    amounts.push(choices.figure().amount(file.totals))
    sum.add(file.totals)
  }

  Matches { numbers, amounts, subtotal: Summary { files: numbers.size, totals: sum } }
}

// The numbers of those that match, among the run's first `count` files.
pub spec fn matching_numbers(
  state: State,
  run: AnalyzedRun,
  count: Int,
  choices: Choices,
) -> [Int] {
  range_list(1, count + 1).filter(number => {
    choices.pair.name_of(row_at(state, run, number).name).contains(choices.search)
  })
}

// With no search, the run's own totals are the sum, since the analysis added up the same files.
pub spec fn is_subtotal(
  subtotal: Summary,
  state: State,
  run: AnalyzedRun,
  choices: Choices,
) -> Bool {
  opaque
  is_sum(subtotal, state, run, matching_numbers(state, run, run.summary.files, choices))
    or (choices.search.is_empty() and subtotal == run.summary)
}

pub spec fn is_sum(subtotal: Summary, state: State, run: AnalyzedRun, numbers: [Int]) -> Bool {
  subtotal.files == numbers.size and are_sums(subtotal.totals, state, run, numbers)
}

spec fn are_sums(sum: Totals, state: State, run: AnalyzedRun, numbers: [Int]) -> Bool {
  sum.credited == numbers.sum(number => row_at(state, run, number).totals.credited)
    and sum.uncredited == numbers.sum(number => row_at(state, run, number).totals.uncredited)
    and sum.windows == numbers.sum(number => row_at(state, run, number).totals.windows)
    and sum.unused_windows
      == numbers.sum(number => row_at(state, run, number).totals.unused_windows)
    and sum.used == numbers.sum(number => row_at(state, run, number).totals.used)
    and sum.wasted == numbers.sum(number => row_at(state, run, number).totals.wasted)
}
