// Pairs the files of several runs by name, and ranks them by how they changed.
part proofs/comparison

import ./analyzed_runs { AnalyzedRun, are_numbered_by_name, file_at, row_at }
import ./choices { Choices }
import ./entries { Key, is_before, key_at }
import ./figures { Amount, Figure, is_amount_of }
import ./merge { MergedFile, key_of }
import ./paging { Paging }
import ./pairing { Pair }
import ./ranking
import ./run_files
import ./state { State, Summary }
import ./too_large { Outcome }
import ./totals { Totals }

pub data FileInRun { number: Int, totals: Totals }

// `in_runs` has an entry for each run, which is none if the file is absent. `is_name_repeated`
// is true if another row has this name, because one run has it in several folders.
pub data ComparedFile {
  name: Text,
  is_name_repeated: Bool,
  in_runs: List<FileInRun?>,
  change: Amount,
}

// The file's full name in each run. These are read only where they're shown, since with many runs
// they can take much more memory than the figures.
pub fn ComparedFile.paths(self, state: State, runs: [AnalyzedRun]) -> List<Text?> {
  claim result.size == runs.size and every column, run in runs {
    match @in_runs[column] {
      some(it) => state.files.row((run.id, it.number)) is some(row) and result[column] == row.name
      none => result[column] is none
    }
  }

  List.filled_by(runs.size, column => {
    @in_runs[column].map(it => file_at(state, runs[column], it.number).row.name)
  })
}

// `matched` and each run's subtotal cover all of the matching files, and `files` has one page of
// them.
pub data ComparedFiles { matched: Size, subtotals: List<Summary>, files: List<ComparedFile> }

// Fails with 404 if the page is past the end.
pub fn list(
  state: State,
  runs: [AnalyzedRun],
  choices: Choices,
  paging: Paging,
) -> Outcome<ComparedFiles> {
  claim match too_large.excess_in(state, runs, choices.pair) {
    some(excess) => succeeds and result is :declined(reason) and reason == excess
    none => if succeeds { result is :listed(_) }
  }

  claim if succeeds and result is :listed(found) {
    found.subtotals.size == runs.size and every i, run in runs {
      run_files.is_subtotal(found.subtotals[i], state, run, choices)
    }
  }

  claim if succeeds and result is :listed(found) and are_numbered_by_name(state, runs) {
    any keys: List<Key> {
      are_matching_keys(state, runs, choices, keys)
        and is_page(state, runs, keys, choices, paging, found)
    }
  }

  claim if fails and are_numbered_by_name(state, runs) {
    any keys: List<Key> {
      are_matching_keys(state, runs, choices, keys) and paging.from > max(keys.size, 1)
    }
  }

  if too_large.excess(state, runs, choices.pair) is some(excess) { return :declined(excess) }
  figure = choices.figure()
  merged = merge.matching_files(state, runs, choices)
  groups = group_into_rows(merged)
  changes = groups.map(group => change_of(merged[group.start..group.end], runs.size, figure))
  spec keys = groups.map(group => key_of(state, runs, choices.pair, merged[group.start]))
  spec is_valid = are_numbered_by_name(state, runs)
  prove if is_valid {
    are_matching_keys(state, runs, choices, keys) and every i, group in groups {
      is_group(state, runs, choices, keys[i], merged[group.start..group.end])
    }
  } by {
    groups_are_keys(state, runs, choices, merged, groups)
  }

  prove every i, key in keys {
    if is_valid { identical(changes[i], change_in(state, runs, choices, key)) }
  } by {
    if is_valid {
      group_gives_change(state, runs, choices, key, merged[groups[i].start..groups[i].end])
    }
  }

  prove if is_valid {
    identical(changes, keys.map(key => change_in(state, runs, choices, key)))
  }

  prove every change in changes {
    if figure is :hit_rate | :use_rate { ranking.is_rate(change) } else { change is :count(_) }
  }

  positions = ranking.page(changes, choices, paging)
  files = positions.map(at => {
    group = groups[at]
    compared_file(
      state,
      runs,
      choices.pair,
      merged[group.start..group.end],
      changes[at],
      is_name_repeated(merged, group),
    )
  })

  prove if is_valid {
    every i, file in files {
      identical(file.change, changes[positions[i]])
        and has_own_figures(state, runs, choices.pair, keys[positions[i]], file)
    }
  }

  subtotals = runs.map(run => run_files.subtotal(state, run, choices))
  found = ComparedFiles { matched: groups.size, subtotals, files }
  prove if is_valid { is_page(state, runs, keys, choices, paging, found) }
  :listed(found)
}

// Where the files that share a row are in the merged list.
data Group { start: Size, end: Size }

fn group_into_rows(merged: [MergedFile]) -> List<Group> {
  claim are_groups_of(merged, result)

  var groups = List<Group>()
  for at, file in merged {
    // Each file either starts a group or ends the last one, so those so far stay covered.
    invariant are_groups_of(merged[..at], groups)

    if file.starts_row {
      groups.push(Group { start: at, end: at + 1 })
    } else {
      groups[groups.size - 1].end = at + 1
    }
  }

  groups
}

// The rows that share a name are side by side.
fn is_name_repeated(merged: [MergedFile], group: Group) -> Bool {
  not merged[group.start].starts_name
    or (group.end < merged.size and not merged[group.end].starts_name)
}

// An absent file counts as one with no faults or windows, so its counts are 0 and its rates "n/a".
fn change_of(group: [MergedFile], run_count: Size, figure: Figure) -> Amount {
  claim if every file in group { is_amount_of(figure, file.amount) } {
    if figure is :hit_rate | :use_rate { ranking.is_rate(result) } else { result is :count(_) }
  }

  absent = figure.amount(Totals {})
  first = group[0]
  last = group[group.size - 1]
  figures.change(
    if first.column == 0 { first.amount } else { absent },
    if last.column == run_count - 1 { last.amount } else { absent },
  )
}

fn compared_file(
  state: State,
  runs: [AnalyzedRun],
  pair: Pair,
  group: [MergedFile],
  change: Amount,
  is_repeated: Bool,
) -> ComparedFile {
  claim identical(result.change, change)
  claim every choices: Choices, key: Key {
    if choices.pair == pair and is_group(state, runs, choices, key, group) {
      has_own_figures(state, runs, pair, key, result)
    }
  }

  var name = "", in_runs = List<FileInRun?>.filled(runs.size, none)
  for at, file in group {
    invariant at == 0 or name == key_of(state, runs, pair, group[at - 1]).name
    invariant every column, entry in in_runs {
      match entry {
        some(it) => it.totals == row_at(state, runs[column], it.number).totals
          and any earlier in group[..at] {
            earlier.column == column and earlier.number == it.number
          }
        none => every earlier in group[..at] { earlier.column != column }
      }
    }

    row = file_at(state, runs[file.column], file.number).row
    in_runs[file.column] = FileInRun { number: file.number, totals: row.totals }
    name = pair.name_of(row.name)
  }

  ComparedFile { name, is_name_repeated: is_repeated, in_runs, change }
}

// Whether these are the keys of the matching files in any of the runs, each once and in order.
spec fn are_matching_keys(
  state: State,
  runs: [AnalyzedRun],
  choices: Choices,
  keys: [Key],
) -> Bool {
  (every i, key in keys {
    key.name.contains(choices.search)
      and (any run in runs { number_in(state, runs, run, choices.pair, key) is not none })
      and every j in 0..i { is_before(keys[j], key) }
  })
    and every run in runs {
      every number in 1..=run.summary.files {
        key = key_at(state, runs, run, choices.pair, number)
        if key.name.contains(choices.search) { keys.has(key) }
      }
    }
}

// Whether `found` has the files whose places are on this page, in a list of these keys.
spec fn is_page(
  state: State,
  runs: [AnalyzedRun],
  keys: [Key],
  choices: Choices,
  paging: Paging,
  found: ComparedFiles,
) -> Bool {
  changes = keys.map(key => change_in(state, runs, choices, key))
  found.matched == keys.size
    and paging.from <= max(keys.size, 1)
    and found.files.size == min(100, keys.size - (paging.from - 1))
    and every i, file in found.files {
      any at, key in keys {
        has_own_figures(state, runs, choices.pair, key, file)
          and identical(file.change, changes[at])
          and ranking.place_of(changes, choices, at) == paging.from + i
      }
    }
}

spec fn has_own_figures(
  state: State,
  runs: [AnalyzedRun],
  pair: Pair,
  key: Key,
  file: ComparedFile,
) -> Bool {
  file.name == key.name and file.in_runs.size == runs.size and every column, run in runs {
    match file.in_runs[column] {
      some(it) => number_in(state, runs, run, pair, key) == it.number
        and it.totals == totals_in(state, runs, run, pair, key)
      none => number_in(state, runs, run, pair, key) is none
    }
  }
}

spec fn change_in(state: State, runs: [AnalyzedRun], choices: Choices, key: Key) -> Amount {
  oldest = runs.first() else return :rate(none)
  newest = runs[runs.size - 1]
  figure = choices.figure()
  figures.change(
    figure.amount(totals_in(state, runs, oldest, choices.pair, key)),
    figure.amount(totals_in(state, runs, newest, choices.pair, key)),
  )
}

spec fn totals_in(
  state: State,
  runs: [AnalyzedRun],
  run: AnalyzedRun,
  pair: Pair,
  key: Key,
) -> Totals {
  number = number_in(state, runs, run, pair, key) else return Totals {}
  row_at(state, run, number).totals
}

// The number of the run's file that has this key.
spec fn number_in(
  state: State,
  runs: [AnalyzedRun],
  run: AnalyzedRun,
  pair: Pair,
  key: Key,
) -> Int? {
  opaque

  claim match result {
    some(number) =>
      1 <= number <= run.summary.files and key_at(state, runs, run, pair, number) == key
    none => every number in 1..=run.summary.files { key_at(state, runs, run, pair, number) != key }
  }

  for number in 1..run.summary.files + 1 {
    if key_at(state, runs, run, pair, number) == key { return number }
  }

  none
}

// However files are paired, a row that has a file has it in every run with a file of that full
// name.
pub proof fn same_path_shares_a_row(
  state: State,
  runs: [AnalyzedRun],
  pair: Pair,
  key: Key,
  file: ComparedFile,
) {
  require are_numbered_by_name(state, runs), has_own_figures(state, runs, pair, key, file)
  claim every column, run in runs {
    every other_column, other in runs {
      every number in 1..=other.summary.files {
        if file.in_runs[column] is some(it)
            and row_at(state, run, it.number).name == row_at(state, other, number).name {
          file.in_runs[other_column]?.number == number
        }
      }
    }
  }

  entries.keys_are_distinct(state, runs, pair)
}

// No change in a count goes missing, or is counted twice: those in the whole list add up to the
// change between the subtotals.
pub proof fn changes_add_up(
  state: State,
  runs: [AnalyzedRun],
  choices: Choices,
  keys: [Key],
  oldest: Summary,
  newest: Summary,
) {
  spec figure = choices.figure()

  require runs.size > 0,
    are_numbered_by_name(state, runs),
    are_matching_keys(state, runs, choices, keys)
  require figure is not (:hit_rate | :use_rate)
  require sums_matches(state, runs[0], choices, oldest),
    sums_matches(state, runs[runs.size - 1], choices, newest)

  claim keys.sum(key => count_in(change_in(state, runs, choices, key)))
    == count_in(figure.amount(newest.totals)) - count_in(figure.amount(oldest.totals))

  keys_add_up(state, runs, 0, choices, keys, oldest)
  keys_add_up(state, runs, runs.size - 1, choices, keys, newest)

  prove count_in(figure.amount(newest.totals)) == exact_count(figure, newest.totals)
  prove count_in(figure.amount(oldest.totals)) == exact_count(figure, oldest.totals)
}

spec fn sums_matches(state: State, run: AnalyzedRun, choices: Choices, subtotal: Summary) -> Bool {
  run_files.is_sum(
    subtotal,
    state,
    run,
    run_files.matching_numbers(state, run, run.summary.files, choices),
  )
}

spec fn count_in(amount: Amount) -> Int {
  if amount is :count(count) { count } else { 0 }
}
