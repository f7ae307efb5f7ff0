// Why the groups of a merged list are the runs' files, paired by name.
part of comparison

// Whether the groups cover the list, and begin at just the files that start rows.
spec fn are_groups_of(merged: [MergedFile], groups: [Group]) -> Bool {
  merged.size == (if groups.size == 0 { 0 } else { groups[groups.size - 1].end })
    and (every i, group in groups {
      group.start < group.end <= merged.size
        and (group.end == merged.size or merged[group.end].starts_row)
        and (every at in group.start..group.end { merged[at].starts_row == (at == group.start) })
        and every j in 0..i { groups[j].end <= group.start }
    })
    and every at in 0..merged.size {
      any group in groups { group.start <= at < group.end }
    }
}

// Whether the group has just the runs' files with this key, oldest first.
spec fn is_group(
  state: State,
  runs: [AnalyzedRun],
  choices: Choices,
  key: Key,
  group: [MergedFile],
) -> Bool {
  group.size > 0
    and (every i, file in group {
      file.column < runs.size
        and number_in(state, runs, runs[file.column], choices.pair, key) == file.number
        and identical(
          file.amount,
          choices.figure().amount(totals_in(state, runs, runs[file.column], choices.pair, key)),
        )
        and every j in 0..i { group[j].column < file.column }
    })
    and every column, run in runs {
      number_in(state, runs, run, choices.pair, key) is none
        or any file in group { file.column == column }
    }
}

spec fn is_merged(
  state: State,
  runs: [AnalyzedRun],
  choices: Choices,
  merged: [MergedFile],
) -> Bool {
  are_numbered_by_name(state, runs)
    and (every file in merged { merge.is_match(state, runs, choices, file) })
    and (every column, run in runs { merge.has_matches(state, runs, run, column, choices, merged) })
    and merge.marks_rows(state, runs, choices.pair, merged)
    and merge.is_in_order(state, runs, choices.pair, merged)
}

proof fn groups_are_keys(
  state: State,
  runs: [AnalyzedRun],
  choices: Choices,
  merged: [MergedFile],
  groups: [Group],
) {
  require is_merged(state, runs, choices, merged), are_groups_of(merged, groups)

  spec keys = groups.map(group => key_of(state, runs, choices.pair, merged[group.start]))
  claim are_matching_keys(state, runs, choices, keys)
  claim every i, group in groups {
    is_group(state, runs, choices, keys[i], merged[group.start..group.end])
  }

  prove every group in groups { has_just_one_key(state, runs, choices, merged, group) } by {
    group_has_one_key(state, runs, choices, merged, groups, group)
  }

  prove every i, group in groups {
    is_group(state, runs, choices, keys[i], merged[group.start..group.end])
  } by {
    group_is_whole(state, runs, choices, merged, group)
  }

  prove every i, key in keys {
    key.name.contains(choices.search)
      and number_in(state, runs, runs[merged[groups[i].start].column], choices.pair, key)
        is not none
  }

  prove every i, key in keys {
    every j in 0..i { is_before(keys[j], key) }
  }

  prove every at in 0..merged.size { keys.has(key_of(state, runs, choices.pair, merged[at])) }
}

spec fn has_just_one_key(
  state: State,
  runs: [AnalyzedRun],
  choices: Choices,
  merged: [MergedFile],
  group: Group,
) -> Bool {
  group.start < group.end <= merged.size and every at, file in merged {
    (key_of(state, runs, choices.pair, file)
        == key_of(state, runs, choices.pair, merged[group.start]))
      == (group.start <= at < group.end)
  }
}

proof fn group_has_one_key(
  state: State,
  runs: [AnalyzedRun],
  choices: Choices,
  merged: [MergedFile],
  groups: [Group],
  group: Group,
) {
  require merge.marks_rows(state, runs, choices.pair, merged),
    merge.is_in_order(state, runs, choices.pair, merged)
  require are_groups_of(merged, groups), groups.has(group)
  claim has_just_one_key(state, runs, choices, merged, group)

  key = key_of(state, runs, choices.pair, merged[group.start])
  prove every at in 0..group.start {
    is_before(key_of(state, runs, choices.pair, merged[at]), key)
  }
}

proof fn group_is_whole(
  state: State,
  runs: [AnalyzedRun],
  choices: Choices,
  merged: [MergedFile],
  group: Group,
) {
  require is_merged(state, runs, choices, merged),
    has_just_one_key(state, runs, choices, merged, group)
  claim is_group(
    state,
    runs,
    choices,
    key_of(state, runs, choices.pair, merged[group.start]),
    merged[group.start..group.end],
  )

  key = key_of(state, runs, choices.pair, merged[group.start])
  files = merged[group.start..group.end]
  entries.keys_are_distinct(state, runs, choices.pair)
  prove every file in files {
    merge.is_match(state, runs, choices, file) and key_of(state, runs, choices.pair, file) == key
  }

  prove every i, file in files {
    every j in 0..i { files[j].column < file.column }
  }

  prove every column, run in runs {
    number_in(state, runs, run, choices.pair, key) is none or any file in merged {
      file.column == column and key_of(state, runs, choices.pair, file) == key
    }
  }
}

proof fn group_gives_change(
  state: State,
  runs: [AnalyzedRun],
  choices: Choices,
  key: Key,
  group: [MergedFile],
) {
  require is_group(state, runs, choices, key, group), group.size <= 1 << 48, runs.size <= 1 << 48
  claim identical(
    change_of(group, runs.size, choices.figure()),
    change_in(state, runs, choices, key),
  )

  prove group[0].column == 0 or number_in(state, runs, runs[0], choices.pair, key) is none
}

spec fn exact_count(figure: Figure, totals: Totals) -> Int {
  match figure {
    :hit_rate | :use_rate => 0
    :faults => totals.credited + totals.uncredited
    :credited => totals.credited
    :uncredited => totals.uncredited
    :prefetched => totals.used + totals.wasted
    :used => totals.used
    :wasted => totals.wasted
    :windows => totals.windows
    :unused_windows => totals.unused_windows
  }
}

// A run's subtotal is the same whether it's added up by row or by number.
proof fn keys_add_up(
  state: State,
  runs: [AnalyzedRun],
  column: Int,
  choices: Choices,
  keys: [Key],
  subtotal: Summary,
) {
  require 0 <= column < runs.size,
    are_numbered_by_name(state, runs),
    are_matching_keys(state, runs, choices, keys)
  require sums_matches(state, runs[column], choices, subtotal)
  claim keys.sum(
    key => exact_count(choices.figure(), totals_in(state, runs, runs[column], choices.pair, key))
  ) == exact_count(choices.figure(), subtotal.totals)

  run = runs[column]
  numbers = run_files.matching_numbers(state, run, run.summary.files, choices)
  first_files_add_up(state, runs, column, choices, keys, run.summary.files)
  figure_adds_up(state, run, choices.figure(), numbers, subtotal)
}

proof fn figure_adds_up(
  state: State,
  run: AnalyzedRun,
  figure: Figure,
  numbers: [Int],
  subtotal: Summary,
) {
  require run_files.is_sum(subtotal, state, run, numbers)
  claim numbers.sum(number => exact_count(figure, row_at(state, run, number).totals))
      == exact_count(figure, subtotal.totals) by {
    cases figure
  }
}

// The figure of the file with this key, if it's among the run's first `count`.
spec fn count_among(
  state: State,
  runs: [AnalyzedRun],
  run: AnalyzedRun,
  choices: Choices,
  key: Key,
  count: Int,
) -> Int {
  number = number_in(state, runs, run, choices.pair, key) else return 0
  if number <= count {
    exact_count(choices.figure(), row_at(state, run, number).totals)
  } else {
    0
  }
}

proof fn first_files_add_up(
  state: State,
  runs: [AnalyzedRun],
  column: Int,
  choices: Choices,
  keys: [Key],
  count: Int,
) {
  require 0 <= column < runs.size,
    are_numbered_by_name(state, runs),
    are_matching_keys(state, runs, choices, keys)
  require 0 <= count <= runs[column].summary.files
  claim keys.sum(key => count_among(state, runs, runs[column], choices, key, count))
    == run_files.matching_numbers(state, runs[column], count, choices)
      .sum(number => exact_count(choices.figure(), row_at(state, runs[column], number).totals))

  run = runs[column]
  if count > 0 {
    first_files_add_up(state, runs, column, choices, keys, count - 1)
    entries.keys_are_distinct(state, runs, choices.pair)
    last = key_at(state, runs, run, choices.pair, count)
    prove every key in keys {
      key == last
        or count_among(state, runs, run, choices, key, count)
          == count_among(state, runs, run, choices, key, count - 1)
    }

    prove keys.has(last) == last.name.contains(choices.search)
    if keys.find(last) is some(at) {
      sum_differs_at(
        keys,
        at,
        key => count_among(state, runs, run, choices, key, count),
        key => count_among(state, runs, run, choices, key, count - 1),
      )
    }
  }
}
