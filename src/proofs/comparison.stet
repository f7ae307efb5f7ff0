// Why the groups of a merged list are the runs' files, paired by name.
part of comparison

// Whether the groups cover the list, and begin at just the files with new names.
spec fn are_groups_of(merged: [MergedFile], groups: [Group]) -> Bool {
  merged.size == (if groups.size == 0 { 0 } else { groups[groups.size - 1].end })
    and (every i, group in groups {
      group.start < group.end <= merged.size
        and (group.end == merged.size or merged[group.end].is_new_name)
        and (every at in group.start..group.end { merged[at].is_new_name == (at == group.start) })
        and every j in 0..i { groups[j].end <= group.start }
    })
    and every at in 0..merged.size {
      any group in groups { group.start <= at < group.end }
    }
}

// Whether the group has just the runs' files with this name, oldest first.
spec fn is_group(
  state: State,
  runs: [AnalyzedRun],
  figure: Figure,
  name: Str,
  group: [MergedFile],
) -> Bool {
  group.size > 0
    and (every i, file in group {
      file.column < runs.size
        and number_in(state, runs[file.column], name) == file.number
        and identical(file.amount, figure.amount(totals_in(state, runs[file.column], name)))
        and every j in 0..i { group[j].column < file.column }
    })
    and every column, run in runs {
      number_in(state, run, name) is none or any file in group { file.column == column }
    }
}

spec fn is_merged(
  state: State,
  runs: [AnalyzedRun],
  search: Str,
  figure: Figure,
  merged: [MergedFile],
) -> Bool {
  are_numbered_by_name(state, runs)
    and (every file in merged { merge.is_match(state, runs, search, figure, file) })
    and (every column, run in runs {
      merge.has_matches(state, run, column, run.summary.files, search, merged)
    })
    and merge.marks_new_names(state, runs, merged)
    and merge.is_in_order(state, runs, merged)
}

proof fn groups_are_names(
  state: State,
  runs: [AnalyzedRun],
  search: Str,
  figure: Figure,
  merged: [MergedFile],
  groups: [Group],
) {
  require is_merged(state, runs, search, figure, merged), are_groups_of(merged, groups)

  spec names = groups.map(group => name_of(state, runs, merged[group.start]))
  claim are_matching_names(state, runs, search, names)
  claim every i, group in groups {
    is_group(state, runs, figure, names[i], merged[group.start..group.end])
  }

  prove every group in groups { has_just_one_name(state, runs, merged, group) } by {
    group_has_one_name(state, runs, merged, groups, group)
  }

  prove every i, group in groups {
    is_group(state, runs, figure, names[i], merged[group.start..group.end])
  } by {
    group_is_whole(state, runs, search, figure, merged, group)
  }

  prove every i, name in names {
    name.contains(search)
      and number_in(state, runs[merged[groups[i].start].column], name) is not none
  }

  prove every i, name in names {
    every j in 0..i { names[j] < name }
  }

  prove every at in 0..merged.size { names.has(name_of(state, runs, merged[at])) }
}

spec fn has_just_one_name(
  state: State,
  runs: [AnalyzedRun],
  merged: [MergedFile],
  group: Group,
) -> Bool {
  group.start < group.end <= merged.size and every at, file in merged {
    (name_of(state, runs, file) == name_of(state, runs, merged[group.start]))
      == (group.start <= at < group.end)
  }
}

proof fn group_has_one_name(
  state: State,
  runs: [AnalyzedRun],
  merged: [MergedFile],
  groups: [Group],
  group: Group,
) {
  require merge.marks_new_names(state, runs, merged), merge.is_in_order(state, runs, merged)
  require are_groups_of(merged, groups), groups.has(group)
  claim has_just_one_name(state, runs, merged, group)

  name = name_of(state, runs, merged[group.start])
  prove every at in 0..group.start { name_of(state, runs, merged[at]) < name }
}

proof fn group_is_whole(
  state: State,
  runs: [AnalyzedRun],
  search: Str,
  figure: Figure,
  merged: [MergedFile],
  group: Group,
) {
  require is_merged(state, runs, search, figure, merged),
    has_just_one_name(state, runs, merged, group)
  claim is_group(
    state,
    runs,
    figure,
    name_of(state, runs, merged[group.start]),
    merged[group.start..group.end],
  )

  name = name_of(state, runs, merged[group.start])
  files = merged[group.start..group.end]
  prove name.contains(search)
  prove every file in files {
    merge.is_match(state, runs, search, figure, file) and name_of(state, runs, file) == name
  }

  prove every file in files {
    file.column < runs.size and number_in(state, runs[file.column], name) == file.number
  }

  prove every i, file in files {
    every j in 0..i { files[j].column < file.column }
  }

  prove every column, run in runs {
    number_in(state, run, name) is none
      or any file in merged { file.column == column and name_of(state, runs, file) == name }
  }

  prove every column, run in runs {
    number_in(state, run, name) is none or any file in files { file.column == column }
  }
}

proof fn group_gives_change(
  state: State,
  runs: [AnalyzedRun],
  figure: Figure,
  name: Str,
  group: [MergedFile],
) {
  require is_group(state, runs, figure, name, group), group.size <= 1 << 48, runs.size <= 1 << 48
  claim identical(change_of(group, runs.size, figure), change_in(state, runs, figure, name))

  prove group[0].column == 0 or number_in(state, runs[0], name) is none
}

spec fn exact_count(figure: Figure, totals: Totals) -> Int {
  match figure {
    :hit_rate | :use_rate => 0
    :faults => totals.credited + totals.uncredited
    :credited => totals.credited
    :uncredited => totals.uncredited
    :prefetched => totals.used + totals.wasted
    :used => totals.used
    :wasted => totals.wasted
    :windows => totals.windows
    :unused_windows => totals.unused_windows
  }
}

// A run's subtotal is the same whether it's added up by name or by number.
proof fn names_add_up(
  state: State,
  runs: [AnalyzedRun],
  column: Int,
  search: Str,
  figure: Figure,
  names: [Text],
  subtotal: Summary,
) {
  require 0 <= column < runs.size,
    are_numbered_by_name(state, runs),
    are_matching_names(state, runs, search, names)
  require sums_matches(state, runs[column], search, subtotal)
  claim names.sum(name => exact_count(figure, totals_in(state, runs[column], name)))
    == exact_count(figure, subtotal.totals)

  run = runs[column]
  numbers = run_files.matching_numbers(state, run.id, run.summary.files, search)
  first_files_add_up(state, runs, column, search, figure, names, run.summary.files)
  figure_adds_up(state, run.id, figure, numbers, subtotal)
}

proof fn figure_adds_up(state: State, run: Int, figure: Figure, numbers: [Int], subtotal: Summary) {
  require run_files.is_sum(subtotal, state, run, numbers)
  claim numbers.sum(number => exact_count(figure, row_at(state, run, number).totals))
      == exact_count(figure, subtotal.totals) by {
    cases figure
  }
}

// The named file's figure, if it's among the run's first `count`.
spec fn count_among(state: State, run: AnalyzedRun, figure: Figure, name: Str, count: Int) -> Int {
  number = number_in(state, run, name) else return 0
  if number <= count { exact_count(figure, row_at(state, run.id, number).totals) } else { 0 }
}

proof fn first_files_add_up(
  state: State,
  runs: [AnalyzedRun],
  column: Int,
  search: Str,
  figure: Figure,
  names: [Text],
  count: Int,
) {
  require 0 <= column < runs.size,
    are_numbered_by_name(state, runs),
    are_matching_names(state, runs, search, names)
  require 0 <= count <= runs[column].summary.files
  claim names.sum(name => count_among(state, runs[column], figure, name, count))
    == run_files.matching_numbers(state, runs[column].id, count, search)
      .sum(number => exact_count(figure, row_at(state, runs[column].id, number).totals))

  run = runs[column]
  if count > 0 {
    first_files_add_up(state, runs, column, search, figure, names, count - 1)
    last = row_at(state, run.id, count).name
    prove number_in(state, run, last) == count
    prove every name in names {
      name == last
        or count_among(state, run, figure, name, count)
          == count_among(state, run, figure, name, count - 1)
    }

    prove names.has(last) == last.contains(search)
    if names.find(last) is some(at) {
      sum_differs_at(
        names,
        at,
        name => count_among(state, run, figure, name, count),
        name => count_among(state, run, figure, name, count - 1),
      )
    } else {
      sum_same(
        names,
        name => count_among(state, run, figure, name, count),
        name => count_among(state, run, figure, name, count - 1),
      )
    }
  }
}
