// Reads several runs' files as one list, in the order of their names. Unless folders are ignored,
// it holds one name from each run at a time, since a million names can take gigabytes.
part proofs/merge

import ./analyzed_runs { AnalyzedRun, are_numbered_by_name, row_at }
import ./choices { Choices }
import ./entries { Entry, Key, Reader, is_before, key_at }
import ./figures { Amount }
import ./pairing { Pair }
import ./state { State }

// `column` is its run's position among the runs. `starts_name` is false if the file before it has
// the same name, and `starts_row` is false if it has the same ending too.
pub data MergedFile {
  column: Size,
  number: Size,
  amount: Amount,
  starts_name: Bool,
  starts_row: Bool,
}

// Returns the matching files, by name, then by ending and then by run.
pub fn matching_files(state: State, runs: [AnalyzedRun], choices: Choices) -> List<MergedFile> {
  claim every file in result { is_match(state, runs, choices, file) }
  claim every column, run in runs { has_matches(state, runs, run, column, choices, result) }
  claim marks_rows(state, runs, choices.pair, result)
  claim if are_numbered_by_name(state, runs) { is_in_order(state, runs, choices.pair, result) }

  var merger = Merger.new(entries.readers(state, runs, choices))
  var merged = List<MergedFile>(), last_name = "", last_ending = ""
  loop {
    invariant merger.has_all_heads() and merger.reads(state, runs, choices)
    invariant every file in merged { is_match(state, runs, choices, file) }
    invariant every column, run in runs {
      every number in 1..=run.summary.files {
        merger.has_left(column, number)
          or is_accounted_for(state, runs, run, column, choices, number, merged)
      }
    }

    invariant marks_rows(state, runs, choices.pair, merged)
    invariant merged.size == 0
      or Key { name: last_name, ending: last_ending.bytes }
        == key_of(state, runs, choices.pair, merged[merged.size - 1])
    invariant if are_numbered_by_name(state, runs) {
      is_in_order(state, runs, choices.pair, merged) and every file in merged {
        merger.follows(key_of(state, runs, choices.pair, file), file.column)
      }
    }

    Head { column, entry } = merger.next() else break
    Entry { number, name, ending, amount } = take entry
    if name.contains(choices.search) {
      starts_name = merged.is_empty() or name != last_name
      starts_row = starts_name or ending != last_ending
      merged.push(MergedFile { column, number, amount, starts_name, starts_row })
      last_name = name
      last_ending = ending
    }
  }

  merged
}

// Gives all of the runs' files in order. `heads` has the first that's left in each run, and
// `readers` have the rest. A `column` is a run's position among the runs.
type Merger { readers: List<Reader>, heads: Heap<Head> }

data Head { column: Size, entry: Entry }

fn Merger.new(take readers: List<Reader>) -> Merger {
  claim result.has_all_heads()
  claim every column, reader in old readers {
    every number: Int {
      if reader.has_left(number) { result.has_left(column, number) }
    }
  }

  claim every state: State, runs: List<AnalyzedRun>, choices: Choices {
    if are_readers_of(state, runs, choices, old readers) { result.reads(state, runs, choices) }
  }

  var merger = Merger { readers, heads: Heap() }
  for column in 0..merger.readers.size {
    invariant every at in 0..merger.readers.size {
      if at < column { merger.has_its_head(at) } else { merger.head_count(at) == 0 }
    }

    merger.read_head(column)
  }

  merger
}

// Gives the first file that's left, and loses no other.
fn Merger.next(edit self) -> Head? {
  proved require @has_all_heads()
  claim @has_all_heads()
  claim every column: Int, number: Int {
    if (old self).has_left(column, number) {
      result is some(head) and (head.is_file(column, number) or @has_left(column, number))
    }
  }

  claim if result is some(first) {
    any head in old @heads.items() { identical(head, first) }
  }

  claim every state: State, runs: List<AnalyzedRun>, choices: Choices {
    if (old self).reads(state, runs, choices) {
      @reads(state, runs, choices)
        and if result is some(first) and are_numbered_by_name(state, runs) {
          @follows(first.entry.key(), first.column)
        }
    }
  }

  spec waiting = @heads.items()
  prove is_strict_weak_order(waiting, comes_first)
  first = try @heads.pop(comes_first)
  prove every at in 0..@readers.size {
    @head_count(at) + (if first.column == at { 1 } else { 0 })
      == waiting.count(head => head.column == at)
  }

  prove @head_count(first.column) == 0
  prove @follows(first.entry.key(), first.column)
  @read_head(first.column)
  first
}

// Puts the run's next file in the heap, if it has one.
fn Merger.read_head(edit self, column: Size) {
  proved require column < @readers.size,
    @head_count(column) == 0,
    is_heap(@heads.items(), comes_first)
  claim @readers.size == old @readers.size and is_heap(@heads.items(), comes_first)
  claim @has_its_head(column)
  claim every other in 0..@readers.size {
    other == column
      or (@head_count(other) == (old self).head_count(other)
        and @has_its_head(other) == (old self).has_its_head(other))
  }

  claim every at: Int, number: Int {
    if (old self).has_left(at, number) { @has_left(at, number) }
  }

  claim every head in @heads.items() {
    (head.column == column and (old self).readers[column].has_left(head.entry.number))
      or any earlier in old @heads.items() { identical(earlier, head) }
  }

  claim every state: State, runs: List<AnalyzedRun>, choices: Choices {
    if (old self).reads(state, runs, choices) { @reads(state, runs, choices) }
  }

  if @readers[column].next() is some(entry) { @heads.push(Head { column, entry }, comes_first) }
}

fn comes_first(a: Head, b: Head) -> Bool {
  if a.entry.name != b.entry.name { return a.entry.name < b.entry.name }
  if a.entry.ending != b.entry.ending { return a.entry.ending < b.entry.ending }
  a.column < b.column
}

pub spec fn key_of(state: State, runs: [AnalyzedRun], pair: Pair, file: MergedFile) -> Key {
  run = runs.get(file.column) else return Key { name: "", ending: [] }
  key_at(state, runs, run, pair, file.number)
}

pub spec fn is_match(
  state: State,
  runs: [AnalyzedRun],
  choices: Choices,
  file: MergedFile,
) -> Bool {
  run = runs.get(file.column) else return false
  key = key_at(state, runs, run, choices.pair, file.number)
  1 <= file.number <= run.summary.files
    and key.name.contains(choices.search)
    and identical(file.amount, choices.figure().amount(row_at(state, run, file.number).totals))
}

// Whether `merged` has each of the run's files that matches.
pub spec fn has_matches(
  state: State,
  runs: [AnalyzedRun],
  run: AnalyzedRun,
  column: Int,
  choices: Choices,
  merged: [MergedFile],
) -> Bool {
  every number in 1..=run.summary.files {
    is_accounted_for(state, runs, run, column, choices, number, merged)
  }
}

spec fn is_accounted_for(
  state: State,
  runs: [AnalyzedRun],
  run: AnalyzedRun,
  column: Int,
  choices: Choices,
  number: Int,
  merged: [MergedFile],
) -> Bool {
  not key_at(state, runs, run, choices.pair, number).name.contains(choices.search)
    or any file in merged { file.column == column and file.number == number }
}

pub spec fn marks_rows(
  state: State,
  runs: [AnalyzedRun],
  pair: Pair,
  merged: [MergedFile],
) -> Bool {
  every i, file in merged {
    file.starts_row
      == (i == 0 or key_of(state, runs, pair, file) != key_of(state, runs, pair, merged[i - 1]))
  }
}

pub spec fn is_in_order(
  state: State,
  runs: [AnalyzedRun],
  pair: Pair,
  merged: [MergedFile],
) -> Bool {
  every i, file in merged {
    every j in 0..i {
      precedes(
        key_of(state, runs, pair, merged[j]),
        merged[j].column,
        key_of(state, runs, pair, file),
        file.column,
      )
    }
  }
}

spec fn precedes(key: Key, column: Int, other_key: Key, other_column: Int) -> Bool {
  is_before(key, other_key) or (key == other_key and column < other_column)
}
