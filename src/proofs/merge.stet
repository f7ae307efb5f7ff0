// What a Merger keeps true, so that it gives every file once and in order.
part of merge

spec fn Merger.has_left(self, column: Int, number: Int) -> Bool {
  (0 <= column < @readers.size and @readers[column].has_left(number))
    or any head in @heads.items() { head.is_file(column, number) }
}

// Whether all that's left comes after a file with this key and column.
spec fn Merger.follows(self, key: Key, column: Int) -> Bool {
  every head in @heads.items() { precedes(key, column, head.entry.key(), head.column) }
}

spec fn Head.is_file(self, column: Int, number: Int) -> Bool {
  @column == column and @entry.number == number
}

spec fn Merger.head_count(self, column: Int) -> Int {
  @heads.items().count(head => head.column == column)
}

// Whether the run has one head, or else has no files left.
spec fn Merger.has_its_head(self, column: Int) -> Bool {
  reader = @readers.get(column) else return false
  @head_count(column) == 1
    or (@head_count(column) == 0 and every number: Int { not reader.has_left(number) })
}

spec fn Merger.has_all_heads(self) -> Bool {
  is_heap(@heads.items(), comes_first)
    and (every head in @heads.items() { head.column < @readers.size })
    and every column in 0..@readers.size { @has_its_head(column) }
}

spec fn are_readers_of(
  state: State,
  runs: [AnalyzedRun],
  choices: Choices,
  readers: [Reader],
) -> Bool {
  readers.size == runs.size
    and every column, run in runs { readers[column].reads(state, runs, run, choices) }
}

// Whether what's left are the runs' files, and each head is the first of its run's.
spec fn Merger.reads(self, state: State, runs: [AnalyzedRun], choices: Choices) -> Bool {
  are_readers_of(state, runs, choices, @readers) and every head in @heads.items() {
    head.column < runs.size
      and @readers[head.column].follows(state, runs, runs[head.column], choices, head.entry)
  }
}
