// Gives one run's files in the order in which a comparison pairs them.
import ./analyzed_runs { AnalyzedRun, Walk, are_numbered_by_name, next_row, reads_files, row_at }
import ./choices { Choices }
import ./endings { SharedEndings }
import ./figures { Amount, Figure }
import ./pairing { Pair }
import ./state { State }

// Files share a row of a comparison if they have the same `name` and `ending`. `name` is the one
// that the list shows, and `ending` is empty unless folders are ignored.
pub data Entry { number: Size, name: Text, ending: Text, amount: Amount }

// The files that a run has yet to give. They're saved in the order of their paths, so those are
// read one at a time. By base name, they all have to be read and sorted first.
pub type Reader = by_path(SavedFiles) | by_base(Deque<Entry>)

// `walk` has given `done` of the run's `count` files.
data SavedFiles { run_id: Int, count: Size, figure: Figure, walk: Walk, done: Size = 0 }

// Returns a reader for each run.
pub fn readers(state: State, runs: [AnalyzedRun], choices: Choices) -> List<Reader> {
  claim result.size == runs.size and every column, run in runs {
    result[column].reads(state, runs, run, choices)
      and every number in 1..=run.summary.files { result[column].has_left(number) }
  }

  match choices.pair {
    :path => runs.map<Reader>(run => :by_path(SavedFiles {
      run_id: run.id,
      count: run.summary.files,
      figure: choices.figure(),
      walk: state.files.all().under(run.id),
    }))
    :base => {
      shared = endings.find_shared(state, runs)
      runs.map<Reader>(run => :by_base(Deque.of(sorted_entries(state, runs, run, choices, shared))))
    }
  }
}

// Gives the run's files by name and then by ending, and then none.
pub fn Reader.next(edit self) -> Entry? {
  claim every number: Int {
    (old self).has_left(number) == (@has_left(number) or result?.number == number)
  }

  claim if result is none {
    every number: Int { not @has_left(number) }
  }

  claim every state: State, runs: List<AnalyzedRun>, run: AnalyzedRun, choices: Choices {
    if (old self).reads(state, runs, run, choices) and runs.has(run) {
      @reads(state, runs, run, choices)
        and if result is some(entry) { @follows(state, runs, run, choices, entry) }
    }
  }

  match edit self {
    :by_path(saved) => saved.next()
    :by_base(sorted) => sorted.pop_front()
  }
}

fn SavedFiles.next(edit self) -> Entry? {
  if @done >= @count { return none }
  @done += 1
  row = next_row(edit @walk, (@run_id, @done))
  Entry { number: @done, name: row.name, ending: "", amount: @figure.amount(row.totals) }
}

// Returns the run's files by base name and then by ending.
fn sorted_entries(
  state: State,
  runs: [AnalyzedRun],
  run: AnalyzedRun,
  choices: Choices,
  shared: SharedEndings,
) -> List<Entry> {
  proved require runs.has(run), choices.pair is :base, shared.are_those_of(state, runs)
  claim are_sorted_entries(state, runs, run, choices, result)
  claim every number in 1..=run.summary.files {
    any entry in result { entry.number == number }
  }

  var walk = state.files.all().under(run.id), entries = List<Entry>()
  entries.reserve(run.summary.files)
  for number in 1..run.summary.files + 1 {
    invariant reads_files(walk, state) and entries.size == number - 1

    // Until they're sorted, the entries are the run's files in the order of their numbers.
    invariant every at, entry in entries {
      entry.number == at + 1 and is_entry(state, runs, run, choices, entry)
    }

    row = next_row(edit walk, (run.id, number))
    entries.push(Entry {
      number,
      name: Pair.base.name_of(row.name),
      ending: shared.pairing_ending(row.name),
      amount: choices.figure().amount(row.totals),
    })
  }

  sort_by_key(edit entries)
  prove every entry in entries { is_entry(state, runs, run, choices, entry) }
  proof if are_numbered_by_name(state, runs) { keys_are_distinct(state, runs, choices.pair) }
  entries
}

fn sort_by_key(edit entries: List<Entry>) {
  proved require every at, entry in entries { entry.number == at + 1 }
  claim entries.size == (old entries).size
  claim every entry in entries {
    1 <= entry.number <= entries.size and identical(entry, (old entries)[entry.number - 1])
  }

  claim every number in 1..=entries.size {
    any entry in entries { entry.number == number }
  }

  claim every i, entry in entries {
    every earlier in entries[..i] {
      earlier.number != entry.number and not is_before(entry.key(), earlier.key())
    }
  }

  spec unsorted = entries
  entries.sort_by(entry => (entry.name[..], entry.ending[..]))

  prove every number in 1..=entries.size {
    any entry in entries { entry.number == number }
  } by {
    prove unsorted[number - 1].number == number
  }
}

// What the files in one row of a comparison have in common.
pub spec data Key { name: Text, ending: List<u8> }

pub spec fn Entry.key(self) -> Key { Key { name: @name, ending: @ending.bytes } }

// `run` is one of the chosen `runs`.
pub spec fn key_at(
  state: State,
  runs: [AnalyzedRun],
  run: AnalyzedRun,
  pair: Pair,
  number: Int,
) -> Key {
  path = row_at(state, run, number).name
  ending: [u8] = if pair is :path { [] } else { endings.ending_for(state, runs, path) }
  Key { name: pair.name_of(path), ending }
}

pub spec fn is_before(a: Key, b: Key) -> Bool {
  a.name < b.name or (a.name == b.name and a.ending.less(b.ending))
}

// Whether the entry has the key and the amount of the run's file with its number.
pub spec fn is_entry(
  state: State,
  runs: [AnalyzedRun],
  run: AnalyzedRun,
  choices: Choices,
  entry: Entry,
) -> Bool {
  1 <= entry.number <= run.summary.files
    and entry.key() == key_at(state, runs, run, choices.pair, entry.number)
    and identical(entry.amount, choices.figure().amount(row_at(state, run, entry.number).totals))
}

spec fn are_sorted_entries(
  state: State,
  runs: [AnalyzedRun],
  run: AnalyzedRun,
  choices: Choices,
  entries: [Entry],
) -> Bool {
  (every entry in entries { is_entry(state, runs, run, choices, entry) })
    and (not are_numbered_by_name(state, runs) or every later in 0..entries.size {
      every earlier in 0..later { is_before(entries[earlier].key(), entries[later].key()) }
    })
}

// Whether the file with this number is still to come.
pub spec fn Reader.has_left(self, number: Int) -> Bool {
  match self {
    :by_path(saved) => saved.done < number <= saved.count
    :by_base(sorted) => any entry in sorted.items() { entry.number == number }
  }
}

// Whether what's left are this run's files, for a comparison of `runs` with these choices.
pub spec fn Reader.reads(
  self,
  state: State,
  runs: [AnalyzedRun],
  run: AnalyzedRun,
  choices: Choices,
) -> Bool {
  match self {
    :by_path(saved) => choices.pair is :path
      and saved.run_id == run.id
      and saved.count == run.summary.files
      and saved.figure == choices.figure()
      and reads_files(saved.walk, state)
    :by_base(sorted) => are_sorted_entries(state, runs, run, choices, sorted.items())
  }
}

// Whether the entry is one of the run's files, and all that are left come after it.
pub spec fn Reader.follows(
  self,
  state: State,
  runs: [AnalyzedRun],
  run: AnalyzedRun,
  choices: Choices,
  entry: Entry,
) -> Bool {
  is_entry(state, runs, run, choices, entry)
    and (not are_numbered_by_name(state, runs) or every number in 1..=run.summary.files {
      if @has_left(number) {
        is_before(entry.key(), key_at(state, runs, run, choices.pair, number))
      }
    })
}

// No two files of one run can share a row.
pub proof fn keys_are_distinct(state: State, runs: [AnalyzedRun], pair: Pair) {
  require are_numbered_by_name(state, runs)
  claim every run in runs {
    every later in 1..=run.summary.files {
      every earlier in 1..later {
        key_at(state, runs, run, pair, earlier) != key_at(state, runs, run, pair, later)
      }
    }
  }
}
