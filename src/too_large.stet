// Decides whether a list is too large to make, for one run or a comparison. That depends only on
// the runs' files and on `pair`, so the answer is the same on every page, and however busy the
// server is.
import ./analyzed_runs { AnalyzedRun, row_at }
import ./pairing { Pair }
import ./state { State }

// The most files, over all of a list's runs, that one request may search, rank or pair.
pub const max_files = 1_000_000

// Ignoring folders keeps names in memory, and one reply can have all of them. Two runs need no
// limit, since their names came from two traces, and a reply has at most 200.
pub const max_name_bytes = 400_000_000

pub type Excess = files | names
pub type Outcome<T> = listed(T) | declined(Excess)

pub fn excess(state: State, runs: [AnalyzedRun], pair: Pair) -> Excess? {
  claim result == excess_in(state, runs, pair)

  if runs.sum(run => run.summary.files) > max_files { return :files }
  if pair is :path or runs.size <= 2 { return none }

  var total = 0
  for run in runs {
    total += name_bytes(state, run)
    if total > max_name_bytes { return :names }
  }

  none
}

// The limits as README.md gives them.
pub spec fn excess_in(state: State, runs: [AnalyzedRun], pair: Pair) -> Excess? {
  if runs.sum(run => run.summary.files) > 1_000_000 { return :files }
  is_limited = pair is :base and runs.size > 2
  if is_limited and runs.sum(run => name_bytes_in(state, run)) > 400_000_000 {
    :names
  } else {
    none
  }
}

fn name_bytes(state: State, run: AnalyzedRun) -> Int {
  claim result == name_bytes_in(state, run)

  analyzed_runs.names(state, run).sum(name => counted_size(name))
}

spec fn name_bytes_in(state: State, run: AnalyzedRun) -> Int {
  claim result >= 0

  range_list(1, run.summary.files + 1).sum(number => counted_size(row_at(state, run, number).name))
}

// A byte that JSON or HTML escapes counts as the longest escape, which has six.
fn counted_size(name: Str) -> Size {
  name.size
    + 5 * name.bytes.count(byte => byte < ' ' or byte is '"' | '&' | '\'' | '<' | '>' | '\\')
}
