// Finds the ending by which a file is paired when folders are ignored. The endings of /t1/y/log are
// log, y/log, t1/y/log and /t1/y/log, and one is *shared* if some run has it on two files.
//
// A name can have 2,000 endings, so they're never listed. It's written backward instead, and its
// endings are then the prefixes that stop at a slash. Sorting puts names that end alike side by
// side.
part proofs/endings

import ./analyzed_runs { AnalyzedRun, row_at }
import ./state { State }

// An ending is shared if one of these begins with it, written backward.
pub type SharedEndings { sorted: List<List<u8>> }

pub fn find_shared(state: State, runs: [AnalyzedRun]) -> SharedEndings {
  claim result.are_those_of(state, runs)

  var found = List<List<u8>>()
  for at, run in runs {
    invariant every prefix: List<u8> {
      if prefix.last() == '/' {
        has_prefix(found, prefix) == is_on_two_in_any(state, runs[..at], prefix)
      }
    }

    paths = analyzed_runs.names(state, run)
    prove every prefix: List<u8> {
      is_on_two(paths.map(path => backward_of(path)), prefix) == is_on_two_in(state, run, prefix)
    }

    found.append(shared_in_run(paths))
  }

  found.sort_with((a, b) => is_less(a, b))
  found.dedup()
  SharedEndings { sorted: found }
}

fn shared_in_run(paths: [Text]) -> List<List<u8>> {
  claim every prefix: List<u8> {
    if prefix.last() == '/' {
      has_prefix(result, prefix) == is_on_two(paths.map(path => backward_of(path)), prefix)
    }
  }

  var sorted = paths.map(path => backward(path)), found = List<List<u8>>()
  spec unsorted = sorted
  prove unsorted == paths.map(path => backward_of(path))
  sorted.sort_with((a, b) => is_less(a, b))
  for at in 1..sorted.size {
    invariant every prefix: List<u8> {
      if prefix.last() == '/' {
        has_prefix(found, prefix) == is_on_neighbors(sorted, at, prefix)
      }
    }

    common = sorted[at].common_prefix(sorted[at - 1])
    slash = common.find_last('/') else continue
    found.push(copy common[..slash + 1])
  }

  prove every prefix: List<u8> {
    is_on_neighbors(sorted, sorted.size, prefix) == is_on_two(unsorted, prefix)
  } by {
    sorting_makes_neighbors(unsorted, sorted, prefix)
  }

  found.dedup()
  found
}

// The path's shortest ending that isn't shared, or all of it if there's none.
pub fn SharedEndings.pairing_ending(self, path: Str) -> Str {
  claim every state: State, runs: List<AnalyzedRun> {
    if @are_those_of(state, runs) { result == ending_for(state, runs, path) }
  }

  if path.ends_with("/") { return path }
  wanted = backward(path)
  shared_size = longest_match(@sorted, wanted)
  prove every state: State, runs: List<AnalyzedRun> {
    if @are_those_of(state, runs) { is_shared_up_to(state, runs, path, shared_size) }
  } by {
    match_gives_shared(self, state, runs, path, wanted, shared_size)
  }

  if shared_size > path.size { return path }
  slash = path.bytes[..path.size - shared_size].find_last('/') else return path
  path[slash + 1..]
}

// The size of the longest prefix of `wanted` that any of the items begins with. The items with a
// prefix are side by side, so the best is next to where `wanted` would go.
fn longest_match(sorted: [List<u8>], wanted: [u8]) -> Size {
  claim if is_ascending(sorted) { is_longest_match(sorted, wanted, result) }

  at = sorted.partition_point(item => is_less(item, wanted))
  before = if at > 0 { wanted.common_prefix(sorted[at - 1]).size } else { 0 }
  after = if at < sorted.size { wanted.common_prefix(sorted[at]).size } else { 0 }
  max(before, after)
}

// It's `<`, but faster where long names are nearly the same.
fn is_less(a: [u8], b: [u8]) -> Bool {
  claim result == a.less(b)

  same = a.common_prefix(b).size
  same < b.size and (same == a.size or a[same] < b[same])
}

// The last slash makes the whole name an ending like the others.
fn backward(path: Str) -> List<u8> {
  claim result == backward_of(path)

  var bytes = concat(["/", path])
  bytes.reverse()
  bytes
}

// The rule, as README.md gives it.
pub spec fn ending_for(state: State, runs: [AnalyzedRun], path: [u8]) -> [u8] {
  opaque

  claim is_ending(result, path)
  claim result == path or not is_shared(state, runs, result)
  claim every start in path.size - result.size + 1..path.size {
    if is_ending(path[start..], path) { is_shared(state, runs, path[start..]) }
  }

  for start in reverse 0..path.size {
    ending = path[start..]
    if is_ending(ending, path) and not is_shared(state, runs, ending) { return ending }
  }

  path
}

// A name that ends in a slash is its own base name, so it has no other ending.
pub spec fn is_ending(ending: [u8], path: [u8]) -> Bool {
  start = path.size - ending.size
  ending == path
    or (path.last() != '/' and start > 0 and path[start - 1] == '/' and path[start..] == ending)
}

pub spec fn is_shared(state: State, runs: [AnalyzedRun], ending: [u8]) -> Bool {
  any run in runs {
    any later in 1..=run.summary.files {
      is_ending(ending, row_at(state, run, later).name)
        and any earlier in 1..later { is_ending(ending, row_at(state, run, earlier).name) }
    }
  }
}

pub spec fn SharedEndings.are_those_of(self, state: State, runs: [AnalyzedRun]) -> Bool {
  opaque
  is_ascending(@sorted) and every prefix: List<u8> {
    if prefix.last() == '/' {
      has_prefix(@sorted, prefix) == is_on_two_in_any(state, runs, prefix)
    }
  }
}
