// Why the neighbors in a sorted list of backward names show which endings are shared.
part of endings

spec fn backward_of(path: [u8]) -> [u8] {
  opaque

  claim result.size == path.size + 1 and result[path.size] == '/'
  claim every i in 0..path.size { result[i] == path[path.size - 1 - i] }

  path.reversed() + ['/']
}

spec fn is_ascending(items: [List<u8>]) -> Bool {
  every later in 0..items.size {
    every earlier in 0..later { not items[later].less(items[earlier]) }
  }
}

spec fn begins(item: [u8], prefix: [u8]) -> Bool {
  prefix.size <= item.size and every i in 0..prefix.size { item[i] == prefix[i] }
}

spec fn has_prefix(items: [List<u8>], prefix: [u8]) -> Bool {
  any item in items { begins(item, prefix) }
}

// It looks at just the items before `end`.
spec fn is_on_neighbors(items: [List<u8>], end: Int, prefix: [u8]) -> Bool {
  any at in 1..min(end, items.size) { begins(items[at], prefix) and begins(items[at - 1], prefix) }
}

spec fn is_on_two(items: [List<u8>], prefix: [u8]) -> Bool {
  any later in 0..items.size {
    begins(items[later], prefix) and any earlier in 0..later { begins(items[earlier], prefix) }
  }
}

spec fn is_on_two_in(state: State, run: AnalyzedRun, prefix: [u8]) -> Bool {
  any later in 1..=run.summary.files {
    begins(backward_of(row_at(state, run, later).name), prefix) and any earlier in 1..later {
      begins(backward_of(row_at(state, run, earlier).name), prefix)
    }
  }
}

spec fn is_on_two_in_any(state: State, runs: [AnalyzedRun], prefix: [u8]) -> Bool {
  any run in runs { is_on_two_in(state, run, prefix) }
}

spec fn is_longest_match(items: [List<u8>], wanted: [u8], size: Int) -> Bool {
  every n in 1..=wanted.size { has_prefix(items, wanted[..n]) == (n <= size) }
}

// Whether the path's shared endings are just those with fewer than `size` bytes.
spec fn is_shared_up_to(state: State, runs: [AnalyzedRun], path: [u8], size: Int) -> Bool {
  every start in 0..path.size {
    if start == 0 or path[start - 1] == '/' {
      is_shared(state, runs, path[start..]) == (path.size - start < size)
    }
  }
}

// What sorts between two items has any prefix that they both have.
proof fn prefix_holds_between(low: [u8], middle: [u8], high: [u8], prefix: [u8]) {
  require not middle.less(low), not high.less(middle), begins(low, prefix), begins(high, prefix)
  claim begins(middle, prefix)

  if prefix.size > 0 {
    last = prefix.size - 1
    prefix_holds_between(low, middle, high, prefix[..last])
  }
}

proof fn sorting_makes_neighbors(unsorted: [List<u8>], sorted: [List<u8>], prefix: [u8]) {
  require is_permutation(sorted, unsorted), is_ascending(sorted)
  claim is_on_neighbors(sorted, sorted.size, prefix) == is_on_two(unsorted, prefix)

  prove every later in 0..sorted.size {
    every earlier in 0..later {
      if begins(sorted[later], prefix) and begins(sorted[earlier], prefix) {
        begins(sorted[later - 1], prefix)
      }
    }
  } by {
    prefix_holds_between(sorted[earlier], sorted[later - 1], sorted[later], prefix)
  }
}

proof fn shared_is_on_two(state: State, runs: [AnalyzedRun], ending: [u8]) {
  require ending.size > 0, ending.last() != '/'
  claim is_shared(state, runs, ending) == is_on_two_in_any(state, runs, backward_of(ending))

  // A name has an ending just when it begins with it, once both are written backward.
  prove every run in runs {
    every number in 1..=run.summary.files {
      is_ending(ending, row_at(state, run, number).name)
        == begins(backward_of(row_at(state, run, number).name), backward_of(ending))
    }
  }
}

proof fn match_gives_shared(
  shared: SharedEndings,
  state: State,
  runs: [AnalyzedRun],
  path: Str,
  wanted: List<u8>,
  size: Int,
) {
  require shared.are_those_of(state, runs), path.bytes.last() != '/', wanted == backward_of(path)
  require if is_ascending(shared.sorted) { is_longest_match(shared.sorted, wanted, size) }
  claim is_shared_up_to(state, runs, path, size)

  prove every start in 0..path.size {
    if start == 0 or path[start - 1] == '/' {
      is_shared(state, runs, path.bytes[start..]) == (path.size - start < size)
    }
  } by {
    // The ending that starts here, written backward, is this much of `wanted`.
    prefix = wanted[..path.size - start + 1]
    shared_is_on_two(state, runs, path.bytes[start..])
    prove prefix == backward_of(path.bytes[start..])
  }
}
