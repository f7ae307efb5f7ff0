// Why counting along a run's sorted files gives each one its turn.
part of entries

// Whether these are all of a run's file numbers, by name and then by number.
spec fn is_by_name(state: State, run: Int, pair: Pair, numbers: [Int]) -> Bool {
  (every number in 1..=numbers.size { numbers.has(number) }) and every at, number in numbers {
    1 <= number <= numbers.size and every i in 0..at {
      name_at(state, run, pair, numbers[i]) < name_at(state, run, pair, number)
        or (name_at(state, run, pair, numbers[i]) == name_at(state, run, pair, number)
          and numbers[i] < number)
    }
  }
}

proof fn turn_follows(state: State, run: Int, pair: Pair, numbers: [Int], at: Int) {
  require pair is :base, is_by_name(state, run, pair, numbers), 0 <= at < numbers.size

  spec name = name_at(state, run, pair, numbers[at])
  spec is_repeat = at > 0 and name_at(state, run, pair, numbers[at - 1]) == name
  claim key_at(state, run, pair, numbers[at]).turn
    == if is_repeat { key_at(state, run, pair, numbers[at - 1]).turn + 1 } else { 0 }

  start = if is_repeat { numbers[at - 1] + 1 } else { 1 }
  prove every other in start..numbers[at] { name_at(state, run, pair, other) != name }

  prove range_list(1, numbers[at]) == range_list(1, start) + range_list(start, numbers[at])
  if is_repeat {
    prove range_list(1, start) == range_list(1, start - 1) + [start - 1]
  }
}

proof fn keys_ascend(state: State, run: Int, pair: Pair, numbers: [Int]) {
  require pair is :base, is_by_name(state, run, pair, numbers)
  claim every at, number in numbers {
    every i in 0..at {
      is_before(key_at(state, run, pair, numbers[i]), key_at(state, run, pair, number))
    }
  } by {
    turns_ascend(state, run, number)
  }
}

// Files with the same base name never have the same turn.
pub proof fn turns_ascend(state: State, run: Int, later: Int) {
  claim every earlier in 1..later {
    name_at(state, run, :base, earlier) != name_at(state, run, :base, later)
      or key_at(state, run, :base, earlier).turn < key_at(state, run, :base, later).turn
  } by {
    prove range_list(1, later)
      == range_list(1, earlier) + [earlier] + range_list(earlier + 1, later)
  }
}
