// Puts a list's files in the order that was asked for, and picks out one page of them. A file is
// known here by its position among the matching files, in the order of their names.
import ./choices { Choices, Order }
import ./figures { Amount }
import ./paging { Paging }

// Returns the positions of the page's files, given each file's amount. Fails with 404 if the page
// is past the end.
pub fn page(amounts: [Amount], choices: Choices, paging: Paging) -> List<Size> {
  proved require are_comparable(amounts)
  claim fails == (paging.from > 1 and paging.from > amounts.size)
  claim if succeeds { result.size == min(100, amounts.size - (paging.from - 1)) }
  claim if succeeds {
    every i, at in result {
      at < amounts.size and place_of(amounts, choices, at) == paging.from + i
    }
  }

  if choices.sort is :by_name { return page_by_name(amounts.size, choices.order, paging) }
  (start, end) = paging.bounds(amounts.size)
  copy rank(amounts, choices.order)[start..end]
}

pub fn page_by_name(count: Size, order: Order, paging: Paging) -> List<Size> {
  claim fails == (paging.from > 1 and paging.from > count)
  claim if succeeds { result.size == min(100, count - (paging.from - 1)) }
  claim if succeeds {
    every i, at in result {
      at < count and place_by_name(count, order, at) == paging.from + i
    }
  }

  (start, end) = paging.bounds(count)
  List.filled_by(end - start, i => if order is :asc { start + i } else { count - 1 - start - i })
}

// The sort is stable, so ties stay in the order of their names.
fn rank(amounts: [Amount], order: Order) -> List<Size> {
  proved require are_comparable(amounts)
  claim result.size == amounts.size and every at in result { at < amounts.size }
  claim every i, at in result {
    range_list(0, amounts.size).count(other => is_ranked_before(amounts, order, other, at)) == i
  }

  var positions = List.filled_by(amounts.size, at => Size(at))
  positions.sort_with((a, b) => outranks(amounts[a], amounts[b], order))

  // Each file is ranked before those that follow it, so just `i` files come before the one at `i`.
  prove every i in 0..positions.size {
    every j in 0..i { is_ranked_before(amounts, order, positions[j], positions[i]) }
  }

  prove every i, at in positions {
    positions.count(other => is_ranked_before(amounts, order, other, at)) == i
  } by {
    count_before(amounts, order, positions, i)
  }

  positions
}

// Counts are compared as they are, since a float would round those past 2^53.
fn outranks(a: Amount, b: Amount, order: Order) -> Bool {
  match (a, b) {
    (:count(x), :count(y)) => if order is :asc { x < y } else { x > y }
    (:rate(some(x)), :rate(some(y))) => if order is :asc { x < y } else { x > y }
    (:rate(some(_)), :rate(none)) => true
    else => false
  }
}

// A file's place in the whole list, counting from 1.
pub spec fn place_of(amounts: [Amount], choices: Choices, at: Int) -> Int {
  if choices.sort is :by_name { return place_by_name(amounts.size, choices.order, at) }
  1 + range_list(0, amounts.size)
    .count(other => is_ranked_before(amounts, choices.order, other, at))
}

pub spec fn place_by_name(count: Int, order: Order, at: Int) -> Int {
  if order is :asc { at + 1 } else { count - at }
}

// In either order, ties go by name and "n/a" comes last.
spec fn is_ranked_before(amounts: [Amount], order: Order, a: Int, b: Int) -> Bool {
  first = amounts.get(a) else return false
  second = amounts.get(b) else return false
  if first == second { return a < b }
  if first is :rate(none) or second is :rate(none) { return second is :rate(none) }
  if order is :asc { is_less(first, second) } else { is_less(second, first) }
}

spec fn is_less(a: Amount, b: Amount) -> Bool {
  (a is :count(x) and b is :count(y) and x < y)
    or (a is :rate(some(p)) and b is :rate(some(q)) and p < q)
}

// Whether they're all counts, or all rates that are numbers or "n/a".
pub spec fn are_comparable(amounts: [Amount]) -> Bool {
  (every amount in amounts { amount is :count(_) }) or every amount in amounts { is_rate(amount) }
}

pub spec fn is_rate(amount: Amount) -> Bool {
  amount is :rate(none) or (amount is :rate(some(rate)) and -1.0 <= rate <= 1.0)
}

proof fn count_before(amounts: [Amount], order: Order, ranked: [Size], place: Int) {
  require 0 <= place < ranked.size, are_comparable(amounts)
  require every i in 0..ranked.size {
    every j in 0..i { is_ranked_before(amounts, order, ranked[j], ranked[i]) }
  }

  claim ranked.count(other => is_ranked_before(amounts, order, other, ranked[place])) == place

  prove every other in ranked[place..] {
    not is_ranked_before(amounts, order, other, ranked[place])
  }
}
