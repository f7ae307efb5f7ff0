// Puts a list's files in the order that was asked for, and picks out one page of them. A file is
// known here by its position among the matching files, in the order of their names.
import ./choices { Choices, Order }
import ./figures { Amount }
import ./layout { Paging }

// The most files, over all of a list's runs, that one request may search, rank or pair.
pub const max_files = 1_000_000

// Returns the positions of the page's files, given each file's amount. Fails with 404 if the page
// is past the end.
pub fn page(amounts: [Amount], choices: Choices, paging: Paging) -> List<Size> {
  if choices.sort is :by_name { return page_by_name(amounts.size, choices.order, paging) }
  (start, end) = paging.bounds(amounts.size)
  copy rank(amounts, choices.order)[start..end]
}

pub fn page_by_name(count: Size, order: Order, paging: Paging) -> List<Size> {
  (start, end) = paging.bounds(count)
  List.filled_by(end - start, i => if order is :asc { start + i } else { count - 1 - start - i })
}

// The sort is stable, so ties stay in the order of their names.
fn rank(amounts: [Amount], order: Order) -> List<Size> {
  var positions = List.filled_by(amounts.size, at => Size(at))
  positions.sort_with((a, b) => outranks(amounts[a], amounts[b], order))
  positions
}

// Counts are compared as they are, since a float would round those past 2^53.
fn outranks(a: Amount, b: Amount, order: Order) -> Bool {
  match (a, b) {
    (:count(x), :count(y)) => if order is :asc { x < y } else { x > y }
    (:rate(some(x)), :rate(some(y))) => if order is :asc { x < y } else { x > y }
    (:rate(some(_)), :rate(none)) => true
    else => false
  }
}
