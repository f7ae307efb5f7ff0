// Which of a list's rows are on the page that an address asks for.
import error
import server/http

pub const rows_per_page = 100

// The number of the first row to show, in a list that's numbered from 1.
type RowNumber = Int where 1 <= it <= 1 << 48
pub data Paging is http.Query { from: RowNumber = 1 }

// Returns the positions at which this page starts and ends, counting from 0. Fails with 404 if it's
// past the end.
pub fn Paging.bounds(self, row_count: Size) -> (Size, Size) {
  claim fails == (@from > 1 and @from > row_count)
  claim if succeeds {
    result.0 == @from - 1 and result.1 == min(@from + 99, row_count)
  }

  if @from > max(row_count, 1) { fail error.not_found() }
  (@from - 1, min(@from - 1 + rows_per_page, row_count))
}

// Returns the next page's `from`.
pub fn Paging.next(self, row_count: Size) -> Int? {
  if @from + rows_per_page <= row_count { @from + rows_per_page } else { none }
}

// The next page starts where this one ends, and there's one unless this ends the list.
pub proof fn next_page_follows(paging: Paging, row_count: Size) {
  claim if paging.bounds(row_count) returns (_, end) {
    paging.next(row_count) == if end < row_count { some(end + 1) } else { none }
  }
}
