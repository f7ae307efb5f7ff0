import ./trace

fn winners_in(text: Str) -> List<Size?> {
  file = trace.parse(text)[0]
  winners(file.windows, file.faults)
}

test "a window covers its first page and its last, and no others" {
  text = "1 a window 4 2\n2 a fault 3\n2 a fault 4\n2 a fault 5\n2 a fault 6"
  expect winners_in(text) == [none, 0, 0, none]
}

test "a window serves only the faults that come after it" {
  text = "1 a fault 0\n2 a window 0 1\n2 a fault 0\n2.000000001 a fault 0"
  expect winners_in(text) == [none, none, 0]
}

test "the latest window wins, and an earlier one keeps the pages that it doesn't cover" {
  text = "1 a window 0 9\n2 a fault 4\n3 a window 4 1\n4 a fault 3\n4 a fault 4\n4 a fault 5"
  expect winners_in(text) == [0, 0, 1, 0]
}

test "a window that has the fault's time doesn't hide an earlier one" {
  expect winners_in("1 a window 0 1\n2 a window 0 1\n2 a fault 0") == [0]
}

test "the longest window at the last page is no trouble" {
  text = "1 a window 4611686018427387903 4294967296\n2 a fault 4611686018427387903"
  expect winners_in(text) == [0]
}
