import ./trace

fn totals_of(text: Str) -> Totals { analyze_trace(trace.parse(text)).totals }

test "totals cover every file, and a window serves only its own file" {
  totals = totals_of("""
    1 a window 0 4
    1 c window 0 6
    2 a fault 0
    3 a fault 0
    4 a fault 1
    5 b fault 0
    """)

  expect totals
    == Totals { credited: 3, uncredited: 1, windows: 2, unused_windows: 1, used: 2, wasted: 8 }
  expect totals.faults() == 4 and totals.prefetched() == 10
  expect totals.hit_rate() == 0.75 and totals.use_rate() == 0.2
}

test "a rate of nothing is none, and not zero" {
  expect totals_of("") == Totals {}
  only_faults = totals_of("1 a fault 0")
  expect only_faults.hit_rate() == 0.0 and only_faults.use_rate() is none
  only_windows = totals_of("1 a window 0 1")
  expect only_windows.hit_rate() is none and only_windows.use_rate() == 0.0
}
