// Decides which window each of a file's faults is credited to.
import sorted { SortedMap }
import ./trace { Fault, Window }

pub spec fn covers(window: Window, page: Int) -> Bool {
  window.first_page <= page < window.first_page + window.length
}

// Whether the window covers the fault's page and was issued before it.
pub spec fn could_serve(window: Window, fault: Fault) -> Bool {
  covers(window, fault.page) and window.time < fault.time
}

// Whether `winner` is the position of the last window that could serve the fault, or is none
// because no window could.
pub spec fn is_winner(windows: [Window], fault: Fault, winner: Size?) -> Bool {
  at = winner else return every window in windows { not could_serve(window, fault) }
  at < windows.size
    and could_serve(windows[at], fault)
    and every later in at + 1..windows.size { not could_serve(windows[later], fault) }
}

// Returns the position of each fault's window. Both lists have to be in order of time.
//
// It goes back through time. The faults that it has passed wait in order of their pages, and each
// window takes those in its range, so the first window to take a fault is the latest that can. The
// work doesn't depend on how long the windows are, or on how many of them overlap.
pub fn winners(windows: [Window], faults: [Fault]) -> List<Size?> {
  proved require windows_in_order(windows) and faults_in_order(faults)
  claim result.size == faults.size
  claim every i, fault in faults { is_winner(windows, fault, result[i]) }

  var found = List<Size?>.filled(faults.size, none), waiting = Waiting.new()
  var passed = faults.size  // The faults from here on have been passed.
  for at, window in reverse windows {
    invariant are_waiting(waiting, faults, found, passed)
    invariant every i in passed..faults.size { at == 0 or windows[at - 1].time < faults[i].time }
    invariant every i, fault in faults { is_settled_from(at, windows, fault, found[i]) }

    while passed > 0 and faults[passed - 1].time > window.time {
      invariant are_waiting(waiting, faults, found, passed)
      invariant every i in passed..faults.size { window.time < faults[i].time }

      passed -= 1
      _ = waiting.put((faults[passed].page, passed), ())
    }

    while first_covered(waiting, window) is some(key) {
      invariant are_waiting(waiting, faults, found, passed)
      invariant every i, fault in faults { is_settled_from(at + 1, windows, fault, found[i]) }

      found[key.1] = at
      _ = waiting.remove(key)
    }
  }

  found
}

// Faults by their pages, and then by their positions.
type Waiting = SortedMap<(Int, Size), ()>

fn first_covered(waiting: Waiting, window: Window) -> (Int, Size)? {
  proved require waiting.is_valid()
  claim if result is some(key) { waiting.has(key) and covers(window, key.0) }
  claim if result is none {
    every entry in waiting.entries() { not covers(window, entry.key.0) }
  }

  end = window.first_page + window.length
  for entry in waiting.iter().at_least((window.first_page, 0)).less_than((end, 0)) {
    return entry.key
  }

  none
}

spec fn windows_in_order(windows: [Window]) -> Bool {
  every i in 0..windows.size {
    every j in 0..i { windows[j].time <= windows[i].time }
  }
}

spec fn faults_in_order(faults: [Fault]) -> Bool {
  every i in 0..faults.size {
    every j in 0..i { faults[j].time <= faults[i].time }
  }
}

// Whether `waiting` has just the faults that have been passed and have no window yet.
spec fn are_waiting(waiting: Waiting, faults: [Fault], found: [Size?], passed: Int) -> Bool {
  if not (waiting.is_valid() and 0 <= passed <= faults.size and found.size == faults.size) {
    return false
  }

  has_no_others = every entry in waiting.entries() {
    (page, i) = entry.key
    passed <= i < faults.size and faults[i].page == page and found[i] is none
  }

  has_no_others and every i, fault in faults {
    if i < passed { found[i] is none } else { found[i] is not none or waiting.has((fault.page, i)) }
  }
}

// Whether the fault has its winner, or else has none among the windows from `start` on.
spec fn is_settled_from(start: Size, windows: [Window], fault: Fault, found: Size?) -> Bool {
  if found is not none { return is_winner(windows, fault, found) }
  every at in start..windows.size { not could_serve(windows[at], fault) }
}
