// These tests run the real queue, retries and store, with a worker whose first tries go wrong.
import sim
import streams
import system { FakeDisk, FakeEnv }
import server/attachments
import server/saved_state
import server/saved_state_disk
import ./state { Run }

with Fs, Disk, FileInfo, FileControl = FakeDisk.new(), Env = FakeEnv.new()

// A try that panics in a change has saved a row first, as one that ran out of memory might have.
type Mishap = panics | panics_in_change | disk_is_full

// `delay` is the time from the start of the last try until the run had its status.
data Outcome { status: Status, tries: Int, delay: Duration, inbox_rows: Int, fault_rows: Int }

type TryCount { count: Int = 0, last_start: Moment = Moment.epoch() }

fn TryCount.next(edit self, now: Moment) -> Int {
  @last_start = now
  @count += 1
  @count
}

fn TryCount.so_far(self) -> (Int, Moment) { (@count, @last_start) }

shared port Tries = TryCount { next, so_far }

fn add_waiting_run(contents: Str) -> Int {
  var at: Size = 0
  attachments.create(
    rules.no_caller(),
    "everyone",
    database.upload_folder(),
    contents.size,
    () => streams.next_from(contents, edit at),
    database,
    (state, tx, trace) => state.add_run(Run { name: "run", uploaded: tx.now, trace }, contents),
  )
}

fn go_wrong(id: Int, mishap: Mishap) {
  match mishap {
    :panics => panic("on purpose")
    :panics_in_change => {
      stray = trace.Fault { line: 9, time: 0, page: 0 }
      database.change(rules.no_caller(), (state, _) => state.faults.put((id, 9, 9, 9), stray))
      database.change(rules.no_caller(), (state, _) => if state.runs.has(id) {
        panic("on purpose")
      })
    }
    :disk_is_full => fail error.new(507)
  }
}

// Analyzes a trace that has one fault. Each of the first tries meets one of the mishaps.
fn outcome_after(mishaps: [Mishap]) -> Outcome {
  sim.allow_panics(mishaps.size)
  with saved_state.Store = saved_state_disk.open_in(database, "data"),
      SmallTraces = work_queue.new(1),
      LargeTraces = work_queue.new(1),
      Tries = TryCount {} {
    id = add_waiting_run("1 a fault 0")
    _ = tasks.race(
      () => queue_until_finished(id),
      () => work_queue.worker(SmallTraces, _ => make_try(id, () => {
        if mishaps.get(Tries.next(Clock.now()) - 1) is some(mishap) { go_wrong(id, mishap) }
        save_results(id)
      })),
    )

    (try_count, last_start) = Tries.so_far()
    delay = Clock.now() - last_start
    store.read_state(database.state(), state => Outcome {
      status: (state.runs.get(id) else panic("the run was added")).status,
      tries: try_count,
      delay,
      inbox_rows: state.inbox.size(),
      fault_rows: state.faults.size(),
    })
  }
}

test "an analysis that panics up to four times is tried again" {
  panics: Size = each(0, 1, 4)
  outcome = outcome_after(List.filled(panics, each(Mishap.panics, :panics_in_change)))
  expect outcome.status is :analyzed(summary) and summary.totals.uncredited == 1
  expect outcome.tries == panics + 1 and outcome.inbox_rows == 0 and outcome.fault_rows == 1
}

test "an analysis that panics five times is stopped" {
  outcome = outcome_after(List.filled(5, each(Mishap.panics, :panics_in_change)))
  expect outcome.status is :stopped and outcome.tries == 5 and outcome.inbox_rows == 0
}

test "a run is stopped as soon as its fifth try is" {
  outcome = outcome_after(List.filled(10, Mishap.disk_is_full) + List.filled(5, Mishap.panics))
  expect outcome.status is :stopped and outcome.delay < 1s
}

test "a failure that may pass neither counts as a stop nor starts the count again" {
  mishaps = List.filled(4, Mishap.panics) + List.filled(10, Mishap.disk_is_full)
  if each(false, true) {
    expect outcome_after(mishaps + [Mishap.panics]).status is :stopped
  } else {
    expect outcome_after(mishaps).status is :analyzed(_)
  }
}

type FewMishaps = List<Mishap> where it.size <= 12

test "whatever goes wrong, a run has its status as soon as its last try ends" (
  mishaps: FewMishaps,
) {
  outcome = outcome_after(mishaps)
  stopped_tries = List.filled_by(mishaps.size, i => i).filter(i => mishaps[i] is not :disk_is_full)
  if stopped_tries.get(4) is some(fifth) {
    expect outcome.status is :stopped and outcome.tries == fifth + 1
  } else {
    expect outcome.status is :analyzed(_) and outcome.tries == mishaps.size + 1
  }

  expect outcome.delay < 1s
}

fn trace_of_size(bytes: Size) -> Text { "#".repeat(bytes) }

// Runs the real queues for a minute, with `work` beside them.
fn run_queues(capacity: Size, work: concurrent fn()) {
  _ = tasks.race(() => queue_waiting_runs(capacity), work, () => _ = tasks.sleep(1m))
}

test "a small trace is analyzed even if large ones have filled their queue" {
  with saved_state.Store = saved_state_disk.open_in(database, "data"),
      SmallTraces = work_queue.new(2),
      LargeTraces = work_queue.new(2) {
    for _ in 0..2 { _ = add_waiting_run(trace_of_size(max_small_bytes + 1)) }
    small = add_waiting_run("1 a fault 0")
    run_queues(2, () => work_queue.worker(SmallTraces, analyze))
    expect not database.state().is_waiting(small)
  }
}

test "each worker gets all the traces of its size and no others, however far behind the other is" {
  are_small = [each(true, false), each(true, false), each(true, false), each(true, false)]
  traces = are_small.map(is_small => trace_of_size((1 << 20) + if is_small { 0 } else { 1 }))
  small_worker_runs = each(true, false)
  with saved_state.Store = saved_state_disk.open_in(database, "data"),
      SmallTraces = work_queue.new(1),
      LargeTraces = work_queue.new(1) {
    // Two are waiting at the start, and two come later.
    for contents in traces[..2] { _ = add_waiting_run(contents) }
    run_queues(1, () => {
      for contents in traces[2..] {
        _ = tasks.sleep(1s)
        _ = add_waiting_run(contents) catch e { panic("{e}") }
      }

      if small_worker_runs {
        work_queue.worker(SmallTraces, analyze)
      } else {
        work_queue.worker(LargeTraces, analyze)
      }
    })

    for i, is_small in are_small {
      expect database.state().is_waiting(i + 1) == (is_small != small_worker_runs)
    }
  }
}
