// Analyzes waiting runs in the background. The queues are only in memory, so they're filled from
// the store, which also brings back the runs that a restart interrupted.
import backoff
import cores
import error
import queue
import system
import tasks
import server/http
import server/rules
import server/store
import server/work_queue
import ./results { NotWaiting, Progress, rows_per_change }
import ./state { Run, State, Status, database }
import ./totals { TraceReport }
import ./trace { BadLine }

// A try is `stopped` if it panicked or ran out of memory.
pub type TryEnd = finished | stopped

// These hold runs' ids. There are two, so that a small trace never waits behind a large one.
pub locked port SmallTraces = work_queue.Queue<Int, TryEnd>
pub locked port LargeTraces = work_queue.Queue<Int, TryEnd>

type Lane = small | large

const queue_capacity = 10_000
const max_small_bytes = 1 << 20
const max_stops = 5

// There are no tenants to keep places for, so every run that has a task finds room.
pub fn new_queue() -> work_queue.Queue<Int, TryEnd> { work_queue.new(queue_capacity, reserve: 0) }

fn lane_of(run: Run) -> Lane {
  if run.trace.blob.size <= max_small_bytes { :small } else { :large }
}

pub fn add_work(edit router: http.Router<()>) {
  // A second worker for large traces could run the first out of memory, and get its run stopped.
  router.background(() => work_queue.worker(LargeTraces, analyze))
  router.background(() => work_queue.worker(SmallTraces, analyze))
  router.background(() => queue_waiting_runs(queue_capacity))
}

// Each lane has its own `capacity`, so that a full one doesn't hold up the other.
fn queue_waiting_runs(capacity: Size) {
  _ = tasks.all(() => queue_lane(:small, capacity), () => queue_lane(:large, capacity))
}

// Starts a task for each of the lane's waiting runs. Ids only go up, so each run gets just one.
fn queue_lane(lane: Lane, capacity: Size) {
  queue.Queue<Int>.new(1).feed_workers(
    max_tasks: capacity,
    produce: start => {
      var last_id = 0
      while next_run(lane, after: last_id) is some(id) and start(id) { last_id = id }
    },
    work: id => queue_until_finished(id),
  ) catch queue.Unfinished(_) {
    if not tasks.is_canceled() { fail interrupted() }
  }
}

// Waits for a run that needs analyzing. Returns none at shutdown.
fn next_run(lane: Lane, after: Int) -> Int? {
  var last_seen = after
  loop {
    saved = database.state()
    for row in saved.runs.all().after(last_seen) {
      run = row.value()
      if run.status is :waiting and lane_of(run) == lane { return row.key() }
    }

    last_id = saved.last_run_id
    last_seen = last_id
    upload = database.watch(state => state.last_run_id > last_id)
    if not upload.key.wait_until(() => upload.is_due()) { return none }
  }
}

// A failure such as a full disk may pass, so the run is tried again, and holds no worker meanwhile.
// A lack of memory may pass too, but it may also be the trace's doing, so those tries are counted.
fn queue_until_finished(id: Int) {
  var retries = backoff.Backoff.new(max_attempts: system.no_limit, first_delay: 1s, max_delay: 5m)
  var stops = 0
  loop {
    {
      // If only `finish` failed last time, the analysis doesn't get another try.
      if stops < max_stops {
        if wait_for_worker(id) is :finished { return }
        stops += 1
      }

      if stops == max_stops { return finish(id, :stopped) }
    } catch e {
      if tasks.is_canceled() { return }
      Log.line("run {id} isn't analyzed yet, and will be tried again: {e}")
    }

    if not retries.wait() { return }
  }
}

fn wait_for_worker(id: Int) -> TryEnd {
  run = database.state().runs.get(id) else return :finished
  match lane_of(run) {
    :small => work_queue.call(SmallTraces, id)
    :large => work_queue.call(LargeTraces, id)
  }
}

fn analyze(id: Int) -> TryEnd { make_try(id, () => save_results(id)) }

fn make_try(id: Int, work: concurrent fn() fails NotWaiting | error.Error) -> TryEnd {
  tasks.isolated(work) catch e {
    match e {
      NotWaiting(_) => return :finished
      error.Error(failure) => fail failure
      tasks.StopReport(stop) => {
        if stop.reason is :canceled | :shutdown or stop.out_of_shared_memory { fail interrupted() }
        Log.line("the analysis of run {id} was stopped: {stop}")
        return :stopped
      }
    }
  }

  :finished
}

fn finish(id: Int, status: Status) {
  database.change(rules.no_caller(), (state, _) => state.finish_run(id, status))
}

// Leaves the run analyzed or refused.
fn save_results(id: Int) {
  // What's saved for a run is that run's report, and a refusal names that run's bad line.
  claim before results.save_batch(_, run, saved, _, _) {
    run == id and any read_report(asked) returned found { asked == id and saved == found }
  }

  claim before finish(run, status) {
    run == id and status is :refused(bad) and read_report(id) failed BadLine(bad)
  }

  claim before State.finish_run(_, run, status) {
    run == id and if status is :refused(bad) { read_report(id) failed BadLine(bad) }
  }

  // No batch skips ahead, and the saving doesn't end before the batch that marks the run.
  claim before results.save_batch(_, _, _, from, _) {
    from is :clearing or any results.save_batch(_, _, _, _, _) returned reached { reached == from }
  }

  claim if succeeds { finish called or results.save_batch returned :done }

  report = read_report(id) catch BadLine(bad) { return finish(id, :refused(bad)) }

  var progress = Progress.clearing
  while progress is not :done {
    progress = database.change(
      rules.no_caller(),
      (state, _) => results.save_batch(edit state, id, report, progress, rows_per_change),
    )
  }
}

fn read_report(id: Int) -> Frozen<TraceReport> {
  claim before trace.parse(given) {
    any State.waiting_trace(_, asked) returned some(bytes) { asked == id and given == bytes }
  }

  claim before totals.analyze_trace(given) {
    any trace.parse(_) returned files { given == files }
  }

  claim if succeeds {
    any totals.analyze_trace(_) returned report { result == report }
  }

  claim if fails BadLine(bad) { trace.parse failed BadLine(bad) }

  contents = store.read_state(database.state(), state => state.waiting_trace(id))
    else fail NotWaiting {}
  cores.compute(() => Frozen.of(totals.analyze_trace(trace.parse(contents))))
    else fail interrupted()
}

fn interrupted() -> error.Error { error.new(503, "the analysis was interrupted") }
