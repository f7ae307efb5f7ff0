// Deleting a run, and sweeping away its rows.
import tasks
import server/scenarios { anonymous, becomes_true, checkpoint, count_files_containing, wait }
import ../main { with_server }
import ./browsing { text_of }
import ./client { add_run, add_two_runs, delete, finished, upload }
import ./disk { rows_after_power_loss, sample_rows }
import ./traces { sample, sample_totals }

with scenarios

test "a deleted run is gone, with its trace, and other runs stay" {
  with_server(() => {
    since = checkpoint()
    add_run("old", "1 old.db fault 0")
    add_run("kept", sample)
    expect delete(1).status() == 303 and delete(1).status() == 404
    for path in ["/runs/1", "/runs/1/trace", "/runs/1/files/1", "/api/runs/1"] {
      expect anonymous().get(path).status() == 404
    }

    // The attachment goes at once, but the store's journal still has the inbox's copy.
    expect becomes_true(1m, () => count_files_containing("1 old.db fault 0") == 1)
    expect becomes_true(1m, () => since.was_logged("run 1 has no rows left"))
    expect text_of("/runs/2/files/1/uncredited").ends_with("Line Time Page 5 5 9")
    expect upload("new", "").int_at("id") == 3
    wait(24h, jumps: 24)
    expect count_files_containing("1 old.db fault 0") == 0
    expect rows_after_power_loss() == sample_rows
  })
}

test "a run that's deleted during its analysis stays deleted, and holds up no other" {
  with_server(() => {
    since = checkpoint()
    simulate(only: [], () => {
      _ = tasks.all(() => upload("doomed", sample), () => while delete(1).status() == 404 {})
      _ = add_run("next", sample)
    })

    expect anonymous().get("/api/runs/1").status() == 404
    expect finished(2).json_at("totals") == sample_totals
    expect becomes_true(1m, () => since.was_logged("run 1 has no rows left"))
    expect not since.was_logged("results never change")
    expect rows_after_power_loss() == sample_rows
  })
}

test "whatever fails, a deleted run's rows are swept away, and no others" {
  with_server(() => {
    add_run("doomed", "1 a window 0 1\n2 a fault 0\n3 b fault 0")
    add_run("kept", sample)
    simulate(() => {
      _ = delete(1)
      wait(1s)
    })

    // The call may have been cut off before it deleted anything.
    if anonymous().get("/api/runs/1").status() != 404 { expect delete(1).status() == 303 }
    wait(1m)
    expect finished(2).json_at("totals") == sample_totals
    expect rows_after_power_loss() == sample_rows
  })
}

test "a list that's read while its run is deleted is whole, or not found" {
  with_server(() => {
    add_two_runs()
    path = each(
      "/api/compare?run=1&run=2",
      "/api/compare?run=1&run=2&pair=base",
      "/api/runs/2/files?sort=wasted",
    )
    whole = anonymous().get(path).body
    simulate(only: [], () => {
      (reply, _, _) =
        tasks.all(() => anonymous().get(path), () => delete(2), () => add_run("new", sample))
      expect reply.status() == 404 or reply.body == whole
    })
  })
}
