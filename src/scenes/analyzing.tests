// How a run goes from waiting to analyzed or refused.
import tasks
import server/scenarios { anonymous, checkpoint, set_disk_fault, wait }
import ../main { with_server }
import ./browsing { text_of }
import ./client { add_run, finished, upload }
import ./disk { rows_after_power_loss, sample_rows }
import ./traces { sample, sample_totals }

with scenarios

test "a trace is analyzed in the background" {
  with_server(() => {
    expect anonymous().get("/api/runs/1").status() == 404
    run = finished(upload("base line", sample).int_at("id"))
    expect run.text_at("name") == "base line" and run.text_at("status") == "analyzed"
    expect run.json_at("totals") == sample_totals
  })
}

test "a trace with a bad line is refused whole" {
  with_server(() => {
    run = finished(upload("bad", "{sample}\n7 a.db fault x").int_at("id"))
    expect run.text_at("status") == "refused" and run.int_at("bad_line.line") == 7
    expect not run.contains("totals")
  })
}

test "runs that are analyzed at the same time keep their own results" {
  with_server(() => {
    simulate(only: [], () => tasks.each_index(3, i => {
      run = finished(upload("run {i}", "1 a fault 0\n".repeat(i)).int_at("id"))
      expect run.int_at("totals.faults") == i
    }))
  })
}

test "a large trace is analyzed beside a small one, in several batches" {
  with_server(() => {
    padding = "#".repeat(1 << 20)
    large =
      upload("large", "{padding}\n0 a window 0 8\n{"1 a fault 3\n".repeat(5_001)}").int_at("id")
    small = upload("small", sample).int_at("id")
    expect finished(small).json_at("totals") == sample_totals
    expect finished(large).int_at("totals.credited") == 5_001
  })
}

test "an analysis that's stopped once, at any point, is tried again" {
  with_server(() => {
    since = checkpoint()
    client = anonymous().with_header("idempotency-key", "key")
    simulate(only: [:task_panic], () => {
      _ = client.post("/api/runs?name=run", sample, :text)
      wait(1s)
    })

    // The fault may have stopped the upload instead. If it never stops the analysis, the summary
    // says that this `expect` wasn't reached.
    if since.was_logged("the analysis of run 1 was stopped") {
      expect finished(1).json_at("totals") == sample_totals
    }

    expect client.post("/api/runs?name=run", sample, :text).int_at("id") == 1
    expect finished(1).json_at("totals") == sample_totals
    expect rows_after_power_loss() == sample_rows
  })
}

test "a run waits through a full disk on a page that reloads, and then has all of its results" {
  with_server(() => {
    _ = upload("slow", "1 a fault 0\n".repeat(20_000))
    set_disk_fault(:full)
    wait(1h)
    waiting = anonymous().get("/runs/1")
    expect waiting.contains("being analyzed") and waiting.header("refresh") == "1"

    set_disk_fault(:ok)
    expect finished(1).int_at("totals.uncredited") == 20_000
    expect not anonymous().get("/runs/1").contains("refresh")
  })
}

test "a refused run's page says why" {
  with_server(() => {
    add_run("bad", "1 a fault 0\n2 a window 0 0")
    expect text_of("/runs/1").contains("refused at line 2: its length must be")
  })
}

test "a trace that lost its line breaks and begins with a comment is refused" {
  with_server(() => {
    joined = "# bench1 a window 0 82 a fault 0"
    run = finished(upload("joined", joined).int_at("id"))
    expect run.text_at("status") == "refused" and run.int_at("bad_line.line") == 1
    problem = run.text_at("bad_line.problem")
    expect problem.contains("line breaks may have been lost") and problem.contains("--data-binary")
    expect text_of("/runs/1").contains("refused at line 1: {problem}.")
    expect anonymous().get("/runs/1/files/1").status() == 404

    download = anonymous().get("/runs/1/trace")
    expect download.body == joined and download.header("content-type").starts_with("text/plain")
    expect download.header("content-disposition").contains(`filename="run-1.trace"`)
  })
}

test "any other trace can do without a last line break" {
  with_server(() => {
    for (trace, files, wasted) in [
      ("# bench\n", 0, 0),
      ("", 0, 0),
      ("1 a window 0 8", 1, 8),
      ("1 a window 0 8\n# end", 1, 8),
    ] {
      run = finished(upload("short", trace).int_at("id"))
      expect run.text_at("status") == "analyzed"
      expect run.int_at("totals.files") == files and run.int_at("totals.wasted") == wasted
    }
  })
}
