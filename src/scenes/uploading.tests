// Uploading a trace by either route, sending it again, and getting it back.
import tasks
import server/scenarios { anonymous, power_loss, set_disk_fault, start, wait }
import ../main { with_server }
import ./client { delete, finished, post_form, upload }
import ./disk { rows_after_power_loss, sample_rows }
import ./traces { sample, sample_totals }

with scenarios

test "an accepted trace survives a power failure" {
  with_server(() => {
    accepted = upload("first", "1 kept.db fault 0\n")
    expect accepted.status() == 202 and accepted.int_at("id") == 1
    power_loss()
    start([])
    expect anonymous().get("/runs/1/trace").body == "1 kept.db fault 0\n"
    expect upload("second", "").int_at("id") == 2
  })
}

test "a run needs a name" {
  with_server(() => {
    expect upload(each("", " ", "n".repeat(256)), "1 a fault 0").status() == 400
  })
}

test "a name and an idempotency key can each have 255 characters, and no more" {
  with_server(() => {
    expect upload("é".repeat(256), "").status() == 400
    long_key = anonymous().with_header("idempotency-key", "k".repeat(256))
    expect long_key.post("/api/runs?name=x", "", :text).status() == 400

    name = "é".repeat(255)
    client = anonymous().with_header("idempotency-key", "k".repeat(255))
    accepted = client.post("/api/runs?name={name.percent_encode()}", "", :text)
    expect accepted.status() == 202 and accepted.int_at("id") == 1
    expect finished(1).text_at("name") == name
  })
}

test "uploads at the same time get different ids" {
  with_server(() => {
    ids = simulate(only: [], () => tasks.map_index(3, i => upload("run {i}", "").int_at("id")))
    expect ids.sorted() == [1, 2, 3]
  })
}

test "the form's upload leads to the run, which is named after its file unless it has a name" {
  with_server(() => {
    (typed, name) = each(("", "nightly.trace"), (" tuned ", "tuned"))
    reply = post_form([:file("trace", "nightly.trace", "", sample), :field("name", typed)])
    expect reply.status() == 303 and reply.header("location") == "/runs/1"
    run = finished(1)
    expect run.text_at("name") == name and run.json_at("totals") == sample_totals
  })
}

test "a form with no trace, or too long a name, makes no run" {
  with_server(() => {
    expect post_form([:field("name", "run")]).contains("Choose a trace")
    long_name = "n".repeat(256)
    expect post_form([:file("trace", "a", "", sample), :field("name", long_name)]).status() == 400
    expect anonymous().get("/api/runs/1").status() == 404
  })
}

test "a trace comes back byte for byte, even if it was refused" {
  with_server(() => {
    bytes = concat(["1 a fault 0\r\n", [0, 0xff]])
    _ = post_form([:file("trace", "odd", "", bytes)])
    expect finished(1).text_at("status") == "refused"
    expect anonymous().get("/runs/1/trace").bytes() == bytes
    expect anonymous().get("/runs/2/trace").status() == 404
  })
}

test "whatever fails, an upload that's sent again makes one run, with all of its results" {
  with_server(() => {
    client = anonymous().with_header("idempotency-key", "key")
    simulate(() => {
      _ = client.post("/api/runs?name=run", sample, :text)
      wait(1s)
    })

    expect client.post("/api/runs?name=run", sample, :text).int_at("id") == 1
    expect finished(1).json_at("totals") == sample_totals
    expect anonymous().get("/runs/1/trace").body == sample
    expect anonymous().get("/api/runs/2").status() == 404
    expect rows_after_power_loss() == sample_rows
  })
}

test "an idempotency key makes one run, and can't be used for another trace" {
  with_server(() => {
    client = anonymous().with_header("idempotency-key", "key")
    ids = simulate(
      only: [],
      () => tasks.map_index(2, _ => client.post("/api/runs?name=run", sample, :text).int_at("id")),
    )
    expect ids == [1, 1]
    expect client.post("/api/runs?name=run", "", :text).status() == 409
    expect client.post("/api/runs?name=other", sample, :text).status() == 409
  })
}

test "a form that's sent again with its idempotency key makes one run" {
  with_server(() => {
    client = anonymous().with_header("idempotency-key", "key")
    for _ in 0..2 {
      expect post_form([:file("trace", "run", "", sample)], client).header("location") == "/runs/1"
    }
  })
}

test "an upload that's sent again gets its run, even if the disk has filled up since" {
  with_server(() => {
    client = anonymous().with_header("idempotency-key", "key")
    _ = finished(client.post("/api/runs?name=run", sample, :text).int_at("id"))
    set_disk_fault(:full)
    expect upload("other", sample).status() == 507
    again = client.post("/api/runs?name=run", sample, :text)
    expect again.status() == 202 and again.int_at("id") == 1
  })
}

type UploadRoute = api | form
data Sending { key: Text? = "key", name: Text = "run", trace: Text = "1 a fault 0" }
type Answer = run(Int) | refusal(Int)

fn UploadRoute.send(self, sending: Sending) -> Answer {
  client = match sending.key {
    some(key) => anonymous().with_header("idempotency-key", key)
    none => anonymous()
  }

  reply = match self {
    :api => client.post("/api/runs?name={sending.name}", sending.trace, :text)
    :form => post_form([:file("trace", sending.name, "", sending.trace)], client)
  }

  match reply.status() {
    202 => :run(reply.int_at("id"))
    303 => :run(reply.header("location").trim_prefix("/runs/").to_int() else panic("it has an id"))
    else => :refusal(reply.status())
  }
}

type Meanwhile = restart | full_disk | deletion

test "on any route, a key means its first upload for as long as that run exists" {
  with_server(() => {
    expect each(UploadRoute.all).send(Sending {}) == :run(1)
    _ = finished(1)

    meanwhile = each(Meanwhile.all)
    match meanwhile {
      :restart => {
        power_loss()
        start([])
      }
      :full_disk => set_disk_fault(:full)
      :deletion => expect delete(1).status() == 303
    }

    route = each(UploadRoute.all)
    if meanwhile is :deletion {
      expect route.send(Sending { name: "other" }) == :run(2)
      return
    }

    expect route.send(Sending {}) == :run(1)
    expect route.send(Sending { name: "other" }) == :refusal(409)
    expect route.send(Sending { trace: "1 a fault 1" }) == :refusal(409)
    for i, key in [some("other"), none, none] {
      new: Answer = if meanwhile is :full_disk { :refusal(507) } else { :run(i + 2) }
      expect route.send(Sending { key }) == new
    }
  })
}
