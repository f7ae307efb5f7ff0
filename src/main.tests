// These tests run the real server on a simulated network, disk and clock.
import tasks
import server/scenarios { Reply, anonymous, count_files_containing, power_loss, start }

with scenarios

fn with_server(scenario: fn()) { scenarios.run(main, scenario) }

fn upload(name: Str, trace: Str) -> Reply {
  anonymous().post("/api/runs?name={name.percent_encode()}", trace, :text)
}

test "an accepted trace survives a power failure" {
  with_server(() => {
    accepted = upload("first", "1 kept.db fault 0\n")
    expect accepted.status() == 202 and accepted.int_at("id") == 1
    power_loss()
    start([])
    expect count_files_containing("1 kept.db fault 0\n") == 1
    expect upload("second", "").int_at("id") == 2
  })
}

test "a run needs a name" {
  with_server(() => {
    expect upload(each("", " ", "n".repeat(256)), "1 a fault 0").status() == 400
  })
}

test "uploads at the same time get different ids" {
  with_server(() => {
    ids = simulate(only: [], () => tasks.map_index(3, i => upload("run {i}", "").int_at("id")))
    expect ids.sorted() == [1, 2, 3]
  })
}
