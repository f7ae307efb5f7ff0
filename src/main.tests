// A scene runs the real server on a simulated network, disk and clock. Those about one subject are
// in scenes/, with the helpers that they share.
import server/scenarios { anonymous }

with scenarios

pub fn with_server(scenario: fn()) { scenarios.run(main, scenario) }

test "an error is a page for a person, and JSON for a script" {
  with_server(() => {
    missing = anonymous().get("/runs/1")
    expect missing.status() == 404 and missing.header("content-type").starts_with("text/html")
    expect anonymous().get("/api/runs/1").text_at("error") == "not_found"
  })
}

test "a running server says that it's healthy" {
  with_server(() => expect anonymous().get("/healthz").status() == 200)
}
