// Uploads and deletes runs on the server that a scene has started.
import multipart
import server/scenarios { Reply, TestClient, anonymous, becomes_true }
import ./traces { first_trace, second_trace }

pub fn upload(name: Str, trace: Str) -> Reply {
  anonymous().post("/api/runs?name={name.percent_encode()}", trace, :text)
}

pub fn post_form(parts: [multipart.Part], client: TestClient = anonymous()) -> Reply {
  form = multipart.encode(parts)
  client.with_header("content-type", form.content_type).call_with_bytes("POST", "/runs", form.body)
}

// Waits for the run's analysis to end, and returns its JSON.
pub fn finished(id: Int) -> Reply {
  expect becomes_true(10m, () => anonymous().get("/api/runs/{id}").text_at("status") != "waiting")
  anonymous().get("/api/runs/{id}")
}

// Uploads a trace, and returns the run's id once its analysis has ended.
pub fn add_run(name: Str, trace: Str) -> ignorable Int {
  finished(upload(name, trace).int_at("id")).int_at("id")
}

// On a fresh server, these are runs 1 and 2.
pub fn add_two_runs() {
  for trace in [first_trace, second_trace] { add_run("trace.txt", trace) }
}

pub fn delete(id: Int) -> Reply { anonymous().post("/runs/{id}/delete", "", :form) }

// The part of a comparison's address that chooses these runs.
pub fn choosing(ids: [Int]) -> Text { ids.map(id => "run={id}").join("&") }
