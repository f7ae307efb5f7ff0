// The routes that take a trace in, and give it back.
import codec
import error
import json { Json }
import markup
import multipart
import sha256
import streams
import server/attachments
import server/http { Accepted, Anyone, NoLimit, Request, Response }
import server/rules
import server/verbs { Verbs }
import ./state { Run, RunName, State, database }

pub const max_trace_bytes = 64 << 20

// No run has an owner, so all traces count against one quota.
const quota_owner = "everyone"

pub fn add_routes(edit router: http.Router<()>) {
  // A form's body has room for its boundaries and the run's name, too.
  router.with(
    http.Options { max_body: max_trace_bytes + 65_536, cpu: 5s, memory: 512 << 20 },
    group => {
      group.write("POST /api/runs", upload_body)
      group.write("POST /runs", upload_form)
    },
  )

  router.stream("GET /runs/:id/trace", download)
}

// Returns the new run's id, or that of the run which an earlier upload made with the same key.
fn save_upload(name: RunName, contents: [u8], upload_key: Text?) -> Int {
  // Look before storing anything, so that a repeat gets its answer even if there's no room left.
  if earlier_run(database.state(), name, contents, upload_key) is some(id) { return id }

  var at: Size = 0
  attachments.create(
    rules.no_caller(),
    quota_owner,
    database.upload_folder(),
    max_trace_bytes,
    () => streams.next_from(contents, edit at),
    database,
    (state, tx, trace) => {
      // Another upload with this key may have been saved meanwhile.
      earlier_run(state, name, contents, upload_key)
        else state.add_run(Run { name, uploaded: tx.now, trace, upload_key }, contents)
    },
  )
}

// Returns the id of the run that has this key. Fails with 409 if that was a different upload.
fn earlier_run(state: State, name: Str, contents: [u8], upload_key: Text?) -> Int? {
  (id, run) = try state.runs.find(it => it.upload_key, try upload_key)
  if run.name == name and run.trace.sha256 == codec.hex(sha256.sha256(contents)) { return id }
  fail error.conflict(code: "key_reused")
}

type UploadKey = Text where 1 <= it.size <= 255
data Naming is http.Query { name: RunName }
data Retrying is http.Header { idempotency_key: UploadKey? }
data NewRun is Json { id: Int }

fn upload_body(
  _: Anyone<NoLimit>,
  naming: Naming,
  retrying: Retrying,
  trace: http.Body,
) -> Accepted<NewRun> {
  Accepted(NewRun { id: save_upload(naming.name, trace.bytes, retrying.idempotency_key) })
}

pub const form: Html = """
  <form method="post" action="/runs" enctype="multipart/form-data">
  <label>Trace <input type="file" name="trace" required></label>
  <label>Name <input name="name" maxlength="255" placeholder="The file's name"></label>
  <button>Upload</button>
  </form>
  <p class="note">Each line is <code>TIME FILE fault PAGE</code> or
  <code>TIME FILE window FIRST_PAGE LENGTH</code>.</p>
  """

fn upload_form(_: Anyone<NoLimit>, retrying: Retrying, sent: multipart.Form) -> Response {
  file = sent.file("trace") else fail error.bad_request("Choose a trace to upload.")
  typed = (sent.fields.get("name") else "").trim()
  name = RunName.of(if typed.is_empty() { file.header.client_file_name } else { typed })
    else fail error.bad_request("A run's name must have 1 to 255 characters.")

  http.redirect("/runs/{save_upload(name, file.content, retrying.idempotency_key)}")
}

fn download(_: Anyone, edit out: http.Stream, request: Request, id: Int) {
  run = error.found(database.read(request, state => state.runs.get(id)))
  attachments.send(
    request,
    database.upload_folder(),
    run.trace,
    "text/plain",
    "run-{id}.trace",
    edit out,
  )
}
