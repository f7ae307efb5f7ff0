// The routes that take a trace in, and give it back.
import error
import json { Json }
import markup
import multipart
import streams
import server/attachments
import server/http { Accepted, Anyone, NoLimit, Reply, Request, Response }
import server/rules
import server/verbs { Verbs }
import ./state { RunName, database }

const max_trace_bytes = 64 << 20

// No run has an owner, so all traces count against one quota.
const quota_owner = "everyone"

pub fn add_routes(edit router: http.Router<()>) {
  router.with(http.Options { max_body: max_trace_bytes, stream_body: true }, group => {
    group.write_stream("POST /api/runs", upload_body)
  })

  // A form's body has room for its boundaries and the run's name, too.
  router.with(http.Options { max_body: max_trace_bytes + 65_536, cpu: 2s }, group => {
    group.write("POST /runs", upload_form)
  })

  router.stream("GET /runs/:id/trace", download)
}

data Naming is http.Query { name: RunName }
data NewRun is Json { id: Int }

// Takes the request's whole body as the trace.
fn upload_body(_: Anyone<NoLimit>, edit out: http.Stream, request: Request, naming: Naming) {
  attachments.receive(
    request,
    rules.no_caller(),
    database.upload_folder(),
    max_trace_bytes,
    edit out,
    database,
    (_, _) => quota_owner,
    (state, tx, trace) => Accepted(NewRun { id: state.add_run(naming.name, tx.now, trace) })
      .respond(),
  )
}

pub const form: Html = """
  <form method="post" action="/runs" enctype="multipart/form-data">
  <label>Trace <input type="file" name="trace" required></label>
  <label>Name <input name="name" maxlength="255" placeholder="The file's name"></label>
  <button>Upload</button>
  </form>
  <p class="note">Each line is <code>TIME FILE fault PAGE</code> or
  <code>TIME FILE window FIRST_PAGE LENGTH</code>.</p>
  """

fn upload_form(_: Anyone<NoLimit>, sent: multipart.Form) -> Response {
  file = sent.file("trace") else fail error.bad_request("Choose a trace to upload.")
  typed = (sent.fields.get("name") else "").trim()
  name = RunName.of(if typed.is_empty() { file.header.client_file_name } else { typed })
    else fail error.bad_request("A run's name must have 1 to 255 characters.")

  var at: Size = 0
  id = attachments.create(
    rules.no_caller(),
    quota_owner,
    database.upload_folder(),
    max_trace_bytes,
    () => streams.next_from(file.content, edit at),
    database,
    (state, tx, trace) => state.add_run(name, tx.now, trace),
  )

  http.redirect("/runs/{id}")
}

fn download(_: Anyone, edit out: http.Stream, request: Request, id: Int) {
  run = error.found(database.read(request, state => state.runs.get(id)))
  attachments.send(
    request,
    database.upload_folder(),
    run.trace,
    "text/plain",
    "run-{id}.trace",
    edit out,
  )
}
