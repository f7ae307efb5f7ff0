// The routes that take a trace in.
import json { Json }
import server/attachments
import server/http { Accepted, Anyone, NoLimit, Reply, Request }
import server/rules
import server/verbs { Verbs }
import ./state { RunName, database }

const max_trace_bytes = 64 << 20

// No run has an owner, so all traces count against one quota.
const quota_owner = "everyone"

pub fn add_routes(edit router: http.Router<()>) {
  router.with(http.Options { max_body: max_trace_bytes, stream_body: true }, group => {
    group.write_stream("POST /api/runs", upload_body)
  })
}

data Naming is http.Query { name: RunName }
data NewRun is Json { id: Int }

// Takes the request's whole body as the trace.
fn upload_body(_: Anyone<NoLimit>, edit out: http.Stream, request: Request, naming: Naming) {
  attachments.receive(
    request,
    rules.no_caller(),
    database.upload_folder(),
    max_trace_bytes,
    edit out,
    database,
    (_, _) => quota_owner,
    (state, tx, trace) => Accepted(NewRun { id: state.add_run(naming.name, tx.now, trace) })
      .respond(),
  )
}
