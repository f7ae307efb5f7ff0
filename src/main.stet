// A server that stores traces of page faults and readahead windows, and shows how well the windows
// served the faults. Nobody signs in. NOTES.md lists the rules that must always hold.

import cores
import error
import settings
import system
import server/attachments
import server/auth
import server/config
import server/http { Request, Response }
import server/saved_state
import server/saved_state_disk
import ./api
import ./compare_page
import ./deletion
import ./file_pages
import ./layout
import ./run_pages
import ./state { database }
import ./uploads
import ./workers { LargeTraces, SmallTraces }

// The quota for all traces together.
const max_stored_bytes = 64 << 30

fn add_routes(edit router: http.Router<()>) {
  uploads.add_routes(edit router)
  file_pages.add_routes(edit router)
  deletion.add_routes(edit router)
  add_unlimited_routes(edit router)
  workers.add_work(edit router)
  router.health("/healthz", () => true)
}

// These routes get all the time and memory that they need. Those that list files are bounded by
// too_large.stet instead, and the other two, `GET /` and `GET /api/runs/:id`, read a page of runs
// at most. Each works in `database.read`, which gives other requests their turns, and stops if the
// caller leaves.
fn add_unlimited_routes(edit router: http.Router<()>) {
  router.any_cpu(unhurried => {
    unhurried.with(http.Options { time_limit: forever, memory: system.no_limit }, group => {
      run_pages.add_routes(edit group)
      compare_page.add_routes(edit group)
      api.add_routes(edit group)
    })
  })
}

// The routes above have no limit on memory, and no other read comes near its own. So a read that
// runs out isn't too large, as the library would say. The server is busy, and a retry may work.
fn is_server_busy(request: Request, failure: error.Error) -> Bool {
  request.method != "POST" and failure.server_kind() is :over_memory
}

// Scripts get their errors as JSON, and people get a page.
fn error_reply(request: Request, raised: error.Error) -> Response {
  failure = if is_server_busy(request, raised) { error.unavailable() } else { raised }
  if request.path.starts_with("/api/") { return http.coded_errors(request, failure) }
  layout.error_page(failure)
}

// HOSTS lists the names that the server answers to, and DATA is the folder for its data.
fn main() {
  system.private_file_modes()  // so that this machine's other users can't read what it saves
  host = settings.host("HOST") else "127.0.0.1"
  port = settings.port("PORT") else 8080
  http_config = http.Config { max_body: 65_536 }
  options = saved_state.Options {
    files: attachments.Options { max_bytes_per_owner: max_stored_bytes },
    max_change_bytes: 2 * uploads.max_trace_bytes,  // One change puts a whole trace in the inbox.
  }

  // Check the settings first, since opening the data may upgrade it, and that can't be undone.
  http_config.validate(host)
  with saved_state.Store = saved_state_disk.open(database, options),
      SmallTraces = workers.new_queue(),
      LargeTraces = workers.new_queue() {
    cores.each(config.core_count(port), _ => {
      http.serve(
        host,
        port,
        http_config,
        auth.no_sign_in,
        error_reply,
        add_routes,
        store: database.upkeep(),
      )
    })
  }
}
