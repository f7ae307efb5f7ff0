// Reads from an address which runs to compare, and how to pair their files.
import error
import server/http
import ./analyzed_runs { AnalyzedRun }
import ./pairing { Pair }
import ./state { State }

pub data Chosen is http.Query { run: List<Int> = [], pair: Pair? = none }

// Returns the chosen runs, oldest first.
pub fn Chosen.runs(self, state: State) -> List<AnalyzedRun> {
  ids = Set.of(@run).keys().sorted()
  if ids.size < 2 {
    fail error.bad_request("Choose at least two runs to compare.")
  }

  ids.map(id => {
    analyzed_runs.find(state, id) else fail error.new(409, "Only analyzed runs can be compared.")
  })
}
