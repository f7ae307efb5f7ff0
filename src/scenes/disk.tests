// Counts the rows that a scene's server has on its disk.
import server/saved_state
import server/saved_state_disk
import server/scenarios { main_host, power_loss, start }
import server/store
import ../state { database }

pub data RowCounts {
  inbox: Int = 0,
  files: Int = 0,
  windows: Int = 0,
  faults: Int = 0,
  sweeps: Int = 0,
}

// The rows of one analyzed `sample`.
pub const sample_rows = RowCounts { files: 2, windows: 2, faults: 4 }

// Cuts the power, counts all runs' rows on the disk, and then starts the server again.
pub fn rows_after_power_loss() -> RowCounts {
  power_loss()
  counts = main_host().run_function(() => {
    with saved_state.Store = saved_state_disk.open_in(database, "data") {
      store.read_state(database.state(), state => RowCounts {
        inbox: state.inbox.size(),
        files: state.files.size(),
        windows: state.windows.size(),
        faults: state.faults.size(),
        sweeps: state.sweeps.size(),
      })
    }
  })

  start([])
  counts
}
