// The traces that several files of scenes upload.

pub const sample = """
  1 a.db window 0 4
  2 a.db fault 0
  3 a.db fault 0
  4 a.db fault 1
  5 a.db fault 9
  6 b.db window 0 6
  """

pub const sample_totals = `{"files":2,"faults":4,"credited":3,"uncredited":1,"hit_rate":0.75,`
  + `"windows":2,"unused_windows":1,"prefetched":10,"used":2,"wasted":8,"use_rate":0.2}`

pub const first_trace = """
  1 /db/a window 0 8
  2 /db/a fault 0
  3 /db/a fault 1
  4 /db/a fault 1
  1 /db/b window 0 4
  2 /db/b fault 0
  3 /db/b fault 9
  1 /db/gone window 0 3
  2 /log/x fault 5
  """

pub const second_trace = """
  1 /db/a window 0 4
  2 /db/a fault 0
  3 /db/a fault 1
  1 /db/b window 0 16
  2 /db/b fault 0
  3 /db/b fault 9
  1 /db/new window 0 2
  1 /log/x window 5 1
  2 /log/x fault 5
  """

// From f001, which wastes 1 page, to f250, which wastes 250.
pub fn many_files() -> Text {
  List.filled_by(250, i => "1 f{(i + 1).zero_pad(3)} window 0 {i + 1}").join("\n")
}
