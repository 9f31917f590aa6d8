import ./counters { Readings }
import ./samples { sample, two_beat_session }

// Reads the file back, as a map from its columns' names to the cells of each run.
fn saved(runs: [Run], with_stalls: Bool = true) -> List<Map<Text, Text>> {
  var bytes = List<u8>()
  write(runs, Analysis.of(runs), with_stalls, piece => bytes.extend(piece))
  text = bytes.utf8_lossy()
  rows = text.lines().map(line => line.split(',').map(cell => copy cell))
  expect rows.all(cells => cells.size == rows[0].size)
  rows[1..].map(cells => Map.of_pairs(List.filled_by(cells.size, i => (rows[0][i], cells[i]))))
}

test "each value is under its own column's name" {
  var run = Run { started: 11, elapsed: 12, cpu_time: 13, ending: :exited(14) }
  for i, counter in Counter.all { run.readings.set(counter, 21 + i) }
  expect saved([run])[0] == Map.of_pairs([
    ("run", "1"),
    ("group", "typical"),
    ("beat", ""),
    ("started_us", "11"),
    ("elapsed_us", "12"),
    ("cpu_us", "13"),
    ("exit_code", "14"),
    ("signal", ""),
    ("command_wait_us", "21"),
    ("launcher_wait_us", "22"),
    ("machine_cpu_stall_us", "23"),
    ("minor_faults", "24"),
    ("major_faults", "25"),
    ("disk_read_kib", "26"),
    ("disk_written_kib", "27"),
    ("machine_disk_stall_us", "28"),
    ("one_thread", "1"),
    ("stalls_read", "1"),
  ])
}

test "each run says whether it was of one thread, and whether the stalls were read" {
  (with_stalls, cell) = each((true, "1"), (false, "0"))
  rows = saved([sample(1000), Run { ..sample(1000), is_one_thread: false }], with_stalls)
  expect rows.map(cells => cells["one_thread"]) == ["1", "0"]
  expect rows.all(cells => cells["stalls_read"] == cell)
}

test "every run is saved in order, with its own group, beat and ending" {
  runs = two_beat_session()
  rows = saved(runs)
  expect rows.size == runs.size
  for index, cells in rows {
    expect cells["run"] == "{index + 1}" and cells["elapsed_us"] == "{runs[index].elapsed}"
    expect ["group", "beat", "exit_code", "signal"].map(column => cells[column]).join(",")
      == match runs[index].elapsed {
        6000 => "beat,1,0,"
        3000 => "beat,2,0,"
        4000 => "unexplained,,,9"
        else => "typical,,0,"
      }
  }
}
