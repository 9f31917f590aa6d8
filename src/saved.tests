import ./samples { Draws, drawn_runs, file_of, header, mixed_session, older_header }

fn file_with(rows: [Text], first_line: Str = header) -> Text {
  "{first_line}\n" + rows.map(row => "{row}\n").join("")
}

// Three good rows, in which each run starts just as the one before it ends.
fn good_rows() -> List<Text> {
  List.filled_by(3, i => "{i + 1},typical,,{1000 * i},1000,800,0,,0,0,,50,0,0,0,,1,0")
}

// Returns the good rows, with other cells in those columns of one line.
fn changed(line: Size, cells: [(Str, Str)]) -> Text {
  var rows = good_rows().map(row => row.split(',').map(cell => copy cell))
  for (column, cell) in cells {
    rows[line - 2][header.split(',').list().find(column) else panic("no such column")] = cell
  }

  file_with(rows.map(row => row.join(",")))
}

test "each value is read from its own column" {
  session = parse(file_with(["1,disk,2,11,12,13,14,,21,22,23,24,25,26,27,28,0,1"]))
  expect session.with_stalls and session.halt is none
  expect session.runs == [
    Run {
      started: 11,
      elapsed: 12,
      cpu_time: 13,
      is_one_thread: false,
      ending: :exited(14),
      readings: Readings { values: [21, 22, 23, 24, 25, 26, 27, 28] },
    },
  ]
}

test "any session is read back as it was saved" (draws: Draws, with_stalls: Bool) {
  runs = drawn_runs(draws, with_stalls)
  expect parse(file_of(runs, with_stalls)) == Session { runs, with_stalls }
}

test "lines may end in CR LF, and the last needs no ending" {
  runs = mixed_session()
  file = file_of(runs, true).replace("\n", each("\n", "\r\n"))
  expect parse(each(file[..], file.trim_end())).runs == runs
}

test "a group or a beat may be anything" {
  file = changed(3, [("group", "?"), ("beat", "-1.5 \"")]).bytes.replace("?", [0xff])
  expect parse(file) == parse(file_with(good_rows()))
}

test "an older file has runs of one thread, and its stalls were read if it has any" {
  (cpu, disk, with_stalls) = each(("", "", false), ("0", "", true), ("", "0", true))
  stalled = each(0..3)
  rows = List.filled_by(3, i => {
    cells = if i == stalled { "{cpu},50,0,0,0,{disk}" } else { ",50,0,0,0," }
    "{i + 1},typical,,{1000 * i},1000,800,0,,0,0,{cells}"
  })

  session = parse(file_with(rows, older_header))
  expect session.runs.map(run => run.is_one_thread) == [true, true, true]
  expect session.with_stalls == with_stalls
}

test "a file with no runs is refused" {
  expect parse(each("", header, "{header}\n", "{older_header}\r\n")) fails :no_runs
}

test "an unknown header is refused" {
  first_line =
    each("", "{header},", "{older_header},one_thread", header.upper_ascii(), good_rows()[0])

  expect parse(file_with(good_rows(), first_line)) fails :bad_line(1, :header)
}

test "a line with the wrong number of cells is refused, even a blank one" {
  var rows = good_rows()
  rows[2] = each("", rows[2] + ",", rows[2].trim_suffix(",0"), rows[2].trim_suffix(",1,0"))
  expect parse(file_with(rows)) fails :bad_line(4, :cell_count)
  expect parse(file_with(rows, older_header)) fails :bad_line(2, :cell_count)
}

test "a number is 1 to 15 digits" {
  column = each(older_header.split(',').filter(name => name != "group" and name != "beat"))
  cell = each("-1", "+3", " 3", "3 ", "3.0", "1e3", "1_0", "x", "٣", "0000000000000003")
  no_code: List<(Str, Str)> = if column == "signal" { [("exit_code", "")] } else { [] }
  expect parse(changed(4, no_code + [(column, cell)])) fails :bad_line(4, :number)
}

test "a number may have all 15 digits" {
  file = changed(4, [("run", "000000000000003"), ("elapsed_us", "999999999999999")])
  expect parse(file).runs[2].elapsed == 999_999_999_999_999
}

test "only a counter may be empty, and it's then missing and not zero" {
  column = each("run", "started_us", "elapsed_us", "cpu_us")
  expect parse(changed(2, [(column, "")])) fails :bad_line(2, :number)
  expect parse(changed(2, [("major_faults", "")])).runs[0].readings.of(:major_faults) is none
}

test "a run has an exit code or a signal, and not both" {
  expect parse(changed(3, [each(("exit_code", ""), ("signal", "9"))])) fails :bad_line(3, :ending)
  expect parse(changed(3, [("exit_code", ""), ("signal", "9")])).runs[1].ending == :killed(9)
}

test "the last two columns are 1 or 0" {
  file = changed(3, [(each("one_thread", "stalls_read"), each("", "2", "00", "true"))])
  expect parse(file) fails :bad_line(3, :flag)
}

test "runs are numbered from 1, with none left out or repeated" {
  (line, number) = each((Size(2), "0"), (2, "2"), (3, "1"), (4, "4"))
  expect parse(changed(line, [("run", number)])) fails :bad_line(line, :numbering)
}

test "a run can't start before the previous one ended" {
  expect parse(changed(4, [("started_us", each("1999", "0"))])) fails :bad_line(4, :overlap)
}

test "stalls_read can't change, or be 0 beside a stall" {
  expect parse(changed(4, [("stalls_read", "1")])) fails :bad_line(4, :stalls_change)
  expect parse(changed(2, [("stalls_read", "1")])) fails :bad_line(3, :stalls_change)
  (line, column) = (each(Size(2), 4), each("machine_cpu_stall_us", "machine_disk_stall_us"))
  expect parse(changed(line, [(column, "0")])) fails :bad_line(line, :unread_stall)
}

test "the first bad line is named, whatever is wrong with a later one" {
  expect parse(changed(3, [("started_us", "999")]) + "junk\n") fails :bad_line(3, :overlap)
}

test "a file that's cut short in a line is refused" {
  file = file_with(good_rows())
  size = each(file.size - good_rows()[2].size..file.size - 1)
  expect parse(file[..size]) fails :bad_line(4, _)
}
