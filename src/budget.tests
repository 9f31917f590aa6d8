import ./samples { Draws, drawn_runs, file_of, mixed_session, ordinary, sample }

fn misses_in(runs: [Run], budget: Budget) -> Misses { Misses.of(runs, Analysis.of(runs), budget) }

test "exactly the budget isn't a miss, and a failed run counts like any other" {
  runs = ordinary(200) + [sample(2000), Run { ..sample(2001), ending: :killed(9) }]
  expect misses_in(runs, 2000)
    == Misses { count: 1, rows: [Row { group: :unexplained, runs: 1, total_over: 1 }] }
  expect misses_in(runs, each(2001, Int.max_value())) == Misses { count: 0, rows: [] }
}

test "typical runs that miss the budget have their own row, and join no group" {
  expect misses_in(mixed_session(), 999) == Misses {
    count: 1000,
    rows: [
      Row { group: none, runs: 986, total_over: 986 },
      Row { group: :beat, runs: 9, total_over: 23_100 },
      Row { group: :processor, runs: 2, total_over: 12_002 },
      Row { group: :page_faults, runs: 1, total_over: 20_001 },
      Row { group: :disk, runs: 1, total_over: 6001 },
      Row { group: :unexplained, runs: 1, total_over: 11_001 },
    ],
  }
}

test "the beat comes before unexplained in a tie, and typical runs come last" {
  expect misses_in(mixed_session(), 3900).rows.map(row => (row.group?.name else "", row.runs))
    == [("processor", 2), ("page_faults", 1), ("disk", 1), ("beat", 1), ("unexplained", 1)]

  runs = ordinary(50) + [sample(1050), sample(9000)]
  expect misses_in(runs, 1000).rows.map(row => row.group) == [some(Group.unexplained), none]
}

// Counts by hand from the CSV file's groups and timings, as a user would.
fn plain_rows(file: Str, budget: Int) -> List<(Text, Int, Int)> {
  lines = file.lines()[1..].map(line => line.split(',').list())
  var rows = List<(Text, Int, Int)>()
  for name in ["processor", "page_faults", "disk", "beat", "unexplained", "typical"] {
    times = lines.filter(cells => cells[1] == name).filter_map(cells => cells[4].to_int())
    overs = times.filter(time => time > budget).map(time => time - budget)
    if overs.is_empty() { continue }
    rows.insert(rows.count(row => row.1 >= overs.size), (copy name, overs.size, overs.sum()))
  }

  rows
}

test "the rows agree with a count of the CSV file, for a budget at or beside any timing" (
  draws: Draws,
  pick: Size,
) {
  runs = drawn_runs(draws, true)
  file = file_of(runs, true)
  time = runs[pick % runs.size].elapsed
  for budget in [0, max(time - 1, 0), time, time + 1] {
    misses = misses_in(runs, budget)
    plain = plain_rows(file, budget)
    expect misses.count == plain.sum(row => row.1)
    expect plain == misses.rows.map(row => {
      (copy (row.group?.name else "typical"), Int(row.runs), Int(row.total_over))
    })
  }
}

test "one run in a hundred may miss the budget, and no more" {
  (within, over, expected) =
    each((Size(99), Size(1), false), (98, 1, true), (198, 2, false), (197, 2, true), (1, 0, false))

  expect is_exceeded(List.filled(over, sample(1001)) + ordinary(within), 1000) == expected
}
