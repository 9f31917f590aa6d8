import ./samples { ordinary, sample }

// Judges a run in a session that also has `others`, and 500 ordinary runs of 1 ms.
fn cause_among(others: [Run], run: Run) -> Cause? {
  runs = ordinary(500) + others + [run]
  baseline = Baseline.of(runs)
  likely_cause(estimates(run, baseline, Prices.fit(runs, baseline)), baseline.excess(run))
}

fn cause(run: Run) -> Cause? { cause_among([], run) }

test "each cause is recognized" {
  expect cause(sample(5000, [(:command_wait, 3900)])) == :processor
  expect cause(sample(5000, [(:command_wait, 1500), (:launcher_wait, 1500)])) == :processor
  expect cause(sample(9000, [(:minor_faults, 4000)], cpu_time: 8700)) == :page_faults
  expect cause(sample(9000, [(:major_faults, 3), (:disk_read, 400)])) == :page_faults
  expect cause(sample(9000, [(:disk_read, 4000)])) == :disk
  expect cause(sample(9000, [(:disk_written, 4000)], cpu_time: 3000)) == :disk
  expect cause(sample(9000)) is none
}

test "a cause has to account for half of the excess" {
  // The excess is 4,000 us, and the median wait is 10 us.
  expect cause(sample(5000, [(:command_wait, 2010)])) == :processor
  expect cause(sample(5000, [(:command_wait, 2009)])) is none
}

test "a counter at the top of its usual range isn't blamed, though it would cover the excess" {
  waiters = List.filled(50, sample(1000, [(:command_wait, 700)]))
  expect cause_among(waiters, sample(1500, [(:command_wait, 700)])) is none
  expect cause_among(waiters, sample(1500, [(:command_wait, 701)])) == :processor
}

test "a small rise doesn't explain a long delay" {
  expect cause(sample(50_000, [(:minor_faults, 60)], cpu_time: 49_000)) is none
  expect cause(sample(50_000, [(:disk_written, 4)])) is none
  expect cause(sample(50_000, [(:disk_written, 1000)], cpu_time: 49_000)) is none
}

test "minor faults don't explain time off the processor, nor waits time on it" {
  expect cause(sample(9000, [(:minor_faults, 4000)])) is none
  overlapping = [(Counter.command_wait, Size(3000)), (:launcher_wait, 3000)]
  expect cause(sample(9000, overlapping, cpu_time: 5800)) is none
}

test "a rise that did no harm in other runs isn't blamed" {
  harmless = List.filled(3, sample(1000, [(:disk_written, 400)]))
  expect cause_among(harmless, sample(9000, [(:disk_written, 400)])) is none
}

test "a measured wait comes before a guess" {
  expect cause(sample(9000, [(:command_wait, 6000), (:disk_read, 4000)])) == :processor
}

test "the machine's stalls count only if the run could have shared in them" {
  crowded = sample(9000, [(:machine_cpu_stall, 8000)])
  expect cause(crowded) is none
  expect cause(Run { ..crowded, is_one_thread: false }) == :processor

  writers = List.filled(50, sample(1000, [(:disk_written, 4)]))
  expect cause_among(writers, sample(9000, [(:machine_disk_stall, 8000)])) is none
  expect cause_among(writers, sample(9000, [(:machine_disk_stall, 8000), (:disk_written, 4)]))
    == :disk
}

test "a wait isn't counted again as the machine's stall" {
  run = sample(9000, [(:command_wait, 3000), (:machine_cpu_stall, 3000)])
  expect cause(Run { ..run, is_one_thread: false }) is none
}

test "large rises set the price" {
  small = [Suspect { rise: 1, room: 25 }, Suspect { rise: 2, room: 30 }]
  expect fitted_price(small + [Suspect { rise: 100, room: 200 }]) == 2.0
  expect fitted_price([]) is none
}

type Rises = List<(u8, u16)> where 1 <= it.size <= 12

test "no other price fits the rises better" (rises: Rises) {
  suspects = rises.map(((rise, room)) => Suspect { rise: Int(rise) + 1, room })
  price = fitted_price(suspects) else panic("there's something to fit")
  error = suspects.sum(each => (F64(each.room) - price * F64(each.rise)).abs())

  // The least total error is always on a line through one of the points.
  for through in suspects {
    scaled = suspects.sum(each => (each.room * through.rise - through.room * each.rise).abs())
    expect error <= F64(scaled) / F64(through.rise) + 1e-6
  }
}

test "faults and disk traffic are charged at the price that they had in other runs" {
  counter = each(Counter.minor_faults, :major_faults, :disk_read, :disk_written)
  median = if counter is :minor_faults { 51 } else { 0 }
  others = List.filled(3, sample(3000, [(counter, median + 1000)], cpu_time: 2800))
  run = sample(9000, [(counter, median + 1500)], cpu_time: 8800)
  runs = ordinary(500) + others + [run]
  baseline = Baseline.of(runs)
  expect estimates(run, baseline, Prices.fit(runs, baseline)) == [Estimate { counter, time: 3000 }]
}

test "an estimate is rounded to the nearest microsecond" {
  others = List.filled(3, sample(3250, [(:disk_read, 1000)], cpu_time: 3050))  // 2.25 us for each.
  (amount, time) = each((Size(1001), Size(2252)), (1003, 2257))
  run = sample(9000, [(:disk_read, amount)], cpu_time: 8800)
  runs = ordinary(500) + others + [run]
  baseline = Baseline.of(runs)
  expect estimates(run, baseline, Prices.fit(runs, baseline))
    == [Estimate { counter: :disk_read, time }]
}
