// Estimates how much of a slow run's excess each counter accounts for, and names the likely cause.
import ./baseline { Baseline }
import ./counters { Counter }
import ./run { Micros, Run }

// A tie goes to the earlier cause. So the reading that a major fault does is put down to the fault.
pub type Cause = processor | page_faults | disk

// The most microseconds that one unit of a counter could plausibly cost, on a processor and off it.
// Without these, one extra fault would explain any delay that it happened to fall in.
data Rule { cause: Cause, working: Size, waiting: Size }

table rule(counter: Counter) -> Rule {
  :command_wait or :launcher_wait or :machine_cpu_stall => Rule { cause: :processor, working: 0, waiting: 1 }
  :minor_faults                                         => Rule { cause: :page_faults, working: 25, waiting: 0 }
  :major_faults                                         => Rule { cause: :page_faults, working: 200, waiting: 10_000 }
  :disk_read or :disk_written                           => Rule { cause: :disk, working: 10, waiting: 250 }
  :machine_disk_stall                                   => Rule { cause: :disk, working: 0, waiting: 1 }
}

pub fn cause_of(counter: Counter) -> Cause { rule(counter).cause }

pub fn is_machine_wide(counter: Counter) -> Bool {
  counter is :machine_cpu_stall | :machine_disk_stall
}

// The machine's stalls may be anybody's. They only count where the run could have had a part in
// them that its own counters miss: the waits of its other threads and processes, or its waits for a
// disk.
fn could_affect(counter: Counter, run: Run) -> Bool {
  match counter {
    :machine_cpu_stall => not run.is_one_thread
    :machine_disk_stall => [Counter.major_faults, :disk_read, :disk_written].any(traffic => {
      run.readings.of(traffic) is some(amount) and amount > 0
    })
    else => true
  }
}

// Returns how far the counter was above its median, or none unless it rose out of its usual range.
fn rise(counter: Counter, run: Run, baseline: Baseline) -> Size? {
  reading = try run.readings.of(counter)
  usual = try baseline.usual_for(counter)
  if reading <= usual.high { return none }
  reading - usual.median
}

// Waits for a processor are measured, so that time isn't there for another counter to explain.
fn time_spoken_for(counter: Counter, run: Run, baseline: Baseline) -> Int {
  command = rise(:command_wait, run, baseline) else 0
  launcher = rise(:launcher_wait, run, baseline) else 0
  match counter {
    :command_wait | :machine_cpu_stall => 0
    :launcher_wait => command
    else => command + launcher
  }
}

// Returns how much of the run's excess it spent on a processor.
fn extra_work(run: Run, baseline: Baseline) -> Micros {
  (run.cpu_time - baseline.cpu_time).clamp(0, baseline.excess(run))
}

fn cost(units: Size, price: Size, at_most: Micros) -> Micros {
  claim result == min(units * price, at_most)

  Size(min(i128(units) * price, at_most))
}

spec fn rise_of(counter: Counter, run: Run, baseline: Baseline) -> Int {
  reading = run.readings.of(counter) else return 0
  usual = baseline.usual_for(counter) else return 0
  if reading > usual.high { reading - usual.median } else { 0 }
}

// The most of a slow run's excess that a counter may be blamed for. This spells out each counter's
// rule, so that it doesn't depend on the table of rules.
pub spec fn most_blame(counter: Counter, run: Run, baseline: Baseline) -> Int {
  opaque
  excess = max(run.elapsed - baseline.elapsed, 0)
  on_processor = min(max(run.cpu_time - baseline.cpu_time, 0), excess)
  off_processor = excess - on_processor
  after_command = max(off_processor - rise_of(:command_wait, run, baseline), 0)
  asleep = max(after_command - rise_of(:launcher_wait, run, baseline), 0)
  used_disk = (run.readings.of(:major_faults) else 0) > 0
    or (run.readings.of(:disk_read) else 0) > 0
    or (run.readings.of(:disk_written) else 0) > 0

  units = rise_of(counter, run, baseline)
  match counter {
    :command_wait => min(units, off_processor)
    :launcher_wait => min(units, after_command)
    :machine_cpu_stall => if run.is_one_thread { 0 } else { min(units, off_processor) }
    :minor_faults => min(25 * units, on_processor)
    :major_faults => min(200 * units, on_processor) + min(10_000 * units, asleep)
    :disk_read | :disk_written => min(10 * units, on_processor) + min(250 * units, asleep)
    :machine_disk_stall => if used_disk { min(units, asleep) } else { 0 }
  }
}

// A counter that rose in a run, and the most time that the rise could have cost it.
data Suspect { rise: Size, room: Micros }

fn suspect(counter: Counter, run: Run, baseline: Baseline) -> Suspect? {
  claim (result?.room else 0) == most_blame(counter, run, baseline)

  units = try rise(counter, run, baseline)
  if not could_affect(counter, run) { return none }

  working = extra_work(run, baseline)
  waiting = max(baseline.excess(run) - working - time_spoken_for(counter, run, baseline), 0)
  limits = rule(counter)
  room = cost(units, limits.working, working) + cost(units, limits.waiting, waiting)
  Suspect { rise: units, room }
}

// Fits time to rise by least absolute deviations, through zero, which is the median of their ratios
// with each weighted by its rise. Returns none if there's nothing to fit.
fn fitted_price(suspects: [Suspect]) -> F64? {
  ratios = suspects.map(each => (F64(each.room) / F64(each.rise), F64(each.rise)))
  var weight_left = ratios.sum(((_, weight)) => weight) / 2
  for (ratio, weight) in ratios.sorted_by(((ratio, _)) => ratio) {
    weight_left -= weight
    if weight_left <= 0 { return ratio }
  }

  none
}

// The microseconds that one unit of each counter cost in this session, or none if it never rose.
// A wait or a stall is measured in time, so it has no price.
pub type Prices { per_unit: List<F64?> }
  claim @per_unit.size == Counter.all.size

// Typical runs are in the fit too, so a rise that usually does no harm is priced at nothing.
pub fn Prices.fit(runs: [Run], baseline: Baseline) -> Prices {
  per_unit = Counter.all.map(counter => {
    if counter.unit is :micros { return none }
    fitted_price(runs.filter_map(run => suspect(counter, run, baseline)))
  })

  Prices { per_unit }
}

pub data Estimate { counter: Counter, time: Micros }

// No counter is blamed for more than it may be, and a wait or a stall is blamed for just that much.
spec fn is_fair_to(counter: Counter, time: Int, run: Run, baseline: Baseline) -> Bool {
  most = most_blame(counter, run, baseline)
  if counter.unit is :micros { time == most } else { time <= most }
}

fn estimate(counter: Counter, run: Run, baseline: Baseline, prices: Prices) -> Estimate? {
  claim if result is some(each) { each.counter == counter }
  claim is_fair_to(counter, result?.time else 0, run, baseline)

  found = try suspect(counter, run, baseline)
  time = if counter.unit is :micros {
    found.room
  } else {
    price = try prices.per_unit[Int(counter)]
    (F64(found.rise) * price).round().to_int_clamped(0, found.room)
  }

  if time == 0 { none } else { Estimate { counter, time } }
}

pub spec fn is_above_usual(counter: Counter, run: Run, baseline: Baseline) -> Bool {
  run.readings.of(counter) is some(reading)
    and baseline.usual_for(counter) is some(usual)
    and reading > usual.high
}

pub spec fn is_fair(found: [Estimate], run: Run, baseline: Baseline) -> Bool {
  every counter: Counter {
    is_fair_to(counter, time_from(counter, found), run, baseline)
  }
}

// Returns the counters that account for some of the run's excess. Their times may overlap.
pub fn estimates(run: Run, baseline: Baseline, prices: Prices) -> List<Estimate> {
  claim every each in result { is_above_usual(each.counter, run, baseline) }
  claim every each in result { 0 < each.time <= baseline.excess(run) }
  claim is_fair(result, run, baseline)

  var found = List<Estimate>()
  for at, counter in Counter.all {
    invariant every other: Counter {
      if Int(other) < at {
        is_fair_to(other, time_from(other, found), run, baseline)
      } else {
        time_from(other, found) == 0
      }
    }

    if estimate(counter, run, baseline, prices) is some(each) { found.push(each) }
  }

  found
}

// A stall of the machine's includes the run's own waits, so it's an alternative and not an
// addition.
fn time_for(cause: Cause, found: [Estimate], is_machine: Bool) -> Int {
  found
    .filter(each => cause_of(each.counter) == cause and is_machine_wide(each.counter) == is_machine)
    .sum(each => each.time)
}

pub spec fn time_from(counter: Counter, found: [Estimate]) -> Int {
  found.sum(each => if each.counter == counter { each.time } else { 0 })
}

// How much of the excess a cause accounts for. This names the counters itself, so that it doesn't
// depend on the table of rules.
pub spec fn share_of(cause: Cause, found: [Estimate], excess: Int) -> Int {
  time = match cause {
    :processor => max(
      time_from(:command_wait, found) + time_from(:launcher_wait, found),
      time_from(:machine_cpu_stall, found),
    )
    :page_faults => time_from(:minor_faults, found) + time_from(:major_faults, found)
    :disk => max(
      time_from(:disk_read, found) + time_from(:disk_written, found),
      time_from(:machine_disk_stall, found),
    )
  }

  min(time, excess)
}

fn share(cause: Cause, found: [Estimate], excess: Micros) -> Int {
  claim result == share_of(cause, found, excess)
  claim if result > 0 {
    any each in found { cause_of(each.counter) == cause }
  }

  min(max(time_for(cause, found, false), time_for(cause, found, true)), excess)
}

// Whether `verdict` is the cause with the largest share, if that's at least half of the excess, and
// none otherwise. A tie goes to the processor, and then to page faults.
pub spec fn is_likeliest(verdict: Cause?, found: [Estimate], excess: Int) -> Bool {
  processor = share_of(:processor, found, excess)
  faults = share_of(:page_faults, found, excess)
  disk = share_of(:disk, found, excess)
  match verdict {
    some(:processor) => 2 * processor >= excess and processor >= faults and processor >= disk
    some(:page_faults) => 2 * faults >= excess and faults > processor and faults >= disk
    some(:disk) => 2 * disk >= excess and disk > processor and disk > faults
    none => 2 * max(processor, max(faults, disk)) < excess
  }
}

// Returns the cause that accounts for most of the excess, or none if none accounts for half of it.
pub fn likely_cause(found: [Estimate], excess: Micros) -> Cause? {
  claim if excess > 0 { is_likeliest(result, found, excess) }
  claim if result is some(cause) {
    any each in found { cause_of(each.counter) == cause }
  }

  var likeliest: Cause? = none, most = 0
  for cause in Cause.all {
    time = share(cause, found, excess)
    if time > most {
      likeliest = cause
      most = time
    }
  }

  if 2 * most >= excess { likeliest } else { none }
}

// Whether the run's own counters would give another answer, without the machine's stalls.
pub fn rests_on_stalls(found: [Estimate], excess: Micros) -> Bool {
  own = found.filter(each => not is_machine_wide(each.counter))
  likely_cause(own, excess) != likely_cause(found, excess)
}

// Whether a stall of the machine's, if it had been read, could have given this slow run a cause.
pub fn stalls_might_explain(run: Run, baseline: Baseline) -> Bool {
  2 * extra_work(run, baseline) <= baseline.excess(run)
    and Counter.all.any(counter => is_machine_wide(counter) and could_affect(counter, run))
}
