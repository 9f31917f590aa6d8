// Puts each slow run in a group, by its likely cause.
import ./baseline { Baseline, is_slow_among, is_usual_range, typical_readings }
import ./beats/beat { Beat, beats_with }
import ./beats/search
import ./blame { Cause, Estimate, Prices, is_fair, is_likeliest }
import ./counters { Counter }
import ./ranks
import ./run { Micros, Run }

pub table Group | title: Str {
  processor     | "waiting for a processor"
  page_faults   | "page faults"
  disk          | "disk activity"
  beat          | "a recurring beat"
  unexplained   | "unexplained"
}

// A counter comes before a beat, since it says how the time was lost and a beat only says when.
table group_for(cause: Cause?, is_on_beat: Bool) -> Group {
  some(:processor)   | _     => :processor
  some(:page_faults) | _     => :page_faults
  some(:disk)        | _     => :disk
  none               | true  => :beat
  none               | false => :unexplained
}

pub data SlowRun {
  index: Size,  // among all the runs
  group: Group,
  estimates: List<Estimate>,
  beat: Size?,  // an index into the beats
}

pub data Analysis { baseline: Baseline, beats: List<Beat>, slow: List<SlowRun> }

spec fn is_unusual(counter: Counter, run: Run, baseline: Baseline) -> Bool {
  run.readings.of(counter) is some(reading)
    and baseline.usual_for(counter) is some(usual)
    and reading > usual.high
}

spec fn is_supported(slow: SlowRun) -> Bool {
  match slow.group {
    :processor => slow.estimates.any(
      each => each.counter is :command_wait | :launcher_wait | :machine_cpu_stall
    )
    :page_faults => slow.estimates.any(each => each.counter is :minor_faults | :major_faults)
    :disk =>
      slow.estimates.any(each => each.counter is :disk_read | :disk_written | :machine_disk_stall)
    :beat => slow.beat is not none
    :unexplained => slow.beat is none
  }
}

// Whether the run is given the beat that it's on, and is on no other.
spec fn names_its_beat(slow: SlowRun, beats: [Beat]) -> Bool {
  (slow.beat is not some(number) or number < beats.size) and every at, beat in beats {
    beat.members.has(slow.index) == (slow.beat is some(given) and given == at)
  }
}

spec fn cause_named(group: Group) -> Cause? {
  match group {
    :processor => :processor
    :page_faults => :page_faults
    :disk => :disk
    :beat | :unexplained => none
  }
}

// Whether the command waited unusually long for a processor, by at least half of the run's excess,
// and computed no more than usual.
spec fn lost_half_in_line(run: Run, baseline: Baseline) -> Bool {
  run.readings.of(:command_wait) is some(wait)
    and baseline.usual_for(:command_wait) is some(usual)
    and wait > usual.high
    and 2 * (wait - usual.median) >= run.elapsed - baseline.elapsed
    and run.cpu_time <= baseline.cpu_time
}

fn slow_indexes(runs: [Run], baseline: Baseline) -> List<Size> {
  claim result
    == range_list(0, runs.size).filter(index => runs[index].elapsed > baseline.slow_above)

  var indexes = List<Size>()
  for index, run in runs {
    if baseline.is_slow(run) { indexes.push(index) }
  }

  indexes
}

fn explain(index: Size, run: Run, baseline: Baseline, prices: Prices, beats: [Beat]) -> SlowRun {
  proved require run.elapsed > baseline.slow_above and beats_with(index, beats) <= 1
  claim result.index == index
  claim names_its_beat(result, beats)
  claim is_fair(result.estimates, run, baseline)
  claim is_likeliest(cause_named(result.group), result.estimates, run.elapsed - baseline.elapsed)
  claim if lost_half_in_line(run, baseline) { cause_named(result.group) is not none }

  estimates = blame.estimates(run, baseline, prices)
  prove if lost_half_in_line(run, baseline) {
    2 * blame.time_from(:command_wait, estimates) >= baseline.excess(run)
  }

  prove blame.time_from(:launcher_wait, estimates) >= 0
  on_beat = beats.find_where(each => each.members.has(index))
  cause = blame.likely_cause(estimates, baseline.excess(run))
  SlowRun { index, group: group_for(cause, on_beat is not none), estimates, beat: on_beat }
}

pub fn Analysis.of(runs: [Run]) -> Analysis {
  require not runs.is_empty()

  // Every run above the 99th percentile is slow, and none up to the median.
  claim result.baseline.slow_above <= ranks.percentile(runs.map(run => run.elapsed), 990)
  claim result.baseline.slow_above >= ranks.median(runs.map(run => run.elapsed))
  claim every time: Micros {
    (time > result.baseline.slow_above) == is_slow_among(time, runs.map(run => run.elapsed))
  }

  // A usual range is no wider than the typical runs make it, and no narrower.
  claim every counter: Counter {
    is_usual_range(
      result.baseline.usual_for(counter),
      typical_readings(runs, result.baseline.slow_above, counter),
    )
  }

  // Each slow run is listed once, in order, and no other run is.
  claim result.slow.map(each => each.index)
    == range_list(0, runs.size).filter(index => runs[index].elapsed > result.baseline.slow_above)

  // A counter is only blamed for a reading that's above its usual range.
  claim every each in result.slow {
    every estimate in each.estimates {
      is_unusual(estimate.counter, runs[each.index], result.baseline)
    }
  }

  // A group that blames counters has one to show for each of its runs.
  claim every each in result.slow { is_supported(each) }

  claim every each in result.slow { is_fair(each.estimates, runs[each.index], result.baseline) }

  // A run is in a cause's group just if that cause accounts for the most of its excess, and for at
  // least half.
  claim every each in result.slow {
    excess = runs[each.index].elapsed - result.baseline.elapsed
    is_likeliest(cause_named(each.group), each.estimates, excess)
  }

  // A run that plainly waited for a processor is never left unexplained, or put down to a beat.
  claim every each in result.slow {
    if lost_half_in_line(runs[each.index], result.baseline) {
      each.group is :processor | :page_faults | :disk
    }
  }

  // A run is given the one beat that it's on. Every beat has runs, and they're all slow.
  claim every each in result.slow { names_its_beat(each, result.beats) }
  claim every found in result.beats {
    not found.members.is_empty() and every index in found.members {
      index < runs.size and runs[index].elapsed > result.baseline.slow_above
    }
  }

  claim every found in result.beats {
    every index in found.members {
      runs[index].elapsed - result.baseline.elapsed <= 5 * found.peak_cost
    }
  }

  baseline = Baseline.of(runs)
  prices = Prices.fit(runs, baseline)
  indexes = slow_indexes(runs, baseline)
  beats = search.find(runs, runs.map(run => baseline.excess(run)), indexes)
  prove every index in indexes {
    index < runs.size and runs[index].elapsed > baseline.slow_above
  }

  prove every found in beats {
    every index in found.members { beats_with(index, beats) > 0 and indexes.has(index) }
  }

  slow = indexes.map(index => explain(index, runs[index], baseline, prices, beats))
  Analysis { baseline, beats, slow }
}

pub fn Analysis.members(self, group: Group) -> List<SlowRun> {
  claim every each in @slow { result.has(each) == (each.group == group) }
  claim result.size == @slow.count(each => each.group == group)

  @slow.filter(each => each.group == group)
}

pub proof fn groups_add_up(analysis: Analysis) {
  claim Group.all.sum(group => analysis.members(group).size) == analysis.slow.size
}
