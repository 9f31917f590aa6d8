// Made-up sessions whose slow runs are known, and the beats that the search finds in them.
import random
import ./beat { Beat }
import ../run { Micros, Run }
import ./search

// `planted` has the runs that were slowed on purpose, and not at random.
pub data Trial { runs: List<Run>, planted: List<Size>, beats: List<Beat> }

// Returns each beat's period, to the nearest millisecond or run.
pub fn Trial.periods(self) -> List<Text> {
  @beats
    .map(each => match each.scale {
      :time => "{(each.period / 1000).round()} ms"
      :runs => "{each.period} runs"
    })
    .sorted()
}

// Returns each beat's period and when its runs started, in milliseconds.
pub fn Trial.starts(self) -> List<(F64, List<Int>)> {
  @beats.map(each => {
    (each.period / 1000, each.members.map(index => @runs[index].started / 1000).sorted())
  })
}

// Returns each beat's period in milliseconds, and how many runs it has.
pub fn Trial.sizes(self) -> List<(F64, Int)> {
  @starts().map(((period, starts)) => (period, starts.size))
}

type Label = typical | noise | planted

// A session as it's being made up.
data Draft { runs: List<Run> = [], labels: List<Label> = [] }

// A run starts 0.1 ms after the one before has ended.
fn Draft.next_start(self) -> Micros {
  last = @runs.last() else return 0
  last.started + last.elapsed + 100
}

fn Draft.add(edit self, elapsed: Micros, label: Label) { @add_at(@next_start(), elapsed, label) }

fn Draft.add_at(edit self, started: Micros, elapsed: Micros, label: Label) {
  @runs.push(Run { started, elapsed })
  @labels.push(label)
}

// A run's excess is its time over `typical`.
fn Draft.trial(self, typical: Micros) -> Trial {
  indexes = List.filled_by(@runs.size, i => Size(i))
  excess = @runs.map(run => Size(max(run.elapsed - typical, 0)))
  Trial {
    runs: @runs,
    planted: indexes.filter(index => @labels[index] is :planted),
    beats: search.find(@runs, excess, indexes.filter(index => @labels[index] is not :typical)),
  }
}

fn label_of(is_planted: Bool, is_noise: Bool = false) -> Label {
  if is_planted { :planted } else if is_noise { :noise } else { :typical }
}

// A session whose runs take 0.9 to 1.1 ms, and 5 ms more at a tick.
pub data Plan {
  count: Size = 3000,
  noise: F64 = 0,  // the share of runs that are slow at random
  noise_delay: Size = 2000,
  noise_spread: Size = 2000,
  is_stormy: Bool = false,  // whether the noise comes and goes
  timers: List<Size> = [],  // periods in microseconds
  every: Size? = none,      // a period in runs
}

// The seed draws the noise, and where each timer begins.
pub fn trial_by_plan(plan: Plan, seed: Int) -> Trial {
  var rng = random.new(seed), draft = Draft {}, is_calm = false
  var ticks = plan.timers.map(period => rng.below(period))
  for index in 0..plan.count {
    var elapsed = 900 + rng.below(201)
    var is_planted = plan.every is some(every) and index % every == every - 1
    for at, edit tick in ticks {
      while tick < draft.next_start() + elapsed {
        tick += plan.timers[at]
        is_planted = true
      }
    }

    if plan.is_stormy and rng.below(100) == 0 { is_calm = not is_calm }
    is_noise = not is_calm and rng.float() < plan.noise
    if is_noise {
      elapsed += plan.noise_delay + rng.below(plan.noise_spread + 1)
    }

    if is_planted { elapsed += 5000 }
    draft.add(elapsed, label_of(is_planted, is_noise))
  }

  draft.trial(typical: 1000)
}

// Runs take about 1 ms, and those that are picked by their index take 10 ms more.
pub fn trial_by_index(count: Size, is_slow: fn(Int) -> Bool) -> Trial {
  var rng = random.new(1), draft = Draft {}
  for index in 0..count {
    lost = if is_slow(index) { 10_000 } else { 0 }
    draft.add(1000 + rng.below(50) + lost, label_of(lost > 0))
  }

  draft.trial(typical: 1000)
}

// Runs start on whole milliseconds, and each has the excess that's given for its start.
pub fn trial_by_time(length_ms: Int, excess_at: fn(Int) -> Micros) -> Trial {
  var rng = random.new(1), draft = Draft {}
  for ms in 0..length_ms {
    // Uneven runs keep the count of runs from showing the beat.
    if excess_at(ms) == 0 and rng.below(5) == 0 { continue }
    draft.add_at(ms * 1000, 100 + excess_at(ms), label_of(excess_at(ms) > 0))
  }

  draft.trial(typical: 100)
}

// Every `light`th run loses about 3 ms, and every `heavy`th about 30 ms. One run in fifty loses
// 5 ms more, at random.
pub fn trial_of_nested_counts(light: Int, heavy: Int, seed: Int) -> Trial {
  var rng = random.new(seed), draft = Draft {}
  for index in 0..20 * heavy {
    lost = if index % heavy == 0 { 30_000 } else if index % light == 0 { 3000 } else { 0 }
    noise = if rng.below(50) == 0 { 5000 } else { 0 }
    draft.add(1000 + lost + noise + rng.below(200), label_of(lost > 0, noise > 0))
  }

  draft.trial(typical: 1000)
}
