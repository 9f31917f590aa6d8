// Puts each slow run in a group, by its likely cause.
import ./baseline { Baseline }
import ./beat { Beat }
import ./blame { Cause, Estimate, Prices }
import ./run { Run }

pub table Group | title: Str {
  processor     | "waiting for a processor"
  page_faults   | "page faults"
  disk          | "disk activity"
  beat          | "a recurring beat"
  unexplained   | "unexplained"
}

// A counter comes before a beat, since it says how the time was lost and a beat only says when.
table group_for(cause: Cause?, is_on_beat: Bool) -> Group {
  some(:processor)   | _     => :processor
  some(:page_faults) | _     => :page_faults
  some(:disk)        | _     => :disk
  none               | true  => :beat
  none               | false => :unexplained
}

pub data SlowRun {
  index: Size,  // among all the runs
  group: Group,
  estimates: List<Estimate>,
  beat: Size?,  // an index into the beats
}

pub data Analysis { baseline: Baseline, beats: List<Beat>, slow: List<SlowRun> }

fn explain(index: Size, run: Run, baseline: Baseline, prices: Prices, beats: [Beat]) -> SlowRun {
  estimates = blame.estimates(run, baseline, prices)
  on_beat = beats.find_where(each => each.members.has(index))
  cause = blame.likely_cause(estimates, baseline.excess(run))
  SlowRun { index, group: group_for(cause, on_beat is not none), estimates, beat: on_beat }
}

pub fn Analysis.of(runs: [Run]) -> Analysis {
  require not runs.is_empty()

  baseline = Baseline.of(runs)
  prices = Prices.fit(runs, baseline)
  indexes = List.filled_by(runs.size, i => Size(i)).filter(index => baseline.is_slow(runs[index]))
  beats = beat.find(runs, runs.map(run => baseline.excess(run)), indexes)
  slow = indexes.map(index => explain(index, runs[index], baseline, prices, beats))
  Analysis { baseline, beats, slow }
}

pub fn Analysis.members(self, group: Group) -> List<SlowRun> {
  @slow.filter(each => each.group == group)
}
