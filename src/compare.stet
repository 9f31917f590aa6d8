// Compares two sessions by their spikes. Their counts of slow runs can't be compared, since each
// session sets its own limit for slow.
import ./analysis { Analysis, Group }
import ./baseline { Baseline }
import ./counters { Counter }
import ./run { Micros, Run }
import ./spikes

// One of the two sessions.
pub data Side { runs: [Run], analysis: read Analysis }

pub table Verdict | title: Str {
  fewer           | "fewer"
  more            | "more"
  unclear         | "unclear"
  not_comparable  | "not comparable"
}

pub data Rate { spikes: Size, runs: Size }

// `group` is none in the row for all the spikes.
pub data Row { group: Group?, before: Rate, now: Rate, verdict: Verdict }

pub data Comparison { bar: Micros, rows: List<Row> }

fn margin(baseline: Baseline) -> Micros { baseline.slow_above - baseline.elapsed }

fn shared_bar(before: Baseline, now: Baseline) -> Micros {
  claim result == 2 * max(before.slow_above - before.elapsed, now.slow_above - now.elapsed)

  // A run that's typical of its own session is never part of a spike.
  claim every run: Run {
    (before.is_slow(run) or before.excess(run) <= result)
      and (now.is_slow(run) or now.excess(run) <= result)
  }

  2 * max(margin(before), margin(now))
}

// A session's number of runs, and the group of each of its spikes.
data SpikeGroups { runs: Size, groups: List<Group> }

fn Side.spike_groups(self, bar: Micros) -> SpikeGroups {
  slow = Map.of(@analysis.slow, each => (each.index, each.group))
  groups = spikes.find(@runs.map(run => @analysis.baseline.excess(run)), bar).map(spike => {
    slow.get(spike.slowest) else panic("a run that's over the bar is slow")
  })

  SpikeGroups { runs: @runs.size, groups }
}

fn verdict_for(before: Rate, now: Rate) -> Verdict {
  spec a = before.spikes
  spec n = before.runs
  spec b = now.spikes
  spec m = now.runs
  spec is_significant = (a * m - b * n) * (a * m - b * n) > 9 * (a + b) * n * m
  claim (result == :fewer) == (a * m >= 2 * b * n and is_significant)
  claim (result == :more) == (b * n >= 2 * a * m and is_significant)
  claim result != :not_comparable

  // A fix is never said to have helped unless the rate fell, or to have hurt unless it rose.
  claim if result == :fewer { b * n < a * m }
  claim if result == :more { b * n > a * m }

  // Between sessions of one length, nine spikes in all are too few for a verdict.
  claim if n == m and a + b <= 9 { result == :unclear }

  // These are the rates, times both numbers of runs. The square below is too large for an Int.
  was = i128(before.spikes) * now.runs
  is_now = i128(now.spikes) * before.runs
  variance = (i128(before.spikes) + now.spikes) * before.runs * now.runs
  if (was - is_now) * (was - is_now) <= 9 * variance { return :unclear }
  if was >= 2 * is_now { :fewer } else if is_now >= 2 * was { :more } else { :unclear }
}

// A counter that only one session has can move spikes between groups with nothing having changed.
fn have_same_counters(before: Baseline, now: Baseline) -> Bool {
  claim result == every counter: Counter {
    (before.usual_for(counter) is none) == (now.usual_for(counter) is none)
  }

  Counter.all.all(
    counter => (before.usual_for(counter) is none) == (now.usual_for(counter) is none)
  )
}

fn SpikeGroups.rate(self, group: Group?) -> Rate {
  Rate { spikes: @groups.count(each => group is none or group == each), runs: @runs }
}

fn row_for(group: Group?, before: SpikeGroups, now: SpikeGroups, is_comparable: Bool) -> Row {
  verdict = verdict_for(before.rate(group), now.rate(group))
  Row {
    group,
    before: before.rate(group),
    now: now.rate(group),
    verdict: if is_comparable or group is none { verdict } else { :not_comparable },
  }
}

fn shown_groups(before: SpikeGroups, now: SpikeGroups) -> List<Group> {
  Group.all.filter(group => before.groups.has(group) or now.groups.has(group))
}

fn rows_for(before: SpikeGroups, now: SpikeGroups, is_comparable: Bool) -> List<Row> {
  shown_groups(before, now).map(group => row_for(group, before, now, is_comparable))
    + [row_for(none, before, now, is_comparable)]
}

pub fn Comparison.of(before: Side, now: Side) -> Comparison {
  claim result.bar == shared_bar(before.analysis.baseline, now.analysis.baseline)
  claim every row in result.rows {
    row.before.runs == before.runs.size and row.now.runs == now.runs.size
  }

  // All the spikes together always get a verdict, and a group does just if both sessions have the
  // same counters.
  claim result.rows.last() is some(all) and all.group is none
  claim every row in result.rows {
    if row.group is none or have_same_counters(before.analysis.baseline, now.analysis.baseline) {
      row.verdict == verdict_for(row.before, row.now)
    } else {
      row.verdict == :not_comparable
    }
  }

  bar = shared_bar(before.analysis.baseline, now.analysis.baseline)
  is_comparable = have_same_counters(before.analysis.baseline, now.analysis.baseline)
  Comparison { bar, rows: rows_for(before.spike_groups(bar), now.spike_groups(bar), is_comparable) }
}

spec fn opposite(verdict: Verdict) -> Verdict {
  match verdict {
    :fewer => :more
    :more => :fewer
    :unclear | :not_comparable => verdict
  }
}

spec fn is_swapped(forward: [Row], backward: [Row]) -> Bool {
  backward.size == forward.size and every at, row in forward {
    backward[at]
      == Row { group: row.group, before: row.now, now: row.before, verdict: opposite(row.verdict) }
  }
}

proof fn swapping_turns_rows(one: SpikeGroups, other: SpikeGroups, is_comparable: Bool) {
  claim is_swapped(rows_for(one, other, is_comparable), rows_for(other, one, is_comparable))

  prove shown_groups(one, other) == shown_groups(other, one)
}

// Swapping two sessions turns `fewer` into `more` and back, and changes no other verdict.
pub proof fn swapping_turns_verdicts(one: Side, other: Side) {
  claim if Comparison.of(one, other) returns forward {
    if Comparison.of(other, one) returns backward {
      backward.bar == forward.bar and is_swapped(forward.rows, backward.rows)
    }
  }

  spec bar = shared_bar(one.analysis.baseline, other.analysis.baseline)
  spec is_comparable = have_same_counters(one.analysis.baseline, other.analysis.baseline)
  prove bar == shared_bar(other.analysis.baseline, one.analysis.baseline)
  prove is_comparable == have_same_counters(other.analysis.baseline, one.analysis.baseline)
  swapping_turns_rows(one.spike_groups(bar), other.spike_groups(bar), is_comparable)
}
