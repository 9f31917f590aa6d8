// One session, in the shape that every part of the search reads.
import ../ranks
import ../run { Micros, Run }
import ./burst { Burst }
import ./positions { Positions }

// Some of the session's slow runs, to go through in order or to look up.
internal type Tier {
  internal readonly indexes: List<Size>,  // in rising order
  internal readonly marks: List<Bool>,    // for each run of the session
}

fn Tier.new(take indexes: List<Size>, run_count: Size) -> Tier {
  claim result.indexes == old indexes

  var marks = List.filled(run_count, false)
  for index in indexes { marks[index] = true }
  Tier { indexes, marks }
}

// The index may be outside the session.
internal fn Tier.has(self, index: Int) -> Bool { @marks.get(index) == true }

// Trial: fewer runs than this can hardly show a period, so they aren't searched. With more, a rare
// and heavy beat would get no tier to itself.
internal const fewest_searched = 4

internal type Timeline {
  internal readonly runs: [Run],
  internal readonly excess: [Micros],   // how much longer than typical each run took
  internal readonly slow: Tier,         // all of the slow runs
  internal readonly starts: Positions,  // of every run
  internal readonly step: F64,          // the median time from one run's start to the next's
}

// `slow` has the indexes of the slow runs, in rising order.
internal fn Timeline.new(runs: [Run], excess: [Micros], slow: [Size]) -> Timeline {
  require runs.size >= 2
  claim result.excess == excess and result.slow.indexes == slow

  gaps = List.filled_by(runs.size - 1, i => Size(runs[i + 1].started - runs[i].started))
  Timeline {
    runs,
    excess,
    slow: Tier(slow, runs.size),
    starts: Positions(runs.map(run => F64(run.started))),
    step: F64(max(ranks.median(gaps), 1)),  // The clock can't show less than a microsecond.
  }
}

// Returns all the slow runs, then their slower half, and so on. A rare, heavy beat that's lost
// among many light slowdowns stands out in one of the later tiers.
internal fn Timeline.tiers(self) -> List<Tier> {
  var remaining = @slow.indexes.sorted_by(index => -@runs[index].elapsed)
  var tiers = List<Tier>()
  while remaining.size >= fewest_searched {
    tiers.push(Tier(remaining.sorted(), @runs.size))
    remaining.truncate(remaining.size.ceil_div(2))
  }

  tiers
}

// Returns the median, over the bursts, of the most that one run lost.
internal fn Timeline.peak_cost(self, bursts: [Burst]) -> Micros {
  ranks.median(bursts.map(burst => ranks.percentile(@excess[burst.first..burst.last + 1], 1000)))
}

// Returns the median time from the start of a burst's first run to the end of its last.
internal fn Timeline.usual_length(self, bursts: [Burst]) -> Micros {
  ranks.median(bursts.map(burst => {
    Size(@runs[burst.last].started + @runs[burst.last].elapsed - @runs[burst.first].started)
  }))
}

internal fn Timeline.loss_in(self, burst: Burst) -> Micros {
  @excess[burst.first..burst.last + 1].sum()
}
