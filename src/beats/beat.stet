// A slowdown that recurs at a fixed period, and the runs that are put down to it.
import ../ranks
import ../run { Micros }
import ./burst { Burst, burst_reach }
import ./candidate { Candidate }
import ./limits { is_light }
import ./scale { Scale, is_near }
import ./timeline { Timeline }

// One tick may slow several runs by different amounts, so a beat's cost is measured in three ways.
// Each is a median, and each answers its own question.
// - `peak_cost` is what a tick's slowest run lost. It limits which runs the beat may take, so it
//   rises when the beat gains a heavier piece, or heavy ticks keep coming.
// - `hit_cost` is what the run in which a tick fell lost. A slower job is told from the beat by
//   this, so it leaves out the runs beside a tick, which may be that job's, and it never changes.
// - `run_cost` is what any of its runs lost. It compares two beats once both have all their runs.
pub data Beat {
  scale: Scale,
  period: F64,  // in microseconds or in runs
  peak_cost: Micros,
  hit_cost: Micros,
  show_rate: F64,                      // the share of its founder's ticks that slowed a run
  members: Set<Size> = Set(),          // the indexes of its slow runs
  left_out: Map<Size, Burst> = Map(),  // runs that were too heavy or too late, with their bursts
}

pub spec fn beats_with(index: Size, beats: [Beat]) -> Int {
  beats.count(beat => beat.members.has(index))
}

// Whether only slow runs are on the beats, and none is on two.
pub spec fn shares_out(beats: [Beat], slow: [Size]) -> Bool {
  every index: Size {
    beats_with(index, beats) <= if slow.has(index) { 1 } else { 0 }
  }
}

// Whether none of the beat's runs lost over five times its peak cost.
pub spec fn is_light_enough(beat: Beat, excess: [Micros]) -> Bool {
  every index in beat.members { (excess.get(index) else 0) <= 5 * beat.peak_cost }
}

// It has no runs yet.
internal fn Beat.founded_by(founder: Candidate, timeline: Timeline) -> Beat {
  Beat {
    scale: founder.scale,
    period: founder.period,
    peak_cost: founder.peak_cost,
    hit_cost: founder.hit_cost(timeline),
    show_rate: founder.show_rate(timeline),
  }
}

internal fn Beat.run_cost(self, timeline: Timeline) -> Micros {
  ranks.median(@members.map(index => timeline.excess[index]))
}

internal fn Beat.has_period(self, scale: Scale, period: F64) -> Bool {
  @scale == scale and is_near(period, @period, scale)
}

// Returns whether a beat in time already has a run for the tick that's nearest to this run.
internal fn Beat.covers(self, index: Size, timeline: Timeline) -> Bool {
  middle = F64(timeline.runs[index].started)
  first = timeline.runs.partition_point(run => F64(run.started) < middle - @period / 2)
  count = timeline.runs[first..].partition_point(run => F64(run.started) < middle + @period / 2)
  for near in first..first + count {
    if @members.has(near) { return true }
  }

  false
}

// Counts the beat's ticks that these runs fall at. They're in rising order.
internal fn Beat.count_ticks(self, indexes: [Size], timeline: Timeline) -> Int {
  var count = 0, next = 0.0
  for index in indexes {
    place = @scale.place_of(index, timeline)
    if place >= next {
      count += 1
      next = place + @period / 2
    }
  }

  count
}

// A count of runs has no late ticks, so it never lacks one that a looser search could supply.
internal fn Beat.lacks_tick_at(self, index: Size, timeline: Timeline) -> Bool {
  @scale is :time and not @covers(index, timeline)
}

// Returns whether most of the beat's runs are in these bursts, or beside them.
internal fn Beat.falls_with(self, bursts: [Burst]) -> Bool {
  var near = Set<Size>()
  for burst in bursts {
    for index in max(burst.first - burst_reach, 0)..=burst.last + burst_reach { near.add(index) }
  }

  2 * near.count(index => @members.has(index)) > @members.size
}

// A beat that pauses, or hits several runs in a row, is found in pieces that share a period. A much
// heavier piece that has ticks of its own is another job.
internal fn Beat.has_piece(self, piece: Candidate) -> Bool {
  @has_period(piece.scale, piece.period)
    and (is_light(piece.peak_cost, @peak_cost) or @falls_with(piece.bursts))
}
