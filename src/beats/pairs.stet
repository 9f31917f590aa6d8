// Proposes grids for timers that have many other events between two ticks.
//
// Such a timer leaves no peak in the spectrum, and a chain tries too few partners to reach its next
// tick. So here an event is paired with ever more distant ones, and each pair's period is tried on
// the ticks to either side. Nearly all are given up after three or four.
part of timers

// How often a timer is expected to show at a tick.
const usual_hit_rate = 0.75

// A pair is given up at these odds, or once they're this much worse than they've been.
const worst_odds = 0.07
const worst_fall = 100.0

// No more ticks than this are needed to propose a grid.
const most_ticks = 100

// The least-squares line through some hits, each of which has a tick's number and a time.
data Line { hits: F64 = 0, mean_tick: F64 = 0, mean_time: F64 = 0, spread: F64 = 0, rise: F64 = 0 }

fn Line.add(edit self, tick: F64, time: F64) {
  @hits += 1
  off = tick - @mean_tick
  @mean_tick += off / @hits
  @mean_time += (time - @mean_time) / @hits
  @spread += off * (tick - @mean_tick)
  @rise += off * (time - @mean_time)
}

fn Line.period(self) -> F64 { @rise / @spread }

fn Line.time_of(self, tick: F64) -> F64 { @mean_time + (tick - @mean_tick) * @period() }

// How many times wider a tick's window has to be, to allow for the line's error there. It's capped,
// since a hit in a very wide window would say nothing.
fn Line.widening(self, tick: F64) -> F64 {
  min((1 + 1 / @hits + (tick - @mean_tick).powi(2) / @spread).sqrt(), 1.7)
}

// `odds` is how much likelier its hits and misses are with a timer than without.
data Lead { line: Line, first: Int = 0, last: Int = 1, odds: F64 = 1 }

// Follows a pair of events outward, a tick on each side in turn, as far as gives it the best odds.
fn lead_from(events: Positions, first: Size, second: Size, width: F64) -> Lead {
  var lead = Lead { line: Line {} }
  lead.line.add(0, events.all[first])
  lead.line.add(1, events.all[second])
  density = F64(second - first) / lead.line.period()

  var best = lead
  for turn in 0..2 * most_ticks {
    tick = if turn % 2 == 0 { lead.last + 1 } else { lead.first - 1 }
    at = lead.line.time_of(F64(tick))
    if not (events.all[0] - width <= at <= events.all[events.all.size - 1] + width) { continue }
    lead.first = min(lead.first, tick)
    lead.last = max(lead.last, tick)

    reach = width * lead.line.widening(F64(tick)) / 2

    // With no floor, a few hits among rare events would make up for any number of misses.
    chance = (2 * reach * density).clamp(0.07, 0.7)
    event = events.all[events.nearest(at)]
    if (event - at).abs() <= reach {
      lead.odds *= usual_hit_rate / chance
      lead.line.add(F64(tick), event)
    } else {
      lead.odds *= 1 - usual_hit_rate
    }

    if lead.odds > best.odds { best = lead }
    if lead.odds < worst_odds
        or lead.odds * worst_fall < best.odds
        or lead.last - lead.first >= most_ticks {
      break
    }
  }

  best
}

fn Lead.span(self) -> Span {
  Span { from: @line.time_of(F64(@first)), to: @line.time_of(F64(@last)) }
}

// The evidence that its ticks have events more often than any event has another one period later.
// If the events are a quicker timer's, they keep to all of its multiples, and none of those counts.
fn Lead.evidence(self, events: Positions, width: F64) -> F64 {
  starts = within(events, Span { ..@span(), to: @span().to - @line.period() })
  var others = Tally { chances: 0, events: 0 }
  for at in 0..starts.size by starts.size / (10 * most_ticks) + 1 {
    others.chances += 1
    if not within(events, around(starts[at] + @line.period(), width)).is_empty() {
      others.events += 1
    }
  }

  own = Tally { chances: @last - @first + 1, events: @line.hits.to_int_clamped(0, most_ticks + 1) }
  if own.rate() > others.rate() { own.evidence_against(others) } else { 0.0 }
}

// Tries the pairs that are from `nearest` to twice that many events apart.
fn Finder.try_pairs_apart(edit self, nearest: Size, edit explained: Set<Size>) {
  // A tick's run may just follow one that's slow by chance, so a stretch's second run counts too.
  var indexes = List<Size>()
  for index in @track.indexes {
    if explained.has(index) { continue }
    indexes.push(index)
    if @track.tier.has(index + 1) { indexes.push(index + 1) }
  }

  events = Positions(indexes.map(index => @track.timeline.starts.all[index]))
  width = @track.window()

  // Any hit of a timer will do to begin with, so where there are many partners, few events get
  // them. Distant partners cost the most, and beyond a point they're only tried for 45 ticks or
  // more.
  stride = nearest.isqrt() / 4 + 1
  farthest = min(2 * nearest, min(indexes.size / fewest_hits, 200 + indexes.size / 45))
  tries = F64(indexes.size * nearest / stride + 1)
  for first in 0..indexes.size by stride {
    for second in first + nearest..min(first + farthest, indexes.size) {
      if explained.has(indexes[first]) { break }

      // If most windows would have an event anyway, a hit says nothing.
      if events.all[second] - events.all[first] < 2 * width * F64(second - first) { continue }
      lead = lead_from(events, first, second, width)
      if 2 * lead.line.hits < F64(fewest_hits) or lead.odds < tries { continue }
      grid = Grid { origin: lead.line.time_of(0), period: lead.line.period() }
      if @is_known(grid, lead.span()) or lead.evidence(events, width) < tries.ln() { continue }

      // A longer period has more grids for chance to pick from.
      @try_grid(grid, lead.span(), @least_evidence + F64(nearest).ln() / 3, edit explained)
    }
  }
}

// Near pairs come first, so that a timer's runs are explained before its multiples are tried. That
// doesn't carry over to a heavier track, since a light beat can hide all but a multiple here.
fn Finder.try_pairs(edit self, take explained: Set<Size>) {
  var nearest = 1
  while nearest * fewest_hits < @track.indexes.size {
    @try_pairs_apart(nearest, edit explained)
    nearest *= 2
  }
}
