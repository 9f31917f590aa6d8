// Proposes grids for timers that have many other events between two ticks.
//
// Such a timer leaves no peak in the spectrum, and a chain tries too few partners to reach its next
// tick. So here an event is paired with ever more distant ones, and each pair's period is tried on
// the ticks to either side. Nearly all are given up after three or four.
part of timers

// Trial: how often a timer is expected to show at a tick. If it were higher, one that often skips
// would be given up. If lower, chance pairs would be followed for longer.
const usual_hit_rate = 0.75

// Trial: a pair is given up at these odds, or once they're this much worse than they've been.
// Giving up sooner loses timers that skip a few ticks, and later takes longer.
const worst_odds = 0.07
const worst_fall = 100.0

// Trial: no more ticks than this are needed to propose a grid. More would only take longer.
const most_ticks = 100

// Trial: a window is widened by at most this much, since a hit in a very wide one would say
// nothing.
const most_widening = 1.7

// Trial: the chance of a stray hit is held within these. With no floor, a few hits among rare
// events would make up for any number of misses. The ceiling keeps a hit from counting against a
// timer.
const least_stray_chance = 0.07
const most_stray_chance = 0.7

// The least-squares line through some hits, each of which has a tick's number and a time.
data Line { hits: F64 = 0, mean_tick: F64 = 0, mean_time: F64 = 0, spread: F64 = 0, rise: F64 = 0 }

fn Line.add(edit self, tick: F64, time: F64) {
  @hits += 1
  off = tick - @mean_tick
  @mean_tick += off / @hits
  @mean_time += (time - @mean_time) / @hits
  @spread += off * (tick - @mean_tick)
  @rise += off * (time - @mean_time)
}

fn Line.period(self) -> F64 { @rise / @spread }

fn Line.time_of(self, tick: F64) -> F64 { @mean_time + (tick - @mean_tick) * @period() }

// How many times wider a tick's window has to be, to allow for the line's error there.
fn Line.widening(self, tick: F64) -> F64 {
  min((1 + 1 / @hits + (tick - @mean_tick).powi(2) / @spread).sqrt(), most_widening)
}

// `odds` is how much likelier its hits and misses are with a timer than without.
data Lead { line: Line, first: Int = 0, last: Int = 1, odds: F64 = 1 }

// Follows a pair of events outward, a tick on each side in turn, as far as gives it the best odds.
fn lead_from(events: Positions, first: Size, second: Size, width: F64) -> Lead {
  var lead = Lead { line: Line {} }
  lead.line.add(0, events.all[first])
  lead.line.add(1, events.all[second])
  density = F64(second - first) / lead.line.period()

  var best = lead
  for turn in 0..2 * most_ticks {
    tick = if turn % 2 == 0 { lead.last + 1 } else { lead.first - 1 }
    at = lead.line.time_of(F64(tick))
    if not (events.all[0] - width <= at <= events.all[events.all.size - 1] + width) { continue }
    lead.first = min(lead.first, tick)
    lead.last = max(lead.last, tick)

    reach = width * lead.line.widening(F64(tick)) / 2
    chance = (2 * reach * density).clamp(least_stray_chance, most_stray_chance)
    event = events.all[events.nearest(at)]
    if (event - at).abs() <= reach {
      lead.odds *= usual_hit_rate / chance
      lead.line.add(F64(tick), event)
    } else {
      lead.odds *= 1 - usual_hit_rate
    }

    if lead.odds > best.odds { best = lead }
    if lead.odds < worst_odds
        or lead.odds * worst_fall < best.odds
        or lead.last - lead.first >= most_ticks {
      break
    }
  }

  best
}

fn Lead.span(self) -> Span {
  Span { from: @line.time_of(F64(@first)), to: @line.time_of(F64(@last)) }
}

// The evidence that its ticks have events more often than any event has another one period later.
// If the events are a quicker timer's, they keep to all of its multiples, and none of those counts.
fn Lead.evidence(self, events: Positions, width: F64) -> F64 {
  starts = within(events, Span { ..@span(), to: @span().to - @line.period() })
  var others = Tally { chances: 0, events: 0 }
  for at in 0..starts.size by starts.size / (10 * most_ticks) + 1 {
    others.chances += 1
    if not within(events, around(starts[at] + @line.period(), width)).is_empty() {
      others.events += 1
    }
  }

  own = Tally { chances: @last - @first + 1, events: @line.hits.to_int_clamped(0, most_ticks + 1) }
  if own.rate() > others.rate() { own.evidence_against(others) } else { 0.0 }
}

// Trial: any hit of a timer will do to begin with, so events are skipped: one more for each time
// that this goes into the square root of their partners. If it were lower, all of a timer's hits
// could be skipped. If higher, the search would take longer.
const stride_divisor = 4

// Trial: distant partners cost the most. Beyond this many events apart, they're only tried as far
// as leaves room for this many ticks, which is a little under the fifty that are promised. Reaching
// less far loses rare timers among many slow runs, and farther takes longer.
const near_partners = 200
const fewest_distant_ticks = 45

// Derived: with fewer than this many windows to an event, most would have one anyway, so a hit says
// nothing.
const least_windows_per_event = 2.0

// Trial: a lead needs only half of a timer's hits, since its grid is then followed further. With
// more, a timer whose lead ends early would be missed. With fewer, many more grids would be tried.
const fewest_lead_hits = F64(fewest_hits) / 2

// Trial: a longer period has more grids for chance to pick from, so its evidence rises by the log
// of its partners, divided by this. If it were higher, noise would get rare timers. If lower, real
// ones would be missed.
const distance_divisor = 3.0

// Tries the pairs that are from `nearest` to twice that many events apart.
fn Finder.try_pairs_apart(edit self, nearest: Size, edit explained: Set<Size>) {
  // A tick's run may just follow one that's slow by chance, so a stretch's second run counts too.
  var indexes = List<Size>()
  for index in @track.indexes {
    if explained.has(index) { continue }
    indexes.push(index)
    if @track.tier.has(index + 1) { indexes.push(index + 1) }
  }

  events = Positions(indexes.map(index => @track.timeline.starts.all[index]))
  width = @track.window()
  stride = nearest.isqrt() / stride_divisor + 1
  reach = min(indexes.size / fewest_hits, near_partners + indexes.size / fewest_distant_ticks)
  farthest = min(2 * nearest, reach)
  tries = F64(indexes.size * nearest / stride + 1)
  for first in 0..indexes.size by stride {
    for second in first + nearest..min(first + farthest, indexes.size) {
      if explained.has(indexes[first]) { break }
      period = events.all[second] - events.all[first]
      if period < least_windows_per_event * width * F64(second - first) { continue }

      lead = lead_from(events, first, second, width)
      if lead.line.hits < fewest_lead_hits or lead.odds < tries { continue }
      grid = Grid { origin: lead.line.time_of(0), period: lead.line.period() }
      if @is_known(grid, lead.span()) or lead.evidence(events, width) < tries.ln() { continue }

      needed = @least_evidence + F64(nearest).ln() / distance_divisor
      @try_grid(grid, lead.span(), needed, edit explained)
    }
  }
}

// Near pairs come first, so that a timer's runs are explained before its multiples are tried. That
// doesn't carry over to a heavier track, since a light beat can hide all but a multiple here.
fn Finder.try_pairs(edit self, take explained: Set<Size>) {
  var nearest = 1
  while nearest * fewest_hits < @track.indexes.size {
    @try_pairs_apart(nearest, edit explained)
    nearest *= 2
  }
}
