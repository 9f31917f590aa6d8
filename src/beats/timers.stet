// Finds steady timers, even ones that are only a few runs long or often skip a tick.
//
// A tick is only seen from the start of the run that it slows. If ticks are four runs apart, the
// gap between two says too little for a chain to follow. But all of a steady timer's ticks lie on
// one grid, which can be fitted to many of them at once.
//
// A peak in the spectrum of some nearby events proposes a grid, or else a pair of distant ones
// does. It's then fitted to more and more of the session. It's a timer if the runs that start just
// before its ticks are slow far more often than the others.
part pairs

import math { tau }
import ../ranks
import ./burst { Burst }
import ./evidence { Tally }
import ./positions { Positions }
import ./ratio { Ratio, is_over }
import ./timeline { Tier, Timeline }

// Rule: a timer that slowed a run at fewer ticks than this is left to the chains.
const fewest_hits = 20

// Trial: how many of a timer's ticks have to show, of those that chance doesn't account for. It's
// under the half that's promised, to allow for hidden ticks. Lower lets in grids at a fraction of a
// period.
const least_hit_rate = 0.35

// Trial: how short a period may be, in runs. It's under the four that are promised, which leaves
// room for the time between runs. With less, hardly a run would start between two windows.
const shortest_period = 2.3

// Trial: how widely the runs that a tick slows may start, in runs. Narrower misses ticks, and wider
// lets more chance runs in.
const window_runs = 1.3

// One tier of a session. An event is a run in the tier that follows one that isn't, so a slow
// stretch counts only once.
type Track {
  timeline: read Timeline,
  tier: read Tier,
  chances: Positions,   // the starts of the runs that could have been events
  events: Positions,    // the starts of those that were
  indexes: List<Size>,  // the events' runs
}

fn Track.new(timeline: Timeline, tier: Tier) -> Track {
  var chances = List<F64>(), events = List<F64>(), indexes = List<Size>()
  for index, start in timeline.starts.all {
    if tier.has(index - 1) { continue }
    chances.push(start)
    if tier.has(index) {
      events.push(start)
      indexes.push(index)
    }
  }

  Track { timeline, tier, chances: Positions(chances), events: Positions(events), indexes }
}

fn Track.window(self) -> F64 { window_runs * @timeline.step }

data Span { from: F64, to: F64 }

fn around(middle: F64, width: F64) -> Span {
  Span { from: middle - width / 2, to: middle + width / 2 }
}

fn Span.length(self) -> F64 { @to - @from }

fn Span.middle(self) -> F64 { (@from + @to) / 2 }

fn within(positions: Positions, span: Span) -> [F64] {
  positions.all[positions.count_before(span.from)..positions.count_before(span.to)]
}

// The middles of the windows in which a timer's events start.
data Grid { origin: F64, period: F64 }

fn Grid.nearest(self, at: F64) -> F64 { @origin + ((at - @origin) / @period).round() * @period }

// Derived: events at random have a power of 1 on average, and this much at one frequency in a
// hundred.
const least_power = 4.5

// Trial: a block of events is tried for this many ticks or more, up to this many for each event. A
// narrower range misses timers, and a wider one takes longer.
const fewest_cycles = 8.0
const most_cycles_per_event = 3.0

// Returns the grids that these events are bunched on, by Rayleigh's test.
fn proposals(events: [F64], shortest: F64) -> List<Grid> {
  span = Span { from: events[0], to: events[events.size - 1] }
  count = F64(events.size)

  // Each event is a point on the unit circle, which turns further as the frequency rises.
  cycles_per_try = 0.25
  turns = events.map(event => {
    angle = tau * cycles_per_try * (event - span.middle()) / span.length()
    (angle.cos(), angle.sin())
  })

  var points = List.filled(events.size, (1.0, 0.0)), cycles = 0.0
  var grids = List<Grid>(), last_power = 0.0, is_rising = false, last_sum = (0.0, 0.0)
  while cycles <= min(most_cycles_per_event * count, span.length() / shortest) {
    var sum = (0.0, 0.0)
    for at, edit point in points {
      (x, y) = point
      point = (x * turns[at].0 - y * turns[at].1, x * turns[at].1 + y * turns[at].0)
      sum = (sum.0 + point.0, sum.1 + point.1)
    }

    power = (sum.0 * sum.0 + sum.1 * sum.1) / count
    if is_rising and power <= last_power and last_power >= least_power and cycles >= fewest_cycles {
      period = span.length() / cycles
      grids.push(Grid {
        origin: span.middle() + period * last_sum.1.atan2(last_sum.0) / tau,
        period,
      })
    }

    is_rising = power > last_power
    last_power = power
    last_sum = sum
    cycles += cycles_per_try
  }

  grids
}

// Trial: the weights of the events in each eighth of a window. They favor a grid that has them
// centered.
const weights = [2, 3, 4, 4, 4, 4, 3, 2]

// Shifts and stretches the grid by up to `width` or so, to get the most events into windows of that
// width.
fn Track.refit(self, grid: Grid, span: Span, width: F64) -> Grid {
  events = within(@events, span)
  origin = grid.nearest(span.middle())
  eighth = width / 8
  var best = grid, best_score = 0
  for stretch in -10..=10 {
    tried = Grid { origin, period: grid.period * (1 + 2 * F64(stretch) * eighth / span.length()) }
    var counts = [0; 24]
    for event in events {
      if ((event - tried.nearest(event)) / eighth + 12).floor().to_int(0, 23) is some(bin) {
        counts[bin] += 1
      }
    }

    for first in 0..=16 {
      var score = 0
      for at, weight in weights { score += weight * counts[first + at] }
      if score > best_score {
        best_score = score
        best = Grid { ..tried, origin: origin + F64(first - 8) * eighth }
      }
    }
  }

  best
}

fn Track.tally(self, span: Span) -> Tally {
  Tally { chances: within(@chances, span).size, events: within(@events, span).size }
}

// `seen` is what's in the tick's window. That has no chances if a slow run hid the tick.
data Tick { at: F64, seen: Tally }

fn Tick.is_hit(self) -> Bool { @seen.events > 0 }

fn tally_of(ticks: [Tick]) -> Tally {
  Tally {
    chances: ticks.sum(tick => tick.seen.chances),
    events: ticks.sum(tick => tick.seen.events),
  }
}

// A stretch of a grid. `between` is what's in its span, but in none of its windows.
data Fit { grid: Grid, span: Span, ticks: List<Tick>, between: Tally }

fn Track.fit_of(self, grid: Grid, take ticks: List<Tick>) -> Fit? {
  span = Span {
    from: (try ticks.first()).at - grid.period / 2,
    to: (try ticks.last()).at + grid.period / 2,
  }

  between = @tally(span).without(tally_of(ticks))
  Fit { grid, span, ticks, between }
}

fn Fit.hits(self) -> Int { @ticks.count(tick => tick.is_hit()) }

// How likely a tick is to have an event by chance.
fn Fit.chance(self) -> F64 { window_runs * @between.rate() }

// How many more events these ticks have than chance would give them.
fn Fit.surplus(self, ticks: [Tick]) -> F64 {
  seen = tally_of(ticks)
  F64(seen.events) - F64(seen.chances) * @between.rate()
}

// The evidence that its windows have another rate than the time between them.
fn Fit.evidence(self) -> F64 { tally_of(@ticks).evidence_against(@between) }

// Trial: a stretch may fall this far short of the evidence that's needed, if it stands out from the
// runs in a span this many times as long. If not, it needs this much more. Stricter values lose
// timers of about fifty ticks, and looser ones give noise a beat too often.
const evidence_forgiven = 4.0
const surrounding_spans = 5.0
const evidence_added = 2.0

// A stretch is picked for how well it stands out, so noise gives one now and then, mostly where the
// time between its ticks happens to be quiet. It takes much more evidence to rule that out, unless
// the ticks stand out from the runs around the stretch too. The more events, the more stretches
// there are to pick from.
fn Track.is_convincing(self, fit: Fit, least_evidence: F64) -> Bool {
  needed = least_evidence + F64(@indexes.size).ln()
  if fit.hits() < fewest_hits or fit.evidence() < max(least_evidence, needed - evidence_forgiven) {
    return false
  }

  seen = tally_of(fit.ticks)
  others = @tally(around(fit.span.middle(), surrounding_spans * fit.span.length())).without(seen)
  seen.evidence_against(others) >= needed or fit.evidence() >= needed + evidence_added
}

fn Fit.shows_often(self) -> Bool {
  shown = F64(@ticks.count(tick => tick.seen.chances > 0))
  @chance() < 1 and @surplus(@ticks) >= least_hit_rate * shown * (1 - @chance())
}

// Returns the ticks that are nearest to the span's ends, and those in between.
fn Track.ticks(self, grid: Grid, span: Span) -> List<Tick> {
  var ticks = List<Tick>(), at = grid.nearest(span.from)
  while at <= span.to + grid.period / 2 {
    ticks.push(Tick { at, seen: @tally(around(at, @window())) })
    at += grid.period
  }

  ticks
}

// Trial: the chance of a stray hit is held within these when a stretch is cut. With a lower floor,
// one stray would outweigh many misses. With a higher ceiling, a hit would count for nothing.
const least_chance = 0.02
const most_chance = 0.25

// Returns the stretch of the grid that looks most like a timer, if it shows often enough there.
fn Track.best_stretch(self, grid: Grid, span: Span) -> Fit? {
  // A fit to a short span can shrink the period to nothing.
  if grid.period < shortest_period * @timeline.step { return none }

  ticks = @ticks(grid, span)
  chance = (try @fit_of(grid, ticks)).chance().clamp(least_chance, most_chance)
  var first = 0, sum = 0.0, best = (0, 0), best_sum = 0.0
  for index, tick in ticks {
    if sum <= 0 {
      first = index
      sum = 0
    }

    odds = if tick.is_hit() { least_hit_rate / chance } else { (1 - least_hit_rate) / (1 - chance) }
    if tick.seen.chances > 0 { sum += odds.ln() }
    if sum > best_sum {
      best = (first, index + 1)
      best_sum = sum
    }
  }

  fit = try @fit_of(grid, ticks[best.0..best.1])
  if fit.shows_often() { fit } else { none }
}

// A stretch of a grid that has been followed already.
data Trail { grid: Grid, span: Span }

// Whether the period would stay within half a tick of the trail's, for that long.
fn Trail.keeps_pace(self, period: F64, length: F64) -> Bool {
  (length / @grid.period - length / period).abs() < 0.5
}

// Each trail is listed under every page of events that it crosses, so that looking for those at one
// moment takes no longer in a long session.
type Trails { events: read Positions, pages: List<List<Trail>> }

const events_per_page = 20

fn Trails.new(events: Positions) -> Trails {
  Trails { events, pages: List.filled(events.all.size / events_per_page + 1, List<Trail>()) }
}

fn Trails.page_of(self, at: F64) -> Size { @events.count_before(at) / events_per_page }

fn Trails.add(edit self, trail: Trail) {
  for page in @page_of(trail.span.from)..=@page_of(trail.span.to) { @pages[page].push(trail) }
}

fn Trails.through(self, at: F64) -> List<Trail> {
  @pages[@page_of(at)].filter(trail => trail.span.from <= at <= trail.span.to)
}

// Fits a rough grid to ever narrower windows.
fn Track.sharpen(self, rough: Grid, span: Span) -> Grid {
  var grid = rough, width = rough.period / 2
  while width > @window() {
    width = max(width / 2, @window())
    grid = @refit(grid, span, width)
  }

  grid
}

// Takes a grid that was proposed for `span`, and doubles the span for as long as that adds hits.
//
// Returns none if it turns into one of the `known` trails. Nearly every block of a timer's events
// proposes a grid that's a little off, and each would have the whole timer followed again.
fn Track.follow(self, grid: Grid, span: Span, known: [Trail]) -> Fit? {
  var fit = try @best_stretch(grid, span)
  loop {
    middle = fit.grid.nearest(fit.span.middle())
    is_known = known.any(trail => {
      trail.keeps_pace(fit.grid.period, fit.span.length())
        and (trail.grid.nearest(middle) - middle).abs() < @window()
    })

    if is_known { return none }
    wider = Span {
      from: max(fit.span.from - fit.span.length() / 2, @timeline.starts.all[0]),
      to: min(
        fit.span.to + fit.span.length() / 2,
        @timeline.starts.all[@timeline.starts.all.size - 1],
      ),
    }

    next = @best_stretch(@refit(fit.grid, wider, @window()), wider) else return fit
    if next.hits() <= fit.hits() { return fit }
    is_stronger = next.evidence() > fit.evidence()
    fit = next
    if not is_stronger { return fit }
  }
}

// Trial: the most ticks after which a grid's hits are checked for repeating. Two timers whose joint
// pattern is longer can be listed as one that divides them both.
const longest_pattern = 16

// Trial: a pattern needs evidence of one for each of its places, and this much more. With less,
// ticks that are skipped at random would make a pattern. With more, a short session's would be
// missed.
const pattern_evidence = 5

// Trial: a place in a pattern shows if its surplus is over this share of the best place's, plus
// this many times its scatter. If these were lower, stray runs would fill the empty places. If
// higher, the places of a faint timer would look empty.
const least_place_share = 0.1
const least_place_scatters = 3.0

// Derived: a timer is promised if most of its ticks show, so an overtone has no more than half.
const overtone_share = Ratio(1, 2)

// Derived: but a timer on every second tick and another on every third fill this share. With less,
// they'd be listed as one. With more, a timer that skips ticks in a pattern would be dropped.
const paired_overtone_share = Ratio(2, 3)

// Whether the grid only takes in the ticks of slower timers. Its hits then repeat a pattern, which
// has no more than half of its ticks, or has every second tick and a few of the others.
fn Fit.is_overtone(self) -> Bool {
  for length in 2..=longest_pattern {
    var places = List.filled(length, List<Tick>())
    for index, tick in @ticks { places[index % length].push(tick) }
    evidence = places.sum(ticks => tally_of(ticks).likelihood()) - tally_of(@ticks).likelihood()
    if evidence < F64(length + pattern_evidence) { continue }

    most = places.map(ticks => @surplus(ticks)).max_by(surplus => surplus) else panic("it has two")
    var shown = [0, 0]  // at even places, and at odd ones
    for at, ticks in places {
      scatter = (F64(ticks.size) * @chance()).sqrt()
      least = least_place_share * most + least_place_scatters * scatter
      if @surplus(ticks) > least { shown[at % 2] += 1 }
    }

    has_every_second = length % 2 == 0 and shown.has(length / 2)
    share = if has_every_second { paired_overtone_share } else { overtone_share }
    if not is_over(shown.sum(), share, length) { return true }
  }

  false
}

// Returns the run that made a tick a hit.
fn Track.run_at(self, tick: Tick) -> Size {
  @indexes[@events.count_before(around(tick.at, @window()).from)]
}

fn Track.hit_runs(self, fit: Fit) -> List<Size> {
  fit.ticks.filter(tick => tick.is_hit()).map(tick => @run_at(tick))
}

fn commonest(values: [Int]) -> Int {
  var counts = Map<Int, Int>()
  for value in values { counts.increment(value) }
  counts.entry_list().max_by(entry => entry.value)?.key else panic("a fit has many hits")
}

// Trial: a count of runs may seem to slip this often, plus this many times what chance would give.
// With less, a count among stray runs would be listed in time. With more, a timer that seldom slips
// would be listed in runs.
const slips_excused = 2.0
const slips_per_chance = 2.0

// If runs are even, a slowdown every few of them also keeps time. But a timer sooner or later slips
// from one run to the next, and then has hits where a count of runs has no slow run.
fn Track.is_count(self, fit: Fit) -> Bool {
  hits = @hit_runs(fit).map(index => Int(index))

  every = commonest(List.filled_by(hits.size - 1, i => hits[i + 1] - hits[i]))
  place = commonest(hits.map(index => index % every))

  // It can be a long time in slipping, and slows both runs meanwhile.
  var streak = 0
  for tick in fit.ticks {
    streak = if tick.is_hit() and @run_at(tick) % every != place { streak + 1 } else { 0 }
    if streak == fewest_hits { return false }
  }

  slipped = hits.count(index => {
    counted = index - (index - place + every / 2).floor_mod(every) + every / 2
    not @timeline.slow.has(counted)
  })

  // Among many slow runs, chance alone could excuse any number of slips.
  by_chance = fit.chance() * F64(fit.ticks.size - hits.size + slipped)
  F64(slipped) <= slips_excused + slips_per_chance * by_chance and 2 * slipped < hits.size
}

// Trial: a job's slow runs come up to this many runs apart. With less, it would lose its later
// runs. With more, it would take another job's.
const longest_lull = 6

// Trial: a busy slice has this many times the quiet rate of slow runs, and at least this rate.
// Slices need this much evidence of that. If any were lower, a timer would take the stray runs
// beside its ticks. If higher, a job that takes turns with the command would lose some of its runs.
const times_quiet = 3.0
const least_busy_rate = 0.1
const least_busy_evidence = 5.0

// Returns how many of the first slices have far more slow runs than `quiet` of their runs. There
// are `size` slices, and one that no run started in is none.
fn busy_count(size: Size, quiet: F64, slice_at: fn(Int) -> Tally?) -> Size {
  busy = max(times_quiet * quiet, least_busy_rate)
  if busy >= 1 { return 0 }
  var sum = 0.0, best_sum = least_busy_evidence, count = 0
  for at in 0..size {
    if at > count + longest_lull { break }
    slice = slice_at(at) else continue
    sum += F64(slice.events) * (busy / quiet).ln()
    sum += F64(slice.chances - slice.events) * ((1 - busy) / (1 - quiet)).ln()
    if sum > best_sum {
      best_sum = sum
      count = at + 1
    }
  }

  count
}

// Returns the part of the period that the timer is at work, from its tick. That has the run which
// the tick fell in, and the next. A job that takes turns with the command slows other runs here and
// there, so it also has the slices to either side that are much busier than the quietest third.
fn Track.working_part(self, fit: Fit) -> Span {
  core = Span { from: 0, to: @window() }
  rest = fit.grid.period - core.to - @timeline.step
  count = (rest / @timeline.step).floor().to_int(3, Size.largest()) else return core
  width = rest / F64(count)

  // If there are long gaps between runs, there can be far more slices than runs.
  var slices = Map<Int, Tally>()
  for tick in fit.ticks {
    from = tick.at + core.to
    for index in @timeline.starts.count_before(from)..@timeline.starts.count_before(from + rest) {
      at = ((@timeline.starts.all[index] - from) / width).to_int_clamped(0, count - 1)
      edit slice = slices.get_or_insert(at, Tally { chances: 0, events: 0 })
      slice.chances += 1
      if @timeline.slow.has(index) { slice.events += 1 }
    }
  }

  // Two more slow runs are assumed, so that a short session isn't taken for a silent one.
  var quiet = 1.0
  for third in 0..3 {
    part = slices.filter_map((at, slice) => {
      if count * third / 3 <= at < count * (third + 1) / 3 { slice } else { none }
    })

    quiet =
      min(quiet, F64(part.sum(each => each.events) + 2) / F64(part.sum(each => each.chances) + 2))
  }

  after = busy_count(count, quiet, at => slices.get(at))
  before = busy_count(count - after, quiet, at => slices.get(count - 1 - at))
  Span { from: -F64(before) * width, to: core.to + F64(after) * width }
}

// Returns the first and last slow run while the timer is at work, and goes on through any that
// follow unbroken before `next`. A tick that comes after the session has none.
fn Track.burst_in(self, working: Span, next: F64) -> (Size, Size)? {
  if working.from > @timeline.starts.all[@timeline.starts.all.size - 1] + @window() { return none }

  var first = max(@timeline.starts.count_before(working.from) - 1, 0)
  var last = @timeline.starts.count_before(working.to) - 1
  while first <= last and not @timeline.slow.has(first) { first += 1 }
  if first > last { return none }

  while not @timeline.slow.has(last) { last -= 1 }
  while @timeline.slow.has(last + 1) and @timeline.starts.all[last + 1] < next { last += 1 }
  (Size(first), Size(last))
}

// Trial: a timer has ended once it skips as many ticks in a row as it would with this chance. If it
// were higher, a timer would lose its last runs. If lower, it would take strays after its end.
const ending_chance = 0.001

// A stretch is cut at a few misses, so this looks on past its ends.
fn Track.bursts(self, fit: Fit) -> List<Burst> {
  miss_rate = 1 - F64(fit.hits()) / F64(fit.ticks.size)
  margin = if miss_rate > 0 { (ending_chance.ln() / miss_rate.ln()).floor() } else { 0.0 }
  span = around(fit.span.middle(), fit.span.length() + (2 * margin - 1) * fit.grid.period)
  part = @working_part(fit)
  hit_evidence = fit.evidence() / F64(fit.hits())
  @ticks(fit.grid, span).filter_map(tick => {
    working = Span { from: tick.at + part.from, to: tick.at + part.to }
    next = working.from + fit.grid.period - @window() / 2
    (first, last) = try @burst_in(working, next)
    if not tick.is_hit() { return Burst { first, last } }
    Burst { first, last, evidence: hit_evidence, lead: @run_at(tick) - first }
  })
}

// Trial: these make a hit worth a little more than in a count of runs, which `is_count` has ruled
// out, and make a miss cost just enough to break a tie. If a hit were worth less, a count that fits
// for a while would outrank the timer. If a miss cost more, so would a multiple of its period.
const hit_worth = 0.9
const miss_cost = 0.1

// `strength` is for competing with chains.
internal data Timer { period: F64, bursts: List<Burst>, evidence: F64, strength: F64 }

fn Track.timer(self, fit: Fit) -> Timer {
  [first, .., last] = fit.ticks else panic("a stretch begins and ends with a hit")
  ticks = F64(fit.ticks.size)
  hits = F64(fit.hits())
  runs_per_event = F64(within(@timeline.starts, fit.span).size) / (ticks + F64(fit.between.events))
  Timer {
    period: (@timeline.starts.all[@run_at(last)] - @timeline.starts.all[@run_at(first)])
      / (ticks - 1),
    bursts: @bursts(fit),
    evidence: fit.evidence(),
    strength: hits * (hit_worth * runs_per_event).ln() - miss_cost * (ticks - hits),
  }
}

// Trial: a hit that lost over this many times the usual may be another timer's too. With more, a
// rare timer would lose the ticks that it shares with a quick one. With less, the search takes
// longer.
const heaviest_explained = 2

// Returns the hits that a beat accounts for.
internal fn explained_among(hits: [Size], timeline: Timeline) -> List<Size> {
  usual = ranks.median(hits.map(index => timeline.excess[index]))
  hits.filter(index => timeline.excess[index] <= heaviest_explained * usual)
}

// The search of one track.
type Finder { track: read Track, least_evidence: F64, trails: Trails, timers: List<Timer> = [] }

fn Finder.is_known(self, grid: Grid, span: Span) -> Bool {
  @trails.through(span.middle()).any(trail => trail.keeps_pace(grid.period, span.length()))
}

fn Finder.try_grid(
  edit self,
  grid: Grid,
  span: Span,
  least_evidence: F64,
  edit explained: Set<Size>,
) {
  fit = @track.follow(grid, span, @trails.through(span.middle())) else return
  if not @track.is_convincing(fit, least_evidence) { return }
  @trails.add(Trail { grid: fit.grid, span: fit.span })
  if fit.is_overtone() { return }
  explained.extend(explained_among(@track.hit_runs(fit), @track.timeline))
  if not @track.is_count(fit) { @timers.push(@track.timer(fit)) }
}

// Trial: a long block finds a timer among other events, and a short one finds a timer that doesn't
// last.
const block_sizes = [Size(80), 20]

// Tries the peaks in the spectrum of each block of that many events.
fn Finder.try_peaks(edit self, size: Size, edit explained: Set<Size>) {
  events = @track.events.all
  for first in 0..events.size by size / 4 {
    block = events[max(min(first, events.size - size), 0)..].first_items(size)
    if block.size < fewest_hits { break }
    span = Span { from: block[0], to: block[block.size - 1] }
    for grid in proposals(block, shortest_period * @track.timeline.step) {
      if @is_known(grid, span) { continue }
      @try_grid(@track.sharpen(grid, span), span, @least_evidence, edit explained)
    }

    if first + size >= events.size { break }
  }
}

// Returns the timers with at least that much evidence. They overlap, since a timer also gives grids
// at multiples of its period. They're found by the tier's runs, but take any slow run at a tick.
//
// `explained` gains the runs that the spectrum's grids account for. Those in it aren't paired,
// which would only find every multiple of their period.
internal fn find(
  timeline: Timeline,
  tier: Tier,
  least_evidence: F64,
  edit explained: Set<Size>,
) -> List<Timer> {
  track = Track(timeline, tier)
  var finder = Finder { track, least_evidence, trails: Trails(track.events) }

  for size in block_sizes { finder.try_peaks(size, edit explained) }
  finder.try_pairs(copy explained)
  finder.timers
}
