// Decides what to make of the ticks that were too heavy or too long for their beat.
part of beat

// Fewer heavy ticks than this don't keep coming.
const fewest_heavy = 3

// Counts the beat's ticks that these runs fall at. They're in rising order.
fn Beat.count_ticks(self, indexes: [Size], timeline: Timeline) -> Int {
  var count = 0, next = 0.0
  for index in indexes {
    place = @scale.place_of(index, timeline)
    if place >= next {
      count += 1
      next = place + @period / 2
    }
  }

  count
}

fn is_mostly_left_by(candidate: Candidate, beat: Beat, unclaimed: Set<Size>) -> Bool {
  own = candidate.bursts.filter(burst => burst.has_any(index => unclaimed.has(index)))
  2 * own.count(burst => burst.has_any(index => beat.left_out.has(index))) > own.size
}

// Whether a run was left out at the tick that the burst begins at. It may reach later ticks too.
fn Beat.is_heavy_at(self, burst: Burst, timeline: Timeline) -> Bool {
  next = @scale.place_of(burst.first, timeline) + @period / 2
  burst.has_any(index => @left_out.has(index) and @scale.place_of(index, timeline) < next)
}

// Whether the beat's heavy ticks keep to the candidate's period. They're all on the beat's grid, so
// they have to stand out from its other ticks, and not just from the runs in between.
fn is_heavy_period_of(candidate: Candidate, beat: Beat, timeline: Timeline) -> Bool {
  [first, .., last] = candidate.bursts else return false
  own = Tally {
    chances: candidate.scale.ticks_between(first.first, last.first, candidate.period, timeline),
    events: candidate.bursts.count(burst => beat.is_heavy_at(burst, timeline)),
  }

  if 2 * own.events <= own.chances { return false }
  var heavy = List<Size>()
  for index in first.first..=last.last {
    if beat.left_out.has(index) { heavy.push(index) }
  }

  all = Tally {
    chances: beat.scale.ticks_between(first.first, last.first, beat.period, timeline),
    events: beat.count_ticks(heavy, timeline),
  }

  // Any two of the heavy ticks could have set the period, and the series has ten or so ways to end.
  needed = evidence_needed(10 * F64(beat.left_out.size).powi(2))
  others = all.without(own)
  others.chances > 0 and own.rate() > others.rate() and own.evidence_against(others) >= needed
}

// Returns the bursts that the beat still has runs left out of, with those that touch joined.
fn Beat.heavy_bursts(self, unclaimed: Set<Size>) -> List<Burst> {
  left = @left_out.filter_map((index, burst) => if unclaimed.has(index) { burst } else { none })
  var joined = List<Burst>()
  for burst in left.sorted_by(each => each.first) {
    if edit joined.last() is some(before) and burst.first <= before.last + 1 {
      before.last = max(before.last, burst.last)
      before.evidence = max(before.evidence, burst.evidence)
    } else {
      joined.push(burst)
    }
  }

  joined
}

// Heavy bursts keep coming if they'd cost the beat too many of its ticks, or if far more of them
// begin at its ticks than chance would put there. A long run is bound to have a tick somewhere in
// it, so only a burst with evidence counts as beginning at one.
fn Beat.keeps_having(self, heavy: [Burst], unclaimed: Set<Size>, timeline: Timeline) -> Bool {
  if heavy.size < fewest_heavy { return false }
  ticks = @count_ticks(@members.keys().sorted(), timeline)
  lost = heavy.count(burst => not burst.has_any(index => @members.has(index)))
  if lost >= fewest_heavy and 12 * lost > ticks { return true }

  usual_loss = ranks.median(heavy.map(burst => timeline.loss_in(burst)))
  alike =
    bursts_of(unclaimed.keys().sorted(), 1).count(each => 2 * timeline.loss_in(each) >= usual_loss)

  // Two runs may begin near each tick.
  by_chance = F64(alike) * 2 * F64(ticks) / F64(timeline.runs.size)
  begun = heavy.count(burst => burst.evidence > 0)
  begun >= fewest_heavy and F64(begun) > 3 * by_chance + 1
}

// Takes the runs that were left out, by the limits of the heavy ticks, for as long as those keep
// coming.
fn Beat.take_heavy_ticks(edit self, edit unclaimed: Set<Size>, timeline: Timeline) {
  claim @scale == old @scale and identical(@period, old @period)
  claim identical(@left_out, old @left_out)
  claim is_moved(old @members, old unclaimed, @members, unclaimed)
  claim every index in @members { (old @members).has(index) or (old @left_out).has(index) }
  claim if is_light_enough(old self, timeline.excess) { is_light_enough(self, timeline.excess) }

  loop {
    heavy = @heavy_bursts(unclaimed)
    if not @keeps_having(heavy, unclaimed, timeline) { return }
    @peak_cost = max(@peak_cost, timeline.peak_cost(heavy))
    limits = Limits { cost: @peak_cost, length: timeline.usual_length(heavy) }
    had = @members.size
    for index, burst in @left_out {
      if limits.admit(index, burst, timeline) and unclaimed.swap_remove(index) {
        _ = @members.add(index)
      }
    }

    if @members.size == had { return }
  }
}
