// Every search gives its findings as bursts, one for each tick that slowed a run.

// Trial: one job may slow several runs, up to this far apart. With less, such a job is found in
// pieces. With more, a quick beat's ticks run together.
internal const burst_reach = 4

// The slow runs at one tick, and the evidence that they added. A steady timer's may begin `lead`
// runs before the one in which the tick was seen.
pub data Burst { first: Size, last: Size, evidence: F64 = 0, lead: Int = 0 }

internal fn Burst.hit(self) -> Size { @first + @lead }

internal fn Burst.has_any(self, is_wanted: fn(Size) -> Bool) -> Bool {
  for index in @first..=@last {
    if is_wanted(index) { return true }
  }

  false
}

// Joins runs that are at most `reach` apart. The indexes are in rising order.
internal fn bursts_of(indexes: [Size], reach: Size) -> List<Burst> {
  var bursts = List<Burst>()
  for index in indexes {
    if edit bursts.last() is some(burst) and index - burst.last <= reach {
      burst.last = index
    } else {
      bursts.push(Burst { first: index, last: index })
    }
  }

  bursts
}
