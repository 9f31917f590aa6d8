// Finds the stretches of runs that went over a bar, so that one slowdown counts once however many
// runs it slowed.
import ./run { Micros }

// These are indexes of runs.
pub data Spike { first: Size, last: Size, slowest: Size }

// Whether its runs are all over the bar and those beside it aren't, and it names the earliest of
// its slowest runs.
spec fn is_spike(spike: Spike, excess: [Micros], bar: Int) -> Bool {
  spike.first <= spike.slowest <= spike.last < excess.size
    and (every at in spike.first..=spike.last { bar < excess[at] <= excess[spike.slowest] })
    and (every at in spike.first..spike.slowest { excess[at] < excess[spike.slowest] })
    and (spike.first == 0 or excess[spike.first - 1] <= bar)
    and (spike.last + 1 == excess.size or excess[spike.last + 1] <= bar)
}

fn spike_from(first: Size, excess: [Micros], bar: Micros) -> Spike {
  var spike = Spike { first, last: first, slowest: first }
  while spike.last + 1 < excess.size and excess[spike.last + 1] > bar {
    spike.last += 1
    if excess[spike.last] > excess[spike.slowest] { spike.slowest = spike.last }
  }

  spike
}

pub fn find(excess: [Micros], bar: Micros) -> List<Spike> {
  claim every spike in result { is_spike(spike, excess, bar) }

  // Each stretch that's over the bar is listed once.
  claim result.map(spike => spike.first) == range_list(0, excess.size)
    .filter(at => excess[at] > bar and (at == 0 or excess[at - 1] <= bar))

  var spikes = List<Spike>()
  for at, lost in excess {
    if lost > bar and (at == 0 or excess[at - 1] <= bar) {
      spikes.push(spike_from(at, excess, bar))
    }
  }

  spikes
}

test "a spike is unbroken, and its slowest run is the earliest on a tie" {
  expect find([6, 0, 5, 7, 9, 9, 6, 5, 8], 5) == [
    Spike { first: 0, last: 0, slowest: 0 },
    Spike { first: 3, last: 6, slowest: 4 },
    Spike { first: 8, last: 8, slowest: 8 },
  ]
}
