// Returns the period and the positions of the strongest chain, with a chance at each whole number.
fn strongest(positions: [Int], slack: F64 = 0.5) -> (F64, List<Int>)? {
  events = positions.map(position => F64(position))
  chances = Positions(List.filled_by(2000, i => F64(i)))
  chains = find(Series { events: Positions(events), chances, step: 1, slack, drift: 0 }, 10)
  chain = try chains.max_by(each => each.evidence)
  (chain.period, chain.links.map(link => positions[link.event]))
}

test "a chain passes over other events, and a missing tick" {
  expect strongest([3, 100, 131, 200, 300, 377, 500, 600, 700, 941])
    == (100.0, [100, 200, 300, 500, 600, 700])
}

test "a chain doesn't pick up a stray event on a tick long after it has ended" {
  expect strongest([100, 200, 300, 400, 500, 600, 1200]) == (100.0, [100, 200, 300, 400, 500, 600])
}

test "an event may be off its tick by the slack, and no more" {
  positions = [0, 201, 399, 600, 802, 1000, 1200]
  expect strongest(positions, slack: 3) == (200.0, copy positions[..])
  expect strongest(positions) is none
}

test "a chain reaches back to a first gap that was misleading" {
  positions = [2, 200, 402, 602, 802, 1002, 1202, 1402]
  expect strongest(positions, slack: 3) == (200.0, copy positions[..])
}

test "a few even gaps aren't enough" {
  expect strongest([]) is none
  expect strongest([100]) is none
  expect strongest([100, 200, 300, 400]) is none
}

test "an unbroken stretch of events has no period" {
  expect strongest(List.filled_by(300, i => 500 + i)) is none
}

test "events at the same position have no period" {
  expect strongest(List.filled(20, 7), slack: each(0.0, 0.5)) is none
}

test "a long chain isn't followed again from each stray event beside it" {
  var events = List<F64>()
  for tick in 0..400 {
    events.push(F64(100 * tick))
    if tick % 7 == 3 { events.push(F64(100 * tick + 1)) }
  }

  chances = Positions(List.filled_by(40_000, i => F64(i)))
  chains = find(Series { events: Positions(events), chances, step: 1, slack: 2, drift: 0 }, 10)
  at_period = chains.filter(chain => (chain.period - 100).abs() < 2)
  expect at_period.map(chain => chain.links.size) == [400]
}
