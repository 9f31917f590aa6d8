// Decides whether a run is too heavy or too late to be put down to a beat.
import ../run { Micros }
import ./burst { Burst }
import ./timeline { Timeline }

// Rule: a beat doesn't explain a run that lost over this many times what its ticks usually cost.
// The claims spell it out too.
const heaviest_share = 5

// Rule: nor does it explain a run that starts after a tick has gone on for this many times its
// usual length. Otherwise any slow stretch that began at a tick would be put down to the beat.
const longest_share = 3

// Whether ticks of that cost could account for what was lost.
internal fn is_light(lost: Micros, cost: Micros) -> Bool { lost <= heaviest_share * cost }

// What some ticks usually cost, and how long they usually last.
internal data Limits { cost: Micros, length: Micros }

// Whether such a tick could account for the run, which is in that burst.
internal fn Limits.admit(self, index: Size, burst: Burst, timeline: Timeline) -> Bool {
  delay = timeline.runs[index].started - timeline.runs[burst.first].started
  is_light(timeline.excess[index], @cost) and delay <= longest_share * @length
}
