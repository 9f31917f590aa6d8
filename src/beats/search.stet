// Looks for slowdowns that recur at a fixed period. This is the way in to the folder.
//
// The session becomes a `timeline`, and then there are three steps.
// 1. `propose` runs the searches of `counts`, `chains` and `timers`, which each give candidates.
// 2. `share` gives the slow runs to those, from the strongest down. `judge` says whether each is a
//    new beat, more of an old one or neither, with the help of `beside` and `heavy`. `limits` says
//    which runs are too heavy or too late for it.
// 3. `faint` joins the stretches in which only some of a beat's ticks showed.
//
// The comment on each number that decides an answer begins with where the number comes from.
// - "Rule": README.md or NOTES.md gives it to the user, so it can't move unless they do.
// - "Derived": it follows from how runs are timed, or from another number.
// - "Trial": nothing fixes it, and only made-up sessions vouch for it. If you move one, run
//   slow/many_beats.py, since the gate has too few sessions to show a small loss.
import ../run { Micros, Run }
import ./beat { Beat, is_light_enough, shares_out }
import ./faint { join_faint_parts }
import ./propose
import ./share
import ./timeline { Timeline, fewest_searched }

// Returns the beats, starting with the one that lost the most time. `slow` has the indexes of the
// slow runs in rising order, and `excess` has how much longer than typical each run took.
pub fn find(runs: [Run], excess: [Micros], slow: [Size]) -> List<Beat> {
  require excess.size == runs.size
  claim shares_out(result, slow)
  claim every beat in result {
    not beat.members.is_empty() and is_light_enough(beat, excess)
  }

  if slow.size < fewest_searched { return [] }
  timeline = Timeline(runs, excess, slow)
  candidates = propose.candidates(timeline)
  chosen = share.choose(candidates, timeline).filter(beat => not beat.members.is_empty())
  beats = join_faint_parts(chosen.sorted_by(beat => beat.period), timeline)
  beats.sorted_by(beat => -beat.members.keys().sum(index => F64(excess[index])))
}
