// Holds a session to the user's budget, which may be above or below its own limit for slow.
import ./analysis { Analysis, Group }
import ./ranks
import ./run { Micros, Run }

pub type Budget = Int where it >= 0  // in microseconds

// `group` is none in the row for typical runs, which can miss a budget but are in no group.
pub data Row { group: Group?, runs: Size, total_over: Micros }

pub data Misses { count: Size, rows: List<Row> }

// Returns each run's group, or none for a typical run.
fn groups_of(runs: [Run], analysis: Analysis) -> List<Group?> {
  var groups = List<Group?>.filled(runs.size, none)
  for each in analysis.slow { groups[each.index] = each.group }
  groups
}

fn row_for(group: Group?, runs: [Run], groups: [Group?], budget: Budget) -> Row {
  var row = Row { group, runs: 0, total_over: 0 }
  for index, run in runs {
    if run.elapsed > budget and groups[index] == group {
      row.runs += 1
      row.total_over += run.elapsed - budget
    }
  }

  row
}

pub fn Misses.of(runs: [Run], analysis: Analysis, budget: Budget) -> Misses {
  groups = groups_of(runs, analysis)
  tie_order = Group.all.map(group => some(group)) + [none]
  rows = tie_order
    .map(group => row_for(group, runs, groups, budget))
    .filter(row => row.runs > 0)
    .sorted_by(row => -row.runs)

  Misses { count: runs.count(run => run.elapsed > budget), rows }
}

// Whether the session as a whole is over the budget, which goes by its 99th percentile.
pub fn is_exceeded(runs: [Run], budget: Budget) -> Bool {
  require not runs.is_empty()

  ranks.percentile(runs.map(run => run.elapsed), 990) > budget
}
