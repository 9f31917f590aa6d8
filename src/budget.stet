// Holds a session to the user's budget, which may be above or below its own limit for slow.
import ./analysis { Analysis, Group, SlowRun }
import ./ranks
import ./run { Micros, Run }

pub type Budget = Int where it >= 0  // in microseconds

// `group` is none in the row for typical runs, which can miss a budget but are in no group.
pub data Row { group: Group?, runs: Size = 0, total_over: Micros = 0 }

pub data Misses { count: Size, rows: List<Row> }

spec fn group_at(index: Int, slow: [SlowRun]) -> Group? {
  slow.last_where(each => each.index == index)?.group
}

// Returns each run's group, or none for a typical run.
fn groups_of(runs: [Run], analysis: Analysis) -> List<Group?> {
  claim result.size == runs.size
  claim every index, group in result { group == group_at(index, analysis.slow) }

  var groups = List<Group?>.filled(runs.size, none)
  for each in analysis.slow { groups[each.index] = each.group }
  groups
}

// Whether the row has just the misses of its group, among the first `count` runs.
spec fn is_tally(row: Row, runs: [Run], count: Int, slow: [SlowRun], budget: Int) -> Bool {
  overs = range_list(0, min(count, runs.size)).map(index => {
    if group_at(index, slow) == row.group { max(runs[index].elapsed - budget, 0) } else { 0 }
  })

  row.runs == overs.count(over => over > 0) and row.total_over == overs.sum()
}

// Returns a row for each group and one for the typical runs, in the order that breaks a tie.
fn all_rows(runs: [Run], analysis: Analysis, budget: Budget) -> List<Row> {
  claim result.sum(row => row.runs) == runs.count(run => run.elapsed > budget)
  claim every row in result { is_tally(row, runs, runs.size, analysis.slow, budget) }
  claim result.size == 6 and every at, row in result { tie_rank(row.group) == at + 1 }

  groups = groups_of(runs, analysis)
  var rows = Group.all.map(group => Row { group }) + [Row { group: none }]
  for index, run in runs {
    // Each miss so far is in just one row, which is why the rows add up.
    invariant rows.sum(row => row.runs) == runs[..index].count(each => each.elapsed > budget)
    invariant every row in rows { is_tally(row, runs, index, analysis.slow, budget) }

    if run.elapsed <= budget { continue }
    edit row = rows[groups[index].map(group => Int(group)) else Group.all.size]
    row.runs += 1
    row.total_over += run.elapsed - budget
  }

  rows
}

spec fn tie_rank(group: Group?) -> Int {
  match group {
    some(:processor) => 1
    some(:page_faults) => 2
    some(:disk) => 3
    some(:beat) => 4
    some(:unexplained) => 5
    none => 6
  }
}

spec fn comes_before(row: Row, next: Row) -> Bool {
  row.runs > next.runs or (row.runs == next.runs and tie_rank(row.group) < tie_rank(next.group))
}

pub fn Misses.of(runs: [Run], analysis: Analysis, budget: Budget) -> Misses {
  // Every run that took longer is counted once, no other is, and the rows add up to the count.
  claim result.count == runs.count(run => run.elapsed > budget)
  claim result.rows.sum(row => row.runs) == result.count
  claim every row in result.rows {
    row.runs > 0 and is_tally(row, runs, runs.size, analysis.slow, budget)
  }

  // The order is strict, so no group has two rows.
  claim every at in 1..result.rows.size { comes_before(result.rows[at - 1], result.rows[at]) }

  rows = all_rows(runs, analysis, budget).filter(row => row.runs > 0).sorted_by(row => -row.runs)
  Misses { count: runs.count(run => run.elapsed > budget), rows }
}

// Whether the session as a whole is over the budget, which goes by its 99th percentile.
pub fn is_exceeded(runs: [Run], budget: Budget) -> Bool {
  require not runs.is_empty()

  // That's just when more than one run in a hundred missed it.
  claim result == (100 * runs.count(run => run.elapsed > budget) > runs.size)

  times = runs.map(run => run.elapsed)
  p99 = ranks.percentile(times, 990)
  prove runs.count(run => run.elapsed > budget) == times.count(time => time > budget)
  prove times.count(time => time > budget) + times.count(time => time <= budget) == times.size

  prove if p99 <= budget {
    times.count(time => time <= budget) >= times.count(time => time <= p99)
  }

  p99 > budget
}
