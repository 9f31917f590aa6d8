// Divides the runs into slow and typical ones, and describes the typical ones.
import ./counters { Counter }
import ./ranks { is_percentile, median, percentile }
import ./run { Micros, Run }

// A counter's readings in the typical runs: their 1st percentile, median and 99th percentile.
pub data Usual { low: Size, median: Size, high: Size }

pub type Baseline {
  pub readonly slow_above: Micros,
  pub readonly elapsed: Micros,   // the median of the typical runs
  pub readonly cpu_time: Micros,  // likewise
  usual: List<Usual?>,            // for each counter
}
  claim @elapsed <= @slow_above
  claim @usual.size == Counter.all.size

// The median absolute deviation.
spec fn scatter_of(times: [Micros]) -> Int {
  median(times.map(time => Size((time - median(times)).abs())))
}

// Whether `time` is above the 99th percentile of `times`, or over both 10% and six times their
// scatter above their median.
pub spec fn is_slow_among(time: Int, times: [Micros]) -> Bool {
  over = time - median(times)
  time > percentile(times, 990) or (10 * over > median(times) and over > 6 * scatter_of(times))
}

// The slowest run in a hundred is always slow. So is any other that's well clear of the ordinary
// scatter, or a fault that hits more runs than that would pass for typical. The scatter is measured
// from the median, so that the slow runs themselves don't widen it.
fn slow_threshold(times: [Micros]) -> Micros {
  require not times.is_empty()
  claim median(times) <= result <= percentile(times, 990)
  claim every time: Micros { (time > result) == is_slow_among(time, times) }

  middle = median(times)
  scatter = median(times.map(time => Size((time - middle).abs())))
  min(percentile(times, 990), middle + max(6 * scatter, middle / 10))
}

// Whether `range` has exactly the readings' percentiles, or is none for want of any readings.
pub spec fn is_usual_range(range: Usual?, readings: [Size]) -> Bool {
  usual = range else return readings.size == 0
  is_percentile(usual.low, readings, 10)
    and is_percentile(usual.median, readings, 500)
    and is_percentile(usual.high, readings, 990)
}

fn usual_range(readings: [Size]) -> Usual? {
  claim is_usual_range(result, readings)
  claim (result is none) == readings.is_empty()
  claim if result is some(usual) { usual.low <= usual.median <= usual.high }

  if readings.is_empty() { return none }
  Usual { low: percentile(readings, 10), median: median(readings), high: percentile(readings, 990) }
}

// The counter's readings in the runs that took no longer than `limit`.
pub spec fn typical_readings(runs: [Run], limit: Int, counter: Counter) -> [Size] {
  runs.filter(run => run.elapsed <= limit).filter_map(run => run.readings.of(counter))
}

pub fn Baseline.of(runs: [Run]) -> Baseline {
  require not runs.is_empty()
  claim result.slow_above <= percentile(runs.map(run => run.elapsed), 990)
  claim result.slow_above >= median(runs.map(run => run.elapsed))
  claim every time: Micros {
    (time > result.slow_above) == is_slow_among(time, runs.map(run => run.elapsed))
  }

  claim every counter: Counter {
    is_usual_range(result.usual_for(counter), typical_readings(runs, result.slow_above, counter))
  }

  spec typical_runs = runs.filter(run => run.elapsed <= result.slow_above)
  claim is_percentile(result.elapsed, typical_runs.map(run => run.elapsed), 500)
  claim is_percentile(result.cpu_time, typical_runs.map(run => run.cpu_time), 500)

  slow_above = slow_threshold(runs.map(run => run.elapsed))
  typical = runs.filter(run => run.elapsed <= slow_above)
  Baseline {
    slow_above,
    elapsed: median(typical.map(run => run.elapsed)),
    cpu_time: median(typical.map(run => run.cpu_time)),
    usual: Counter.all.map(
      counter => usual_range(typical.filter_map(run => run.readings.of(counter)))
    ),
  }
}

pub fn Baseline.is_slow(self, run: Run) -> Bool { run.elapsed > @slow_above }

// Returns how much longer than a typical run this one took.
pub fn Baseline.excess(self, run: Run) -> Micros {
  claim if run.elapsed > @slow_above { result == run.elapsed - @elapsed and result > 0 }

  max(run.elapsed - @elapsed, 0)
}

// Returns none if no typical run has a reading of the counter.
pub fn Baseline.usual_for(self, counter: Counter) -> Usual? { @usual[Int(counter)] }
