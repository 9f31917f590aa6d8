// Percentiles by nearest rank, so that each is one of the values and never an average of two.

// A share in thousandths, so the median is 500 and p99.9 is 999.
pub type Permille = Int where 0 <= it <= 1000

// Whether `value` is one of the values, at least that share of them are at or below it, and less
// than that share are below it. For a share above 0, only one value fits.
pub spec fn is_percentile(value: Int, values: [Size], share: Permille) -> Bool {
  values.any(each => each == value)
    and values.count(each => each <= value) * 1000 >= share * values.size
    and values.count(each => each < value) * 1000 < share * values.size
}

// Returns the smallest of the values that at least that share of them are at or below.
pub fn percentile(values: [Size], share: Permille) -> Size {
  require not values.is_empty()
  claim values.has(result)
  claim values.count(value => value <= result) * 1000 >= share * values.size
  claim if share > 0 { is_percentile(result, values, share) }
  claim if share == 0 {
    every value in values { result <= value }
  }

  claim if share == 1000 {
    every value in values { value <= result }
  }

  rank = max((share * values.size).ceil_div(1000), 1)
  values.sorted()[rank - 1]
}

pub fn median(values: [Size]) -> Size {
  require not values.is_empty()
  claim is_percentile(result, values, 500)

  percentile(values, 500)
}

test percentile {
  [7], 990               => 7
  [40, 10, 30, 20], 0    => 10
  [40, 10, 30, 20], 500  => 20
  [40, 10, 30, 20], 501  => 30
  [40, 10, 30, 20], 1000 => 40
  [5, 5, 5, 9], 750      => 5
}
