// Compares whole numbers by a fraction, so that rounding never decides a tie.
internal data Ratio { above: Int, below: Int }

internal fn Ratio.new(above: Int, below: Int) -> Ratio { Ratio { above, below } }

internal fn is_over(amount: Int, ratio: Ratio, whole: Int) -> Bool {
  ratio.below * amount > ratio.above * whole
}

internal fn is_under(amount: Int, ratio: Ratio, whole: Int) -> Bool {
  ratio.below * amount < ratio.above * whole
}

test "an amount that's just at the ratio is neither over nor under it" {
  expect [9, 10, 11].map(amount => is_under(amount, Ratio(5, 4), 8)) == [true, false, false]
  expect [9, 10, 11].map(amount => is_over(amount, Ratio(5, 4), 8)) == [false, false, true]
}
