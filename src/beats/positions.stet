// Times or run numbers in rising order, which are searched millions of times in a long session.
//
// A binary search of them all mostly waits for memory. So they're divided into as many even cells
// as there are positions, and only one cell is searched.
internal type Positions {
  internal readonly all: List<F64>,
  from: F64,
  cells_per_unit: F64,
  before_cell: List<Size>,  // how many are in the cells before each, and then how many in all
}

internal fn Positions.new(take all: List<F64>) -> Positions {
  (from, length) = if all is [first, .., last] { (first, last - first) } else { (0.0, 0.0) }
  cells_per_unit = F64(all.size) / max(length, 1.0)
  var positions = Positions { all, from, cells_per_unit, before_cell: [] }
  for index in 0..positions.all.size {
    positions.before_cell.grow_to(positions.cell_of(positions.all[index]) + 1, index)
  }

  positions.before_cell.grow_to(positions.all.size + 2, positions.all.size)
  positions
}

fn Positions.cell_of(self, at: F64) -> Size {
  ((at - @from) * @cells_per_unit).to_int_clamped(0, @all.size)
}

fn Positions.count_while(self, at: F64, is_counted: fn(F64) -> Bool) -> Size {
  cell = @cell_of(at)
  first = @before_cell[cell]
  first + @all[first..@before_cell[cell + 1]].partition_point(is_counted)
}

internal fn Positions.count_before(self, at: F64) -> Size { @count_while(at, each => each < at) }

internal fn Positions.count_up_to(self, at: F64) -> Size { @count_while(at, each => each <= at) }

// Returns the index of the one that's nearest, or the later of two.
internal fn Positions.nearest(self, at: F64) -> Size {
  require not @all.is_empty()

  next = @count_before(at)
  is_earlier = next == @all.size or (next > 0 and at - @all[next - 1] < @all[next] - at)
  if is_earlier { next - 1 } else { next }
}

test "the answers are those of a plain search" (values: List<Size>, others: List<Int>) {
  all = values.sorted().map(value => F64(value))
  positions = Positions(all)
  for near in all + others.map(other => F64(other)) {
    for at in [near - 0.5, near, near + 0.5] {
      expect positions.count_before(at) == all.count(each => each < at)
      expect positions.count_up_to(at) == all.count(each => each <= at)
      if not all.is_empty() {
        distance = (all[positions.nearest(at)] - at).abs()
        expect all.all(each => (each - at).abs() >= distance)
      }
    }
  }
}
