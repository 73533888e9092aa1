// Dickson's lemma: in an infinite series of rows of natural numbers, some row is followed by a
// later one that's no smaller in any column. `cell(row, column)` gives the numbers.
//
// The proof finds a limit that the rows keep coming near. In each column, it's either a number that
// they repeat, or infinity. A row that's near the limit is then no larger than one that's far
// nearer.

part of laws

// A number for each of the first few columns, where none stands for infinity.
spec data Limit { columns: List<Int?> }

spec fn Limit.and_then(self, next: Int?) -> Limit { Limit { columns: @columns + [next] } }

spec fn is_natural(cell: fn(Int, Int) -> Int) -> Bool {
  every row: Unbounded {
    every column: Unbounded { cell(row.value, column.value) >= 0 }
  }
}

// The row has each of the limit's numbers, and is at least `far` along in all that's infinite.
spec fn is_near(cell: fn(Int, Int) -> Int, limit: Limit, far: Int, row: Int) -> Bool {
  row >= far and every column, target in limit.columns {
    if target is some(number) { cell(row, column) == number } else { cell(row, column) >= far }
  }
}

spec fn comes_near(cell: fn(Int, Int) -> Int, limit: Limit, far: Int) -> Bool {
  any row: Unbounded { is_near(cell, limit, far, row.value) }
}

spec fn is_limit(cell: fn(Int, Int) -> Int, limit: Limit) -> Bool {
  every far: Unbounded { comes_near(cell, limit, far.value) }
}

spec fn has_limit(cell: fn(Int, Int) -> Int, width: Int) -> Bool {
  any limit: Limit { limit.columns.size == width and is_limit(cell, limit) }
}

// The limit can't be extended by any number.
spec fn repeats_nothing(cell: fn(Int, Int) -> Int, limit: Limit) -> Bool {
  every number: Unbounded { not is_limit(cell, limit.and_then(number.value)) }
}

spec fn passes(cell: fn(Int, Int) -> Int, limit: Limit, far: Int, floor: Int) -> Bool {
  any row: Unbounded {
    is_near(cell, limit, far, row.value) and cell(row.value, limit.columns.size) >= floor
  }
}

// If the next column repeats no number, it leaves each one behind in turn.
proof fn passes_any_floor(cell: fn(Int, Int) -> Int, limit: Limit, far: Int, floor: Int) {
  require is_natural(cell), is_limit(cell, limit), repeats_nothing(cell, limit)
  decreases max(floor, 0)
  claim passes(cell, limit, far, floor)

  if floor > 0 {
    below = limit.and_then(Unbounded { value: floor - 1 }.value)
    prove every beyond: Unbounded {
      if not comes_near(cell, below, beyond.value) { passes(cell, limit, far, floor) }
    } by {
      passes_any_floor(cell, limit, max(far, beyond.value), floor - 1)
    }
  }
}

proof fn limit_extends(cell: fn(Int, Int) -> Int, limit: Limit) {
  require is_natural(cell), is_limit(cell, limit)
  claim has_limit(cell, limit.columns.size + 1)

  if repeats_nothing(cell, limit) {
    prove every far: Unbounded { comes_near(cell, limit.and_then(none), far.value) } by {
      passes_any_floor(cell, limit, far.value, far.value)
    }
  }
}

proof fn limit_exists(cell: fn(Int, Int) -> Int, width: Int) {
  require is_natural(cell), width >= 0
  decreases width
  claim has_limit(cell, width)

  if width > 0 {
    limit_exists(cell, width - 1)
    prove every limit: Limit {
      if limit.columns.size == width - 1 and is_limit(cell, limit) { has_limit(cell, width) }
    } by {
      limit_extends(cell, limit)
    }
  }
}

spec fn is_below(cell: fn(Int, Int) -> Int, row: Int, width: Int, bound: Int) -> Bool {
  row < bound and every column in 0..width { cell(row, column) <= bound }
}

proof fn row_has_bound(cell: fn(Int, Int) -> Int, row: Int, width: Int) {
  require width >= 0
  decreases width
  claim any bound: Unbounded { is_below(cell, row, width, bound.value) }

  if width == 0 {
    prove is_below(cell, row, 0, Unbounded { value: row + 1 }.value)
  } else {
    row_has_bound(cell, row, width - 1)
    prove every bound: Unbounded {
      if is_below(cell, row, width - 1, bound.value) {
        is_below(
          cell,
          row,
          width,
          Unbounded { value: max(bound.value, cell(row, width - 1)) }.value,
        )
      }
    }
  }
}

spec fn rises(cell: fn(Int, Int) -> Int, width: Int, first: Int, second: Int) -> Bool {
  0 <= first < second and every column in 0..width { cell(first, column) <= cell(second, column) }
}

spec fn has_rise(cell: fn(Int, Int) -> Int, width: Int) -> Bool {
  any first: Unbounded {
    any second: Unbounded { rises(cell, width, first.value, second.value) }
  }
}

proof fn near_row_rises(cell: fn(Int, Int) -> Int, limit: Limit, first: Unbounded) {
  require is_limit(cell, limit), is_near(cell, limit, 0, first.value)
  claim has_rise(cell, limit.columns.size)

  row_has_bound(cell, first.value, limit.columns.size)
}

proof fn some_row_rises(cell: fn(Int, Int) -> Int, width: Int) {
  require is_natural(cell), width >= 0
  claim has_rise(cell, width)

  limit_exists(cell, width)
  prove every limit: Limit {
    if limit.columns.size == width and is_limit(cell, limit) { has_rise(cell, width) }
  } by {
    prove every first: Unbounded {
      if is_near(cell, limit, 0, first.value) { has_rise(cell, width) }
    } by {
      near_row_rises(cell, limit, first)
    }
  }
}
