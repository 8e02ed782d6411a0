// Ties the audit's grid of numbers to the answers that `combine` gives.

part of promotion

spec fn give_kinds_below(exceptions: Exceptions, end: Int) -> Bool {
  every _, exception in exceptions {
    match exception {
      :planned(plan) => plan.gives < end
      :compares(kind) => kind < end
      :forbidden => true
    }
  }
}

spec fn Table.are_exceptions_of(self, operator: Str?, exceptions: Exceptions) -> Bool {
  if operator is some(name) {
    @exceptions.get(name) is some(stored) and identical(stored, exceptions)
  } else {
    identical(exceptions, Exceptions())
  }
}

spec fn Table.is_grid_of(self, operator: Str?, grid: Grid) -> Bool {
  grid.size == @kinds.size and grouping.is_closed(grid) and every left in 0..grid.size {
    every right in 0..grid.size {
      @name_of(grid[left][right]) == @kind_of(@kinds[left], operator, @kinds[right])
    }
  }
}

proof fn groupings_by_name(table: Table, operator: Str?, grid: Grid) {
  require table.is_grid_of(operator, grid)
  claim every a in 0..grid.size {
    every b in 0..grid.size {
      every c in 0..grid.size { table.groups_as(operator, grid, a, b, c) }
    }
  }
}

spec fn Table.groups_as(self, operator: Str?, grid: Grid, a: Size, b: Size, c: Size) -> Bool {
  left = grouping.left_first(grid, a, b, c)
  right = grouping.right_first(grid, a, b, c)
  @name_of(left) == @left_first(operator, @kinds[a], @kinds[b], @kinds[c])
    and @name_of(right) == @right_first(operator, @kinds[a], @kinds[b], @kinds[c])
    and (left == right) == (@name_of(left) == @name_of(right))
}
