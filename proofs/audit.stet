// Ties the audit's grid of numbers to the answers that `combine` gives.

part of promotion

spec fn give_kinds_below(exceptions: Exceptions, end: Int) -> Bool {
  every _, exception in exceptions {
    match exception {
      :planned(plan) => plan.gives < end
      :compares(kind) => kind < end
      :forbidden => true
    }
  }
}

spec fn Table.are_exceptions_of(self, operator: Str?, exceptions: Exceptions) -> Bool {
  if operator is some(name) {
    @exceptions.get(name) is some(stored) and identical(stored, exceptions)
  } else {
    identical(exceptions, Exceptions())
  }
}

spec fn Table.is_grid_of(self, operator: Str?, grid: Grid) -> Bool {
  grid.size == @kinds.size and grouping.is_closed(grid) and every left in 0..grid.size {
    every right in 0..grid.size {
      @name_of(grid[left][right]) == @kind_of(@kinds[left], operator, @kinds[right])
    }
  }
}
