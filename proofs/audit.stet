// Ties the audit's grid of numbers to the answers that `combine` gives.

part of promotion

spec fn use_kinds_below(exceptions: Exceptions, end: Int) -> Bool {
  every _, exception in exceptions {
    match exception {
      :planned(plan) => plan.left < end and plan.right < end and plan.gives < end
      :compares(kind) => kind < end
      :forbidden => true
    }
  }
}

spec fn Operation.uses_kinds_below(self, end: Int) -> Bool {
  use_kinds_below(@exceptions, end)
    and if @overloads is some(overloads) { are_below(overloads.plans, end) }
}

spec fn Table.is_operation_of(self, operator: Str?, operation: Operation) -> Bool {
  if operator is some(name) {
    @operations.get(name) is some(stored) and identical(stored, operation)
  } else {
    identical(operation, Operation {})
  }
}

// The kind that a pair's plan gives, or none if it's refused.
spec fn Table.spec_result_of(self, operation: Operation, left: Size, right: Size) -> Size? {
  narrowest = try (try @ordinary.get(left)).get(right)
  exception = @spec_exception_for(operation.exceptions, left, right)
  if exception is none and operation.overloads is some(overloads) {
    return @spec_overloaded_plan(overloads.plans, left, right)?.gives
  }

  match exception {
    none if narrowest.size == 1 => narrowest[0]
    some(:compares(kind)) if narrowest.size == 1 => kind
    some(:planned(plan))
      if @order.spec_widens(left, plan.left) and @order.spec_widens(right, plan.right) => plan.gives
    else => none
  }
}

spec fn Table.is_grid_of(self, operator: Str?, grid: Grid) -> Bool {
  grid.size == @kinds.size and grouping.is_closed(grid) and every left in 0..grid.size {
    every right in 0..grid.size {
      @kind_named(grid[left][right]) == @kind_of(@kinds[left], operator, @kinds[right])
    }
  }
}

spec fn Table.kind_named(self, kind: Size?) -> Text? { @kinds.get(try kind) }

spec fn Table.are_results(self, operation: Operation, grid: Grid) -> Bool {
  grid.size == @kinds.size and every left in 0..grid.size {
    grid[left].size == grid.size and every right in 0..grid.size {
      grid[left][right] == @spec_result_of(operation, left, right)
    }
  }
}

proof fn grid_by_name(table: Table, operator: Str?, operation: Operation, grid: Grid) {
  require table.is_operation_of(operator, operation), table.are_results(operation, grid)
  claim table.is_grid_of(operator, grid)

  if operation.overloads is some(overloads) {
    prove every left in 0..grid.size {
      every right in 0..grid.size {
        if table.spec_overloaded_plan(overloads.plans, left, right) is some(plan) {
          plan.gives < grid.size
        }
      }
    } by {
      operands_widen_to_their_overload(table, overloads.plans, left, right)
    }
  }
}

spec fn Table.confirms_ties_in(self, audit: Audit) -> Bool {
  (every found in audit.ambiguities { @confirms_tie(found) })
    and every found in audit.overload_ties { @confirms_overload_tie(found) }
}

// The audit has each of this operator's ties whose pair of numbers comes before `end`.
spec fn Table.covers_ties_before(self, operator: Str?, audit: Audit, end: (Int, Int)) -> Bool {
  every left in 0..@kinds.size {
    every right in 0..@kinds.size {
      if (left, right) < end { @covers_pair(audit, @kinds[left], operator, @kinds[right]) }
    }
  }
}

// If the pair is a tie of either sort, the audit has it.
spec fn Table.covers_pair(self, audit: Audit, left: Text, operator: Str?, right: Text) -> Bool {
  (if @is_tie(left, operator, right) {
    any found in audit.ambiguities { found.is_about(left, operator, right) }
  })
    and if operator is some(name) and @is_overload_tie(left, name, right) {
      any found in audit.overload_ties { found.is_about(left, operator, right) }
    }
}

spec fn Ambiguity.is_about(self, left: Text, operator: Str?, right: Text) -> Bool {
  @operator == operator and @left == left and @right == right
}

spec fn OverloadTie.is_about(self, left: Text, operator: Str?, right: Text) -> Bool {
  operator is some(name) and @operator == name and @left == left and @right == right
}

spec fn Table.is_about(
  self,
  found: Regrouping,
  operator: Str?,
  triple: (Size, Size, Size),
) -> Bool {
  found.operator == operator
    and is_number_of(triple.0, found.first, @kinds)
    and is_number_of(triple.1, found.second, @kinds)
    and is_number_of(triple.2, found.third, @kinds)
}

// A finding for each of the grid's changed triples is one for each triple that changes by name.
proof fn triples_by_name(
  table: Table,
  operator: Str?,
  grid: Grid,
  triples: [(Size, Size, Size)],
  findings: [Regrouping],
) {
  require table.is_grid_of(operator, grid), grouping.are_changed(grid, triples, (grid.size, 0, 0))
  require findings.size == triples.size
  require every at in 0..triples.size { table.is_about(findings[at], operator, triples[at]) }
  claim table.covers(operator, findings)

  spec kinds = table.kinds
  prove every a in 0..grid.size {
    every b in 0..grid.size {
      every c in 0..grid.size {
        if table.left_first(operator, kinds[a], kinds[b], kinds[c])
            != table.right_first(operator, kinds[a], kinds[b], kinds[c]) {
          any found in findings { table.is_about(found, operator, (a, b, c)) }
        }
      }
    }
  } by {
    prove grouping.is_changed(grid, a, b, c)
    prove triples.has((a, b, c))
  }
}

proof fn joining_loses_no_finding(table: Table, first: Audit, second: Audit) {
  claim every operator: Text {
    if table.covers_overload_ties(operator, first.overload_ties)
        or table.covers_overload_ties(operator, second.overload_ties) {
      table.covers_overload_ties(operator, first.overload_ties + second.overload_ties)
    }
  }

  claim every operator: Text? {
    if table.covers_ties(operator, first.ambiguities)
        or table.covers_ties(operator, second.ambiguities) {
      table.covers_ties(operator, first.ambiguities + second.ambiguities)
    }
  }

  claim every operator: Text? {
    if table.covers(operator, first.regroupings) or table.covers(operator, second.regroupings) {
      table.covers(operator, first.regroupings + second.regroupings)
    }
  }
}
