// The full table of results, and the search of it for answers that can't be relied on.

part of promotion

import ./grouping { Grid }

// `operator` is none for the ordinary rule, which is what `common` follows.
pub data Ambiguity { operator: Text?, left: Text, right: Text, tied: List<Text> }

// Two operands that fit several overloads, none of which is the narrowest.
pub data OverloadTie { operator: Text, left: Text, right: Text, tied: List<Overload> }

// Three operands whose result depends on their grouping. A grouping's result is none if one of its
// two operations is refused.
pub data Regrouping {
  operator: Text?,
  first: Text,
  second: Text,
  third: Text,
  left_first: Text?,   // The result of (first + second) + third.
  right_first: Text?,  // The result of first + (second + third).
}

pub data Audit {
  ambiguities: List<Ambiguity>,
  regroupings: List<Regrouping>,
  overload_ties: List<OverloadTie> = [],
}

pub fn Audit.is_clean(self) -> Bool {
  claim result == (@ambiguities.size + @regroupings.size + @overload_ties.size == 0)

  @ambiguities.is_empty() and @regroupings.is_empty() and @overload_ties.is_empty()
}

// Returns the full table for an operator, or for the ordinary rule if it's none. There's a row for
// each left operand and a column for each right one, in the order of `kinds`. A cell is none if
// that pair is refused.
pub fn Table.results(self, operator: Str?) -> List<List<Text?>> fails Refusal {
  claim succeeds == (operator is none or @rules.operators.has(operator else ""))
  claim if succeeds {
    result.size == @kinds.size and every row, left in @kinds {
      result[row].size == @kinds.size
        and every column, right in @kinds { result[row][column] == @kind_of(left, operator, right) }
    }
  }

  operation = @operation_of(operator)
  grid = @grid(operation)
  proof grid_by_name(self, operator, operation, grid)
  grid.map(row => row.map(kind => @name_of(kind)))
}

// Audits the ordinary rule, and then each operator.
pub fn Table.audit(self) -> Audit {
  claim every found in result.regroupings { @confirms(found) }
  claim @covers(none, result.regroupings)
  claim every operator in @rules.operators { @covers(operator, result.regroupings) }
  claim every found in result.ambiguities { @confirms_tie(found) }
  claim @covers_ties(none, result.ambiguities)
  claim every operator in @rules.operators { @covers_ties(operator, result.ambiguities) }
  claim every found in result.overload_ties { @confirms_overload_tie(found) }
  claim every operator in @rules.operators { @covers_overload_ties(operator, result.overload_ties) }

  var audit = @findings(none, Operation {})
  for operator, operation in @operations {
    invariant every found in audit.regroupings { @confirms(found) }
    invariant @covers(none, audit.regroupings)
    invariant every done, _ in @operations { _rest.has(done) or @covers(done, audit.regroupings) }
    invariant every found in audit.ambiguities { @confirms_tie(found) }
    invariant @covers_ties(none, audit.ambiguities)
    invariant every done, _ in @operations {
      _rest.has(done) or @covers_ties(done, audit.ambiguities)
    }

    invariant every found in audit.overload_ties { @confirms_overload_tie(found) }
    invariant every done, _ in @operations {
      _rest.has(done) or @covers_overload_ties(done, audit.overload_ties)
    }

    more = @findings(operator, operation)
    proof joining_loses_no_finding(self, audit, more)
    audit.ambiguities.append(more.ambiguities)
    audit.regroupings.append(more.regroupings)
    audit.overload_ties.append(more.overload_ties)
  }

  audit
}

// Audits one operator, or the ordinary rule if it's none.
pub fn Table.audit_of(self, operator: Str?) -> Audit fails Refusal {
  claim succeeds == (operator is none or @rules.operators.has(operator else ""))
  claim if succeeds {
    every found in result.regroupings { @confirms(found) }
  }

  claim if succeeds { @covers(operator, result.regroupings) }
  claim if succeeds {
    @covers_ties(operator, result.ambiguities)
      and every found in result.ambiguities { @confirms_tie(found) }
  }

  claim if succeeds {
    (if operator is some(name) { @covers_overload_ties(name, result.overload_ties) })
      and every found in result.overload_ties { @confirms_overload_tie(found) }
  }

  @findings(operator, @operation_of(operator))
}

fn Table.findings(self, operator: Str?, operation: Operation) -> Audit {
  proved require @is_operation_of(operator, operation)

  Audit { ..@ties(operator, operation), regroupings: @regroupings(operator, operation) }
}

// Visits each pair once, and finds the ties of both sorts. The audit has no regroupings yet.
fn Table.ties(self, operator: Str?, operation: Operation) -> Audit {
  proved require @is_operation_of(operator, operation)
  claim @confirms_ties_in(result)
  claim @covers_ties(operator, result.ambiguities)
  claim if operator is some(name) { @covers_overload_ties(name, result.overload_ties) }

  var found = Audit { ambiguities: [], regroupings: [] }
  for left in 0..@kinds.size {
    for right in 0..@kinds.size {
      invariant @confirms_ties_in(found)
      invariant @covers_ties_before(operator, found, (left, right))

      match @tie(operator, operation, left, right) {
        some(:of_kinds(tie)) => found.ambiguities.push(tie)
        some(:of_overloads(tie)) => found.overload_ties.push(tie)
        none => {}
      }
    }
  }

  found
}

type Tie = of_kinds(Ambiguity) | of_overloads(OverloadTie)

// The finding for this pair, if it's refused for a tie.
fn Table.tie(self, operator: Str?, operation: Operation, left: Size, right: Size) -> Tie? {
  proved require @is_operation_of(operator, operation)
  proved require left < @kinds.size and right < @kinds.size

  spec left_kind = @kinds[left]
  spec right_kind = @kinds[right]
  claim (result is some(:of_kinds(_))) == @is_tie(left_kind, operator, right_kind)
  claim if result is some(:of_kinds(found)) {
    found.is_about(left_kind, operator, right_kind) and @confirms_tie(found)
  }

  claim (result is some(:of_overloads(_)))
    == (operator is some(name) and @is_overload_tie(left_kind, name, right_kind))
  claim if result is some(:of_overloads(found)) {
    found.is_about(left_kind, operator, right_kind) and @confirms_overload_tie(found)
  }

  proof narrowest_by_name(self, [left_kind, right_kind], [left, right], @ordinary[left][right])
  proof if operator is some(name) {
    exception_by_name(self, name, operation.exceptions, left, right)
    if operation.overloads is some(overloads) {
      overloaded_plan_by_name(self, name, overloads.plans, left, right)
    }
  }

  _ = @plan(operation, left, right) catch refusal {
    if refusal is :ambiguous(tied) {
      return :of_kinds(Ambiguity { operator, left: @kinds[left], right: @kinds[right], tied })
    }

    if refusal is :ambiguous_overloads(tied) and operator is some(name) {
      proof a_tie_has_no_winner(self, left_kind, name, right_kind, tied)
      found = OverloadTie { operator: name, left: @kinds[left], right: @kinds[right], tied }
      return :of_overloads(found)
    }
  }

  none
}

fn Table.regroupings(self, operator: Str?, operation: Operation) -> List<Regrouping> {
  proved require @is_operation_of(operator, operation)
  claim every each in result { @confirms(each) }
  claim @covers(operator, result)

  grid = @grid(operation)
  proof grid_by_name(self, operator, operation, grid)
  triples = grouping.changed_triples(grid)
  found = triples.map(((a, b, c)) => Regrouping {
    operator,
    first: @kinds[a],
    second: @kinds[b],
    third: @kinds[c],
    left_first: @name_of(grouping.left_first(grid, a, b, c)),
    right_first: @name_of(grouping.right_first(grid, a, b, c)),
  })

  proof triples_by_name(self, operator, grid, triples, found)
  found
}

fn Table.grid(self, operation: Operation) -> Grid {
  proved require operation.uses_kinds_below(@kinds.size)
  claim @are_results(operation, result)

  List.filled_by(@kinds.size, left => @row(operation, left))
}

fn Table.row(self, operation: Operation, left: Size) -> List<Size?> {
  proved require operation.uses_kinds_below(@kinds.size)
  proved require left < @kinds.size
  claim result.size == @kinds.size
    and every right in 0..result.size { result[right] == @spec_result_of(operation, left, right) }

  List.filled_by(@kinds.size, right => @result_of(operation, left, right))
}

fn Table.result_of(self, operation: Operation, left: Size, right: Size) -> Size? {
  proved require operation.uses_kinds_below(@kinds.size)
  proved require left < @kinds.size and right < @kinds.size
  claim result == @spec_result_of(operation, left, right)

  plan = @plan(operation, left, right) catch _ { return none }
  plan.gives
}
