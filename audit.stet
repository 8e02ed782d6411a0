// The full table of results, and the search of it for answers that can't be relied on.

part of promotion

import ./grouping { Grid }

// `operator` is none for the ordinary rule, which is what `common` follows.
pub data Ambiguity { operator: Text?, left: Text, right: Text, tied: List<Text> }

// Three operands whose result depends on their grouping. A grouping's result is none if one of its
// two operations is refused.
pub data Regrouping {
  operator: Text?,
  first: Text,
  second: Text,
  third: Text,
  left_first: Text?,   // The result of (first + second) + third.
  right_first: Text?,  // The result of first + (second + third).
}

pub data Audit { ambiguities: List<Ambiguity>, regroupings: List<Regrouping> }

pub fn Audit.is_clean(self) -> Bool {
  claim result == (@ambiguities.size + @regroupings.size == 0)

  @ambiguities.is_empty() and @regroupings.is_empty()
}

// Returns the full table for an operator, or for the ordinary rule if it's none. There's a row for
// each left operand and a column for each right one, in the order of `kinds`. A cell is none if
// that pair is refused.
pub fn Table.results(self, operator: Str?) -> List<List<Text?>> fails Refusal {
  claim succeeds == (operator is none or @rules.operators.has(operator else ""))
  claim if succeeds {
    result.size == @kinds.size and every row, left in @kinds {
      result[row].size == @kinds.size
        and every column, right in @kinds { result[row][column] == @kind_of(left, operator, right) }
    }
  }

  exceptions = @exceptions_of(operator)
  grid = @grid(exceptions)
  proof grid_by_name(self, operator, exceptions, grid)
  grid.map(row => row.map(kind => @name_of(kind)))
}

// Audits the ordinary rule, and then each operator.
pub fn Table.audit(self) -> Audit {
  claim every found in result.regroupings { @confirms(found) }
  claim @covers(none, result.regroupings)
  claim every operator in @rules.operators { @covers(operator, result.regroupings) }
  claim every found in result.ambiguities { @confirms_tie(found) }
  claim @covers_ties(none, result.ambiguities)
  claim every operator in @rules.operators { @covers_ties(operator, result.ambiguities) }

  var audit = @findings(none, Exceptions())
  for operator, exceptions in @exceptions {
    invariant every found in audit.regroupings { @confirms(found) }
    invariant @covers(none, audit.regroupings)
    invariant every done, _ in @exceptions { _rest.has(done) or @covers(done, audit.regroupings) }
    invariant every found in audit.ambiguities { @confirms_tie(found) }
    invariant @covers_ties(none, audit.ambiguities)
    invariant every done, _ in @exceptions {
      _rest.has(done) or @covers_ties(done, audit.ambiguities)
    }

    more = @findings(operator, exceptions)
    proof joining_loses_no_finding(self, audit, more)
    audit.ambiguities.append(more.ambiguities)
    audit.regroupings.append(more.regroupings)
  }

  audit
}

// Audits one operator, or the ordinary rule if it's none.
pub fn Table.audit_of(self, operator: Str?) -> Audit fails Refusal {
  claim succeeds == (operator is none or @rules.operators.has(operator else ""))
  claim if succeeds {
    every found in result.regroupings { @confirms(found) }
  }

  claim if succeeds { @covers(operator, result.regroupings) }
  claim if succeeds {
    @covers_ties(operator, result.ambiguities)
      and every found in result.ambiguities { @confirms_tie(found) }
  }

  @findings(operator, @exceptions_of(operator))
}

fn Table.exceptions_of(self, operator: Str?) -> Exceptions fails Refusal {
  name = operator else return Exceptions()
  @exceptions.get(name) else fail :unknown_operator(name)
}

fn Table.findings(self, operator: Str?, exceptions: Exceptions) -> Audit {
  proved require @are_exceptions_of(operator, exceptions)

  Audit {
    ambiguities: @ambiguities(operator, exceptions),
    regroupings: @regroupings(operator, exceptions),
  }
}

fn Table.ambiguities(self, operator: Str?, exceptions: Exceptions) -> List<Ambiguity> {
  proved require @are_exceptions_of(operator, exceptions)
  claim every found in result { @confirms_tie(found) }
  claim @covers_ties(operator, result)

  var found = List<Ambiguity>()
  for left in 0..@kinds.size {
    for right in 0..@kinds.size {
      invariant every each in found { @confirms_tie(each) }
      invariant @covers_ties_before(operator, found, (left, right))

      if @ambiguity(operator, exceptions, left, right) is some(tie) { found.push(tie) }
    }
  }

  found
}

fn Table.ambiguity(
  self,
  operator: Str?,
  exceptions: Exceptions,
  left: Size,
  right: Size,
) -> Ambiguity? {
  proved require @are_exceptions_of(operator, exceptions)
  proved require left < @kinds.size and right < @kinds.size
  claim (result is not none) == @is_tie(@kinds[left], operator, @kinds[right])
  claim if result is some(found) {
    found.operator == operator
      and found.left == @kinds[left]
      and found.right == @kinds[right]
      and @confirms_tie(found)
  }

  proof narrowest_by_name(
    self,
    [@kinds[left], @kinds[right]],
    [left, right],
    @ordinary[left][right],
  )
  proof if operator is some(name) { exception_by_name(self, name, exceptions, left, right) }
  _ = @plan(exceptions, left, right) catch refusal {
    if refusal is :ambiguous(tied) {
      return Ambiguity { operator, left: @kinds[left], right: @kinds[right], tied }
    }
  }

  none
}

fn Table.regroupings(self, operator: Str?, exceptions: Exceptions) -> List<Regrouping> {
  proved require @are_exceptions_of(operator, exceptions)
  claim every each in result { @confirms(each) }
  claim @covers(operator, result)

  grid = @grid(exceptions)
  proof grid_by_name(self, operator, exceptions, grid)
  triples = grouping.changed_triples(grid)
  found = triples.map(((a, b, c)) => Regrouping {
    operator,
    first: @kinds[a],
    second: @kinds[b],
    third: @kinds[c],
    left_first: @name_of(grouping.left_first(grid, a, b, c)),
    right_first: @name_of(grouping.right_first(grid, a, b, c)),
  })

  proof triples_by_name(self, operator, grid, triples, found)
  found
}

fn Table.grid(self, exceptions: Exceptions) -> Grid {
  proved require use_kinds_below(exceptions, @kinds.size)
  claim @are_results(exceptions, result)

  List.filled_by(@kinds.size, left => @row(exceptions, left))
}

fn Table.row(self, exceptions: Exceptions, left: Size) -> List<Size?> {
  proved require use_kinds_below(exceptions, @kinds.size)
  proved require left < @kinds.size
  claim result.size == @kinds.size
    and every right in 0..result.size { result[right] == @numbered_result(exceptions, left, right) }

  List.filled_by(@kinds.size, right => @result_of(exceptions, left, right))
}

fn Table.result_of(self, exceptions: Exceptions, left: Size, right: Size) -> Size? {
  proved require use_kinds_below(exceptions, @kinds.size)
  proved require left < @kinds.size and right < @kinds.size
  claim result == @numbered_result(exceptions, left, right)

  plan = @plan(exceptions, left, right) catch _ { return none }
  plan.gives
}

fn Table.name_of(self, kind: Size?) -> Text? {
  proved require if kind is some(number) { number < @kinds.size }

  @kinds[try kind]
}
