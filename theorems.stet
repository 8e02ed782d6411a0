// The public proofs, in the order of "What's proved" in README.md. A rule about one call is a claim
// on that call instead, so each section starts by saying where those are.
//
// To check a theorem, read its `require` and `claim` lines, whose terms are in terms.stet. The rest
// of its body, and the lemmas in proofs/, only help the prover.

part of promotion

// ---- The table ----
// These are all claims: on `Table.new` and `operators` in promotion.stet, and on `results` in
// audit.stet. The `must` lines in promotion.stet cover loops and checks.

// ---- The ordinary rule ----
// Which kind wins, and why none does, are claims on `combine`, `common` and `column`.

// In either mode, one kind is narrower than another just if declared steps lead from it to that
// one.
pub proof fn narrowness_goes_by_all_declared_steps(table: Table, from: Text, to: Text) {
  require table.kinds.has(from), table.kinds.has(to)
  claim table.leads(from, to) == table.rules.has_route(from, to)

  if table.numbers.get(from) is some(a) and table.numbers.get(to) is some(b) {
    if table.order.spec_is_narrower(a, b) {
      a_route_is_declared(table, a, b)
    } else {
      prove every route: Conversion {
        if route.from == from and route.to == to and table.rules.is_route(route) {
          table.order.spec_is_narrower(a, b)
        }
      } by {
        the_order_has_the_best_route(table, route, a, b)
      }
    }
  }
}

// If the ordinary rule answers with no lossy step in lenient mode, strict mode gives the same kind.
// The word "keeps" in this name and the next isn't about overloads that keep.
pub proof fn strict_mode_keeps_a_lossless_common_kind(
  strict: Table,
  lenient: Table,
  operands: [Text],
) {
  require strict.is_strict_version_of(lenient)
  claim if lenient.common(operands) returns answer and not answer.is_lossy() {
    strict.common(operands) returns same and same.kind == answer.kind
  }

  if lenient.common(operands) returns answer and not answer.is_lossy() {
    a_lossless_answer_is_narrowest(strict, lenient, operands, answer)
  }
}

// The same goes for an operator, where both modes follow the ordinary rule.
pub proof fn strict_mode_keeps_a_lossless_result(
  strict: Table,
  lenient: Table,
  left: Text,
  operator: Text,
  right: Text,
) {
  require strict.is_strict_version_of(lenient)
  require strict.is_ordinary(left, operator, right), lenient.is_ordinary(left, operator, right)
  claim if lenient.combine(left, operator, right) returns answer and not answer.is_lossy() {
    strict.combine(left, operator, right) returns same and same.kind == answer.kind
  }

  if lenient.combine(left, operator, right) returns answer and not answer.is_lossy() {
    a_lossless_answer_is_narrowest(strict, lenient, [left, right], answer)
  }
}

// `column` answers just when `common` does, and with the same kind.
pub proof fn a_column_has_the_common_kind(table: Table, cells: [Text]) {
  claim if table.common(cells) returns answer {
    table.column(cells) returns column and column.kind == answer.kind
  } else {
    not (table.column(cells) returns _)
  }

  if table.common(cells) returns answer { only_one_is_narrowest(table, cells, answer.kind) }
}

// ---- Special cases ----
// What each effect does is claimed on `combine`, and `mirrored` has its own in special_cases.stet.

// Operands that a special case covers in lenient mode are never left to the ordinary rule or
// to overloads.
pub proof fn strict_mode_drops_no_case(
  lenient: Table,
  strict: Table,
  left: Text,
  operator: Text,
  right: Text,
) {
  require lenient.mode == :lenient, strict.mode == :strict, lenient.rules == strict.rules
  require lenient.effect_on(left, operator, right) is not none
  claim not strict.has_no_case(left, operator, right)
}

// ---- Overloads ----
// Which overload wins for any operands, and why none does, is claimed on `combine`.

// Two typed operands get an answer exactly when one overload that fits is narrower than all the
// others that do, and they get that one. If it keeps, the left operand stays as it is.
pub proof fn typed_operands_get_the_narrowest_overload(
  table: Table,
  left: Text,
  operator: Text,
  right: Text,
) {
  require table.is_overloaded(left, operator, right)
  require not table.rules.is_literal(left), not table.rules.is_literal(right)
  claim (table.combine(left, operator, right) returns _) == any overload in table.rules.overloads {
    table.is_narrowest_fit(overload, left, operator, right)
  }

  claim every overload in table.rules.overloads {
    if table.is_narrowest_fit(overload, left, operator, right) {
      table.combine(left, operator, right) returns answer
        and answer.kind == (if overload.keeps_left { left } else { overload.gives })
        and answer.operands[0].to == (if overload.keeps_left { left } else { overload.left })
        and answer.operands[1].to == overload.right
    }
  } by {
    if table.narrowest_fit(left, operator, right) is some(winner) {
      only_one_overload_is_narrowest(table, left, operator, right, winner, overload)
    }
  }

  prove table.read_as(left, operator, right) == (left, right)

  if table.narrowest_fit(left, operator, right) is some(winner) {
    no_literal_stays_beside_a_typed_operand(table, winner, left, right)
  }
}

// An overload that keeps never converts a typed left operand, whatever is on its right, nor the
// first of two literals if its default fits. So that operand can't lose anything, even if it only
// fits with a loss.
pub proof fn a_kept_operand_is_left_alone(
  table: Table,
  left: Text,
  operator: Text,
  right: Text,
  winner: Overload,
) {
  require table.is_overloaded(left, operator, right),
    table.winner_for(left, operator, right) == winner
  require winner.keeps_left
  require if table.rules.is_literal(left) {
    table.rules.is_literal(right) and table.widens(table.rules.default_of(left), winner.left)
  }

  claim table.combine(left, operator, right) returns answer
    and answer.kind == left
    and answer.operands[0].steps.size == 0
    and answer.operands[1].to == winner.right

  if table.combine(left, operator, right) returns answer {
    prove answer.operands[0].to == left
    prove table.allows(Conversion { from: left, to: left, steps: [] })
  }
}

// If an overload that keeps wins, its result settles to a kind that widens to its left side.
pub proof fn a_kept_result_settles_within_its_side(
  table: Table,
  left: Text,
  operator: Text,
  right: Text,
  winner: Overload,
) {
  require table.is_overloaded(left, operator, right), winner.keeps_left
  require table.winner_for(left, operator, right) == winner
  claim table.combine(left, operator, right) returns answer
    and table.settle(answer.kind) returns settled
    and table.widens(settled.to, winner.left)

  prove if not table.rules.is_literal(left) { table.read_as(left, operator, right).0 == left }
  prove table.overloaded_as(left, operator, right)?.gives == table.kept_left(winner, left, right)
}

// Whichever overloads keep, the one with these sides wins in both tables or in neither. It's among
// those that a tie would list in both or in neither, too.
pub proof fn keeping_changes_no_winner_or_tie(
  one: Table,
  other: Table,
  left: Text,
  operator: Text,
  right: Text,
  ours: Overload,
  theirs: Overload,
) {
  require one.has_sides_of(other), ours.has_sides_of(theirs)
  require one.rules.overloads.has(ours), other.rules.overloads.has(theirs)
  claim (one.winner_for(left, operator, right) == ours)
    == (other.winner_for(left, operator, right) == theirs)

  spec reading = one.read_as(left, operator, right)
  claim other.read_as(left, operator, right) == reading
  claim one.is_minimal_fit(ours, reading.0, operator, reading.1)
    == other.is_minimal_fit(theirs, reading.0, operator, reading.1)

  all_widenings_carry_over(one, other)
  sides_decide_the_reading(one, other, left, operator, right)
  a_winner_is_narrowest(one, reading.0, operator, reading.1, ours)
  a_winner_is_narrowest(other, reading.0, operator, reading.1, theirs)
}

// Reordering or repeating overloads never changes whether one wins, the kinds that the operands are
// converted to, or the result.
pub proof fn the_order_of_overloads_is_ignored(
  one: Table,
  other: Table,
  left: Text,
  operator: Text,
  right: Text,
) {
  require one.is_reordering_of(other)
  claim one.overloaded_as(left, operator, right) == other.overloaded_as(left, operator, right)

  all_widenings_carry_over(one, other)
  a_taking_carries_over(one, other, left, right)
  a_taking_carries_over(one, other, right, left)  // Either operand may be the literal.
  a_fit_carries_over(one, other, left, operator, left)
  a_fit_carries_over(one, other, right, operator, right)
  a_fit_carries_over(one, other, one.rules.default_of(left), operator, one.rules.default_of(right))
  prove one.read_as(left, operator, right) == other.read_as(left, operator, right)

  (as_left, as_right) = one.read_as(left, operator, right)
  a_fit_carries_over(one, other, as_left, operator, as_right)
  if one.narrowest_fit(as_left, operator, as_right) is some(winner) {
    a_staying_literal_carries_over(one, other, winner, left, right)
  }
}

// ---- Steps ----
// `combine`, `common`, `column` and `conversion` each claim that their routes are allowed and are
// the cheapest. Each `is_lossy` has its own claim.

// If any of the table's steps lead from one kind to another, then `conversion` finds a route, and
// it has no more lossy steps than that one. If it has as many, it's no longer.
pub proof fn no_conversion_is_better(table: Table, other: Conversion) {
  require table.kinds.has(other.from), table.kinds.has(other.to), table.allows(other)
  claim table.widens(other.from, other.to)
  claim cost(table.conversion(other.from, other.to)) <= cost(other)

  if table.numbers.get(other.from) is some(from) and table.numbers.get(other.to) is some(to) {
    the_order_has_the_best_route(table, other, from, to)
  }
}

// ---- Literals ----
// What a literal settles to is claimed on `settle`.

// If either operand is typed, the result is never a literal, under any operator or none.
pub proof fn a_typed_operand_has_a_typed_result(
  table: Table,
  left: Text,
  operator: Str?,
  right: Text,
) {
  require not table.rules.is_literal(left) or not table.rules.is_literal(right)
  claim if table.kind_of(left, operator, right) is some(kind) { not table.rules.is_literal(kind) }

  if table.numbers.get(left) is some(a) and table.numbers.get(right) is some(b) {
    narrowest_by_name(table, [left, right], [a, b], table.ordinary[a][b])
    if table.ordinary[a][b] is [common] {
      typed = if table.rules.is_literal(left) { right } else { left }
      typed_widens_to_typed(table, typed, table.kinds[common])
    }

    if operator is some(name) and table.operations.get(name) is some(operation) {
      exception_by_name(table, name, operation.exceptions, a, b)
      a_typed_operands_case_is_typed(table, left, name, right)
      if operation.overloads is some(overloads) {
        overloaded_plan_by_name(table, name, overloads.plans, a, b)
        a_typed_operands_overload_is_typed(table, left, name, right)
      }
    }
  }
}

// The same goes for any number of operands.
pub proof fn a_typed_cell_has_a_typed_column(table: Table, operands: [Text], typed: Text) {
  require operands.has(typed), not table.rules.is_literal(typed)
  claim if table.common(operands) returns answer { not table.rules.is_literal(answer.kind) }
  claim if table.column(operands) returns answer { not table.rules.is_literal(answer.kind) }

  if table.common(operands) returns answer { typed_widens_to_typed(table, typed, answer.kind) }
  if table.column(operands) returns answer { typed_widens_to_typed(table, typed, answer.kind) }
}

// A literal can take its default, and each typed kind that it lists, in either mode.
pub proof fn a_listed_kind_is_taken(rules: Rules, mode: Mode, literal: Literal, kind: Text) {
  require rules.literals.has(literal), not rules.is_literal(kind)
  require kind == literal.default_kind or literal.adapts_to.has(kind)
  claim rules.can_take(literal.name, kind, mode)

  a_chain_is_taken(rules, mode, Conversion {
    from: literal.name,
    to: kind,
    steps: [exact(literal.name, kind)],
  })
}

// Beside its default or a kind that it lists, a literal takes that kind, and the typed operand
// isn't widened.
pub proof fn a_literal_adapts(rules: Rules, mode: Mode, literal: Literal, kind: Text) {
  require rules.literals.has(literal), kind == literal.default_kind or literal.adapts_to.has(kind)
  claim if Table(rules, mode) returns table { table.is_narrowest([kind, literal.name], kind) }

  if Table(rules, mode) returns table { a_step_widens(table, exact(literal.name, kind)) }
}

// If a literal can take its neighbor's kind without loss, and no case names the two, then they're
// treated as two operands of that kind are: by the same case, or by none.
pub proof fn a_literal_obeys_its_neighbors_case(
  table: Table,
  literal: Text,
  operator: Text,
  kind: Text,
) {
  require table.knows(kind, operator, literal), table.rules.can_take(literal, kind, :strict)
  claim if not table.rules.has_case(kind, operator, literal) {
    table.effect_on(kind, operator, literal) == table.effect_on(kind, operator, kind)
  }

  claim if not table.rules.has_case(literal, operator, kind) {
    table.effect_on(literal, operator, kind) == table.effect_on(kind, operator, kind)
  }

  a_literal_counts_as_its_neighbor(table.rules, table.mode, literal, operator, kind)
  a_literal_counts_as_its_neighbor(table.rules, :lenient, literal, operator, kind)
}

// Unless a case names the literal beside this kind, or this kind beside itself, the result has the
// typed operand's kind under any operator that has no overloads, on either side.
pub proof fn a_literal_leaves_its_neighbor_alone(
  table: Table,
  literal: Text,
  operator: Text,
  kind: Text,
) {
  require table.knows(kind, operator, literal), table.rules.can_take(literal, kind, :strict)
  require not table.rules.has_case(kind, operator, kind), not table.rules.has_overloads(operator)
  claim if not table.rules.has_case(kind, operator, literal) {
    table.kind_of(kind, operator, literal) == kind
  }

  claim if not table.rules.has_case(literal, operator, kind) {
    table.kind_of(literal, operator, kind) == kind
  }

  an_exact_chain_suits_any_mode(table.rules, literal, kind, table.mode)
  a_literal_widens_to_what_it_can_take(table, literal, kind)
  a_literal_counts_as_its_neighbor(table.rules, table.mode, literal, operator, kind)
  a_literal_counts_as_its_neighbor(table.rules, :lenient, literal, operator, kind)

  if not table.rules.has_case(kind, operator, literal) {
    ordinary_result(table, kind, operator, literal, kind)
  }

  if not table.rules.has_case(literal, operator, kind) {
    ordinary_result(table, literal, operator, kind, kind)
  }
}

// ---- The audit ----
// These are all claims: on `audit`, `audit_of` and `is_clean` in audit.stet.
