// Why a typed value never becomes a literal, which could then narrow with no loss reported.

part of promotion

// No step leads from a typed kind to a literal.
spec fn Rules.steps_stay_typed(self) -> Bool {
  opaque

  every step: Widening {
    if @declares(step) and @is_literal(step.to) { @is_literal(step.from) }
  }
}

spec fn Rules.has_typed_defaults(self) -> Bool {
  opaque

  every literal in @literals { not @is_literal(literal.default_kind) }
}

// If the case's result is a literal, then every pair that it names is two literals.
spec fn Rules.result_stays_typed(self, case: SpecialCase) -> Bool {
  opaque

  if case.effect.result_kind() is some(kind) and @is_literal(kind) {
    every left in case.left {
      every right in case.right { @is_literal(left) and @is_literal(right) }
    }
  } else {
    true
  }
}

proof fn typed_widens_to_typed(table: Table, from: Text, to: Text) {
  require not table.rules.is_literal(from)
  claim if table.widens(from, to) { not table.rules.is_literal(to) }

  if table.numbers.get(from) is some(a)
      and table.numbers.get(to) is some(b)
      and table.order.spec_widens(a, b) {
    a_route_stays_typed(table, table.order.route(a, b), a, b)
  }
}

proof fn a_route_stays_typed(table: Table, steps: [Step], from: Size, to: Size) {
  require from < table.kinds.size,
    to < table.kinds.size,
    is_route(table.order.exits, steps, from, to)
  require not table.rules.is_literal(table.kinds[from])
  claim not table.rules.is_literal(table.kinds[to])
  decreases steps.size

  if steps.size > 0 {
    prove table.all_steps.has(table.widening_of(steps[0]))
    a_route_stays_typed(table, steps[1..], steps[0].to, to)
  }
}

// A typed operand counts as itself, so its case names a typed kind.
proof fn a_typed_operand_counts_as_itself(
  rules: Rules,
  mode: Mode,
  left: Text,
  operator: Str,
  right: Text,
) {
  claim if rules.counted_as(left, operator, right, mode) is some((as_left, as_right)) {
    (rules.is_literal(left) or as_left == left) and (rules.is_literal(right) or as_right == right)
  }
}

proof fn a_typed_operands_case_is_typed(table: Table, left: Text, operator: Str, right: Text) {
  require not table.rules.is_literal(left) or not table.rules.is_literal(right)
  claim if table.effect_on(left, operator, right) is some(effect)
      and effect.result_kind() is some(kind) {
    not table.rules.is_literal(kind)
  }

  // The table's own mode is tried first.
  a_typed_operand_counts_as_itself(table.rules, table.mode, left, operator, right)

  // Strict mode may fall back on the lenient fit.
  a_typed_operand_counts_as_itself(table.rules, :lenient, left, operator, right)
}

proof fn no_literal_stays_beside_a_typed_operand(
  table: Table,
  winner: Overload,
  left: Text,
  right: Text,
) {
  require not table.rules.is_literal(left) or not table.rules.is_literal(right)
  claim table.kept_literal(winner, left, right) is none

  if table.kept_literal(winner, left, right) is some(kind) {
    typed_widens_to_typed(table, if table.rules.is_literal(left) { right } else { left }, kind)
  }
}

proof fn a_typed_operands_overload_is_typed(table: Table, left: Text, operator: Str, right: Text) {
  require not table.rules.is_literal(left) or not table.rules.is_literal(right)
  claim if table.overloaded_as(left, operator, right) is some(to) {
    not table.rules.is_literal(to.gives)
  }

  (as_left, as_right) = table.read_as(left, operator, right)
  if table.narrowest_fit(as_left, operator, as_right) is some(winner) {
    no_literal_stays_beside_a_typed_operand(table, winner, left, right)
  }
}
