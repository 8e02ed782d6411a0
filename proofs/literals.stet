// Ties what a literal counts as in numbers to the literals that were declared.

part of promotion

// Each of these literals has its choices of kind, in order, and the kinds that it can take. Nothing
// else has any.
spec fn are_adaptations(
  literals: [Literal],
  adaptations: Adaptations,
  rules: Rules,
  mode: Mode,
  kinds: [Text],
) -> Bool {
  opaque

  every number in 0..kinds.size {
    if adaptations.of(number) is some(adaptation) {
      (any literal in literals { literal.name == kinds[number] })
        and are_taken_by(kinds[number], adaptation.can_take, rules, mode, kinds)
        and every literal in literals {
          if literal.name == kinds[number] {
            are_numbers_of(adaptation.choices, rules.choices(literal, mode), kinds)
          }
        }
    } else {
      every literal in literals { literal.name != kinds[number] }
    }
  }
}

proof fn default_by_name(table: Table, kind: Size) {
  require kind < table.kinds.size
  claim is_number_of(
    table.adaptations.default_of(kind),
    table.rules.default_of(table.kinds[kind]),
    table.kinds,
  )
  claim table.adaptations.is_literal(kind) == table.rules.is_literal(table.kinds[kind])
}

proof fn can_take_by_name(table: Table, operand: Size, other: Size) {
  require operand < table.kinds.size, other < table.kinds.size
  claim table.adaptations.can_take(operand, other)
    == table.rules.can_take(table.kinds[operand], table.kinds[other], table.mode)
}

proof fn a_choice_is_a_step(rules: Rules, mode: Mode, literal: Literal, kind: Text) {
  require rules.literals.has(literal), rules.choices(literal, mode).has(kind)
  claim rules.declares(exact(literal.name, kind))
    or (mode == :lenient and rules.declares(lossy(literal.name, kind)))
}

proof fn a_literal_widens_to_its_choices(table: Table, number: Size) {
  require number < table.kinds.size
  claim if table.adaptations.of(number) is some(adaptation) {
    every choice in adaptation.choices { table.order.spec_widens(number, choice) }
  }

  if table.adaptations.of(number)?.choices is some(choices)
      and table.rules.literals.first_where(each => each.name == table.kinds[number])
        is some(literal) {
    prove every at in 0..choices.size { table.order.spec_widens(number, choices[at]) } by {
      kind = table.rules.choices(literal, table.mode)[at]
      a_choice_is_a_step(table.rules, table.mode, literal, kind)
      if table.steps.has(exact(literal.name, kind)) {
        a_step_widens(table, exact(literal.name, kind))
      } else {
        a_step_widens(table, lossy(literal.name, kind))
      }
    }
  }
}

// `stands_for`, in numbers.
spec fn spec_case_readings(adaptations: Adaptations, operand: Size, other: Size) -> [Size] {
  literal = adaptations.of(operand) else return [operand]
  if adaptations.of(other) is not none { return [literal.choices[0]] }
  if literal.can_take.has(other) { [other] } else { literal.choices }
}

proof fn case_readings_by_name(
  table: Table,
  adaptations: Adaptations,
  mode: Mode,
  operand: Size,
  other: Size,
) {
  require are_adaptations(table.rules.literals, adaptations, table.rules, mode, table.kinds)
  require operand < table.kinds.size, other < table.kinds.size
  claim are_numbers_of(
    spec_case_readings(adaptations, operand, other),
    table.rules.stands_for(table.kinds[operand], table.kinds[other], mode),
    table.kinds,
  )
}

proof fn an_operand_widens_to_its_case_readings(table: Table, operand: Size, other: Size) {
  require operand < table.kinds.size, other < table.kinds.size
  claim every kind in spec_case_readings(table.adaptations, operand, other) {
    table.order.spec_widens(operand, kind)
  }

  a_literal_widens_to_its_choices(table, operand)
  a_literal_widens_to_what_it_can_take(table, table.kinds[operand], table.kinds[other])
}

// `read_as`, in numbers.
spec fn Table.spec_overload_reading(
  self,
  plans: [OverloadPlan],
  left: Size,
  right: Size,
) -> (Size, Size) {
  opaque

  if @adaptations.can_take(left, right) and @spec_any_overload_fits(plans, right, right) {
    return (right, right)
  }

  if @adaptations.can_take(right, left) and @spec_any_overload_fits(plans, left, left) {
    return (left, left)
  }

  defaults = (@adaptations.default_of(left), @adaptations.default_of(right))
  if @spec_any_overload_fits(plans, defaults.0, defaults.1) { defaults } else { (left, right) }
}

proof fn overload_reading_by_name(
  table: Table,
  operator: Text,
  plans: [OverloadPlan],
  left: Size,
  right: Size,
) {
  require are_plans_of(plans, operator, table.rules, table.kinds)
  require left < table.kinds.size, right < table.kinds.size

  spec numbered = table.spec_overload_reading(plans, left, right)
  spec named = table.read_as(table.kinds[left], operator, table.kinds[right])
  claim is_number_of(numbered.0, named.0, table.kinds)
    and is_number_of(numbered.1, named.1, table.kinds)

  can_take_by_name(table, left, right)
  can_take_by_name(table, right, left)  // Either operand may be the literal.
  default_by_name(table, left)
  default_by_name(table, right)
  a_fit_by_name(table, operator, plans, left, left)
  a_fit_by_name(table, operator, plans, right, right)  // The first reading's other side.

  // The second reading.
  a_fit_by_name(
    table,
    operator,
    plans,
    table.adaptations.default_of(left),
    table.adaptations.default_of(right),
  )
}

proof fn operands_widen_to_their_overload_reading(
  table: Table,
  plans: [OverloadPlan],
  left: Size,
  right: Size,
) {
  require left < table.kinds.size, right < table.kinds.size

  spec reading = table.spec_overload_reading(plans, left, right)
  claim table.order.spec_widens(left, reading.0) and table.order.spec_widens(right, reading.1)

  a_literal_widens_to_its_choices(table, left)  // It may count as its default.
  a_literal_widens_to_its_choices(table, right)
  can_take_by_name(table, left, right)  // It may count as its neighbor's kind,
  can_take_by_name(table, right, left)  // and so may the other.
  a_literal_widens_to_what_it_can_take(table, table.kinds[left], table.kinds[right])
  a_literal_widens_to_what_it_can_take(table, table.kinds[right], table.kinds[left])
}
