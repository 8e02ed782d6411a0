// Ties each operator's exceptions to the special cases that were declared.

part of promotion

// The exception does to this pair of operands what the effect says.
spec fn means(
  exception: Exception,
  effect: Effect,
  left: Size,
  right: Size,
  kinds: [Text],
) -> Bool {
  match effect {
    :gives(kind) => exception is :planned(plan)
      and plan.left == left
      and plan.right == right
      and is_number_of(plan.gives, kind, kinds)
    :converts(signature) => exception is :planned(plan)
      and is_number_of(plan.left, signature.left, kinds)
      and is_number_of(plan.right, signature.right, kinds)
      and is_number_of(plan.gives, signature.gives, kinds)
    :compares(kind) => exception is :compares(number) and is_number_of(number, kind, kinds)
    :forbidden => exception is :forbidden
  }
}

spec fn Table.are_exceptions_of(self, operator: Str, exceptions: Exceptions) -> Bool {
  @operations.get(operator) is some(stored) and identical(stored.exceptions, exceptions)
}

// A pair has an exception just if a case names it, and every case that does has that effect.
spec fn are_declared(
  exceptions: Exceptions,
  operator: Str,
  cases: [SpecialCase],
  kinds: [Text],
) -> Bool {
  opaque

  every left in 0..kinds.size {
    every right in 0..kinds.size {
      if exceptions.get((left, right)) is some(exception) {
        (any case in cases { case.names(kinds[left], operator, kinds[right]) })
          and every case in cases {
            if case.names(kinds[left], operator, kinds[right]) {
              means(exception, case.effect, left, right, kinds)
            }
          }
      } else {
        every case in cases { not case.names(kinds[left], operator, kinds[right]) }
      }
    }
  }
}

// Each pair from `lefts` and `rights` now has the effect. No other is new, and none has changed.
spec fn has_added(
  before: Exceptions,
  after: Exceptions,
  effect: Effect,
  lefts: [Text],
  rights: [Text],
  kinds: [Text],
) -> Bool {
  every left in 0..kinds.size {
    every right in 0..kinds.size {
      if lefts.has(kinds[left]) and rights.has(kinds[right]) {
        after.get((left, right)) is some(exception)
          and means(exception, effect, left, right, kinds)
          and (before.get((left, right)) else exception) == exception
      } else {
        after.get((left, right)) == before.get((left, right))
      }
    }
  }
}

// `Rules.counted_as`, in numbers.
spec fn first_fitted_pair(
  exceptions: Exceptions,
  adaptations: Adaptations,
  left: Size,
  right: Size,
) -> (Size, Size)? {
  opaque

  claim if result is some(pair) { exceptions.has(pair) }

  if exceptions.has((left, right)) { return (left, right) }
  lefts = spec_case_readings(adaptations, left, right)
  rights = spec_case_readings(adaptations, right, left)
  as_left = try lefts.first_where(a => rights.any(b => exceptions.has((a, b))))
  (as_left, try rights.first_where(b => exceptions.has((as_left, b))))
}

// `Table.counted_as`, in numbers.
spec fn Table.fitted_pair(self, exceptions: Exceptions, left: Size, right: Size) -> (Size, Size)? {
  first_fitted_pair(exceptions, @adaptations, left, right)
    else first_fitted_pair(exceptions, @lenient_adaptations, left, right)
}

spec fn Table.spec_exception_for(
  self,
  exceptions: Exceptions,
  left: Size,
  right: Size,
) -> Exception? {
  opaque

  claim if exceptions.size == 0 { result is none }

  exceptions.get(try @fitted_pair(exceptions, left, right))
}

proof fn pair_by_name(
  table: Table,
  operator: Text,
  exceptions: Exceptions,
  adaptations: Adaptations,
  mode: Mode,
  left: Size,
  right: Size,
) {
  require table.are_exceptions_of(operator, exceptions)
  require are_adaptations(table.rules.literals, adaptations, table.rules, mode, table.kinds)
  require left < table.kinds.size, right < table.kinds.size

  spec named = table.rules.counted_as(table.kinds[left], operator, table.kinds[right], mode)
  claim if first_fitted_pair(exceptions, adaptations, left, right) is some((a, b)) {
    a < table.kinds.size
      and b < table.kinds.size
      and named == some((table.kinds[a], table.kinds[b]))
  } else {
    named is none
  }

  case_readings_by_name(table, adaptations, mode, left, right)
  case_readings_by_name(table, adaptations, mode, right, left)
  prove every a in 0..table.kinds.size {
    every b in 0..table.kinds.size {
      exceptions.has((a, b)) == table.rules.has_case(table.kinds[a], operator, table.kinds[b])
    }
  }

  // Without this, the proof needs the longer search.
  lefts = table.rules.stands_for(table.kinds[left], table.kinds[right], mode)
  rights = table.rules.stands_for(table.kinds[right], table.kinds[left], mode)
  prove every at, a in spec_case_readings(adaptations, left, right) {
    spec_case_readings(adaptations, right, left).any(b => exceptions.has((a, b)))
      == rights.any(b => table.rules.has_case(lefts[at], operator, b))
  }
}

proof fn operands_widen_to_an_allowed_case(
  table: Table,
  exceptions: Exceptions,
  left: Size,
  right: Size,
) {
  require left < table.kinds.size, right < table.kinds.size
  claim if first_fitted_pair(exceptions, table.adaptations, left, right) is some((a, b)) {
    table.order.spec_widens(left, a) and table.order.spec_widens(right, b)
  }

  an_operand_widens_to_its_case_readings(table, left, right)
  an_operand_widens_to_its_case_readings(table, right, left)  // Either operand may be the literal.
}

proof fn an_exception_means_its_case(
  table: Table,
  operator: Text,
  exceptions: Exceptions,
  left: Size,
  right: Size,
) {
  require table.are_exceptions_of(operator, exceptions), exceptions.has((left, right))
  require left < table.kinds.size, right < table.kinds.size

  spec (as_left, as_right) = (table.kinds[left], table.kinds[right])
  claim exceptions.get((left, right)) is some(exception)
    and table.rules.special_cases.first_where(case => case.names(as_left, operator, as_right))
      is some(first)
    and means(exception, first.effect, left, right, table.kinds)
}

// The exception that the code finds is the one for the declared case that applies.
proof fn exception_by_name(
  table: Table,
  operator: Text,
  exceptions: Exceptions,
  left: Size,
  right: Size,
) {
  require table.are_exceptions_of(operator, exceptions)
  require left < table.kinds.size, right < table.kinds.size

  spec effect = table.effect_on(table.kinds[left], operator, table.kinds[right])
  claim if table.spec_exception_for(exceptions, left, right) is some(exception) {
    effect is some(declared)
      and table.fitted_pair(exceptions, left, right) is some((a, b))
      and a < table.kinds.size
      and b < table.kinds.size
      and table.counted_as(table.kinds[left], operator, table.kinds[right])
        == some((table.kinds[a], table.kinds[b]))
      and means(exception, declared, a, b, table.kinds)
      and if table.rules.counted_as(table.kinds[left], operator, table.kinds[right], table.mode)
          is not none {
            table.order.spec_widens(left, a) and table.order.spec_widens(right, b)
          }
  } else {
    effect is none
  }

  pair_by_name(table, operator, exceptions, table.adaptations, table.mode, left, right)
  pair_by_name(table, operator, exceptions, table.lenient_adaptations, :lenient, left, right)
  operands_widen_to_an_allowed_case(table, exceptions, left, right)
  if table.fitted_pair(exceptions, left, right) is some((a, b)) {
    an_exception_means_its_case(table, operator, exceptions, a, b)
  }
}

proof fn a_literal_counts_as_its_neighbor(
  rules: Rules,
  mode: Mode,
  literal: Text,
  operator: Text,
  kind: Text,
) {
  require rules.can_take(literal, kind, :strict)

  spec alike = if rules.has_case(kind, operator, kind) { some((kind, kind)) } else { none }
  claim rules.counted_as(kind, operator, kind, mode) == alike
  claim rules.has_case(kind, operator, literal)
    or rules.counted_as(kind, operator, literal, mode) == alike
  claim rules.has_case(literal, operator, kind)
    or rules.counted_as(literal, operator, kind, mode) == alike

  an_exact_chain_suits_any_mode(rules, literal, kind, mode)
}
