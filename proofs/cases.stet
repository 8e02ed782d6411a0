// Ties each operator's exceptions to the special cases that were declared.

part of promotion

// The exception does to this pair of operands what the effect says.
spec fn means(
  exception: Exception,
  effect: Effect,
  left: Size,
  right: Size,
  kinds: [Text],
) -> Bool {
  match effect {
    :gives(kind) => exception is :planned(plan)
      and plan.left == left
      and plan.right == right
      and is_number_of(plan.gives, kind, kinds)
    :converts(signature) => exception is :planned(plan)
      and is_number_of(plan.left, signature.left, kinds)
      and is_number_of(plan.right, signature.right, kinds)
      and is_number_of(plan.gives, signature.gives, kinds)
    :compares(kind) => exception is :compares(number) and is_number_of(number, kind, kinds)
    :forbidden => exception is :forbidden
  }
}

spec fn is_number_of(number: Size, kind: Str, kinds: [Text]) -> Bool {
  number < kinds.size and kinds[number] == kind
}

// A pair has an exception just if a case names it, and every case that does has that effect.
spec fn are_declared(
  exceptions: Exceptions,
  operator: Str,
  cases: [SpecialCase],
  kinds: [Text],
) -> Bool {
  opaque

  every left in 0..kinds.size {
    every right in 0..kinds.size {
      if exceptions.get((left, right)) is some(exception) {
        (any case in cases { case.names(kinds[left], operator, kinds[right]) })
          and every case in cases {
            if case.names(kinds[left], operator, kinds[right]) {
              means(exception, case.effect, left, right, kinds)
            }
          }
      } else {
        every case in cases { not case.names(kinds[left], operator, kinds[right]) }
      }
    }
  }
}

// Each pair from `lefts` and `rights` now has the effect. No other is new, and none has changed.
spec fn has_added(
  before: Exceptions,
  after: Exceptions,
  effect: Effect,
  lefts: [Text],
  rights: [Text],
  kinds: [Text],
) -> Bool {
  every left in 0..kinds.size {
    every right in 0..kinds.size {
      if lefts.has(kinds[left]) and rights.has(kinds[right]) {
        after.get((left, right)) is some(exception)
          and means(exception, effect, left, right, kinds)
          and (before.get((left, right)) else exception) == exception
      } else {
        after.get((left, right)) == before.get((left, right))
      }
    }
  }
}

// Each of these literals has its choices of kind, in order, and nothing else has any.
spec fn are_adaptations(
  literals: [Literal],
  adaptations: Map<Size, List<Size>>,
  rules: Rules,
  mode: Mode,
  kinds: [Text],
) -> Bool {
  opaque

  every number in 0..kinds.size {
    if adaptations.get(number) is some(targets) {
      (any literal in literals { literal.name == kinds[number] }) and every literal in literals {
        if literal.name == kinds[number] {
          are_numbers_of(targets, rules.choices(literal, mode), kinds)
        }
      }
    } else {
      every literal in literals { literal.name != kinds[number] }
    }
  }
}

spec fn are_numbers_of(numbers: [Size], names: [Text], kinds: [Text]) -> Bool {
  numbers.size == names.size
    and every at in 0..numbers.size { is_number_of(numbers[at], names[at], kinds) }
}

proof fn a_choice_is_a_step(rules: Rules, mode: Mode, literal: Literal, kind: Text) {
  require rules.literals.has(literal), rules.choices(literal, mode).has(kind)
  claim rules.declares(exact(literal.name, kind))
    or (mode == :lenient and rules.declares(lossy(literal.name, kind)))
}

proof fn a_literal_reaches_its_choices(table: Table, number: Size) {
  require number < table.kinds.size
  claim if table.adaptations.get(number) is some(targets) {
    targets.size > 0 and every target in targets { table.order.reaches(number, target) }
  }

  if table.adaptations.get(number) is some(targets)
      and table.rules.literals.first_where(each => each.name == table.kinds[number])
        is some(literal) {
    prove every at in 0..targets.size { table.order.reaches(number, targets[at]) } by {
      kind = table.rules.choices(literal, table.mode)[at]
      a_choice_is_a_step(table.rules, table.mode, literal, kind)
      if table.steps.has(exact(literal.name, kind)) {
        a_step_widens(table, exact(literal.name, kind))
      } else {
        a_step_widens(table, lossy(literal.name, kind))
      }
    }
  }
}
