// Ties each operator's exceptions to the special cases that were declared.

part of promotion

// The exception does to this pair of operands what the effect says.
spec fn means(
  exception: Exception,
  effect: Effect,
  left: Size,
  right: Size,
  kinds: [Text],
) -> Bool {
  match effect {
    :gives(kind) => exception is :planned(plan)
      and plan.left == left
      and plan.right == right
      and is_number_of(plan.gives, kind, kinds)
    :converts(signature) => exception is :planned(plan)
      and is_number_of(plan.left, signature.left, kinds)
      and is_number_of(plan.right, signature.right, kinds)
      and is_number_of(plan.gives, signature.gives, kinds)
    :compares(kind) => exception is :compares(number) and is_number_of(number, kind, kinds)
    :forbidden => exception is :forbidden
  }
}

spec fn is_number_of(number: Size, kind: Str, kinds: [Text]) -> Bool {
  number < kinds.size and kinds[number] == kind
}

// A pair has an exception just if a case names it, and every case that does has that effect.
spec fn are_declared(
  exceptions: Exceptions,
  operator: Str,
  cases: [SpecialCase],
  kinds: [Text],
) -> Bool {
  every left in 0..kinds.size {
    every right in 0..kinds.size {
      if exceptions.get((left, right)) is some(exception) {
        (any case in cases { case.names(kinds[left], operator, kinds[right]) })
          and every case in cases {
            if case.names(kinds[left], operator, kinds[right]) {
              means(exception, case.effect, left, right, kinds)
            }
          }
      } else {
        every case in cases { not case.names(kinds[left], operator, kinds[right]) }
      }
    }
  }
}

// Each pair from `lefts` and `rights` now has the effect. No other is new, and none has changed.
spec fn has_added(
  before: Exceptions,
  after: Exceptions,
  effect: Effect,
  lefts: [Text],
  rights: [Text],
  kinds: [Text],
) -> Bool {
  every left in 0..kinds.size {
    every right in 0..kinds.size {
      if lefts.has(kinds[left]) and rights.has(kinds[right]) {
        after.get((left, right)) is some(exception)
          and means(exception, effect, left, right, kinds)
          and (before.get((left, right)) else exception) == exception
      } else {
        after.get((left, right)) == before.get((left, right))
      }
    }
  }
}
