// Why the order in which overloads are declared doesn't matter.

part of promotion

spec fn widen_alike(one: Table, other: Table) -> Bool {
  every from: Text {
    every to: Text {
      one.widens(from, to) == other.widens(from, to)
        and one.leads(from, to) == other.leads(from, to)
    }
  }
}

proof fn a_widening_carries_over(one: Table, other: Table, from: Text, to: Text) {
  require one.has_kinds_of(other)
  claim if one.widens(from, to) { other.widens(from, to) }

  if one.widens(from, to) {
    conversion = one.conversion(from, to)
    no_conversion_is_better(other, conversion)
  }
}

proof fn all_widenings_carry_over(one: Table, other: Table) {
  require one.has_kinds_of(other)
  claim widen_alike(one, other)

  prove every from: Text {
    every to: Text {
      one.widens(from, to) == other.widens(from, to)
        and one.leads(from, to) == other.leads(from, to)
    }
  } by {
    a_widening_carries_over(one, other, from, to)  // It goes both ways.
    a_widening_carries_over(other, one, from, to)
    narrowness_carries_over(one, other, from, to)
  }
}

proof fn a_taking_carries_over(one: Table, other: Table, literal: Text, kind: Text) {
  require one.has_kinds_of(other)
  claim one.rules.can_take(literal, kind, one.mode)
    == other.rules.can_take(literal, kind, other.mode)

  prove every chain: Conversion {
    one.rules.is_chain(chain, one.mode) == other.rules.is_chain(chain, other.mode)
  }
}

proof fn a_fit_carries_over(one: Table, other: Table, left: Text, operator: Text, right: Text) {
  require one.is_reordering_of(other), widen_alike(one, other)
  claim one.any_fits(left, operator, right) == other.any_fits(left, operator, right)
  claim one.narrowest_fit(left, operator, right) == other.narrowest_fit(left, operator, right)

  prove every overload: Overload {
    one.is_narrowest_fit(overload, left, operator, right)
      == other.is_narrowest_fit(overload, left, operator, right)
  }

  if one.narrowest_fit(left, operator, right) is some(a)
      and other.narrowest_fit(left, operator, right) is some(b) {
    only_one_overload_is_narrowest(one, left, operator, right, a, b)
  }
}

proof fn a_staying_literal_carries_over(
  one: Table,
  other: Table,
  winner: Overload,
  left: Text,
  right: Text,
) {
  require one.is_reordering_of(other), widen_alike(one, other)
  claim one.kept_literal(winner, left, right) == other.kept_literal(winner, left, right)

  prove every kind: Text {
    one.is_narrowest([left, right], kind) == other.is_narrowest([left, right], kind)
  }

  if one.kinds.first_where(each => one.is_narrowest([left, right], each)) is some(kind) {
    only_one_is_narrowest(other, [left, right], kind)
  }
}
