// Why only their sides decide between overloads, and not whether they keep.

part of promotion

proof fn sides_decide_what_fits(one: Table, other: Table, left: Text, operator: Text, right: Text) {
  require one.has_sides_of(other), widen_alike(one, other)
  claim one.any_fits(left, operator, right) == other.any_fits(left, operator, right)
}

proof fn sides_decide_the_reading(
  one: Table,
  other: Table,
  left: Text,
  operator: Text,
  right: Text,
) {
  require one.has_sides_of(other), widen_alike(one, other)
  claim one.read_as(left, operator, right) == other.read_as(left, operator, right)

  a_taking_carries_over(one, other, left, right)
  a_taking_carries_over(one, other, right, left)  // Either operand may be the literal.
  sides_decide_what_fits(one, other, left, operator, left)
  sides_decide_what_fits(one, other, right, operator, right)  // The first reading's other side.

  (as_left, as_right) = (one.rules.default_of(left), one.rules.default_of(right))
  sides_decide_what_fits(one, other, as_left, operator, as_right)  // The second reading.
}

proof fn a_winner_is_narrowest(
  table: Table,
  left: Text,
  operator: Text,
  right: Text,
  overload: Overload,
) {
  require table.rules.overloads.has(overload)
  claim (table.narrowest_fit(left, operator, right) == overload)
    == table.is_narrowest_fit(overload, left, operator, right)

  if table.is_narrowest_fit(overload, left, operator, right)
      and table.narrowest_fit(left, operator, right) is some(winner) {
    only_one_overload_is_narrowest(table, left, operator, right, winner, overload)
  }
}
