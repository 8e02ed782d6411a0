// Why only their sides decide between overloads, and why what's kept still fits its side.

part of promotion

proof fn sides_decide_what_fits(one: Table, other: Table, left: Text, operator: Text, right: Text) {
  require one.has_sides_of(other), widen_alike(one, other)
  claim one.any_fits(left, operator, right) == other.any_fits(left, operator, right)
}

proof fn sides_decide_the_reading(
  one: Table,
  other: Table,
  left: Text,
  operator: Text,
  right: Text,
) {
  require one.has_sides_of(other), widen_alike(one, other)
  claim one.read_as(left, operator, right) == other.read_as(left, operator, right)

  a_taking_carries_over(one, other, left, right)
  a_taking_carries_over(one, other, right, left)  // Either operand may be the literal.
  sides_decide_what_fits(one, other, left, operator, left)
  sides_decide_what_fits(one, other, right, operator, right)  // The first reading's other side.

  (as_left, as_right) = (one.rules.default_of(left), one.rules.default_of(right))
  sides_decide_what_fits(one, other, as_left, operator, as_right)  // The second reading.
}

proof fn a_winner_is_narrowest(
  table: Table,
  left: Text,
  operator: Text,
  right: Text,
  overload: Overload,
) {
  require table.rules.overloads.has(overload)
  claim (table.narrowest_fit(left, operator, right) == overload)
    == table.is_narrowest_fit(overload, left, operator, right)

  if table.is_narrowest_fit(overload, left, operator, right)
      and table.narrowest_fit(left, operator, right) is some(winner) {
    only_one_overload_is_narrowest(table, left, operator, right, winner, overload)
  }
}

// Whichever overloads keep, the one with these sides wins in both tables or in neither. It's among
// those that a tie would list in both or in neither, too.
pub proof fn keeping_changes_no_winner_or_tie(
  one: Table,
  other: Table,
  left: Text,
  operator: Text,
  right: Text,
  ours: Overload,
  theirs: Overload,
) {
  require one.has_sides_of(other), ours.has_sides_of(theirs)
  require one.rules.overloads.has(ours), other.rules.overloads.has(theirs)
  claim (one.winner_for(left, operator, right) == ours)
    == (other.winner_for(left, operator, right) == theirs)

  spec reading = one.read_as(left, operator, right)
  claim other.read_as(left, operator, right) == reading
  claim one.is_minimal_fit(ours, reading.0, operator, reading.1)
    == other.is_minimal_fit(theirs, reading.0, operator, reading.1)

  all_widenings_carry_over(one, other)
  sides_decide_the_reading(one, other, left, operator, right)
  a_winner_is_narrowest(one, reading.0, operator, reading.1, ours)
  a_winner_is_narrowest(other, reading.0, operator, reading.1, theirs)
}

// If an overload that keeps wins, its result settles to a kind that widens to its left side.
pub proof fn a_kept_result_settles_within_its_side(
  table: Table,
  left: Text,
  operator: Text,
  right: Text,
  winner: Overload,
) {
  require table.is_overloaded(left, operator, right), winner.keeps_left
  require table.winner_for(left, operator, right) == winner
  claim table.combine(left, operator, right) returns answer
    and table.settle(answer.kind) returns settled
    and table.widens(settled.to, winner.left)

  prove if not table.rules.is_literal(left) { table.read_as(left, operator, right).0 == left }
  prove table.overloaded_as(left, operator, right)?.gives == table.kept_left(winner, left, right)
}
