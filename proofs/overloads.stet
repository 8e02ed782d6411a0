// Ties each operator's numbered overloads to the ones that were declared.

part of promotion

// No overload names a literal, and those with the same operator and sides are copies.
spec fn Rules.has_valid_overloads(self) -> Bool {
  opaque

  (every overload in @overloads { @is_valid(overload) }) and every one in @overloads {
    every other in @overloads {
      if one.operator == other.operator and one.left == other.left and one.right == other.right {
        one == other
      }
    }
  }
}

spec fn Rules.is_valid(self, overload: Overload) -> Bool {
  not @is_literal(overload.left)
    and not @is_literal(overload.right)
    and if overload.keeps_left { overload.gives == "" } else { not @is_literal(overload.gives) }
}

spec fn comes_before(one: OverloadPlan, other: OverloadPlan) -> Bool {
  one.left < other.left or (one.left == other.left and one.right < other.right)
}

spec fn are_in_order(plans: [OverloadPlan]) -> Bool {
  every later in 0..plans.size {
    every at in 0..later {
      plans[at] == plans[later] or comes_before(plans[at], plans[later])
    }
  }
}

spec fn are_below(plans: [OverloadPlan], end: Int) -> Bool {
  every plan in plans { plan.is_below(end) }
}

spec fn OverloadPlan.is_below(self, end: Int) -> Bool {
  @left < end and @right < end and if @gives is some(kind) { kind < end }
}

spec fn is_plan_of(plan: OverloadPlan, overload: Overload, operator: Str, kinds: [Text]) -> Bool {
  overload.operator == operator
    and is_number_of(plan.left, overload.left, kinds)
    and is_number_of(plan.right, overload.right, kinds)
    and if plan.gives is some(gives) {
      not overload.keeps_left and is_number_of(gives, overload.gives, kinds)
    } else {
      overload.keeps_left and overload.gives == ""
    }
}

// The plans are this operator's declared overloads, with numbers for their names.
spec fn are_plans_of(plans: [OverloadPlan], operator: Str, rules: Rules, kinds: [Text]) -> Bool {
  opaque

  (every plan in plans {
    any overload in rules.overloads { is_plan_of(plan, overload, operator, kinds) }
  })
    and every overload in rules.overloads {
      if overload.operator == operator {
        any plan in plans { is_plan_of(plan, overload, operator, kinds) }
      }
    }
}

spec fn are_overloads_of(stored: Overloads?, operator: Str, rules: Rules, kinds: [Text]) -> Bool {
  overloads = stored else return not rules.has_overloads(operator)
  rules.has_overloads(operator)
    and overloads.operator == operator
    and are_plans_of(overloads.plans, operator, rules, kinds)
}

// `fits`, in numbers.
spec fn Table.spec_overload_fits(self, plan: OverloadPlan, left: Size, right: Size) -> Bool {
  @order.spec_widens(left, plan.left) and @order.spec_widens(right, plan.right)
}

// `Table.is_narrower`, in numbers.
spec fn Table.spec_is_narrower_overload(self, one: OverloadPlan, other: OverloadPlan) -> Bool {
  @order.spec_is_narrower(one.left, other.left) and @order.spec_is_narrower(one.right, other.right)
}

// `any_fits`, in numbers.
spec fn Table.spec_any_overload_fits(self, plans: [OverloadPlan], left: Size, right: Size) -> Bool {
  any plan in plans { @spec_overload_fits(plan, left, right) }
}

// `found` has plans that fit, in order, and none of those is narrower than another. Any plan that
// fits is one of those, or is wider than one.
spec fn Table.are_narrowest_fits(
  self,
  plans: [OverloadPlan],
  left: Size,
  right: Size,
  found: [OverloadPlan],
) -> Bool {
  (every plan in found { plans.has(plan) and @spec_overload_fits(plan, left, right) })
    and (every later in 0..found.size {
      every at in 0..later {
        comes_before(found[at], found[later])
          and not @spec_is_narrower_overload(found[at], found[later])
      }
    })
    and every plan in plans {
      if @spec_overload_fits(plan, left, right) {
        any narrow in found { @spec_is_narrower_overload(narrow, plan) }
      }
    }
}

// `is_narrowest_fit`, in numbers.
spec fn Table.spec_wins(
  self,
  plans: [OverloadPlan],
  plan: OverloadPlan,
  left: Size,
  right: Size,
) -> Bool {
  @spec_overload_fits(plan, left, right) and every other in plans {
    if @spec_overload_fits(other, left, right) { @spec_is_narrower_overload(plan, other) }
  }
}

// `narrowest_fit`, in numbers.
spec fn Table.spec_winner(self, plans: [OverloadPlan], left: Size, right: Size) -> OverloadPlan? {
  opaque

  claim if result is some(plan) {
    plans.has(plan) and @spec_wins(plans, plan, left, right)
  } else {
    every plan in plans { not @spec_wins(plans, plan, left, right) }
  }

  plans.first_where(plan => @spec_wins(plans, plan, left, right))
}

// `read_as`, in numbers.
spec fn Table.spec_overload_reading(
  self,
  plans: [OverloadPlan],
  left: Size,
  right: Size,
) -> (Size, Size) {
  opaque

  if @adaptations.can_take(left, right) and @spec_any_overload_fits(plans, right, right) {
    return (right, right)
  }

  if @adaptations.can_take(right, left) and @spec_any_overload_fits(plans, left, left) {
    return (left, left)
  }

  defaults = (@adaptations.default_of(left), @adaptations.default_of(right))
  if @spec_any_overload_fits(plans, defaults.0, defaults.1) { defaults } else { (left, right) }
}

// `kept_literal`, in numbers.
spec fn Table.spec_staying_literal(self, winner: Plan, left: Size, right: Size) -> Size? {
  [kind] = try (try @ordinary.get(left)).get(right) else return none
  typed = (try @adaptations.of(kind)).choices[0]
  if winner == Plan { left: typed, right: typed, gives: typed } { kind } else { none }
}

// `kept_left`, in numbers.
spec fn Table.spec_kept_kind(self, winner: OverloadPlan, left: Size, right: Size) -> Size {
  if @adaptations.of(left) is none { return left }
  typed = @adaptations.default_of(left)
  if not @order.spec_widens(typed, winner.left) { return winner.left }
  if @adaptations.of(right) is not none { left } else { typed }
}

spec fn Table.spec_winning_plan(self, winner: OverloadPlan, left: Size, right: Size) -> Plan {
  kept = @spec_kept_kind(winner, left, right)
  gives = winner.gives else return Plan { left: kept, right: winner.right, gives: kept }
  plan = Plan { left: winner.left, right: winner.right, gives }
  literal = @spec_staying_literal(plan, left, right) else return plan
  Plan { left: literal, right: literal, gives: literal }
}

// `overloaded_as`, in numbers.
spec fn Table.spec_overloaded_plan(self, plans: [OverloadPlan], left: Size, right: Size) -> Plan? {
  opaque

  (as_left, as_right) = @spec_overload_reading(plans, left, right)
  winner = try @spec_winner(plans, as_left, as_right)
  @spec_winning_plan(winner, left, right)
}

// Each operand widens to the kind that the plan needs it as, and the result is one of the kinds.
spec fn Table.can_follow(self, plan: Plan, left: Size, right: Size) -> Bool {
  @order.spec_widens(left, plan.left)
    and @order.spec_widens(right, plan.right)
    and plan.gives < @kinds.size
}

proof fn operands_widen_to_their_overload_reading(
  table: Table,
  plans: [OverloadPlan],
  left: Size,
  right: Size,
) {
  require left < table.kinds.size, right < table.kinds.size

  spec reading = table.spec_overload_reading(plans, left, right)
  claim table.order.spec_widens(left, reading.0) and table.order.spec_widens(right, reading.1)

  a_literal_widens_to_its_choices(table, left)  // It may count as its default.
  a_literal_widens_to_its_choices(table, right)
  can_take_by_name(table, left, right)  // It may count as its neighbor's kind,
  can_take_by_name(table, right, left)  // and so may the other.
  a_literal_widens_to_what_it_can_take(table, table.kinds[left], table.kinds[right])
  a_literal_widens_to_what_it_can_take(table, table.kinds[right], table.kinds[left])
}

proof fn can_take_by_name(table: Table, operand: Size, other: Size) {
  require operand < table.kinds.size, other < table.kinds.size
  claim table.adaptations.can_take(operand, other)
    == table.rules.can_take(table.kinds[operand], table.kinds[other], table.mode)
}

proof fn default_by_name(table: Table, kind: Size) {
  require kind < table.kinds.size
  claim is_number_of(
    table.adaptations.default_of(kind),
    table.rules.default_of(table.kinds[kind]),
    table.kinds,
  )
  claim table.adaptations.is_literal(kind) == table.rules.is_literal(table.kinds[kind])
}

proof fn operands_widen_to_their_overload(
  table: Table,
  plans: [OverloadPlan],
  left: Size,
  right: Size,
) {
  require left < table.kinds.size, right < table.kinds.size, are_below(plans, table.kinds.size)
  claim if table.spec_overloaded_plan(plans, left, right) is some(plan) {
    table.can_follow(plan, left, right)
  }

  (as_left, as_right) = table.spec_overload_reading(plans, left, right)
  operands_widen_to_their_overload_reading(table, plans, left, right)
  if table.spec_winner(plans, as_left, as_right) is some(winner) {
    widening_is_transitive(table.order, left, as_left, winner.left)
    widening_is_transitive(table.order, right, as_right, winner.right)
    a_literal_widens_to_its_choices(table, left)  // If it's kept, it may become its default.
  }
}

// Another plan that fitted and was narrower would have a found one below it in turn.
proof fn no_fit_is_narrower(
  table: Table,
  plans: [OverloadPlan],
  left: Size,
  right: Size,
  found: [OverloadPlan],
  at: Size,
  other: OverloadPlan,
) {
  require table.are_narrowest_fits(plans, left, right, found), at < found.size
  require plans.has(other), table.spec_overload_fits(other, left, right)
  require table.spec_is_narrower_overload(other, found[at])
  claim other.left == found[at].left and other.right == found[at].right

  if found.find_where(plan => table.spec_is_narrower_overload(plan, other)) is some(below) {
    narrowness_is_transitive(table.order, found[below].left, other.left, found[at].left)
    narrowness_is_transitive(table.order, found[below].right, other.right, found[at].right)
  }
}

proof fn a_lone_fit_wins(
  table: Table,
  plans: [OverloadPlan],
  left: Size,
  right: Size,
  found: [OverloadPlan],
) {
  require are_in_order(plans), table.are_narrowest_fits(plans, left, right, found)
  claim table.spec_winner(plans, left, right) == if found.size == 1 { some(found[0]) } else { none }

  if table.spec_winner(plans, left, right) is some(winner) {
    prove found.size > 0
    if found.size > 1 {
      no_fit_is_narrower(table, plans, left, right, found, 1, winner)
    }
  }
}

proof fn a_fit_by_name(
  table: Table,
  operator: Text,
  plans: [OverloadPlan],
  left: Size,
  right: Size,
) {
  require are_plans_of(plans, operator, table.rules, table.kinds)
  require left < table.kinds.size, right < table.kinds.size
  claim table.spec_any_overload_fits(plans, left, right)
    == table.any_fits(table.kinds[left], operator, table.kinds[right])
}

proof fn overload_reading_by_name(
  table: Table,
  operator: Text,
  plans: [OverloadPlan],
  left: Size,
  right: Size,
) {
  require are_plans_of(plans, operator, table.rules, table.kinds)
  require left < table.kinds.size, right < table.kinds.size

  spec numbered = table.spec_overload_reading(plans, left, right)
  spec named = table.read_as(table.kinds[left], operator, table.kinds[right])
  claim is_number_of(numbered.0, named.0, table.kinds)
    and is_number_of(numbered.1, named.1, table.kinds)

  can_take_by_name(table, left, right)
  can_take_by_name(table, right, left)  // Either operand may be the literal.
  default_by_name(table, left)
  default_by_name(table, right)
  a_fit_by_name(table, operator, plans, left, left)
  a_fit_by_name(table, operator, plans, right, right)  // The first reading's other side.

  // The second reading.
  a_fit_by_name(
    table,
    operator,
    plans,
    table.adaptations.default_of(left),
    table.adaptations.default_of(right),
  )
}

proof fn winning_by_name(
  table: Table,
  operator: Text,
  plans: [OverloadPlan],
  left: Size,
  right: Size,
  plan: OverloadPlan,
  overload: Overload,
) {
  require are_plans_of(plans, operator, table.rules, table.kinds)
  require left < table.kinds.size, right < table.kinds.size
  require is_plan_of(plan, overload, operator, table.kinds)
  claim table.spec_wins(plans, plan, left, right)
    == table.is_narrowest_fit(overload, table.kinds[left], operator, table.kinds[right])
}

proof fn only_one_overload_is_narrowest(
  table: Table,
  left: Text,
  operator: Text,
  right: Text,
  one: Overload,
  other: Overload,
) {
  require table.rules.overloads.has(one), table.is_narrowest_fit(one, left, operator, right)
  require table.rules.overloads.has(other), table.is_narrowest_fit(other, left, operator, right)
  claim one == other
}

proof fn a_winner_by_name(
  table: Table,
  operator: Text,
  plans: [OverloadPlan],
  left: Size,
  right: Size,
) {
  require are_plans_of(plans, operator, table.rules, table.kinds)
  require left < table.kinds.size, right < table.kinds.size

  spec named = table.narrowest_fit(table.kinds[left], operator, table.kinds[right])
  claim if table.spec_winner(plans, left, right) is some(plan) {
    named is some(overload) and is_plan_of(plan, overload, operator, table.kinds)
  } else {
    named is none
  }

  if table.spec_winner(plans, left, right) is some(plan) {
    if table.rules.overloads.first_where(each => is_plan_of(plan, each, operator, table.kinds))
        is some(overload) {
      winning_by_name(table, operator, plans, left, right, plan, overload)
      if named is some(first) {
        only_one_overload_is_narrowest(
          table,
          table.kinds[left],
          operator,
          table.kinds[right],
          overload,
          first,
        )
      }
    }
  } else if named is some(overload)
      and plans.first_where(each => is_plan_of(each, overload, operator, table.kinds))
        is some(plan) {
    winning_by_name(table, operator, plans, left, right, plan, overload)
  }
}

proof fn staying_literal_by_name(
  table: Table,
  plan: Plan,
  winner: Overload,
  left: Size,
  right: Size,
) {
  require is_number_of(plan.left, winner.left, table.kinds)
  require is_number_of(plan.right, winner.right, table.kinds)
  require is_number_of(plan.gives, winner.gives, table.kinds)
  require left < table.kinds.size, right < table.kinds.size

  spec named = table.kept_literal(winner, table.kinds[left], table.kinds[right])
  claim if table.spec_staying_literal(plan, left, right) is some(kind) {
    named is some(literal) and is_number_of(kind, literal, table.kinds)
  } else {
    named is none
  }

  operands = [table.kinds[left], table.kinds[right]]
  narrowest_by_name(table, operands, [left, right], table.ordinary[left][right])
  if table.ordinary[left][right] is [kind] {
    only_one_is_narrowest(table, operands, table.kinds[kind])
    default_by_name(table, kind)
  }
}

// The plan that the code finds is the one for the declared overload that wins.
proof fn overloaded_plan_by_name(
  table: Table,
  operator: Text,
  plans: [OverloadPlan],
  left: Size,
  right: Size,
) {
  require are_plans_of(plans, operator, table.rules, table.kinds)
  require left < table.kinds.size, right < table.kinds.size

  spec named = table.overloaded_as(table.kinds[left], operator, table.kinds[right])
  claim if table.spec_overloaded_plan(plans, left, right) is some(plan) {
    named is some(to)
      and is_number_of(plan.left, to.left, table.kinds)
      and is_number_of(plan.right, to.right, table.kinds)
      and is_number_of(plan.gives, to.gives, table.kinds)
  } else {
    named is none
  }

  (as_left, as_right) = table.spec_overload_reading(plans, left, right)
  overload_reading_by_name(table, operator, plans, left, right)
  a_winner_by_name(table, operator, plans, as_left, as_right)

  // What's kept depends on which of these are literals.
  default_by_name(table, left)
  default_by_name(table, right)  // A literal only stays one beside another.
  if table.spec_winner(plans, as_left, as_right) is some(plan)
      and table.narrowest_fit(table.kinds[as_left], operator, table.kinds[as_right])
        is some(winner) {
    if plan.gives is some(gives) {
      staying_literal_by_name(
        table,
        Plan { left: plan.left, right: plan.right, gives },
        winner,
        left,
        right,
      )
    }
  }
}

proof fn a_found_fit_is_minimal(
  table: Table,
  operator: Text,
  plans: [OverloadPlan],
  left: Size,
  right: Size,
  found: [OverloadPlan],
  at: Size,
  overload: Overload,
) {
  require are_plans_of(plans, operator, table.rules, table.kinds)
  require left < table.kinds.size, right < table.kinds.size
  require table.are_narrowest_fits(plans, left, right, found), at < found.size
  require is_plan_of(found[at], overload, operator, table.kinds)
  claim table.rules.overloads.has(overload)
  claim table.is_minimal_fit(overload, table.kinds[left], operator, table.kinds[right])

  prove every other in table.rules.overloads {
    if table.fits(other, table.kinds[left], operator, table.kinds[right])
        and table.is_narrower(other, overload) {
      other == overload
    }
  } by {
    if plans.first_where(each => is_plan_of(each, other, operator, table.kinds)) is some(plan) {
      no_fit_is_narrower(table, plans, left, right, found, at, plan)
    }
  }
}

proof fn a_minimal_fit_is_found(
  table: Table,
  operator: Text,
  plans: [OverloadPlan],
  left: Size,
  right: Size,
  found: [OverloadPlan],
  overload: Overload,
) {
  require are_plans_of(plans, operator, table.rules, table.kinds)
  require left < table.kinds.size, right < table.kinds.size
  require table.are_narrowest_fits(plans, left, right, found), table.rules.overloads.has(overload)
  require table.is_minimal_fit(overload, table.kinds[left], operator, table.kinds[right])
  claim any plan in found { is_plan_of(plan, overload, operator, table.kinds) }

  if plans.first_where(each => is_plan_of(each, overload, operator, table.kinds)) is some(plan) {
    prove table.spec_overload_fits(plan, left, right)
    if found.first_where(each => table.spec_is_narrower_overload(each, plan)) is some(narrow) {
      prove plans.has(narrow)
      if table.rules.overloads.first_where(each => is_plan_of(narrow, each, operator, table.kinds))
          is some(other) {
        prove other == overload
      }
    }
  }
}

proof fn a_tie_by_name(
  table: Table,
  operator: Text,
  plans: [OverloadPlan],
  left: Size,
  right: Size,
  found: [OverloadPlan],
  tied: [Overload],
) {
  require are_plans_of(plans, operator, table.rules, table.kinds)
  require left < table.kinds.size, right < table.kinds.size
  require table.are_narrowest_fits(plans, left, right, found),
    found.size >= 2,
    tied.size == found.size
  require every at in 0..found.size { is_plan_of(found[at], tied[at], operator, table.kinds) }
  claim table.are_tied_fits(tied, table.kinds[left], operator, table.kinds[right])

  prove every at in 0..tied.size {
    table.rules.overloads.has(tied[at])
      and table.is_minimal_fit(tied[at], table.kinds[left], operator, table.kinds[right])
  } by {
    a_found_fit_is_minimal(table, operator, plans, left, right, found, at, tied[at])
  }

  prove every overload in table.rules.overloads {
    if table.is_minimal_fit(overload, table.kinds[left], operator, table.kinds[right]) {
      tied.has(overload)
    }
  } by {
    a_minimal_fit_is_found(table, operator, plans, left, right, found, overload)
  }
}

proof fn a_tie_has_no_winner(
  table: Table,
  left: Text,
  operator: Text,
  right: Text,
  tied: [Overload],
) {
  spec reading = table.read_as(left, operator, right)

  require table.are_tied_fits(tied, reading.0, operator, reading.1)

  claim table.any_fits(reading.0, operator, reading.1)
  claim table.narrowest_fit(reading.0, operator, reading.1) is none

  prove table.is_minimal_fit(tied[0], reading.0, operator, reading.1)
  prove table.is_minimal_fit(tied[1], reading.0, operator, reading.1)
}
