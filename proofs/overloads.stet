// Ties the numbered overload that wins to the declared one that does.

part of promotion

proof fn operands_widen_to_their_overload(
  table: Table,
  plans: [OverloadPlan],
  left: Size,
  right: Size,
) {
  require left < table.kinds.size, right < table.kinds.size, are_below(plans, table.kinds.size)
  claim if table.spec_overloaded_plan(plans, left, right) is some(plan) {
    table.can_follow(plan, left, right)
  }

  (as_left, as_right) = table.spec_overload_reading(plans, left, right)
  operands_widen_to_their_overload_reading(table, plans, left, right)
  if table.spec_winner(plans, as_left, as_right) is some(winner) {
    widening_is_transitive(table.order, left, as_left, winner.left)
    widening_is_transitive(table.order, right, as_right, winner.right)
    a_literal_widens_to_its_choices(table, left)  // If it's kept, it may become its default.
  }
}

// Another plan that fitted and was narrower would have a found one below it in turn.
proof fn no_fit_is_narrower(
  table: Table,
  plans: [OverloadPlan],
  left: Size,
  right: Size,
  found: [OverloadPlan],
  at: Size,
  other: OverloadPlan,
) {
  require table.are_narrowest_fits(plans, left, right, found), at < found.size
  require plans.has(other), table.spec_overload_fits(other, left, right)
  require table.spec_is_narrower_overload(other, found[at])
  claim other.left == found[at].left and other.right == found[at].right

  if found.find_where(plan => table.spec_is_narrower_overload(plan, other)) is some(below) {
    narrowness_is_transitive(table.order, found[below].left, other.left, found[at].left)
    narrowness_is_transitive(table.order, found[below].right, other.right, found[at].right)
  }
}

proof fn a_lone_fit_wins(
  table: Table,
  plans: [OverloadPlan],
  left: Size,
  right: Size,
  found: [OverloadPlan],
) {
  require are_in_order(plans), table.are_narrowest_fits(plans, left, right, found)
  claim table.spec_winner(plans, left, right) == if found.size == 1 { some(found[0]) } else { none }

  if table.spec_winner(plans, left, right) is some(winner) {
    prove found.size > 0
    if found.size > 1 {
      no_fit_is_narrower(table, plans, left, right, found, 1, winner)
    }
  }
}

proof fn a_fit_by_name(
  table: Table,
  operator: Text,
  plans: [OverloadPlan],
  left: Size,
  right: Size,
) {
  require are_plans_of(plans, operator, table.rules, table.kinds)
  require left < table.kinds.size, right < table.kinds.size
  claim table.spec_any_overload_fits(plans, left, right)
    == table.any_fits(table.kinds[left], operator, table.kinds[right])
}

proof fn winning_by_name(
  table: Table,
  operator: Text,
  plans: [OverloadPlan],
  left: Size,
  right: Size,
  plan: OverloadPlan,
  overload: Overload,
) {
  require are_plans_of(plans, operator, table.rules, table.kinds)
  require left < table.kinds.size, right < table.kinds.size
  require is_plan_of(plan, overload, operator, table.kinds)
  claim table.spec_wins(plans, plan, left, right)
    == table.is_narrowest_fit(overload, table.kinds[left], operator, table.kinds[right])
}

proof fn only_one_overload_is_narrowest(
  table: Table,
  left: Text,
  operator: Text,
  right: Text,
  one: Overload,
  other: Overload,
) {
  require table.rules.overloads.has(one), table.is_narrowest_fit(one, left, operator, right)
  require table.rules.overloads.has(other), table.is_narrowest_fit(other, left, operator, right)
  claim one == other
}

proof fn a_winner_by_name(
  table: Table,
  operator: Text,
  plans: [OverloadPlan],
  left: Size,
  right: Size,
) {
  require are_plans_of(plans, operator, table.rules, table.kinds)
  require left < table.kinds.size, right < table.kinds.size

  spec named = table.narrowest_fit(table.kinds[left], operator, table.kinds[right])
  claim if table.spec_winner(plans, left, right) is some(plan) {
    named is some(overload) and is_plan_of(plan, overload, operator, table.kinds)
  } else {
    named is none
  }

  if table.spec_winner(plans, left, right) is some(plan) {
    if table.rules.overloads.first_where(each => is_plan_of(plan, each, operator, table.kinds))
        is some(overload) {
      winning_by_name(table, operator, plans, left, right, plan, overload)
      if named is some(first) {
        only_one_overload_is_narrowest(
          table,
          table.kinds[left],
          operator,
          table.kinds[right],
          overload,
          first,
        )
      }
    }
  } else if named is some(overload)
      and plans.first_where(each => is_plan_of(each, overload, operator, table.kinds))
        is some(plan) {
    winning_by_name(table, operator, plans, left, right, plan, overload)
  }
}

proof fn staying_literal_by_name(
  table: Table,
  plan: Plan,
  winner: Overload,
  left: Size,
  right: Size,
) {
  require is_number_of(plan.left, winner.left, table.kinds)
  require is_number_of(plan.right, winner.right, table.kinds)
  require is_number_of(plan.gives, winner.gives, table.kinds)
  require left < table.kinds.size, right < table.kinds.size

  spec named = table.kept_literal(winner, table.kinds[left], table.kinds[right])
  claim if table.spec_staying_literal(plan, left, right) is some(kind) {
    named is some(literal) and is_number_of(kind, literal, table.kinds)
  } else {
    named is none
  }

  operands = [table.kinds[left], table.kinds[right]]
  narrowest_by_name(table, operands, [left, right], table.ordinary[left][right])
  if table.ordinary[left][right] is [kind] {
    only_one_is_narrowest(table, operands, table.kinds[kind])
    default_by_name(table, kind)
  }
}

// The plan that the code finds is the one for the declared overload that wins.
proof fn overloaded_plan_by_name(
  table: Table,
  operator: Text,
  plans: [OverloadPlan],
  left: Size,
  right: Size,
) {
  require are_plans_of(plans, operator, table.rules, table.kinds)
  require left < table.kinds.size, right < table.kinds.size

  spec named = table.overloaded_as(table.kinds[left], operator, table.kinds[right])
  claim if table.spec_overloaded_plan(plans, left, right) is some(plan) {
    named is some(to)
      and is_number_of(plan.left, to.left, table.kinds)
      and is_number_of(plan.right, to.right, table.kinds)
      and is_number_of(plan.gives, to.gives, table.kinds)
  } else {
    named is none
  }

  (as_left, as_right) = table.spec_overload_reading(plans, left, right)
  overload_reading_by_name(table, operator, plans, left, right)
  a_winner_by_name(table, operator, plans, as_left, as_right)

  // What's kept depends on which of these are literals.
  default_by_name(table, left)
  default_by_name(table, right)  // A literal only stays one beside another.
  if table.spec_winner(plans, as_left, as_right) is some(plan)
      and table.narrowest_fit(table.kinds[as_left], operator, table.kinds[as_right])
        is some(winner) {
    if plan.gives is some(gives) {
      staying_literal_by_name(
        table,
        Plan { left: plan.left, right: plan.right, gives },
        winner,
        left,
        right,
      )
    }
  }
}
