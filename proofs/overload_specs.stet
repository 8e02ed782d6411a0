// What overloads.stet has to store and answer, in numbers.

part of promotion

// No overload names a literal, and those with the same operator and sides are copies.
spec fn Rules.has_valid_overloads(self) -> Bool {
  opaque

  (every overload in @overloads { @is_valid(overload) }) and every one in @overloads {
    every other in @overloads {
      if one.operator == other.operator and one.left == other.left and one.right == other.right {
        one == other
      }
    }
  }
}

spec fn Rules.is_valid(self, overload: Overload) -> Bool {
  not @is_literal(overload.left)
    and not @is_literal(overload.right)
    and if overload.keeps_left { overload.gives == "" } else { not @is_literal(overload.gives) }
}

spec fn comes_before(one: OverloadPlan, other: OverloadPlan) -> Bool {
  one.left < other.left or (one.left == other.left and one.right < other.right)
}

spec fn are_in_order(plans: [OverloadPlan]) -> Bool {
  every later in 0..plans.size {
    every at in 0..later {
      plans[at] == plans[later] or comes_before(plans[at], plans[later])
    }
  }
}

spec fn are_below(plans: [OverloadPlan], end: Int) -> Bool {
  every plan in plans { plan.is_below(end) }
}

spec fn OverloadPlan.is_below(self, end: Int) -> Bool {
  @left < end and @right < end and if @gives is some(kind) { kind < end }
}

spec fn is_plan_of(plan: OverloadPlan, overload: Overload, operator: Str, kinds: [Text]) -> Bool {
  overload.operator == operator
    and is_number_of(plan.left, overload.left, kinds)
    and is_number_of(plan.right, overload.right, kinds)
    and if plan.gives is some(gives) {
      not overload.keeps_left and is_number_of(gives, overload.gives, kinds)
    } else {
      overload.keeps_left and overload.gives == ""
    }
}

// The plans are this operator's declared overloads, with numbers for their names.
spec fn are_plans_of(plans: [OverloadPlan], operator: Str, rules: Rules, kinds: [Text]) -> Bool {
  opaque

  (every plan in plans {
    any overload in rules.overloads { is_plan_of(plan, overload, operator, kinds) }
  })
    and every overload in rules.overloads {
      if overload.operator == operator {
        any plan in plans { is_plan_of(plan, overload, operator, kinds) }
      }
    }
}

spec fn are_overloads_of(stored: Overloads?, operator: Str, rules: Rules, kinds: [Text]) -> Bool {
  overloads = stored else return not rules.has_overloads(operator)
  rules.has_overloads(operator)
    and overloads.operator == operator
    and are_plans_of(overloads.plans, operator, rules, kinds)
}

// `fits`, in numbers.
spec fn Table.spec_overload_fits(self, plan: OverloadPlan, left: Size, right: Size) -> Bool {
  @order.spec_widens(left, plan.left) and @order.spec_widens(right, plan.right)
}

// `Table.is_narrower`, in numbers.
spec fn Table.spec_is_narrower_overload(self, one: OverloadPlan, other: OverloadPlan) -> Bool {
  @order.spec_is_narrower(one.left, other.left) and @order.spec_is_narrower(one.right, other.right)
}

// `any_fits`, in numbers.
spec fn Table.spec_any_overload_fits(self, plans: [OverloadPlan], left: Size, right: Size) -> Bool {
  any plan in plans { @spec_overload_fits(plan, left, right) }
}

// `found` has plans that fit, in order, and none of those is narrower than another. Any plan that
// fits is one of those, or is wider than one.
spec fn Table.are_narrowest_fits(
  self,
  plans: [OverloadPlan],
  left: Size,
  right: Size,
  found: [OverloadPlan],
) -> Bool {
  (every plan in found { plans.has(plan) and @spec_overload_fits(plan, left, right) })
    and (every later in 0..found.size {
      every at in 0..later {
        comes_before(found[at], found[later])
          and not @spec_is_narrower_overload(found[at], found[later])
      }
    })
    and every plan in plans {
      if @spec_overload_fits(plan, left, right) {
        any narrow in found { @spec_is_narrower_overload(narrow, plan) }
      }
    }
}

// `is_narrowest_fit`, in numbers.
spec fn Table.spec_wins(
  self,
  plans: [OverloadPlan],
  plan: OverloadPlan,
  left: Size,
  right: Size,
) -> Bool {
  @spec_overload_fits(plan, left, right) and every other in plans {
    if @spec_overload_fits(other, left, right) { @spec_is_narrower_overload(plan, other) }
  }
}

// `narrowest_fit`, in numbers.
spec fn Table.spec_winner(self, plans: [OverloadPlan], left: Size, right: Size) -> OverloadPlan? {
  opaque

  claim if result is some(plan) {
    plans.has(plan) and @spec_wins(plans, plan, left, right)
  } else {
    every plan in plans { not @spec_wins(plans, plan, left, right) }
  }

  plans.first_where(plan => @spec_wins(plans, plan, left, right))
}

// `kept_literal`, in numbers.
spec fn Table.spec_staying_literal(self, winner: Plan, left: Size, right: Size) -> Size? {
  [kind] = try (try @ordinary.get(left)).get(right) else return none
  typed = (try @adaptations.of(kind)).choices[0]
  if winner == Plan { left: typed, right: typed, gives: typed } { kind } else { none }
}

// `kept_left`, in numbers.
spec fn Table.spec_kept_kind(self, winner: OverloadPlan, left: Size, right: Size) -> Size {
  if @adaptations.of(left) is none { return left }
  typed = @adaptations.default_of(left)
  if not @order.spec_widens(typed, winner.left) { return winner.left }
  if @adaptations.of(right) is not none { left } else { typed }
}

spec fn Table.spec_winning_plan(self, winner: OverloadPlan, left: Size, right: Size) -> Plan {
  kept = @spec_kept_kind(winner, left, right)
  gives = winner.gives else return Plan { left: kept, right: winner.right, gives: kept }
  plan = Plan { left: winner.left, right: winner.right, gives }
  literal = @spec_staying_literal(plan, left, right) else return plan
  Plan { left: literal, right: literal, gives: literal }
}

// `overloaded_as`, in numbers.
spec fn Table.spec_overloaded_plan(self, plans: [OverloadPlan], left: Size, right: Size) -> Plan? {
  opaque

  (as_left, as_right) = @spec_overload_reading(plans, left, right)
  winner = try @spec_winner(plans, as_left, as_right)
  @spec_winning_plan(winner, left, right)
}

// Each operand widens to the kind that the plan needs it as, and the result is one of the kinds.
spec fn Table.can_follow(self, plan: Plan, left: Size, right: Size) -> Bool {
  @order.spec_widens(left, plan.left)
    and @order.spec_widens(right, plan.right)
    and plan.gives < @kinds.size
}
