// The signatures that an operator takes, in place of the ordinary rule.

part of promotion

// One signature of an operator, for that order of operands only. Unlike a special case, it also
// covers kinds that widen to its sides. Its sides and its result have to be typed kinds.
pub data Overload {
  operator: Text,
  left: Text,
  right: Text,
  gives: Text = "",

  // Set this in place of `gives`, as for a shift. The left operand then only has to fit its side.
  // It isn't widened to it, and the result has its kind.
  keeps_left: Bool = false,
}

// An Overload, with numbers for its kinds. If it wins, the operands' Plan is made from it.
data OverloadPlan {
  left: Size,
  right: Size,
  gives: Size?,  // This is none if it keeps its left operand's kind.
}

// One operator's overloads, by left side and then right. Kinds are numbered narrow first, so each
// comes after all that are narrower than it.
type Overloads { operator: Text, plans: List<OverloadPlan> }
  claim are_in_order(@plans)

fn Rules.add_overloads(
  self,
  edit operations: Map<Text, Operation>,
  kinds: ProofOnly<List<Text>>,
  numbers: Map<Text, Size>,
) fails RulesError {
  proved require is_numbering(kinds, numbers)
  proved require every _, operation in operations { operation.uses_kinds_below(kinds.size) }
  claim every operator: Text { operations.has(operator) == (old operations).has(operator) }
  claim if succeeds {
    @has_valid_overloads() and every operator, operation in operations {
      (old operations).get(operator) is some(before)
        and identical(operation.exceptions, before.exceptions)
        and operation.uses_kinds_below(kinds.size)
        and are_overloads_of(operation.overloads, operator, self, kinds)
    }
  }

  @check_overloads(numbers)
  for operator, edit operation in operations {
    operation.overloads = @overloads_of(operator, kinds, numbers)
  }
}

fn Rules.check_overloads(self, numbers: Map<Text, Size>) fails RulesError {
  claim if succeeds { @has_valid_overloads() }

  literals = Set.of(@literal_names())
  var results = Map<(Text, Text, Text), Text?>()
  for at, overload in @overloads {
    invariant every done in @overloads[..at] {
      @is_valid(done)
        and results.get((done.operator, done.left, done.right)) == some(done.result_kind())
    }

    Overload { operator, left, right, gives, keeps_left } = overload
    if not @operators.has(operator) { fail :undeclared_operator(operator) }
    check_typed(left, numbers, literals)
    check_typed(right, numbers, literals)
    if not keeps_left { check_typed(gives, numbers, literals) }

    // One that both keeps and names a result disagrees with itself.
    if keeps_left and gives != "" { fail :conflicting_overloads(operator, left, right) }
    kind = overload.result_kind()
    if results.get_or_insert((operator, left, right), kind) != kind {
      fail :conflicting_overloads(operator, left, right)
    }
  }
}

fn check_typed(kind: Str, numbers: Map<Text, Size>, literals: Set<Text>) fails RulesError {
  _ = declared_number(numbers, kind)
  if literals.has(kind) { fail :not_typed(kind) }
}

fn Overload.result_kind(self) -> Text? {
  if @keeps_left { none } else { @gives }
}

fn Rules.overloads_of(
  self,
  operator: Str,
  kinds: ProofOnly<List<Text>>,
  numbers: Map<Text, Size>,
) -> Overloads? fails RulesError {
  proved require is_numbering(kinds, numbers) and @has_valid_overloads()
  claim if succeeds { are_overloads_of(result, operator, self, kinds) }
  claim if succeeds and result is some(overloads) { are_below(overloads.plans, kinds.size) }

  declared = @overloads.filter(overload => overload.operator == operator)
  if declared.is_empty() { return none }
  plans = declared.map(overload => OverloadPlan {
    left: declared_number(numbers, overload.left),
    right: declared_number(numbers, overload.right),
    gives: if overload.keeps_left { none } else { declared_number(numbers, overload.gives) },
  })

  prove are_plans_of(plans, operator, self, kinds)
  Overloads { operator, plans: plans.sorted_by(plan => (plan.left, plan.right)) }
}

fn Table.overloaded_plan(self, overloads: Overloads, left: Size, right: Size) -> Plan
    fails Refusal {
  proved require left < @kinds.size
    and right < @kinds.size
    and are_below(overloads.plans, @kinds.size)
  claim @spec_overloaded_plan(overloads.plans, left, right)
    == if succeeds { some(result) } else { none }
  claim if succeeds { @can_follow(result, left, right) }

  claim if fails {
    (fails Refusal.no_overload) or (fails Refusal.ambiguous_overloads(_))
  }

  claim if are_plans_of(overloads.plans, overloads.operator, @rules, @kinds)
      and fails Refusal(why) {
    @explains_overloads(@kinds[left], overloads.operator, @kinds[right], why)
  }

  (as_left, as_right) = @overload_reading(overloads.plans, left, right)
  proof operands_widen_to_their_overload(self, overloads.plans, left, right)
  narrowest = @narrowest_fits(overloads.plans, as_left, as_right)
  proof a_lone_fit_wins(self, overloads.plans, as_left, as_right, narrowest)
  proof if are_plans_of(overloads.plans, overloads.operator, @rules, @kinds) {
    overload_reading_by_name(self, overloads.operator, overloads.plans, left, right)
    if narrowest.size >= 2 {
      a_tie_by_name(
        self,
        overloads.operator,
        overloads.plans,
        as_left,
        as_right,
        narrowest,
        narrowest.map(plan => @overload_of(overloads.operator, plan)),
      )
    }
  }

  match narrowest {
    [] => fail :no_overload
    [winner] => @winning_plan(winner, left, right)
    tied => fail :ambiguous_overloads(tied.map(plan => @overload_of(overloads.operator, plan)))
  }
}

fn Table.winning_plan(self, winner: OverloadPlan, left: Size, right: Size) -> Plan {
  proved require left < @kinds.size and right < @kinds.size and winner.is_below(@kinds.size)

  gives = winner.gives else {
    kept = @kept_kind(winner, left, right)
    return Plan { left: kept, right: winner.right, gives: kept }
  }

  plan = Plan { left: winner.left, right: winner.right, gives }
  literal = @staying_literal(plan, left, right) else return plan
  Plan { left: literal, right: literal, gives: literal }
}

// The kind that the left operand is needed as, and that the result has, if the winner keeps it.
fn Table.kept_kind(self, winner: OverloadPlan, left: Size, right: Size) -> Size {
  proved require left < @kinds.size and winner.is_below(@kinds.size)

  if not @adaptations.is_literal(left) { return left }
  typed = @adaptations.default_of(left)

  // The literal would otherwise settle to a kind that the overload doesn't take.
  if not @order.widens(typed, winner.left) { return winner.left }

  // A value that's worked out from a typed one has to be typed, or it could narrow with no loss
  // reported.
  if @adaptations.is_literal(right) { left } else { typed }
}

// The ordinary rule's answer, if that's a literal and the overload is all in its default. `1 + 2`
// then stays a literal, and can still adapt. Only two literals can have a literal in common.
fn Table.staying_literal(self, winner: Plan, left: Size, right: Size) -> Size? {
  proved require left < @kinds.size and right < @kinds.size

  [kind] = @ordinary[left][right] else return none
  typed = (try @adaptations.of(kind)).default_kind()
  if winner == Plan { left: typed, right: typed, gives: typed } { kind } else { none }
}

// Returns each overload that fits, unless a narrower one does too. If there's more than one,
// they're equally narrow.
fn Table.narrowest_fits(
  self,
  plans: [OverloadPlan],
  left: Size,
  right: Size,
) -> List<OverloadPlan> {
  proved require left < @kinds.size and right < @kinds.size
  proved require are_below(plans, @kinds.size) and are_in_order(plans)
  claim @are_narrowest_fits(plans, left, right, result)

  var found = List<OverloadPlan>()
  for at, plan in plans {
    // What's been found is right for the overloads so far.
    invariant @are_narrowest_fits(plans[..at], left, right, found)

    if not @overload_fits(plan, left, right) { continue }

    // Anything narrower has been seen already. This leaves out a second copy too.
    if not found.any(narrower => @is_narrower_overload(narrower, plan)) { found.push(plan) }
  }

  found
}

fn Table.any_overload_fits(self, plans: [OverloadPlan], left: Size, right: Size) -> Bool {
  proved require left < @kinds.size and right < @kinds.size and are_below(plans, @kinds.size)
  claim result == @spec_any_overload_fits(plans, left, right)

  plans.any(plan => @overload_fits(plan, left, right))
}

fn Table.overload_fits(self, plan: OverloadPlan, left: Size, right: Size) -> Bool {
  proved require left < @kinds.size and right < @kinds.size
  proved require plan.left < @kinds.size and plan.right < @kinds.size
  claim result == @spec_overload_fits(plan, left, right)

  @order.widens(left, plan.left) and @order.widens(right, plan.right)
}

fn Table.is_narrower_overload(self, one: OverloadPlan, other: OverloadPlan) -> Bool {
  proved require one.is_below(@kinds.size) and other.is_below(@kinds.size)
  claim result == @spec_is_narrower_overload(one, other)

  @order.is_narrower(one.left, other.left) and @order.is_narrower(one.right, other.right)
}

fn Table.overload_of(self, operator: Str, plan: OverloadPlan) -> Overload {
  proved require plan.is_below(@kinds.size)

  Overload {
    operator,
    left: @kinds[plan.left],
    right: @kinds[plan.right],
    gives: @name_of(plan.gives) else "",
    keeps_left: plan.gives is none,
  }
}
