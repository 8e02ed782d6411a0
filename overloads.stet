// The signatures that an operator takes, in place of the ordinary rule.

part of promotion

// One signature of an operator, for that order of operands only. Unlike a special case, it also
// covers kinds that widen to its sides. Its sides and its result have to be typed kinds.
pub data Overload { operator: Text, left: Text, right: Text, gives: Text }

// One operator's overloads, by left side and then right. Kinds are numbered narrow first, so each
// comes after all that are narrower than it.
data Overloads { operator: Text, plans: List<Plan> }

fn Rules.add_overloads(self, edit operations: Map<Text, Operation>, numbers: Map<Text, Size>)
    fails RulesError {
  @check_overloads(numbers)
  for operator, edit operation in operations {
    operation.overloads = @overloads_of(operator, numbers)
  }
}

fn Rules.check_overloads(self, numbers: Map<Text, Size>) fails RulesError {
  literals = Set.of(@literal_names())
  var results = Map<(Text, Text, Text), Text>()
  for overload in @overloads {
    Overload { operator, left, right, gives } = overload
    if not @operators.has(operator) { fail :undeclared_operator(operator) }
    for kind in [left, right, gives] {
      _ = declared_number(numbers, kind)
      if literals.has(kind) { fail :not_typed(kind) }
    }

    if results.get_or_insert((operator, left, right), gives) != gives {
      fail :conflicting_overloads(operator, left, right)
    }
  }
}

fn Rules.overloads_of(self, operator: Str, numbers: Map<Text, Size>) -> Overloads?
    fails RulesError {
  declared = @overloads.filter(overload => overload.operator == operator)
  if declared.is_empty() { return none }
  plans = declared.map(overload => Plan {
    left: declared_number(numbers, overload.left),
    right: declared_number(numbers, overload.right),
    gives: declared_number(numbers, overload.gives),
  })

  Overloads { operator, plans: plans.sorted_by(plan => (plan.left, plan.right)) }
}

fn Table.overloaded_plan(self, overloads: Overloads, left: Size, right: Size) -> Plan
    fails Refusal {
  (as_left, as_right) = @first_reading(overloads.plans, left, right)
  match @narrowest_fits(overloads.plans, as_left, as_right) {
    [] => fail :no_overload
    [plan] => @literal_plan(plan, left, right) else plan
    tied => fail :ambiguous_overloads(tied.map(plan => @overload_of(overloads.operator, plan)))
  }
}

// The kinds that the operands count as: the first reading that any overload fits, or else the last.
fn Table.first_reading(self, plans: [Plan], left: Size, right: Size) -> (Size, Size) {
  if @can_take(left, right) and @any_takes(plans, right, right) { return (right, right) }
  if @can_take(right, left) and @any_takes(plans, left, left) { return (left, left) }
  defaults = (@default_of(left), @default_of(right))
  if @any_takes(plans, defaults.0, defaults.1) { defaults } else { (left, right) }
}

fn Table.can_take(self, operand: Size, other: Size) -> Bool {
  @adaptations.get(operand) is some(literal) and literal.can_take.has(other)
}

// Keeps the ordinary rule's answer if that's a literal and the overload is all in its default, so
// that `1 + 2` can still adapt. Only two literals can have a literal in common.
fn Table.literal_plan(self, winner: Plan, left: Size, right: Size) -> Plan? {
  [kind] = @ordinary[left][right] else return none
  typed = (try @adaptations.get(kind)).choices[0]
  if winner != Plan { left: typed, right: typed, gives: typed } { return none }
  Plan { left: kind, right: kind, gives: kind }
}

// Returns each overload that fits, unless a narrower one does too. If there's more than one,
// they're equally narrow.
fn Table.narrowest_fits(self, plans: [Plan], left: Size, right: Size) -> List<Plan> {
  var found = List<Plan>()
  for plan in plans {
    if not @takes(plan, left, right) { continue }

    // Anything narrower has been seen already. This leaves out a second copy too.
    if not found.any(narrower => @takes(plan, narrower.left, narrower.right)) { found.push(plan) }
  }

  found
}

fn Table.any_takes(self, plans: [Plan], left: Size, right: Size) -> Bool {
  plans.any(plan => @takes(plan, left, right))
}

fn Table.takes(self, plan: Plan, left: Size, right: Size) -> Bool {
  @order.widens(left, plan.left) and @order.widens(right, plan.right)
}

fn Table.overload_of(self, operator: Str, plan: Plan) -> Overload {
  Overload {
    operator,
    left: @kinds[plan.left],
    right: @kinds[plan.right],
    gives: @kinds[plan.gives],
  }
}
