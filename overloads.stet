// The signatures that an operator takes, in place of the ordinary rule.

part of promotion

// One signature of an operator, for that order of operands only. Unlike a special case, it also
// covers kinds that widen to its sides. Its sides and its result have to be typed kinds.
pub data Overload { operator: Text, left: Text, right: Text, gives: Text }

// One operator's overloads, by left side and then right. Kinds are numbered narrow first, so each
// comes after all that are narrower than it.
data Overloads { operator: Text, plans: List<Plan> }

fn Rules.add_overloads(self, edit operations: Map<Text, Operation>, numbers: Map<Text, Size>)
    fails RulesError {
  @check_overloads(numbers)
  for operator, edit operation in operations {
    operation.overloads = @overloads_of(operator, numbers)
  }
}

fn Rules.check_overloads(self, numbers: Map<Text, Size>) fails RulesError {
  literals = Set.of(@literal_names())
  var results = Map<(Text, Text, Text), Text>()
  for overload in @overloads {
    Overload { operator, left, right, gives } = overload
    if not @operators.has(operator) { fail :undeclared_operator(operator) }
    for kind in [left, right, gives] {
      _ = declared_number(numbers, kind)
      if literals.has(kind) { fail :not_typed(kind) }
    }

    if results.get_or_insert((operator, left, right), gives) != gives {
      fail :conflicting_overloads(operator, left, right)
    }
  }
}

fn Rules.overloads_of(self, operator: Str, numbers: Map<Text, Size>) -> Overloads?
    fails RulesError {
  declared = @overloads.filter(overload => overload.operator == operator)
  if declared.is_empty() { return none }
  plans = declared.map(overload => Plan {
    left: declared_number(numbers, overload.left),
    right: declared_number(numbers, overload.right),
    gives: declared_number(numbers, overload.gives),
  })

  Overloads { operator, plans: plans.sorted_by(plan => (plan.left, plan.right)) }
}

fn Table.overloaded_plan(self, overloads: Overloads, left: Size, right: Size) -> Plan
    fails Refusal {
  match @narrowest_fits(overloads.plans, left, right) {
    [] => fail :no_overload
    [plan] => plan
    tied => fail :ambiguous_overloads(tied.map(plan => @overload_of(overloads.operator, plan)))
  }
}

// Returns each overload that fits, unless a narrower one does too. If there's more than one,
// they're equally narrow.
fn Table.narrowest_fits(self, plans: [Plan], left: Size, right: Size) -> List<Plan> {
  var found = List<Plan>()
  for plan in plans {
    if not @takes(plan, left, right) { continue }

    // Anything narrower has been seen already. This leaves out a second copy too.
    if not found.any(narrower => @takes(plan, narrower.left, narrower.right)) { found.push(plan) }
  }

  found
}

fn Table.takes(self, plan: Plan, left: Size, right: Size) -> Bool {
  @order.widens(left, plan.left) and @order.widens(right, plan.right)
}

fn Table.overload_of(self, operator: Str, plan: Plan) -> Overload {
  Overload {
    operator,
    left: @kinds[plan.left],
    right: @kinds[plan.right],
    gives: @kinds[plan.gives],
  }
}
