// How a question is answered: its names become numbers, the numbers get a Plan, and the Plan is
// turned back into names and steps.

part of promotion

// The kinds that two operands are needed as, and the kind of their result. It's a Signature with
// numbers for its kinds, whether it comes from a special case, an overload or the ordinary rule.
data Plan { left: Size, right: Size, gives: Size }

// How one operator departs from the ordinary rule. It's empty if it always follows that.
data Operation { exceptions: Exceptions = Exceptions(), overloads: Overloads? = none }

fn Table.operation_of(self, operator: Str?) -> Operation fails Refusal {
  name = operator else return Operation {}
  @operations.get(name) else fail :unknown_operator(name)
}

// Reads one cell of an operator's table.
fn Table.plan(self, operation: Operation, left: Size, right: Size) -> Plan fails Refusal {
  proved require left < @kinds.size and right < @kinds.size
  proved require operation.uses_kinds_below(@kinds.size)

  exception = @exception_for(operation.exceptions, left, right) else {
    overloads = operation.overloads else return @ordinary_plan(left, right)
    return @overloaded_plan(overloads, left, right)
  }

  match exception {
    :planned(plan) => {
      @check_route(left, plan.left)
      @check_route(right, plan.right)
      plan
    }
    :compares(kind) => Plan { ..@ordinary_plan(left, right), gives: kind }
    :forbidden => fail :forbidden
  }
}

fn Table.ordinary_plan(self, left: Size, right: Size) -> Plan fails Refusal {
  proved require left < @kinds.size and right < @kinds.size

  kind = @only(@ordinary[left][right])
  Plan { left: kind, right: kind, gives: kind }
}

fn Table.only(self, narrowest: [Size]) -> Size fails Refusal {
  proved require every kind in narrowest { kind < @kinds.size }

  match narrowest {
    [] => fail :no_common_kind
    [kind] => kind
    tied => fail :ambiguous(@names_of(tied))
  }
}

fn Table.check_route(self, from: Size, to: Size) fails Refusal {
  proved require from < @kinds.size and to < @kinds.size

  if not @order.widens(from, to) { fail :no_route(@kinds[from], @kinds[to]) }
}

fn Table.convert(self, from: Size, to: Size) -> Conversion fails Refusal {
  proved require from < @kinds.size and to < @kinds.size
  claim succeeds == @order.spec_widens(from, to)
  claim if succeeds { @is_cheapest(result) }

  claim if succeeds {
    result.from == @kinds[from] and result.to == @kinds[to] and @allows(result)
  }

  @check_route(from, to)
  route = @order.route(from, to)
  prove every step in route { @all_steps.has(@widening_of(step)) }
  prove every step in route { @order.allows_loss or not step.is_lossy }
  prove every step in route { @steps.has(@widening_of(step)) }
  steps = route.map(step => @widening_of(step))
  conversion = Conversion { from: @kinds[from], to: @kinds[to], steps }
  proof a_best_route_is_cheapest(self, conversion, from, to)
  conversion
}

fn Table.widening_of(self, step: Step) -> Widening {
  proved require step.to < @kinds.size

  Widening { from: @kinds[step.from], to: @kinds[step.to], is_lossy: step.is_lossy }
}

fn Table.number_of(self, kind: Str) -> Size fails Refusal {
  @numbers.get(kind) else fail :unknown_kind(kind)
}

fn Table.name_of(self, kind: Size?) -> Text? {
  proved require if kind is some(number) { number < @kinds.size }

  @kinds[try kind]
}

fn Table.names_of(self, kinds: [Size]) -> List<Text> {
  proved require every kind in kinds { kind < @kinds.size }

  kinds.map(kind => @kinds[kind])
}
