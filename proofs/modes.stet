// Why the two modes agree on which kinds are narrower, and so on each answer that loses nothing.

part of promotion

proof fn a_route_is_declared(table: Table, from: Size, to: Size) {
  require table.order.spec_is_narrower(from, to)
  claim table.rules.has_route(table.kinds[from], table.kinds[to])

  steps = table.order.route(from, to).map(step => table.widening_of(step))
  prove every at in 0..steps.size { table.all_steps.has(steps[at]) }
  a_route_exists(table.rules, Conversion { from: table.kinds[from], to: table.kinds[to], steps })
}

proof fn a_route_exists(rules: Rules, route: Conversion) {
  require rules.is_route(route)
  claim rules.has_route(route.from, route.to)
}

proof fn narrowness_carries_over(one: Table, other: Table, from: Text, to: Text) {
  require every kind: Text { one.kinds.has(kind) == other.kinds.has(kind) }
  require one.rules.widenings == other.rules.widenings, one.rules.literals == other.rules.literals
  claim one.leads(from, to) == other.leads(from, to)

  if one.kinds.has(from) and one.kinds.has(to) {
    narrowness_goes_by_all_declared_steps(one, from, to)
    narrowness_goes_by_all_declared_steps(other, from, to)
    prove every route: Conversion { one.rules.is_route(route) == other.rules.is_route(route) }
  }
}

proof fn narrowness_is_lenient_widening(strict: Table, lenient: Table, from: Text, to: Text) {
  require strict.is_strict_version_of(lenient)
  claim strict.leads(from, to) == lenient.widens(from, to)
  claim if strict.widens(from, to) { lenient.widens(from, to) }

  narrowness_carries_over(strict, lenient, from, to)
}

proof fn a_lossless_answer_is_narrowest(
  strict: Table,
  lenient: Table,
  operands: [Text],
  answer: Promotion,
) {
  require strict.is_strict_version_of(lenient), lenient.is_narrowest(operands, answer.kind)
  require operands.size > 0, answer.operands.size == operands.size, not answer.is_lossy()
  require every at, operand in answer.operands {
    operand.from == operands[at] and operand.to == answer.kind and lenient.allows(operand)
  }

  claim strict.has_narrowest(operands)
  claim every kind in strict.kinds { strict.is_narrowest(operands, kind) == (kind == answer.kind) }

  prove every step: Widening {
    strict.steps.has(step) == (lenient.steps.has(step) and not step.is_lossy)
  }

  prove every at in 0..operands.size { strict.widens(operands[at], answer.kind) } by {
    prove lenient.widens(operands[at], answer.kind)
    no_conversion_is_better(strict, answer.operands[at])
  }

  prove every from: Text {
    every to: Text {
      strict.leads(from, to) == lenient.widens(from, to)
        and if strict.widens(from, to) { lenient.widens(from, to) }
    }
  } by {
    narrowness_is_lenient_widening(strict, lenient, from, to)
  }

  only_one_is_narrowest(strict, operands, answer.kind)
}
