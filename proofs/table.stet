// Ties the table's names to the numbers that its order works with.

part of promotion

// The exits are the same steps as the widenings, with numbers for their names.
spec fn are_numbered(
  widenings: [Widening],
  exits: [List<Step>],
  kinds: [Text],
  numbers: Map<Text, Size>,
) -> Bool {
  exits.size == kinds.size
    and (every widening in widenings {
      numbers.get(widening.from) is some(from)
        and from < exits.size
        and any step in exits[from] { is_named(step, widening, kinds) }
    })
    and every from in 0..exits.size {
      every step in exits[from] {
        any widening in widenings { is_named(step, widening, kinds) }
      }
    }
}

spec fn is_named(step: Step, widening: Widening, kinds: [Text]) -> Bool {
  step.to < kinds.size
    and kinds[step.from] == widening.from
    and kinds[step.to] == widening.to
    and step.is_lossy == widening.is_lossy
}

// The map takes each name to its position, and has nothing else.
spec fn is_numbering(names: [Text], numbers: Map<Text, Size>) -> Bool {
  numbers.size == names.size
    and (every number in 0..names.size { numbers.get(names[number]) is some(n) and n == number })
    and every name, number in numbers { number < names.size and names[number] == name }
}

spec fn is_number_of(number: Size, kind: Str, kinds: [Text]) -> Bool {
  number < kinds.size and kinds[number] == kind
}

spec fn are_numbers_of(numbers: [Size], names: [Text], kinds: [Text]) -> Bool {
  numbers.size == names.size
    and every at in 0..numbers.size { is_number_of(numbers[at], names[at], kinds) }
}

spec fn are_pairs_of(order: Order, ordinary: [List<List<Size>>]) -> Bool {
  ordinary.size == order.size and every left in 0..order.size {
    ordinary[left].size == order.size and every right in 0..order.size {
      order.are_narrowest([left, right], ordinary[left][right], order.size)
    }
  }
}

// What it means, in names, for the order to find no narrowest kind, one or several.
proof fn narrowest_by_name(table: Table, operands: [Text], numbers: [Size], found: [Size]) {
  require are_numbers_of(numbers, operands, table.kinds)
  require table.order.are_narrowest(numbers, found, table.order.size)
  claim if found.size == 0 {
    every kind in table.kinds { not table.all_widen(operands, kind) }
  }

  claim if found.size == 1 { table.is_narrowest(operands, table.kinds[found[0]]) }
  claim table.has_narrowest(operands) == (found.size == 1)
  claim if found.size >= 2 {
    table.are_tied(operands, found.map(kind => table.kinds[kind]))
  }

  prove every kind in 0..table.kinds.size {
    table.all_widen(operands, table.kinds[kind]) == table.order.spec_all_widen(numbers, kind)
  }

  prove every at in 0..found.size { table.is_minimal(operands, table.kinds[found[at]]) } by {
    prove every other in 0..table.kinds.size {
      if table.order.spec_all_widen(numbers, other)
          and table.order.spec_is_narrower(other, found[at]) {
        other == found[at]
      }
    } by {
      none_is_narrower(table.order, numbers, found, at, other)
    }
  }

  prove every kind in 0..table.kinds.size {
    if table.is_minimal(operands, table.kinds[kind]) { found.has(kind) }
  }

  // A narrowest kind would be narrower than two minimal ones, and so would be both of them.
  if found.size >= 2 {
    prove table.is_minimal(operands, table.kinds[found[0]])
    prove table.is_minimal(operands, table.kinds[found[1]])
    prove every kind in table.kinds { not table.is_narrowest(operands, kind) }
  }
}

spec fn Table.numbered(self, widening: Widening) -> Step {
  exits = @order.exits.get(@numbers.get(widening.from) else 0) else []
  exits.first_where(step => is_named(step, widening, @kinds))
    else Step { from: 0, to: 1, is_lossy: false }
}

proof fn the_order_has_the_best_route(table: Table, other: Conversion, from: Size, to: Size) {
  require is_number_of(from, other.from, table.kinds), is_number_of(to, other.to, table.kinds)
  require table.rules.is_route(other)
  claim table.order.spec_is_narrower(from, to)
  claim if table.allows(other) { table.order.spec_widens(from, to) }
  claim (losses(table.order.route(from, to)), table.order.route(from, to).size) <= cost(other)

  prove every step in other.steps { table.all_steps.has(step) }

  steps = other.steps.map(widening => table.numbered(widening))
  prove every at in 0..steps.size {
    is_named(steps[at], other.steps[at], table.kinds)
      and table.order.exits[steps[at].from].has(steps[at])
  }

  prove losses(steps) == other.steps.count(step => step.is_lossy)
  best_of_all_routes(table.order, steps, from, to)
}

proof fn a_best_route_is_cheapest(table: Table, best: Conversion, from: Size, to: Size) {
  require is_number_of(from, best.from, table.kinds), is_number_of(to, best.to, table.kinds)
  require table.order.spec_widens(from, to)
  require cost(best) == (losses(table.order.route(from, to)), table.order.route(from, to).size)
  claim table.is_cheapest(best)

  prove every other: Conversion {
    if other.from == best.from and other.to == best.to and table.allows(other) {
      cost(best) <= cost(other)
    }
  } by {
    the_order_has_the_best_route(table, other, from, to)
  }
}

proof fn a_step_widens(table: Table, step: Widening) {
  require table.steps.has(step)
  claim table.widens(step.from, step.to) and table.widens(step.to, step.to)

  prove table.all_steps.has(step)
}

spec fn are_allowed(steps: [Widening], rules: Rules, mode: Mode) -> Bool {
  opaque

  every step: Widening {
    steps.has(step) == (rules.declares(step) and (mode == :lenient or not step.is_lossy))
  }
}

proof fn only_one_is_narrowest(table: Table, operands: [Text], kind: Text) {
  require table.kinds.has(kind), table.is_narrowest(operands, kind)
  claim table.has_narrowest(operands)
  claim every other in table.kinds {
    if table.is_narrowest(operands, other) { other == kind }
  }
}

proof fn repeats_are_ignored(table: Table, cells: [Text], kinds: [Text]) {
  require every kind: Text { cells.has(kind) == kinds.has(kind) }
  claim every kind: Text { table.all_widen(cells, kind) == table.all_widen(kinds, kind) }
  claim table.has_narrowest(cells) == table.has_narrowest(kinds)
  claim every tied: List<Text> { table.are_tied(cells, tied) == table.are_tied(kinds, tied) }

  // Without these, the proof needs the longer search.
  prove every cell in cells { kinds.has(cell) }
  prove every kind in kinds { cells.has(kind) }  // It goes both ways.
}

// The kind that the widening starts from is listed before the one that it leads to.
spec fn goes_up(widening: Widening, kinds: [Text]) -> Bool {
  every to in 0..kinds.size {
    if kinds[to] == widening.to {
      any from in 0..to { kinds[from] == widening.from }
    }
  }
}

proof fn ordinary_result(table: Table, left: Text, operator: Text, right: Text, kind: Text) {
  require table.is_ordinary(left, operator, right), table.is_narrowest([left, right], kind)
  claim table.kind_of(left, operator, right) == kind

  if table.operations.get(operator) is some(operation)
      and table.numbers.get(left) is some(a)
      and table.numbers.get(right) is some(b) {
    exception_by_name(table, operator, operation.exceptions, a, b)
    narrowest_by_name(table, [left, right], [a, b], table.ordinary[a][b])
    only_one_is_narrowest(table, [left, right], kind)
  }
}
