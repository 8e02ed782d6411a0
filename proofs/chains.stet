// Ties the kinds that a literal can take to the routes of an order that has only its links.

part of promotion

// The order has just the steps out of literals that the mode allows.
spec fn are_chains(
  order: Order,
  links: [Widening],
  rules: Rules,
  mode: Mode,
  kinds: [Text],
  numbers: Map<Text, Size>,
) -> Bool {
  is_numbering(kinds, numbers)
    and order.allows_loss
    and are_numbered(links, order.exits, kinds, numbers)
    and every step: Widening { links.has(step) == rules.is_link(step, mode) }
}

// The set has just the kinds that the literal can take.
spec fn are_taken_by(
  literal: Text,
  taken: Set<Size>,
  rules: Rules,
  mode: Mode,
  kinds: [Text],
) -> Bool {
  every kind in 0..kinds.size {
    taken.has(kind) == rules.can_take(literal, kinds[kind], mode)
  }
}

proof fn taken_by_name(
  order: Order,
  links: [Widening],
  rules: Rules,
  mode: Mode,
  kinds: [Text],
  numbers: Map<Text, Size>,
  from: Size,
  taken: Set<Size>,
) {
  require are_chains(order, links, rules, mode, kinds, numbers)
  require from < kinds.size, rules.is_literal(kinds[from])
  require every to in 0..kinds.size {
    taken.has(to) == (not rules.is_literal(kinds[to]) and order.spec_widens(from, to))
  }

  claim are_taken_by(kinds[from], taken, rules, mode, kinds)

  chains_by_name(order, links, rules, mode, kinds, numbers, from)
}

proof fn chains_by_name(
  order: Order,
  links: [Widening],
  rules: Rules,
  mode: Mode,
  kinds: [Text],
  numbers: Map<Text, Size>,
  from: Size,
) {
  require are_chains(order, links, rules, mode, kinds, numbers)
  require from < kinds.size, rules.is_literal(kinds[from])
  claim every to in 0..kinds.size {
    if not rules.is_literal(kinds[to]) {
      order.spec_widens(from, to) == rules.can_take(kinds[from], kinds[to], mode)
    }
  } by {
    if order.spec_widens(from, to) {
      a_route_is_a_chain(order, links, rules, mode, kinds, numbers, from, to)
    } else {
      prove every chain: Conversion {
        if chain.from == kinds[from] and chain.to == kinds[to] and rules.is_chain(chain, mode) {
          order.spec_widens(from, to)
        }
      } by {
        a_chain_is_a_route(order, links, kinds, numbers, chain.steps, from, to)
      }
    }
  }
}

proof fn a_route_is_a_chain(
  order: Order,
  links: [Widening],
  rules: Rules,
  mode: Mode,
  kinds: [Text],
  numbers: Map<Text, Size>,
  from: Size,
  to: Size,
) {
  require are_chains(order, links, rules, mode, kinds, numbers)
  require order.spec_widens(from, to), from != to, not rules.is_literal(kinds[to])
  claim rules.can_take(kinds[from], kinds[to], mode)

  route = order.route(from, to)
  steps = route.map(step => Widening {
    from: kinds[step.from],
    to: kinds[step.to],
    is_lossy: step.is_lossy,
  })

  prove every at in 0..steps.size { links.has(steps[at]) }
  a_chain_is_taken(rules, mode, Conversion { from: kinds[from], to: kinds[to], steps })
}

proof fn a_chain_is_taken(rules: Rules, mode: Mode, chain: Conversion) {
  require rules.is_chain(chain, mode), not rules.is_literal(chain.to)
  claim rules.can_take(chain.from, chain.to, mode)
}

proof fn a_chain_is_a_route(
  order: Order,
  links: [Widening],
  kinds: [Text],
  numbers: Map<Text, Size>,
  steps: [Widening],
  from: Size,
  to: Size,
) {
  require is_numbering(kinds, numbers), are_numbered(links, order.exits, kinds, numbers)
  require order.allows_loss, steps.size > 0, every step in steps { links.has(step) }
  require every at in 1..steps.size { steps[at].from == steps[at - 1].to }
  require is_number_of(from, steps[0].from, kinds),
    is_number_of(to, steps[steps.size - 1].to, kinds)
  claim order.spec_widens(from, to)
  decreases steps.size

  first = order.exits[from].first_where(step => is_named(step, steps[0], kinds))
  if steps.size > 1 and first is some(step) {
    a_chain_is_a_route(order, links, kinds, numbers, steps[1..], step.to, to)
  }
}

proof fn a_literal_widens_to_what_it_can_take(table: Table, literal: Text, kind: Text) {
  require table.kinds.has(literal), table.kinds.has(kind)
  claim if table.rules.can_take(literal, kind, table.mode) { table.widens(literal, kind) }

  prove every chain: Conversion {
    if chain.from == literal and chain.to == kind and table.rules.is_chain(chain, table.mode) {
      table.widens(literal, kind)
    }
  } by {
    no_conversion_is_better(table, chain)
  }
}

proof fn an_exact_chain_suits_any_mode(rules: Rules, literal: Text, kind: Text, mode: Mode) {
  require rules.can_take(literal, kind, :strict)
  claim rules.can_take(literal, kind, mode)
    and rules.is_literal(literal)
    and not rules.is_literal(kind)
}
