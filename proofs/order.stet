// Why a route that's the best at each of its steps is the best of all routes.

part of order

// The routes to `to` are right for every kind from `lowest` up.
spec fn are_best(exits: [List<Step>], routes: [Route?], to: Int, lowest: Int) -> Bool {
  routes.size == exits.size
    and 0 <= lowest <= to < exits.size
    and routes[to] is some(own)
    and own.first is none
    and own.losses == 0
    and own.length == 0
    and (every from in to + 1..routes.size { routes[from] is none })
    and every from in lowest..to { is_best(exits[from], routes, routes[from]) }
}

// `best` starts with one of the steps, and no other start would be cheaper.
spec fn is_best(steps: [Step], routes: [Route?], best: Route?) -> Bool {
  (if best is some(route) {
    route.first is some(step)
      and steps.has(step)
      and step.to < routes.size
      and routes[step.to] is some(rest)
      and route.losses == rest.losses + Int(step.is_lossy)
      and route.length == rest.length + 1
  } else {
    true
  })
    and every step in steps {
      if step.to < routes.size and routes[step.to] is some(rest) {
        best is some(route)
          and route.costs_at_most(rest.losses + Int(step.is_lossy), rest.length + 1)
      }
    }
}

spec fn Route.costs_at_most(self, lossy_steps: Int, length: Int) -> Bool {
  @losses < lossy_steps or (@losses == lossy_steps and @length <= length)
}

spec fn are_ends(routes: [List<Route?>], ends: [BitSet], allows_loss: Bool) -> Bool {
  ends.size == routes.size
    and every from in 0..ends.size { are_ends_from(routes, from, ends[from], allows_loss) }
}

// The set has just the kinds to which there's a route from this one that can be followed.
spec fn are_ends_from(routes: [List<Route?>], from: Size, ends: BitSet, allows_loss: Bool) -> Bool {
  every to: Int {
    ends.has(to)
      == (0 <= to < routes.size
        and from < routes[to].size
        and routes[to][from] is some(best)
        and (allows_loss or best.losses == 0))
  }
}

// No route is missed, and none is cheaper than the one that was found.
proof fn no_route_is_better(order: Order, steps: [Step], from: Size, to: Size) {
  require from < order.size, to < order.size, is_route(order.exits, steps, from, to)
  claim order.routes[to][from] is some(best) and best.costs_at_most(losses(steps), steps.size)
  decreases steps.size

  if steps.size > 0 { no_route_is_better(order, steps[1..], steps[0].to, to) }
}

pub proof fn best_of_all_routes(order: Order, steps: [Step], from: Size, to: Size) {
  require from < order.size, to < order.size, is_route(order.exits, steps, from, to)
  claim order.spec_is_narrower(from, to)
  claim if order.allows_loss or losses(steps) == 0 { order.spec_widens(from, to) }
  claim (losses(order.route(from, to)), order.route(from, to).size) <= (losses(steps), steps.size)

  no_route_is_better(order, steps, from, to)
}

pub proof fn widening_is_transitive(order: Order, a: Size, b: Size, c: Size) {
  require order.spec_widens(a, b), order.spec_widens(b, c)
  claim order.spec_widens(a, c)
  decreases order.size - a

  if order.routes[b][a] is some(route) and route.first is some(step) {
    widening_is_transitive(order, step.to, b, c)
  }
}

pub proof fn narrowness_is_transitive(order: Order, a: Size, b: Size, c: Size) {
  require order.spec_is_narrower(a, b), order.spec_is_narrower(b, c)
  claim order.spec_is_narrower(a, c)
  decreases order.size - a

  if order.routes[b][a] is some(route) and route.first is some(step) {
    narrowness_is_transitive(order, step.to, b, c)
  }
}

// Another common kind that was narrower than a found one would have a found one below it in turn.
pub proof fn none_is_narrower(
  order: Order,
  operands: [Size],
  found: [Size],
  at: Size,
  other: Size,
) {
  require order.are_narrowest(operands, found, order.size), at < found.size
  require order.spec_all_widen(operands, other), order.spec_is_narrower(other, found[at])
  claim other == found[at]

  if found.find_where(kind => order.spec_is_narrower(kind, other)) is some(below) {
    narrowness_is_transitive(order, found[below], other, found[at])
  }
}

// Every step goes up, so a route has fewer steps than there are kinds from its start on.
spec fn are_short(routes: [Route?]) -> Bool {
  every from in 0..routes.size {
    if routes[from] is some(route) { 0 <= route.losses <= route.length < routes.size - from }
  }
}
