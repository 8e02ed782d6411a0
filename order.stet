// Two relations between kinds, and the steps behind them. A kind *widens* to another if steps that
// may be taken lead there, which says what an operand can become. It's *narrower* than another if
// any steps do, which says which kind to prefer. They only differ where lossy steps are ruled out.
//
// Kinds are only numbers here. They're numbered so that every step goes up, which rules out cycles
// and lets one pass from the top find every route.

part proofs/order

import bitset { BitSet }

pub data Step { from: Size, to: Size, is_lossy: Bool } where from < to

// What the best route from one kind to another costs, and how it starts. The rest of it is the best
// route from where that step ends. A kind's route to itself has no first step.
data Route { first: Step?, losses: Int, length: Int } where losses >= 0

pub type Order {
  pub readonly size: Size,

  // exits[kind] has the steps from that kind, in order of preference.
  pub readonly exits: List<List<Step>>,

  // Whether the lossy steps may be taken. Either way, they make one kind narrower than another.
  pub readonly allows_loss: Bool,

  // routes[to][from] is none if no steps lead from `from` to `to`. It's only lossy if they all are.
  routes: List<List<Route?>>,

  // For each kind, those that it widens to and those that it's narrower than. A table needs the
  // narrowest kinds for every pair, and these let `narrowest` go through 64 kinds at a time.
  widens_to: List<BitSet>,
  narrower_than: List<BitSet>,
}
  claim @exits.size == @size and @routes.size == @size and are_exits(@exits)
  claim every to in 0..@size { are_best(@exits, @routes[to], to, 0) }
  claim are_ends(@routes, @widens_to, @allows_loss) and are_ends(@routes, @narrower_than, true)

pub fn Order.new(exits: [List<Step>], allows_loss: Bool = true) -> Order {
  proved require are_exits(exits)
  claim result.exits == exits and result.allows_loss == allows_loss

  routes = List.filled_by(exits.size, to => routes_to(exits, to))
  (widens_to, narrower_than) = (ends_of(routes, allows_loss), ends_of(routes, true))
  Order { size: exits.size, exits, allows_loss, routes, widens_to, narrower_than }
}

// Whether steps that may be taken lead from one kind to the other. Every kind widens to itself.
pub fn Order.widens(self, from: Size, to: Size) -> Bool {
  proved require from < @size and to < @size
  claim result == @spec_widens(from, to)

  @widens_to[from].has(to)
}

// Whether any steps do, even those that may not be taken. Every kind counts as narrower than
// itself.
pub fn Order.is_narrower(self, from: Size, to: Size) -> Bool {
  proved require from < @size and to < @size
  claim result == @spec_is_narrower(from, to)

  @narrower_than[from].has(to)
}

// Returns those of the kinds that `from` widens to.
pub fn Order.widens_to_among(self, kinds: [Size], from: Size) -> Set<Size> {
  proved require from < @size and every kind in kinds { kind < @size }
  claim every kind in 0..@size {
    result.has(kind) == (kinds.has(kind) and @spec_widens(from, kind))
  }

  var found = Set<Size>()
  for at, to in kinds {
    invariant every kind in 0..@size {
      found.has(kind) == (kinds[..at].has(kind) and @spec_widens(from, kind))
    }

    if @widens(from, to) { found.add(to) }
  }

  found
}

// Returns the steps of the route that has the fewest lossy steps, and then the fewest steps.
pub fn Order.route(self, from: Size, to: Size) -> List<Step> {
  proved require @spec_is_narrower(from, to)
  claim is_route(@exits, result, from, to)
  claim @routes[to][from] is some(best)
    and best.losses == losses(result)
    and best.length == result.size

  var steps = List<Step>(), at = from

  // Every step goes up, so there are no more of them than this.
  for lowest in from..to {
    invariant lowest <= at < @size and is_route(@exits, steps, from, at)
    invariant @routes[to][from] is some(best)
      and @routes[to][at] is some(rest)
      and best.losses == losses(steps) + rest.losses
      and best.length == steps.size + rest.length

    step = @routes[to][at]?.first else break
    steps.push(step)
    at = step.to
  }

  steps
}

// Returns each kind that all the operands widen to, unless a narrower one would do too. If there's
// more than one, they're equally narrow.
pub fn Order.narrowest(self, operands: [Size]) -> List<Size> {
  proved require operands.size > 0 and every operand in operands { operand < @size }
  claim @are_narrowest(operands, result, @size)

  var running = @all_widen_to(operands), found = List<Size>(), next = 0

  // Each kind is found at most once, so there are no more of them than this.
  for count in 0..@size {
    invariant count <= next <= @size and @are_narrowest(operands, found, next)
    invariant every other: Int {
      running.has(other)
        == (@spec_all_widen(operands, other)
          and every narrow in found { not @spec_is_narrower(narrow, other) })
    }

    // The lowest that's left has no narrower one, which would have put it out of the running.
    kind = running.first_from(next) else break
    found.push(kind)
    running.remove_all(@narrower_than[kind])
    next = kind + 1
  }

  found
}

fn Order.all_widen_to(self, operands: [Size]) -> BitSet {
  proved require operands.size > 0 and every operand in operands { operand < @size }
  claim every kind: Int { result.has(kind) == @spec_all_widen(operands, kind) }

  var common = copy @widens_to[operands[0]]
  for at in 1..operands.size { common.retain_all(@widens_to[operands[at]]) }

  common
}

// For each kind, the kinds at the ends of its routes, or of just the exact ones.
fn ends_of(routes: [List<Route?>], allows_loss: Bool) -> List<BitSet> {
  proved require every row in routes { row.size == routes.size }
  claim are_ends(routes, result, allows_loss)

  List.filled_by(routes.size, from => ends_from(routes, from, allows_loss))
}

fn ends_from(routes: [List<Route?>], from: Size, allows_loss: Bool) -> BitSet {
  proved require every row in routes { from < row.size }
  claim are_ends_from(routes, from, result, allows_loss)

  var ends = BitSet()
  for to, row in routes {
    if row[from] is some(best) and (allows_loss or best.losses == 0) { ends.add(to) }
  }

  ends
}

fn routes_to(exits: [List<Step>], to: Size) -> List<Route?> {
  proved require are_exits(exits) and to < exits.size
  claim are_best(exits, result, to, 0)

  var routes = List<Route?>.filled(exits.size, none)
  routes[to] = Route { first: none, losses: 0, length: 0 }
  for from in reverse 0..to {
    // Every step goes up, so the routes that this kind builds on are already final.
    invariant are_best(exits, routes, to, from)

    routes[from] = best_route(exits[from], routes)
  }

  routes
}

// Chooses among the steps out of one kind, given the routes from all the kinds above it.
fn best_route(steps: [Step], routes: [Route?]) -> Route? {
  proved require are_short(routes)
  proved require every step in steps { step.to < routes.size }
  claim is_best(steps, routes, result)

  var best: Route? = none
  for step in steps {
    rest = routes[step.to] else continue
    route = Route { first: step, losses: rest.losses + Int(step.is_lossy), length: rest.length + 1 }
    if best is some(rival) and not route.is_cheaper_than(rival) { continue }
    best = route
  }

  best
}

fn Route.is_cheaper_than(self, other: Route) -> Bool {
  @losses < other.losses or (@losses == other.losses and @length < other.length)
}

// The claims above are written in terms of these definitions, which are never compiled.

pub spec fn are_exits(exits: [List<Step>]) -> Bool {
  every kind in 0..exits.size {
    every step in exits[kind] { step.from == kind and step.to < exits.size }
  }
}

// Each step is one of the exits and starts where the last ended, and they lead from `from` to `to`.
pub spec fn is_route(exits: [List<Step>], steps: [Step], from: Int, to: Int) -> Bool {
  if steps.size == 0 { return from == to }
  steps[0].from == from
    and steps[steps.size - 1].to == to
    and (every step in steps { step.from < exits.size and exits[step.from].has(step) })
    and every at in 1..steps.size { steps[at].from == steps[at - 1].to }
}

// What `widens` has to answer, for any numbers at all.
pub spec fn Order.spec_widens(self, from: Int, to: Int) -> Bool {
  0 <= from < @size
    and 0 <= to < @size
    and @routes[to][from] is some(best)
    and (@allows_loss or best.losses == 0)
}

// What `is_narrower` has to answer, for any numbers at all.
pub spec fn Order.spec_is_narrower(self, from: Int, to: Int) -> Bool {
  0 <= from < @size and 0 <= to < @size and @routes[to][from] is not none
}

pub spec fn Order.spec_all_widen(self, operands: [Size], kind: Int) -> Bool {
  0 <= kind < @size and every operand in operands { @spec_widens(operand, kind) }
}

// All the operands widen to each kind in `found`, and none of those is narrower than another. Any
// kind below `end` that they all widen to is one of those, or is wider than one.
pub spec fn Order.are_narrowest(self, operands: [Size], found: [Size], end: Int) -> Bool {
  (every kind in found { kind < end and @spec_all_widen(operands, kind) })
    and (every i in 0..found.size {
      every j in 0..found.size { i == j or not @spec_is_narrower(found[i], found[j]) }
    })
    and every kind in 0..end {
      if @spec_all_widen(operands, kind) {
        any narrow in found { @spec_is_narrower(narrow, kind) }
      }
    }
}

pub spec fn losses(steps: [Step]) -> Int { steps.count(step => step.is_lossy) }
