// Which kinds widen to which, and by what steps.
//
// Kinds are only numbers here. They're numbered so that every step goes up, which rules out cycles
// and lets one pass from the top find every route.

pub data Step { from: Size, to: Size, is_lossy: Bool } where from < to

// What the best route from one kind to another costs, and how it starts. The rest of it is the best
// route from where that step ends. A kind's route to itself has no first step.
data Route { first: Step?, losses: Int, length: Int }

// routes[to][from] is none if `from` doesn't widen to `to`.
pub type Order { pub readonly size: Size, routes: List<List<Route?>> }

// exits[kind] has the steps that may be taken from that kind, in order of preference.
pub fn Order.new(exits: [List<Step>]) -> Order {
  Order { size: exits.size, routes: List.filled_by(exits.size, to => routes_to(exits, to)) }
}

// Whether some steps lead from one kind to the other. Every kind widens to itself.
pub fn Order.widens(self, from: Size, to: Size) -> Bool { @routes[to][from] is not none }

// Returns the steps of the route that has the fewest lossy steps, and then the fewest steps.
pub fn Order.route(self, from: Size, to: Size) -> List<Step> {
  require @widens(from, to)

  var steps = List<Step>(), at = from
  while @routes[to][at] is some(route) and route.first is some(step) {
    steps.push(step)
    at = step.to
  }

  steps
}

// Returns each kind that all the operands widen to, unless a narrower one would do too. If there's
// more than one, they're equally narrow.
pub fn Order.narrowest(self, operands: [Size]) -> List<Size> {
  var found = List<Size>()
  for kind in 0..@size {
    // Anything narrower has a lower number, so it's been seen already.
    if @is_common(operands, kind) and not found.any(narrower => @widens(narrower, kind)) {
      found.push(kind)
    }
  }

  found
}

fn Order.is_common(self, operands: [Size], kind: Size) -> Bool {
  operands.all(operand => @widens(operand, kind))
}

fn routes_to(exits: [List<Step>], to: Size) -> List<Route?> {
  var routes = List<Route?>.filled(exits.size, none)
  routes[to] = Route { first: none, losses: 0, length: 0 }
  for from in reverse 0..to { routes[from] = best_route(exits[from], routes) }
  routes
}

// Chooses among the steps out of one kind, given the routes from all the kinds above it.
fn best_route(steps: [Step], routes: [Route?]) -> Route? {
  var best: Route? = none
  for step in steps {
    rest = routes[step.to] else continue
    route = Route { first: step, losses: rest.losses + Int(step.is_lossy), length: rest.length + 1 }
    if best is some(rival) and not route.is_cheaper_than(rival) { continue }
    best = route
  }

  best
}

fn Route.is_cheaper_than(self, other: Route) -> Bool {
  @losses < other.losses or (@losses == other.losses and @length < other.length)
}
