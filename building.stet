// How `Table.new` checks the kinds and widenings, numbers them, and works out the ordinary rule.
// Literals, special cases and overloads are each checked and built in their own file.

part of promotion

import graph { Graph }

// Checks the kinds, literals and widenings, and puts each kind after all that widen to it.
fn Rules.kinds_narrow_first(self) -> List<Text> fails RulesError {
  claim if succeeds {
    every name: Text { result.has(name) == @has_kind(name) }
  }

  claim if succeeds {
    every step: Widening {
      if @declares(step) { goes_up(step, result) }
    }
  }

  claim if succeeds { @literals.all_distinct(literal => literal.name) }
  claim if succeeds { @steps_stay_typed() and @has_typed_defaults() }
  claim if succeeds {
    every kind in @kinds { not @is_literal(kind) }
  }

  names = @literal_names() + @kinds
  steps = @steps()
  numbers = number_by_name(names)
  check_losses_agree(steps)
  @check_literals()

  edges: List<(Int, Int)> = steps.map(step => {
    from = declared_number(numbers, step.from)
    (declared_number(numbers, step.to), from)
  })

  narrower = Graph.from_edges(names.size, edges) else too_many_rules()

  // In a cycle no kind is narrower than another, so none of them could ever be a result.
  sorted = narrower.reverse_toposort() catch cycle {
    fail :cycle(cycle.nodes.reversed().map(node => {
      names.get(Int(node)) else panic("a cycle has only the graph's own nodes")
    }))
  }

  prove every name: Text { names.has(name) == @has_kind(name) }
  kinds = sorted.map(node => names[node])
  prove every node in 0..names.size { kinds.has(names[node]) }
  prove every edge in edges {
    every at in 0..sorted.size {
      if sorted[at] == edge.0 {
        any earlier in 0..at { sorted[earlier] == edge.1 }
      }
    }
  }

  prove every at in 0..steps.size { goes_up(steps[at], kinds) }
  kinds
}

fn too_many_rules() -> never { panic("a table can't have over 2^30 kinds or steps") }

// The literals' adaptations, each one's default first, and then the declared widenings.
fn Rules.steps(self) -> List<Widening> {
  claim every step: Widening { result.has(step) == @declares(step) }

  adaptations = @literals.flat_map(literal => literal.steps())
  adaptations + @widenings
}

// A widening may be repeated, but strict mode has to know whether it can be used.
fn check_losses_agree(widenings: [Widening]) fails RulesError {
  declared = Set.of(widenings)
  for widening in widenings {
    if widening.is_lossy and declared.has(exact(widening.from, widening.to)) {
      fail :both_exact_and_lossy(widening.from, widening.to)
    }
  }
}

fn number_by_name(names: [Text]) -> Map<Text, Size> fails RulesError {
  claim if succeeds { is_numbering(names, result) }

  var numbers = Map<Text, Size>()
  for number, name in names {
    if numbers.has(name) { fail :duplicate_kind(name) }
    numbers[name] = number
  }

  numbers
}

fn declared_number(numbers: Map<Text, Size>, kind: Str) -> Size fails RulesError {
  numbers.get(kind) else fail :undeclared_kind(kind)
}

// Lists the steps out of each kind, in the order that they were declared.
fn exits_of(widenings: [Widening], kinds: [Text], numbers: Map<Text, Size>) -> List<List<Step>>
    fails RulesError {
  proved require every widening in widenings { goes_up(widening, kinds) }
  proved require is_numbering(kinds, numbers)
  claim if succeeds {
    are_exits(result) and are_numbered(widenings, result, kinds, numbers)
  }

  var exits = List.filled(kinds.size, List<Step>())
  for at, widening in widenings {
    invariant are_exits(exits) and are_numbered(widenings[..at], exits, kinds, numbers)

    from = declared_number(numbers, widening.from)
    to = declared_number(numbers, widening.to)
    exits[from].push(Step { from, to, is_lossy: widening.is_lossy })
  }

  exits
}

fn narrowest_of_each_pair(order: Order) -> List<List<List<Size>>> {
  claim are_pairs_of(order, result)

  List.filled_by(order.size, left => {
    List.filled_by(order.size, right => order.narrowest([left, right]))
  })
}
