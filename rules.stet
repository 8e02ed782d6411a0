// What the user declares, and the mistakes in it that stop a table from being built.

part of promotion

import graph { Graph }

pub data Rules {
  kinds: List<Text>,
  widenings: List<Widening> = [],
  literals: List<Literal> = [],
  operators: List<Text> = [],
  special_cases: List<SpecialCase> = [],
  overloads: List<Overload> = [],
}

// A value of one kind can be converted to a wider one. Widenings chain, so only declare each link.
pub data Widening { from: Text, to: Text, is_lossy: Bool }

// A widening that keeps all of every value.
pub fn exact(from: Str, to: Str) -> Widening { Widening { from, to, is_lossy: false } }

// A widening that may lose information, as from a 64-bit integer to a float.
pub fn lossy(from: Str, to: Str) -> Widening { Widening { from, to, is_lossy: true } }

pub type RulesError =
  | duplicate_kind(Text)
  | undeclared_kind(Text)
  // A literal is the default of another, a typed kind widens to it, a special case gives it for a
  // typed operand, or an overload takes or gives it.
  | not_typed(Text)
  | both_exact_and_lossy(Text, Text)
  | cycle(List<Text>)  // Each kind widens to the next, and the last to the first.
  | duplicate_operator(Text)
  | undeclared_operator(Text)
  | conflicting_cases(Text, Text, Text)  // The operator, and its left and right kinds.
  | cannot_convert(Text, Text)  // A special case needs a conversion that no widenings make.
  | conflicting_overloads(Text, Text, Text)  // The operator, and its left and right sides.

RulesError is Shown {
  fn text(self) -> Text {
    match self {
      :duplicate_kind(name) => "the kind {name} is declared twice"
      :undeclared_kind(name) => "the kind {name} isn't declared"
      :not_typed(name) => "the literal {name} is used where a typed kind is needed"
      :both_exact_and_lossy(from, to) => "the widening from {from} to {to} is both exact and lossy"
      :cycle(kinds) => "these kinds widen in a circle: {kinds.join(", ")}"
      :duplicate_operator(name) => "the operator {name} is declared twice"
      :undeclared_operator(name) => "the operator {name} isn't declared"
      :conflicting_cases(operator, left, right) => {
        "two special cases disagree about {left} {operator} {right}"
      }
      :cannot_convert(from, to) => "a special case needs {from} to widen to {to}, and it doesn't"
      :conflicting_overloads(operator, left, right) => {
        "two overloads disagree about {left} {operator} {right}"
      }
    }
  }
}

// The literals' adaptations, each one's default first, and then the declared widenings.
fn Rules.steps(self) -> List<Widening> {
  claim every step: Widening { result.has(step) == @declares(step) }

  adaptations = @literals.flat_map(literal => literal.steps())
  adaptations + @widenings
}

// Checks the kinds, literals and widenings, and puts each kind after all that widen to it.
fn Rules.kinds_narrow_first(self) -> List<Text> fails RulesError {
  claim if succeeds {
    every name: Text { result.has(name) == @has_kind(name) }
  }

  claim if succeeds {
    every step: Widening {
      if @declares(step) { goes_up(step, result) }
    }
  }

  claim if succeeds { @literals.all_distinct(literal => literal.name) }
  claim if succeeds { @steps_keep_typed() and @has_typed_defaults() }
  claim if succeeds {
    every kind in @kinds { not @is_literal(kind) }
  }

  names = @literal_names() + @kinds
  steps = @steps()
  numbers = number_by_name(names)
  check_losses_agree(steps)
  @check_literals()

  edges: List<(Int, Int)> = steps.map(step => {
    from = declared_number(numbers, step.from)
    (declared_number(numbers, step.to), from)
  })

  narrower = Graph.from_edges(names.size, edges) else too_many_rules()

  // In a cycle no kind is narrower than another, so none of them could ever be a result.
  sorted = narrower.reverse_toposort() catch cycle {
    fail :cycle(cycle.nodes.reversed().map(node => {
      names.get(Int(node)) else panic("a cycle has only the graph's own nodes")
    }))
  }

  prove every name: Text { names.has(name) == @has_kind(name) }
  kinds = sorted.map(node => names[node])
  prove every node in 0..names.size { kinds.has(names[node]) }
  prove every edge in edges {
    every at in 0..sorted.size {
      if sorted[at] == edge.0 {
        any earlier in 0..at { sorted[earlier] == edge.1 }
      }
    }
  }

  prove every at in 0..steps.size { goes_up(steps[at], kinds) }
  kinds
}

fn too_many_rules() -> never { panic("a table can't have over 2^30 kinds or steps") }

// A result that's worked out from a typed value has to be typed, or it could adapt to a narrower
// kind with no loss reported.
fn Rules.check_results(self) fails RulesError {
  claim succeeds == every case in @special_cases { @keeps_typed(case) }

  literals = Set.of(@literal_names())
  for case in @special_cases {
    kind = case.effect.result_kind() else continue
    if not literals.has(kind) or case.left.is_empty() or case.right.is_empty() { continue }
    if (case.left + case.right).any(operand => not literals.has(operand)) { fail :not_typed(kind) }
  }
}

// A widening may be repeated, but strict mode has to know whether it can be used.
fn check_losses_agree(widenings: [Widening]) fails RulesError {
  declared = Set.of(widenings)
  for widening in widenings {
    if widening.is_lossy and declared.has(exact(widening.from, widening.to)) {
      fail :both_exact_and_lossy(widening.from, widening.to)
    }
  }
}

fn number_by_name(names: [Text]) -> Map<Text, Size> fails RulesError {
  claim if succeeds { is_numbering(names, result) }

  var numbers = Map<Text, Size>()
  for number, name in names {
    if numbers.has(name) { fail :duplicate_kind(name) }
    numbers[name] = number
  }

  numbers
}

// The map takes each name to its position, and has nothing else.
spec fn is_numbering(names: [Text], numbers: Map<Text, Size>) -> Bool {
  numbers.size == names.size
    and (every number in 0..names.size { numbers.get(names[number]) is some(n) and n == number })
    and every name, number in numbers { number < names.size and names[number] == name }
}

fn declared_number(numbers: Map<Text, Size>, kind: Str) -> Size fails RulesError {
  numbers.get(kind) else fail :undeclared_kind(kind)
}
