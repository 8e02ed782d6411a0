// What the user declares, and the mistakes in it that stop a table from being built.

part of promotion

import graph { Graph }

pub data Rules { kinds: List<Text>, widenings: List<Widening> = [] }

// A value of one kind can be converted to a wider one. Widenings chain, so only declare each link.
pub data Widening { from: Text, to: Text, is_lossy: Bool }

// A widening that keeps all of every value.
pub fn exact(from: Str, to: Str) -> Widening { Widening { from, to, is_lossy: false } }

// A widening that may lose information, as from a 64-bit integer to a float.
pub fn lossy(from: Str, to: Str) -> Widening { Widening { from, to, is_lossy: true } }

pub type RulesError =
  | duplicate_kind(Text)
  | undeclared_kind(Text)
  | both_exact_and_lossy(Text, Text)
  | cycle(List<Text>)  // Each kind widens to the next, and the last to the first.

RulesError is Shown {
  fn text(self) -> Text {
    match self {
      :duplicate_kind(name) => "the kind {name} is declared twice"
      :undeclared_kind(name) => "the kind {name} isn't declared"
      :both_exact_and_lossy(from, to) => "the widening from {from} to {to} is both exact and lossy"
      :cycle(kinds) => "these kinds widen in a circle: {kinds.join(", ")}"
    }
  }
}

// Checks the kinds and widenings, and puts each kind after all that widen to it.
fn Rules.kinds_narrow_first(self) -> List<Text> fails RulesError {
  if first_repeat(@kinds) is some(name) { fail :duplicate_kind(name) }
  check_losses_agree(@widenings)

  numbers = number_by_name(@kinds)
  var narrower = List.filled(@kinds.size, List<Int>())
  for widening in @widenings {
    from = declared_number(numbers, widening.from)
    narrower[declared_number(numbers, widening.to)].push(from)
  }

  // In a cycle no kind is narrower than another, so none of them could ever be a result.
  sorted = Graph.of_lists(narrower).reverse_toposort() catch cycle {
    fail :cycle(cycle.nodes.reversed().map(node => @kinds[node]))
  }

  sorted.map(node => @kinds[node])
}

// A widening may be repeated, but strict mode has to know whether it can be used.
fn check_losses_agree(widenings: [Widening]) fails RulesError {
  declared = Set.of(widenings)
  for widening in widenings {
    if widening.is_lossy and declared.has(exact(widening.from, widening.to)) {
      fail :both_exact_and_lossy(widening.from, widening.to)
    }
  }
}

fn first_repeat(names: [Text]) -> Text? {
  var seen = Set<Text>()
  for name in names {
    if not seen.add(name) { return name }
  }

  none
}

fn number_by_name(names: [Text]) -> Map<Text, Size> {
  var numbers = Map<Text, Size>()
  for number, name in names { numbers[name] = number }
  numbers
}

fn declared_number(numbers: Map<Text, Size>, kind: Str) -> Size fails RulesError {
  numbers.get(kind) else fail :undeclared_kind(kind)
}
