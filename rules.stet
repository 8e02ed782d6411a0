// What the user declares, and the mistakes in it that stop a table from being built.

part of promotion

pub data Rules {
  kinds: List<Text>,
  widenings: List<Widening> = [],
  literals: List<Literal> = [],
  operators: List<Text> = [],
  special_cases: List<SpecialCase> = [],
  overloads: List<Overload> = [],
}

// A value of one kind can be converted to a wider one. Widenings chain, so only declare each link.
pub data Widening { from: Text, to: Text, is_lossy: Bool }

// A widening that loses nothing of any value.
pub fn exact(from: Str, to: Str) -> Widening { Widening { from, to, is_lossy: false } }

// A widening that may lose information, as from a 64-bit integer to a float.
pub fn lossy(from: Str, to: Str) -> Widening { Widening { from, to, is_lossy: true } }

pub type RulesError =
  | duplicate_kind(Text)
  | undeclared_kind(Text)
  // A literal is the default of another, a typed kind widens to it, a special case gives it for a
  // typed operand, or an overload takes or gives it.
  | not_typed(Text)
  | both_exact_and_lossy(Text, Text)
  | cycle(List<Text>)  // Each kind widens to the next, and the last to the first.
  | duplicate_operator(Text)
  | undeclared_operator(Text)
  | conflicting_cases(Text, Text, Text)  // The operator, and its left and right kinds.
  | cannot_convert(Text, Text)  // A special case needs a conversion that no widenings make.
  | conflicting_overloads(Text, Text, Text)  // The operator, and its left and right sides.

RulesError is Shown {
  fn text(self) -> Text {
    match self {
      :duplicate_kind(name) => "the kind {name} is declared twice"
      :undeclared_kind(name) => "the kind {name} isn't declared"
      :not_typed(name) => "the literal {name} is used where a typed kind is needed"
      :both_exact_and_lossy(from, to) => "the widening from {from} to {to} is both exact and lossy"
      :cycle(kinds) => "these kinds widen in a circle: {kinds.join(", ")}"
      :duplicate_operator(name) => "the operator {name} is declared twice"
      :undeclared_operator(name) => "the operator {name} isn't declared"
      :conflicting_cases(operator, left, right) => {
        "two special cases disagree about {left} {operator} {right}"
      }
      :cannot_convert(from, to) => "a special case needs {from} to widen to {to}, and it doesn't"
      :conflicting_overloads(operator, left, right) => {
        "two overloads disagree about {left} {operator} {right}"
      }
    }
  }
}
