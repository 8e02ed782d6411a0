// The signatures that an operator takes, in place of the ordinary rule.

part of promotion

// One signature of an operator, for that order of operands only. Unlike a special case, it also
// covers kinds that widen to its sides. Its sides and its result have to be typed kinds.
pub data Overload { operator: Text, left: Text, right: Text, gives: Text }

fn Rules.check_overloads(self, numbers: Map<Text, Size>) fails RulesError {
  literals = Set.of(@literal_names())
  var results = Map<(Text, Text, Text), Text>()
  for overload in @overloads {
    Overload { operator, left, right, gives } = overload
    if not @operators.has(operator) { fail :undeclared_operator(operator) }
    for kind in [left, right, gives] {
      _ = declared_number(numbers, kind)
      if literals.has(kind) { fail :not_typed(kind) }
    }

    if results.get_or_insert((operator, left, right), gives) != gives {
      fail :conflicting_overloads(operator, left, right)
    }
  }
}
