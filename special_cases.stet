// The exceptions that particular operators make to the ordinary rule.

part of promotion

// Covers each pair of a kind in `left` and a kind in `right`, in that order. It doesn't cover kinds
// that only widen to those, or `text + text` would capture every sum that could be turned to text.
// A literal that no case names adapts to fit one, so `date + int` also covers `date + 1`.
// Its result may be a literal only if every pair that it names is two literals.
pub data SpecialCase { operator: Text, left: List<Text>, right: List<Text>, effect: Effect }

pub type Effect =
  // The operands stay as they are, and the result has this kind, as for `date - date`.
  | gives(Text)
  // The operands are widened to these kinds, as for an `int / int` that divides decimals.
  | converts(Signature)
  // The operands are widened by the ordinary rule, but the result has this kind, as for `a < b`.
  | compares(Text)
  | forbidden

// The kinds that an operation takes, and the kind that it gives.
pub data Signature { left: Text, right: Text, gives: Text }

// Returns the same case with its operands swapped, as `days + date` is for `date + days`.
pub fn SpecialCase.mirrored(self) -> SpecialCase {
  claim result.operator == @operator and result.left == @right and result.right == @left
  claim if @effect is :converts(was) {
    result.effect == :converts(Signature { left: was.right, right: was.left, gives: was.gives })
  } else {
    result.effect == @effect
  }

  effect: Effect = match @effect {
    :converts(signature) => {
      :converts(Signature { ..signature, left: signature.right, right: signature.left })
    }
    :gives(_) | :compares(_) | :forbidden => @effect
  }

  SpecialCase { operator: @operator, left: @right, right: @left, effect }
}

// What an Effect means for one pair of operands.
type Exception = planned(Plan) | compares(Size) | forbidden

// One operator's exceptions, by the kinds of the left and right operands.
type Exceptions = Map<(Size, Size), Exception>

// Checks the operators and special cases, and works out each operator's exceptions. A conversion is
// judged by all the declared steps, so that the same rules are valid in both modes.
fn Rules.operations(
  self,
  kinds: ProofOnly<List<Text>>,
  numbers: Map<Text, Size>,
  order: Order,
) -> Map<Text, Operation> fails RulesError {
  proved require is_numbering(kinds, numbers) and order.size == kinds.size
  claim if succeeds {
    every operator: Text { result.has(operator) == @operators.has(operator) }
  }

  claim if succeeds {
    every operator, operation in result {
      operation.uses_kinds_below(kinds.size)
        and are_declared(operation.exceptions, operator, @special_cases, kinds)
    }
  }

  var by_operator = Map<Text, Operation>()
  for at, operator in @operators {
    invariant every name: Text { by_operator.has(name) == @operators[..at].has(name) }
    invariant every _, each in by_operator { each.exceptions.size == 0 and each.overloads is none }

    if by_operator.has(operator) { fail :duplicate_operator(operator) }
    by_operator[operator] = Operation {}
  }

  for at, case in @special_cases {
    invariant every name: Text { by_operator.has(name) == @operators.has(name) }
    invariant every _, each in by_operator { each.uses_kinds_below(kinds.size) }
    invariant every operator, each in by_operator {
      are_declared(each.exceptions, operator, @special_cases[..at], kinds)
    }

    edit operation = by_operator.get(case.operator) else fail :undeclared_operator(case.operator)
    case.check_names(numbers)
    case.add_to(edit operation.exceptions, kinds, numbers, order)
  }

  by_operator
}

// A case with an empty side covers no pair, so looking up its pairs wouldn't find a misspelling.
fn SpecialCase.check_names(self, numbers: Map<Text, Size>) fails RulesError {
  for kind in @left + @right + @effect.kinds() { _ = declared_number(numbers, kind) }
}

// A result that's worked out from a typed value has to be typed, or it could adapt to a narrower
// kind with no loss reported.
fn Rules.check_results(self) fails RulesError {
  claim succeeds == every case in @special_cases { @result_stays_typed(case) }

  literals = Set.of(@literal_names())
  for case in @special_cases {
    kind = case.effect.result_kind() else continue
    if not literals.has(kind) or case.left.is_empty() or case.right.is_empty() { continue }
    if (case.left + case.right).any(operand => not literals.has(operand)) { fail :not_typed(kind) }
  }
}

fn Effect.kinds(self) -> List<Text> {
  match self {
    :gives(kind) | :compares(kind) => [kind]
    :converts(signature) => [signature.left, signature.right, signature.gives]
    :forbidden => []
  }
}

fn Effect.result_kind(self) -> Str? {
  match self {
    :gives(kind) | :compares(kind) => kind
    :converts(signature) => signature.gives
    :forbidden => none
  }
}

fn SpecialCase.add_to(
  self,
  edit exceptions: Exceptions,
  kinds: ProofOnly<List<Text>>,
  numbers: Map<Text, Size>,
  order: Order,
) fails RulesError {
  proved require is_numbering(kinds, numbers) and order.size == kinds.size
  proved require use_kinds_below(exceptions, kinds.size)
  claim use_kinds_below(exceptions, kinds.size)
  claim if succeeds {
    has_added(old exceptions, exceptions, @effect, @left, @right, kinds)
  }

  for row, left in @left {
    invariant use_kinds_below(exceptions, kinds.size)
    invariant has_added(old exceptions, exceptions, @effect, @left[..row], @right, kinds)

    spec before = exceptions
    for column, right in @right {
      invariant use_kinds_below(exceptions, kinds.size)
      invariant has_added(before, exceptions, @effect, [left], @right[..column], kinds)

      pair = (declared_number(numbers, left), declared_number(numbers, right))
      exception = @effect.exception(left, right, numbers, order)
      if exceptions.get_or_insert(pair, exception) != exception {
        fail :conflicting_cases(@operator, left, right)
      }
    }
  }
}

fn Effect.exception(
  self,
  left: Str,
  right: Str,
  numbers: Map<Text, Size>,
  order: Order,
) -> Exception fails RulesError {
  proved require every _, number in numbers { number < order.size }

  signature = match self {
    :gives(kind) => Signature { left, right, gives: kind }
    :converts(signature) => signature
    :compares(kind) => return :compares(declared_number(numbers, kind))
    :forbidden => return :forbidden
  }

  :planned(Plan {
    left: wider_number(left, signature.left, numbers, order),
    right: wider_number(right, signature.right, numbers, order),
    gives: declared_number(numbers, signature.gives),
  })
}

fn wider_number(from: Str, to: Str, numbers: Map<Text, Size>, order: Order) -> Size
    fails RulesError {
  proved require every _, number in numbers { number < order.size }

  number = declared_number(numbers, to)
  if not order.is_narrower(declared_number(numbers, from), number) {
    fail :cannot_convert(from, to)
  }

  number
}

// Finds the special case that applies to these operands. One that a literal only fits with a loss
// still applies in strict mode, or the ordinary rule would silently answer in its place.
fn Table.exception_for(self, exceptions: Exceptions, left: Size, right: Size) -> Exception? {
  claim result == @spec_exception_for(exceptions, left, right)

  if exceptions.is_empty() { return none }
  first_fit(exceptions, @adaptations, left, right)
    else first_fit(exceptions, @lenient_adaptations, left, right)
}

// Finds the special case that names these operands, or else the first that their literals fit.
fn first_fit(
  exceptions: Exceptions,
  adaptations: Adaptations,
  left: Size,
  right: Size,
) -> Exception? {
  claim result
    == if first_fitted_pair(exceptions, adaptations, left, right) is some(pair) {
      exceptions.get(pair)
    } else {
      none
    }

  if exceptions.get((left, right)) is some(named) { return named }
  for left_reading in adaptations.case_readings(left, right) {
    for right_reading in adaptations.case_readings(right, left) {
      if exceptions.get((left_reading, right_reading)) is some(fitted) { return fitted }
    }
  }

  none
}
