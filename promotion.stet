// Derives the common kind for mixed operands from declared widenings and special cases, and finds
// the triples for which the order of combining would change the answer.
//
// Describe your kinds in a Rules, build a Table from it once, and then ask the Table.

pub module

part rules

import ./order { Order, Step }

// In strict mode, the lossy widenings are left out, as if they hadn't been declared.
pub type Mode = lenient | strict

// How an operand becomes the kind that it's needed as. There are no steps if it already is that.
pub data Conversion { from: Text, to: Text, steps: List<Widening> }

pub fn Conversion.is_lossy(self) -> Bool { @steps.any(step => step.is_lossy) }

// The kind of the result, and a conversion for each operand, in the order that they were given.
pub data Promotion { kind: Text, operands: List<Conversion> }

pub fn Promotion.is_lossy(self) -> Bool { @operands.any(operand => operand.is_lossy()) }

// Why a question has no answer.
pub type Refusal =
  | unknown_kind(Text)
  | no_operands
  | no_common_kind
  | ambiguous(List<Text>)  // These kinds are equally narrow.
  | no_route(Text, Text)

Refusal is Shown {
  fn text(self) -> Text {
    match self {
      :unknown_kind(name) => "no kind is named {name}"
      :no_operands => "there are no operands"
      :no_common_kind => "there's no kind that all the operands widen to"
      :ambiguous(kinds) => "these kinds are equally narrow: {kinds.join(", ")}"
      :no_route(from, to) => "no allowed steps lead from {from} to {to}"
    }
  }
}

pub type Table {
  pub readonly mode: Mode,

  // The literals and typed kinds, each after all that widen to it. Positions here are the numbers
  // that the other fields use.
  pub readonly kinds: List<Text>,
  numbers: Map<Text, Size>,
  order: Order,

  // For each literal, the typed kinds that it can become in one step, with its default first.
  adaptations: Map<Size, List<Size>>,
}

pub fn Table.new(rules: Rules, mode: Mode) -> Table fails RulesError {
  kinds = rules.kinds_narrow_first()
  numbers = number_by_name(kinds)
  exits = exits_of(rules.steps(), numbers, mode)
  literals = rules.literal_names().map(name => declared_number(numbers, name))
  Table { mode, kinds, numbers, order: Order(exits), adaptations: adaptations_of(literals, exits) }
}

// Returns the narrowest kind that all the operands widen to, as for a column's cells or an if's
// branches. They're considered all at once, so their order doesn't matter.
pub fn Table.common(self, operands: [Text]) -> Promotion fails Refusal {
  if operands.is_empty() { fail :no_operands }
  numbers = operands.map(operand => @number_of(operand))
  kind = match @order.narrowest(numbers) {
    [] => fail :no_common_kind
    [only] => only
    tied => fail :ambiguous(@names_of(tied))
  }

  Promotion { kind: @kinds[kind], operands: numbers.map(number => @convert(number, kind)) }
}

// Returns the steps that turn one kind into another, such as a cell's into its column's. Of all the
// routes, it takes the one with the fewest lossy steps, and then the one with the fewest steps.
pub fn Table.conversion(self, from: Str, to: Str) -> Conversion fails Refusal {
  @convert(@number_of(from), @number_of(to))
}

// Gives a literal its default kind, and leaves a typed kind as it is. A result of literals alone is
// still a literal, so call this at the end of a formula.
pub fn Table.settle(self, kind: Str) -> Conversion fails Refusal {
  number = @number_of(kind)
  @convert(number, @default_of(number))
}

fn Table.default_of(self, kind: Size) -> Size {
  if @adaptations.get(kind) is some(kinds) { kinds[0] } else { kind }
}

fn Table.number_of(self, kind: Str) -> Size fails Refusal {
  @numbers.get(kind) else fail :unknown_kind(kind)
}

fn Table.names_of(self, kinds: [Size]) -> List<Text> { kinds.map(kind => @kinds[kind]) }

fn Table.convert(self, from: Size, to: Size) -> Conversion fails Refusal {
  if not @order.widens(from, to) { fail :no_route(@kinds[from], @kinds[to]) }
  steps = @order.route(from, to).map(step => @widening_of(step))
  Conversion { from: @kinds[from], to: @kinds[to], steps }
}

fn Table.widening_of(self, step: Step) -> Widening {
  Widening { from: @kinds[step.from], to: @kinds[step.to], is_lossy: step.is_lossy }
}

// Lists the steps that the mode allows out of each kind, in the order that they were declared.
fn exits_of(widenings: [Widening], numbers: Map<Text, Size>, mode: Mode) -> List<List<Step>>
    fails RulesError {
  var exits = List.filled(numbers.size, List<Step>())
  for widening in widenings {
    if widening.is_lossy and mode == :strict { continue }
    from = declared_number(numbers, widening.from)
    to = declared_number(numbers, widening.to)
    exits[from].push(Step { from, to, is_lossy: widening.is_lossy })
  }

  exits
}

fn adaptations_of(literals: [Size], exits: [List<Step>]) -> Map<Size, List<Size>> {
  Map.of(literals, literal => {
    targets = exits[literal].map(step => step.to)
    (literal, targets.filter(kind => not literals.has(kind)))
  })
}
