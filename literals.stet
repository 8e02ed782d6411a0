// Untyped literals, and the typed kinds that they may count as.

part of promotion

// A sort of untyped literal, such as a whole number in a formula. Its name can be used wherever a
// kind's can. It becomes its default, or any kind that it adapts to, in one exact step. If it only
// roughly fits a kind, declare a lossy widening from it.
pub data Literal {
  name: Text,

  // The typed kind that it has when nothing else decides.
  default_kind: Text,

  // Its other kinds. One of them may be another literal, so that `1 + 0.5` stays adaptable.
  adapts_to: List<Text> = [],
}

// The typed kinds that one literal may count as.
data Adaptation {
  // Those that it becomes in one step, with its default first.
  choices: List<Size>,

  // Those that it becomes in one step, or through any number of other literals.
  can_take: Set<Size>,
} where choices.size > 0

fn Adaptation.default_kind(self) -> Size { @choices[0] }

// There's an entry for each kind, which is none for a typed one.
data Adaptations { by_kind: List<Adaptation?> }

fn Adaptations.of(self, kind: Size) -> read Adaptation? {
  if kind < @by_kind.size and @by_kind[kind] is some(literal) { literal } else { none }
}

fn Adaptations.is_literal(self, kind: Size) -> Bool { @of(kind) is not none }

// A literal's default, or a typed kind itself.
fn Adaptations.default_of(self, kind: Size) -> Size {
  if @of(kind) is some(literal) { literal.default_kind() } else { kind }
}

fn Adaptations.can_take(self, operand: Size, other: Size) -> Bool {
  @of(operand) is some(literal) and literal.can_take.has(other)
}

// The typed kinds that an operand may count as to fit a special case, in order of preference.
fn Adaptations.case_readings(self, operand: Size, other: Size) -> List<Size> {
  claim result == spec_case_readings(self, operand, other)

  literal = @of(operand) else return [operand]
  if @is_literal(other) { return [literal.default_kind()] }

  // Trying the rest too would let a case for `int % float` capture `int % 2`.
  if @can_take(operand, other) { return [other] }

  // Trying all that it can take would let a ban on `byte % float` refuse `byte % 700`.
  literal.choices
}

// What the operands count as for overloads: the first reading that any fits, or else the last.
fn Table.overload_reading(self, plans: [OverloadPlan], left: Size, right: Size) -> (Size, Size) {
  proved require left < @kinds.size and right < @kinds.size and are_below(plans, @kinds.size)
  claim result == @spec_overload_reading(plans, left, right)

  proof default_by_name(self, left)
  proof default_by_name(self, right)
  if @adaptations.can_take(left, right) and @any_overload_fits(plans, right, right) {
    return (right, right)
  }

  if @adaptations.can_take(right, left) and @any_overload_fits(plans, left, left) {
    return (left, left)
  }

  defaults = (@adaptations.default_of(left), @adaptations.default_of(right))
  if @any_overload_fits(plans, defaults.0, defaults.1) { defaults } else { (left, right) }
}

// Works out what each literal may count as, by the steps that the mode allows.
fn Rules.adaptations(self, mode: Mode, kinds: [Text], numbers: Map<Text, Size>) -> Adaptations
    fails RulesError {
  proved require is_numbering(kinds, numbers) and @literals.all_distinct(literal => literal.name)
  proved require every name in kinds { @has_kind(name) }
  proved require every kind in @kinds { not @is_literal(kind) }
  proved require every step: Widening {
    if @declares(step) { goes_up(step, kinds) }
  }

  claim if succeeds { are_adaptations(@literals, result, self, mode, kinds) }

  // No step leaves a typed kind in this order, so none of its routes passes through one.
  links = @steps_from_literals(mode)
  chains = Order(exits_of(links, kinds, numbers))
  typed = @kinds.map(kind => declared_number(numbers, kind))
  prove every kind in 0..kinds.size { typed.has(kind) == not @is_literal(kinds[kind]) }

  var adaptations = Adaptations { by_kind: List<Adaptation?>.filled(kinds.size, none) }
  for at, literal in @literals {
    invariant adaptations.by_kind.size == kinds.size
    invariant are_adaptations(@literals[..at], adaptations, self, mode, kinds)

    number = declared_number(numbers, literal.name)
    choices = @choices_of(literal, mode).map(kind => declared_number(numbers, kind))
    can_take = chains.widens_to_among(typed, number)
    proof taken_by_name(chains, links, self, mode, kinds, numbers, number, can_take)
    adaptations.by_kind[number] = Adaptation { choices, can_take }
  }

  adaptations
}

fn Literal.steps(self) -> List<Widening> {
  claim every step: Widening { result.has(step) == @declares(step) }

  [exact(@name, @default_kind)] + @adapts_to.map(kind => exact(@name, kind))
}

fn Rules.steps_from_literals(self, mode: Mode) -> List<Widening> {
  claim every step: Widening { result.has(step) == @is_link(step, mode) }

  literals = Set.of(@literal_names())
  @steps().filter(step => literals.has(step.from) and (mode == :lenient or not step.is_lossy))
}

// The typed kinds that a literal can become in one step, with its default first.
fn Rules.choices_of(self, literal: Literal, mode: Mode) -> List<Text> {
  claim result == @choices(literal, mode)

  literals = @literal_names()
  prove every kind: Text { literals.has(kind) == @is_literal(kind) }
  steps =
    @widenings.filter(step => step.from == literal.name and (mode == :lenient or not step.is_lossy))
  others = literal.adapts_to + steps.map(step => step.to)
  [literal.default_kind] + others.filter(kind => not literals.has(kind))
}

fn Rules.literal_names(self) -> List<Text> { @literals.map(literal => literal.name) }

// A typed value that became a literal could then adapt to a narrower kind, with no loss reported.
fn Rules.check_literals(self) fails RulesError {
  claim if succeeds {
    every step in @widenings { not (@is_literal(step.to) and @kinds.has(step.from)) }
  }

  claim if succeeds { @has_typed_defaults() }

  literals = Set.of(@literal_names())
  for literal in @literals {
    if literals.has(literal.default_kind) { fail :not_typed(literal.default_kind) }
  }

  for widening in @widenings {
    if literals.has(widening.to) and @kinds.has(widening.from) { fail :not_typed(widening.to) }
  }
}
