// Derives the common kind for mixed operands from declared widenings and special cases, and finds
// the triples for which the order of combining would change the answer.
//
// Describe your kinds in a Rules, build a Table from it once, and then ask the Table.

pub module

// A user's rules and questions may come from outside, so every index and loop has to be proved.
must only panic explicitly
must terminate

part rules, building, plans, literals, special_cases, overloads, audit, reports
part terms, theorems
part proofs/table, proofs/modes, proofs/literals, proofs/chains, proofs/typed, proofs/cases
part proofs/overload_specs, proofs/overloads, proofs/overload_ties, proofs/overload_order
part proofs/keeping, proofs/audit

import ./order { Order, Step, are_exits, best_of_all_routes, is_route, losses, none_is_narrower }
import ./order { narrowness_is_transitive, widening_is_transitive }

// In strict mode, no lossy widening is taken, though it still makes one kind narrower than another.
pub type Mode = lenient | strict

// How an operand becomes the kind that it's needed as. There are no steps if it already is that.
pub data Conversion { from: Text, to: Text, steps: List<Widening> }

// One lossy step is enough, since no later step can bring back what it lost.
pub fn Conversion.is_lossy(self) -> Bool {
  claim result == any step in @steps { step.is_lossy }

  @steps.any(step => step.is_lossy)
}

// The kind of the result, and a conversion for each operand, in the order that they were given.
pub data Promotion { kind: Text, operands: List<Conversion> }

pub fn Promotion.is_lossy(self) -> Bool {
  claim result == any operand in @operands {
    any step in operand.steps { step.is_lossy }
  }

  @operands.any(operand => operand.is_lossy())
}

// The kind that a column's cells have in common, and a conversion for each kind of cell in it.
pub data Column { kind: Text, conversions: Map<Text, Conversion> }

// Why a question has no answer.
pub type Refusal =
  | unknown_kind(Text)
  | unknown_operator(Text)
  | no_operands
  | no_common_kind
  | ambiguous(List<Text>)  // These kinds are equally narrow.
  | forbidden  // A special case rules it out.
  | no_route(Text, Text)  // From a special case, this means that strict mode refuses a lossy step.
  | no_overload  // The operator has overloads, and none of them fits.
  | ambiguous_overloads(List<Overload>)  // These overloads fit, and are equally narrow.

Refusal is Shown {
  fn text(self) -> Text {
    match self {
      :unknown_kind(name) => "no kind is named {name}"
      :unknown_operator(name) => "no operator is named {name}"
      :no_operands => "there are no operands"
      :no_common_kind => "there's no kind that all the operands widen to"
      :ambiguous(kinds) => "these kinds are equally narrow: {kinds.join(", ")}"
      :forbidden => "a special case forbids it"
      :no_route(from, to) => "no allowed steps lead from {from} to {to}"
      :no_overload => "no overload takes these operands"
      :ambiguous_overloads(tied) => "these overloads are equally narrow: {sides(tied).join(", ")}"
    }
  }
}

pub type Table {
  pub readonly mode: Mode,

  // What the table was built from. Only claims can read it, and it takes no memory.
  pub readonly rules: ProofOnly<Rules>,

  // The literals and typed kinds, each after all that widen to it. Positions here are the numbers
  // that the other fields use.
  pub readonly kinds: List<Text>,
  numbers: Map<Text, Size>,

  // The declared widenings and adaptations that the mode allows.
  pub readonly steps: List<Widening>,

  // All of them, whether the mode allows them or not, and the order that they put the kinds in.
  all_steps: ProofOnly<List<Widening>>,
  order: Order,

  // The adaptations that the mode allows, and all of them, whether they're lossy or not.
  adaptations: Adaptations,
  lenient_adaptations: Adaptations,

  // ordinary[left][right] has the narrowest kinds that both widen to.
  ordinary: List<List<List<Size>>>,

  // Every operator has an entry.
  operations: Map<Text, Operation>,
}
  claim is_numbering(@kinds, @numbers) and @order.size == @kinds.size
  claim are_numbered(@all_steps, @order.exits, @kinds, @numbers)
  claim @order.allows_loss == (@mode == :lenient)
  claim every _, operation in @operations { operation.uses_kinds_below(@kinds.size) }
  claim every operator: Text { @operations.has(operator) == @rules.operators.has(operator) }
  claim every operator, operation in @operations {
    are_declared(operation.exceptions, operator, @rules.special_cases, @kinds)
  }
  claim @rules.has_valid_overloads()
  claim every operator, operation in @operations {
    are_overloads_of(operation.overloads, operator, @rules, @kinds)
  }
  claim @rules.literals.all_distinct(literal => literal.name) and @rules.has_typed_defaults()
  claim are_adaptations(@rules.literals, @adaptations, @rules, @mode, @kinds)
  claim are_adaptations(@rules.literals, @lenient_adaptations, @rules, :lenient, @kinds)
  claim are_allowed(@steps, @rules, @mode) and are_allowed(@all_steps, @rules, :lenient)
  claim @rules.steps_stay_typed()
    and every case in @rules.special_cases { @rules.result_stays_typed(case) }
  claim are_pairs_of(@order, @ordinary)
  claim if @mode == :strict {
    every step in @steps { not step.is_lossy }
  }

pub fn Table.new(rules: Rules, mode: Mode) -> Table fails RulesError {
  // The table has the steps that were declared and no others, less the lossy ones if it's strict.
  claim if succeeds {
    result.mode == mode and every step: Widening {
      result.steps.has(step) == (rules.declares(step) and (mode == :lenient or not step.is_lossy))
    }
  }

  claim if succeeds {
    result.rules == rules and every name: Text { result.kinds.has(name) == rules.has_kind(name) }
  }

  kinds = rules.kinds_narrow_first()
  numbers = number_by_name(kinds)
  all_steps = rules.steps()
  steps = all_steps.filter(step => mode == :lenient or not step.is_lossy)
  exits = exits_of(all_steps, kinds, numbers)
  adaptations = rules.adaptations(mode, kinds, numbers)
  lenient_adaptations = rules.adaptations(:lenient, kinds, numbers)
  order = Order(exits, allows_loss: mode == :lenient)
  ordinary = narrowest_of_each_pair(order)
  var operations = rules.operations(proof_only(kinds), numbers, order)

  // This comes after the names are checked, so that a misspelled literal isn't taken as typed.
  rules.check_results()
  rules.add_overloads(edit operations, proof_only(kinds), numbers)
  Table {
    mode,
    rules: proof_only(rules),
    kinds,
    numbers,
    steps,
    all_steps: proof_only(all_steps),
    order,
    adaptations,
    lenient_adaptations,
    ordinary,
    operations,
  }
}

pub fn Table.operators(self) -> List<Text> {
  claim every name: Text { result.has(name) == @rules.operators.has(name) }

  @operations.keys()
}

// Returns the kind of `left operator right`, and how each operand is converted for it.
pub fn Table.combine(self, left: Str, operator: Str, right: Str) -> Promotion fails Refusal {
  claim if succeeds {
    result.operands.size == 2
      and result.operands[0].from == left
      and result.operands[1].from == right
      and every operand in result.operands { @allows(operand) and @is_cheapest(operand) }
  }

  claim @kind_of(left, operator, right) == if succeeds { some(result.kind) } else { none }
  claim if @is_ordinary(left, operator, right) {
    succeeds == @has_narrowest([left, right])
      and if succeeds {
        @is_narrowest([left, right], result.kind)
          and every operand in result.operands { operand.to == result.kind }
      }
  }

  claim if @is_ordinary(left, operator, right) and fails Refusal(why) {
    @explains([left, right], why)
  }

  claim if @is_overloaded(left, operator, right) {
    if @overloaded_as(left, operator, right) is some(to) {
      succeeds
        and result.kind == to.gives
        and result.operands[0].to == to.left
        and result.operands[1].to == to.right
    } else {
      fails Refusal(why) and @explains_overloads(left, operator, right, why)
    }
  }

  // A special case that applies has the effect that it was declared with.
  spec effect = @effect_on(left, operator, right)
  claim if effect is some(:forbidden) { fails Refusal.forbidden }
  claim if effect is some(:gives(kind)) {
    @counted_as(left, operator, right) is some((as_left, as_right))
      and if @widens(left, as_left) and @widens(right, as_right) {
        succeeds
          and result.kind == kind
          and result.operands[0].to == as_left
          and result.operands[1].to == as_right
      } else {
        // The operands only fit the case by a step that the mode doesn't allow.
        (fails Refusal.no_route(_, _)) and @rules.counted_as(left, operator, right, @mode) is none
      }
  }

  claim if effect is some(:converts(to)) {
    if @widens(left, to.left) and @widens(right, to.right) {
      succeeds
        and result.kind == to.gives
        and result.operands[0].to == to.left
        and result.operands[1].to == to.right
    } else {
      fails Refusal.no_route(_, _)
    }
  }

  claim if effect is some(:compares(kind)) {
    succeeds == @has_narrowest([left, right])
      and (if fails Refusal(why) { @explains([left, right], why) })
      and if succeeds {
        result.kind == kind
          and every operand in result.operands { @is_narrowest([left, right], operand.to) }
      }
  }

  claim if not @knows(left, operator, right) {
    (fails Refusal.unknown_operator(_)) or (fails Refusal.unknown_kind(_))
  }

  operation = @operations.get(operator) else fail :unknown_operator(operator)
  (left_number, right_number) = (@number_of(left), @number_of(right))
  proof exception_by_name(self, operator, operation.exceptions, left_number, right_number)
  spec narrowest = @ordinary[left_number][right_number]
  proof narrowest_by_name(self, [left, right], [left_number, right_number], narrowest)
  proof if operation.overloads is some(overloads) {
    overloaded_plan_by_name(self, operator, overloads.plans, left_number, right_number)
  }

  plan = @plan(operation, left_number, right_number)
  operands: List<Conversion> = [
    @convert(left_number, plan.left),
    @convert(right_number, plan.right),
  ]
  Promotion { kind: @kinds[plan.gives], operands }
}

// Returns the narrowest kind that all the operands widen to, as for an if's branches. They're
// considered all at once, so their order doesn't matter. For a column's cells, use `column`.
pub fn Table.common(self, operands: [Text]) -> Promotion fails Refusal {
  claim if succeeds {
    result.operands.size == operands.size and every at, operand in result.operands {
      operand.from == operands[at]
        and operand.to == result.kind
        and @allows(operand)
        and @is_cheapest(operand)
    }
  }

  claim succeeds == (operands.size > 0 and @has_narrowest(operands))
  claim if succeeds { @is_narrowest(operands, result.kind) }
  claim if operands is [left, right] {
    @kind_of(left, none, right) == if succeeds { some(result.kind) } else { none }
  }

  claim if operands.size > 0
      and (every kind in operands { @kinds.has(kind) })
      and fails Refusal(why) {
    @explains(operands, why)
  }

  claim if fails Refusal.ambiguous(tied) { @are_tied(operands, tied) }
  claim if fails Refusal.no_common_kind {
    every kind in @kinds { not @all_widen(operands, kind) }
  }

  if operands.is_empty() { fail :no_operands }
  numbers = operands.map(operand => @number_of(operand))
  narrowest = @order.narrowest(numbers)
  proof narrowest_by_name(self, operands, numbers, narrowest)
  proof if numbers is [left, right] {
    narrowest_by_name(self, operands, [left, right], @ordinary[left][right])
    prove if narrowest is [kind] { @ordinary[left][right] is [same] and same == kind }
  }

  kind = @only(narrowest)
  Promotion { kind: @kinds[kind], operands: numbers.map(number => @convert(number, kind)) }
}

// Gives the answer or the refusal that `common` would, but holds one conversion for each kind of
// cell, and not for each cell. So a longer column takes no more memory.
pub fn Table.column(self, cells: [Text]) -> Column fails Refusal {
  claim succeeds == (cells.size > 0 and @has_narrowest(cells))
  claim if succeeds { @is_narrowest(cells, result.kind) }
  claim if succeeds {
    every kind: Text { result.conversions.has(kind) == cells.has(kind) }
  }

  claim if succeeds {
    every kind, conversion in result.conversions {
      conversion.from == kind
        and conversion.to == result.kind
        and @allows(conversion)
        and @is_cheapest(conversion)
    }
  }

  claim if cells.size > 0 and (every kind in cells { @kinds.has(kind) }) and fails Refusal(why) {
    @explains(cells, why)
  }

  kinds = Set.of(cells).keys()
  proof repeats_are_ignored(self, cells, kinds)
  answer = @common(kinds)
  Column { kind: answer.kind, conversions: Map.of(answer.operands, each => (each.from, each)) }
}

// Returns the steps that turn one kind into another, such as a cell's into its column's. Of all the
// routes, it takes the one with the fewest lossy steps, and then the one with the fewest steps.
pub fn Table.conversion(self, from: Str, to: Str) -> Conversion fails Refusal {
  claim succeeds == @widens(from, to)
  claim if succeeds {
    result.from == from and result.to == to and @allows(result) and @is_cheapest(result)
  }

  @convert(@number_of(from), @number_of(to))
}

// Gives a literal its default kind, and leaves a typed kind as it is. A result of literals alone is
// still a literal, so call this at the end of a formula.
pub fn Table.settle(self, kind: Str) -> Conversion fails Refusal {
  claim if succeeds { result.from == kind and @allows(result) }
  claim succeeds == @kinds.has(kind)
  claim if succeeds and not @rules.is_literal(kind) { result.to == kind }
  claim every literal in @rules.literals {
    if succeeds and literal.name == kind { result.to == literal.default_kind }
  }

  number = @number_of(kind)
  proof a_literal_widens_to_its_choices(self, number)
  proof default_by_name(self, number)
  @convert(number, @adaptations.default_of(number))
}
