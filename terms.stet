// The terms that the package's claims are written in. They're never compiled.
//
// A caller's claims may use them, so the names stay, though these four can mislead:
// - `leads` means that one kind is narrower than another.
// - `is_narrower` compares overloads, and not kinds.
// - `kept_literal` is about `1 + 2` staying a literal, and only `kept_left` is about keeping.
// - `can_take` is about a literal becoming a kind. An overload that takes its operands `fits`.

part of promotion

// ---- What was declared ----

// The step is one of the widenings, or one of a literal's adaptations.
pub spec fn Rules.declares(self, step: Widening) -> Bool {
  @widenings.has(step) or any literal in @literals { literal.declares(step) }
}

pub spec fn Literal.declares(self, step: Widening) -> Bool {
  step.from == @name and not step.is_lossy and (step.to == @default_kind or @adapts_to.has(step.to))
}

pub spec fn Rules.is_literal(self, name: Str) -> Bool {
  any literal in @literals { literal.name == name }
}

pub spec fn Rules.has_kind(self, name: Str) -> Bool { @kinds.has(name) or @is_literal(name) }

pub spec fn Table.knows(self, left: Str, operator: Str, right: Str) -> Bool {
  @rules.operators.has(operator) and @kinds.has(left) and @kinds.has(right)
}

// ---- Steps ----

// Each step starts where the last ended, and they lead from the first kind to the last.
spec fn Conversion.joins_up(self) -> Bool {
  if @steps.size == 0 { return @from == @to }
  @steps[0].from == @from
    and @steps[@steps.size - 1].to == @to
    and every at in 1..@steps.size { @steps[at].from == @steps[at - 1].to }
}

// The conversion is made of any declared steps, which join up.
pub spec fn Rules.is_route(self, conversion: Conversion) -> Bool {
  conversion.joins_up() and every step in conversion.steps { @declares(step) }
}

pub spec fn Rules.has_route(self, from: Text, to: Text) -> Bool {
  opaque

  any route: Conversion { route.from == from and route.to == to and @is_route(route) }
}

// The conversion is made of this table's steps, which join up. If it's strict, none is lossy.
pub spec fn Table.allows(self, conversion: Conversion) -> Bool {
  conversion.joins_up() and every step in conversion.steps {
    @steps.has(step) and not (@mode == :strict and step.is_lossy)
  }
}

spec fn cost(conversion: Conversion) -> (Int, Int) {
  (conversion.steps.count(step => step.is_lossy), conversion.steps.size)
}

// No other allowed route between its two kinds has fewer lossy steps, or as many and is shorter.
pub spec fn Table.is_cheapest(self, conversion: Conversion) -> Bool {
  opaque

  every other: Conversion {
    if other.from == conversion.from and other.to == conversion.to and @allows(other) {
      cost(conversion) <= cost(other)
    }
  }
}

// ---- Widening, narrowness and the ordinary rule ----

// Both are kinds of this table, and it allows some conversion from one to the other.
pub spec fn Table.widens(self, from: Str, to: Str) -> Bool {
  @numbers.get(from) is some(a) and @numbers.get(to) is some(b) and @order.spec_widens(a, b)
}

// The first kind is narrower than the second: declared steps lead there, even if the mode doesn't
// allow them. Each kind counts as narrower than itself. `is_narrower` is for overloads.
pub spec fn Table.leads(self, from: Str, to: Str) -> Bool {
  @numbers.get(from) is some(a) and @numbers.get(to) is some(b) and @order.spec_is_narrower(a, b)
}

pub spec fn Table.all_widen(self, operands: [Text], kind: Str) -> Bool {
  every operand in operands { @widens(operand, kind) }
}

// All the operands widen to this kind, and it's narrower than every other that they all do.
pub spec fn Table.is_narrowest(self, operands: [Text], kind: Str) -> Bool {
  @all_widen(operands, kind) and every other in @kinds {
    if @all_widen(operands, other) { @leads(kind, other) }
  }
}

pub spec fn Table.has_narrowest(self, operands: [Text]) -> Bool {
  opaque

  any kind in @kinds { @is_narrowest(operands, kind) }
}

// All the operands widen to this kind, and to nothing that's narrower than it.
pub spec fn Table.is_minimal(self, operands: [Text], kind: Str) -> Bool {
  @all_widen(operands, kind) and every other in @kinds {
    if @all_widen(operands, other) and @leads(other, kind) { other == kind }
  }
}

// These are all of the minimal kinds, each listed once, and there's more than one.
pub spec fn Table.are_tied(self, operands: [Text], tied: [Text]) -> Bool {
  opaque

  tied.size >= 2
    and tied.all_distinct(kind => kind)
    and (every kind in tied { @is_minimal(operands, kind) })
    and every kind in @kinds {
      if @is_minimal(operands, kind) { tied.has(kind) }
    }
}

// The refusal says truly why the operands have no narrowest kind.
pub spec fn Table.explains(self, operands: [Text], refusal: Refusal) -> Bool {
  if refusal is :ambiguous(tied) { return @are_tied(operands, tied) }
  refusal == :no_common_kind and every kind in @kinds { not @all_widen(operands, kind) }
}

// ---- Literals ----

// A literal's default, or a typed kind itself.
pub spec fn Rules.default_of(self, kind: Text) -> Text {
  @literals.first_where(literal => literal.name == kind)?.default_kind else kind
}

// The typed kinds that a literal can become in one step, in the order that they're tried.
pub spec fn Rules.choices(self, literal: Literal, mode: Mode) -> [Text] {
  declared =
    @widenings.filter(step => step.from == literal.name and (mode == :lenient or not step.is_lossy))
  others = literal.adapts_to + declared.map(step => step.to)
  [literal.default_kind] + others.filter(kind => not @is_literal(kind))
}

// The step was declared, starts from a literal, and is allowed in this mode.
pub spec fn Rules.is_link(self, step: Widening, mode: Mode) -> Bool {
  @declares(step) and @is_literal(step.from) and (mode == :lenient or not step.is_lossy)
}

// The conversion is made of one or more such steps, which join up.
pub spec fn Rules.is_chain(self, chain: Conversion, mode: Mode) -> Bool {
  chain.steps.size > 0 and chain.joins_up() and every step in chain.steps { @is_link(step, mode) }
}

// The literal becomes this typed kind in one step, or through any number of other literals.
pub spec fn Rules.can_take(self, literal: Text, kind: Text, mode: Mode) -> Bool {
  opaque

  not @is_literal(kind) and any chain: Conversion {
    chain.from == literal and chain.to == kind and @is_chain(chain, mode)
  }
}

// ---- Special cases ----

pub spec fn SpecialCase.names(self, left: Str, operator: Str, right: Str) -> Bool {
  @operator == operator and @left.has(left) and @right.has(right)
}

pub spec fn Rules.has_case(self, left: Str, operator: Str, right: Str) -> Bool {
  any case in @special_cases { case.names(left, operator, right) }
}

// What an operand may count as beside another, if no special case names the two as they are.
pub spec fn Rules.stands_for(self, operand: Text, other: Text, mode: Mode) -> [Text] {
  literal = @literals.first_where(each => each.name == operand) else return [operand]
  if @is_literal(other) { return [literal.default_kind] }
  if @can_take(operand, other, mode) { [other] } else { @choices(literal, mode) }
}

// The kinds under which a special case names these operands, by the steps that the mode allows.
pub spec fn Rules.counted_as(
  self,
  left: Text,
  operator: Str,
  right: Text,
  mode: Mode,
) -> (Text, Text)? {
  opaque

  if @has_case(left, operator, right) { return (left, right) }
  (lefts, rights) = (@stands_for(left, right, mode), @stands_for(right, left, mode))
  as_left = try lefts.first_where(a => rights.any(b => @has_case(a, operator, b)))
  (as_left, try rights.first_where(b => @has_case(as_left, operator, b)))
}

// The same, but by lossy steps if no others fit. It's none if no case applies to the operands.
pub spec fn Table.counted_as(self, left: Text, operator: Str, right: Text) -> (Text, Text)? {
  @rules.counted_as(left, operator, right, @mode)
    else @rules.counted_as(left, operator, right, :lenient)
}

// The effect of the declared special case that applies to these operands, if there is one.
pub spec fn Table.effect_on(self, left: Text, operator: Str, right: Text) -> Effect? {
  opaque

  if not @knows(left, operator, right) { return none }
  (as_left, as_right) = try @counted_as(left, operator, right)
  @rules.special_cases.first_where(case => case.names(as_left, operator, as_right))?.effect
}

// ---- Which rule applies to a pair, and what it gives ----

// The operator and the kinds were declared, and no declared special case applies to them.
pub spec fn Table.has_no_case(self, left: Text, operator: Str, right: Text) -> Bool {
  @knows(left, operator, right) and @effect_on(left, operator, right) is none
}

pub spec fn Rules.has_overloads(self, operator: Str) -> Bool {
  any overload in @overloads { overload.operator == operator }
}

pub spec fn Table.is_ordinary(self, left: Text, operator: Str, right: Text) -> Bool {
  @has_no_case(left, operator, right) and not @rules.has_overloads(operator)
}

pub spec fn Table.is_overloaded(self, left: Text, operator: Str, right: Text) -> Bool {
  @has_no_case(left, operator, right) and @rules.has_overloads(operator)
}

// The ordinary rule decides what these operands widen to.
pub spec fn Table.widens_as_usual(self, left: Text, operator: Str?, right: Text) -> Bool {
  name = operator else return true
  @is_ordinary(left, name, right) or @effect_on(left, name, right) is some(:compares(_))
}

// The kind that `combine` gives, or none if it refuses. With no operator, it's the ordinary rule's.
pub spec fn Table.kind_of(self, left: Text?, operator: Str?, right: Text?) -> Text? {
  operation = if operator is some(name) { try @operations.get(name) } else { Operation {} }
  @kinds.get(
    try @spec_result_of(operation, try @numbers.get(try left), try @numbers.get(try right))
  )
}

// ---- Overloads ----

pub spec fn Table.fits(self, overload: Overload, left: Str, operator: Str, right: Str) -> Bool {
  overload.operator == operator and @widens(left, overload.left) and @widens(right, overload.right)
}

pub spec fn Table.any_fits(self, left: Str, operator: Str, right: Str) -> Bool {
  any overload in @rules.overloads { @fits(overload, left, operator, right) }
}

// This compares overloads, by both sides, and `leads` compares kinds. Every overload counts as
// narrower than itself.
pub spec fn Table.is_narrower(self, one: Overload, other: Overload) -> Bool {
  @leads(one.left, other.left) and @leads(one.right, other.right)
}

// The overload fits, and is narrower than every declared one that does.
pub spec fn Table.is_narrowest_fit(
  self,
  overload: Overload,
  left: Str,
  operator: Str,
  right: Str,
) -> Bool {
  @fits(overload, left, operator, right) and every other in @rules.overloads {
    if @fits(other, left, operator, right) { @is_narrower(overload, other) }
  }
}

pub spec fn Table.narrowest_fit(self, left: Str, operator: Str, right: Str) -> Overload? {
  @rules.overloads.first_where(overload => @is_narrowest_fit(overload, left, operator, right))
}

// The overload fits, and no narrower one does.
pub spec fn Table.is_minimal_fit(
  self,
  overload: Overload,
  left: Str,
  operator: Str,
  right: Str,
) -> Bool {
  @fits(overload, left, operator, right) and every other in @rules.overloads {
    if @fits(other, left, operator, right) and @is_narrower(other, overload) { other == overload }
  }
}

// These are all of the minimal fits, each listed once, and there's more than one.
pub spec fn Table.are_tied_fits(
  self,
  tied: [Overload],
  left: Str,
  operator: Str,
  right: Str,
) -> Bool {
  opaque

  tied.size >= 2
    and tied.all_distinct(overload => overload)
    and (every overload in tied {
      @rules.overloads.has(overload) and @is_minimal_fit(overload, left, operator, right)
    })
    and every overload in @rules.overloads {
      if @is_minimal_fit(overload, left, operator, right) { tied.has(overload) }
    }
}

// What the operands count as for overloads: the first reading that any fits, or else the last.
pub spec fn Table.read_as(self, left: Text, operator: Str, right: Text) -> (Text, Text) {
  opaque

  if @rules.can_take(left, right, @mode) and @any_fits(right, operator, right) {
    return (right, right)
  }

  if @rules.can_take(right, left, @mode) and @any_fits(left, operator, left) { return (left, left) }
  defaults = (@rules.default_of(left), @rules.default_of(right))
  if @any_fits(defaults.0, operator, defaults.1) { defaults } else { (left, right) }
}

pub spec fn Table.winner_for(self, left: Text, operator: Str, right: Text) -> Overload? {
  (as_left, as_right) = @read_as(left, operator, right)
  @narrowest_fit(as_left, operator, as_right)
}

// The literal that `1 + 2` stays: the ordinary rule's answer, if it's a literal whose default is
// the winner's sides and result. Despite its name, it has nothing to do with overloads that keep.
pub spec fn Table.kept_literal(self, winner: Overload, left: Text, right: Text) -> Text? {
  opaque

  kind = try @kinds.first_where(each => @is_narrowest([left, right], each))
  typed = @rules.default_of(kind)
  is_uniform = winner.left == typed and winner.right == typed and winner.gives == typed
  if @rules.is_literal(kind) and is_uniform { kind } else { none }
}

// The kind that the left operand is needed as if the winner keeps it. A literal whose default
// doesn't fit takes its side. Any other takes its default, unless it's beside another literal.
pub spec fn Table.kept_left(self, winner: Overload, left: Text, right: Text) -> Text {
  if not @rules.is_literal(left) { return left }
  typed = @rules.default_of(left)
  if not @widens(typed, winner.left) { return winner.left }
  if @rules.is_literal(right) { left } else { typed }
}

// The kinds that overloads convert these operands to, and their result. It's none if none wins.
pub spec fn Table.overloaded_as(self, left: Text, operator: Str, right: Text) -> Signature? {
  opaque

  (as_left, as_right) = @read_as(left, operator, right)
  winner = try @narrowest_fit(as_left, operator, as_right)
  if winner.keeps_left {
    kept = @kept_left(winner, left, right)
    return Signature { left: kept, right: winner.right, gives: kept }
  }

  if @kept_literal(winner, left, right) is some(literal) {
    return Signature { left: literal, right: literal, gives: literal }
  }

  Signature { left: winner.left, right: winner.right, gives: winner.gives }
}

// The refusal says truly why no overload wins.
pub spec fn Table.explains_overloads(
  self,
  left: Text,
  operator: Str,
  right: Text,
  refusal: Refusal,
) -> Bool {
  (as_left, as_right) = @read_as(left, operator, right)
  if refusal is :ambiguous_overloads(tied) {
    return @are_tied_fits(tied, as_left, operator, as_right)
  }

  refusal == :no_overload and not @any_fits(as_left, operator, as_right)
}

// ---- Comparing two tables ----

// The tables were built from the same rules, this one in strict mode and the other in lenient.
pub spec fn Table.is_strict_version_of(self, lenient: Table) -> Bool {
  @mode == :strict
    and lenient.mode == :lenient
    and @rules == lenient.rules
    and every kind: Text { @kinds.has(kind) == lenient.kinds.has(kind) }
}

// The tables have the same mode, kinds, widenings and literals.
pub spec fn Table.has_kinds_of(self, other: Table) -> Bool {
  @mode == other.mode
    and (every kind: Text { @kinds.has(kind) == other.kinds.has(kind) })
    and @rules.kinds == other.rules.kinds
    and @rules.widenings == other.rules.widenings
    and @rules.literals == other.rules.literals
}

// They have the same overloads too, but for their order and copies.
pub spec fn Table.is_reordering_of(self, other: Table) -> Bool {
  @has_kinds_of(other) and every overload: Overload {
    @rules.overloads.has(overload) == other.rules.overloads.has(overload)
  }
}

pub spec fn Overload.has_sides_of(self, other: Overload) -> Bool {
  @operator == other.operator and @left == other.left and @right == other.right
}

// The tables' overloads may differ in which of them keep and what the rest give, but not in sides.
pub spec fn Table.has_sides_of(self, other: Table) -> Bool {
  @has_kinds_of(other)
    and (every ours in @rules.overloads {
      any theirs in other.rules.overloads { ours.has_sides_of(theirs) }
    })
    and every theirs in other.rules.overloads {
      any ours in @rules.overloads { ours.has_sides_of(theirs) }
    }
}

// ---- The audit ----

// The operands have kinds in common, but none of those is the narrowest, and no case settles it.
pub spec fn Table.is_tie(self, left: Text, operator: Str?, right: Text) -> Bool {
  opaque

  @widens_as_usual(left, operator, right)
    and not @has_narrowest([left, right])
    and any kind in @kinds { @all_widen([left, right], kind) }
}

// The finding is a tie, and names all the tied kinds.
pub spec fn Table.confirms_tie(self, found: Ambiguity) -> Bool {
  opaque

  @is_tie(found.left, found.operator, found.right)
    and @are_tied([found.left, found.right], found.tied)
}

// Each pair that's a tie for this operator is among the findings.
pub spec fn Table.covers_ties(self, operator: Str?, findings: [Ambiguity]) -> Bool {
  opaque

  every left in @kinds {
    every right in @kinds {
      if @is_tie(left, operator, right) {
        any found in findings {
          found.operator == operator and found.left == left and found.right == right
        }
      }
    }
  }
}

// Overloads decide, and some fit, but none of those is the narrowest.
pub spec fn Table.is_overload_tie(self, left: Text, operator: Str, right: Text) -> Bool {
  opaque

  (as_left, as_right) = @read_as(left, operator, right)
  @is_overloaded(left, operator, right)
    and @any_fits(as_left, operator, as_right)
    and @narrowest_fit(as_left, operator, as_right) is none
}

// The finding is such a tie, and names all the tied overloads.
pub spec fn Table.confirms_overload_tie(self, found: OverloadTie) -> Bool {
  opaque

  (as_left, as_right) = @read_as(found.left, found.operator, found.right)
  @is_overload_tie(found.left, found.operator, found.right)
    and @are_tied_fits(found.tied, as_left, found.operator, as_right)
}

// Each pair that's a tie between this operator's overloads is among the findings.
pub spec fn Table.covers_overload_ties(self, operator: Str, findings: [OverloadTie]) -> Bool {
  opaque

  every left in @kinds {
    every right in @kinds {
      if @is_overload_tie(left, operator, right) {
        any found in findings {
          found.operator == operator and found.left == left and found.right == right
        }
      }
    }
  }
}

// The finding gives the right result for each of its groupings, and they differ.
pub spec fn Table.confirms(self, found: Regrouping) -> Bool {
  found.left_first == @left_first(found.operator, found.first, found.second, found.third)
    and found.right_first == @right_first(found.operator, found.first, found.second, found.third)
    and found.left_first != found.right_first
}

// Each triple whose grouping changes this operator's result is among the findings.
pub spec fn Table.covers(self, operator: Str?, findings: [Regrouping]) -> Bool {
  opaque

  every a in @kinds {
    every b in @kinds {
      every c in @kinds {
        if @left_first(operator, a, b, c) != @right_first(operator, a, b, c) {
          any found in findings {
            found.operator == operator
              and found.first == a
              and found.second == b
              and found.third == c
          }
        }
      }
    }
  }
}

spec fn Table.left_first(self, operator: Str?, a: Text, b: Text, c: Text) -> Text? {
  @kind_of(@kind_of(a, operator, b), operator, c)
}

spec fn Table.right_first(self, operator: Str?, a: Text, b: Text, c: Text) -> Text? {
  @kind_of(a, operator, @kind_of(b, operator, c))
}
