// A slow, plain reading of SPEC.md and README.md. It uses the package's data types, and none of its
// functions.
import promotion { Effect, Mode, Overload, Rules, Widening }

pub data Model { rules: Rules, mode: Mode }

// The result's kind and the kind that each operand is needed as, or why there's no result.
pub type Verdict =
  | answer(Text, List<Text>)
  | tie(List<Text>)
  | no_common_kind
  | forbidden
  | no_route(Text, Text)
  | no_overload
  | overload_tie(List<Overload>)

pub fn Model.names(self) -> List<Text> { @rules.kinds + @rules.literals.map(each => each.name) }

// The order that NOTES.md gives for a table's kinds, which is the same in both modes.
pub fn Model.narrow_first(self) -> List<Text> {
  steps = Model { rules: @rules, mode: :lenient }.allowed_steps()
  var listed = List<Text>()
  for kind in @rules.literals.map(each => each.name) + @rules.kinds {
    list_after_narrower(kind, steps, edit listed)
  }

  listed
}

fn list_after_narrower(kind: Str, steps: [Widening], edit listed: List<Text>) {
  if listed.has(kind) { return }
  for step in steps {
    if step.to == kind { list_after_narrower(step.from, steps, edit listed) }
  }

  listed.push(kind)
}

pub fn Model.allowed_steps(self) -> List<Widening> {
  var steps = List<Widening>()
  for literal in @rules.literals {
    steps.push(Widening { from: literal.name, to: literal.default_kind, is_lossy: false })
    for to in literal.adapts_to {
      steps.push(Widening { from: literal.name, to, is_lossy: false })
    }
  }

  steps + @rules.widenings.filter(step => @mode == :lenient or not step.is_lossy)
}

// Every route from one kind to another, in the order that their steps were declared.
fn Model.routes(self, from: Str, to: Str) -> List<List<Widening>> {
  if from == to { return [[]] }
  var routes = List<List<Widening>>()
  for step in @allowed_steps() {
    if step.from != from { continue }
    for rest in @routes(step.to, to) { routes.push([step] + rest) }
  }

  routes
}

pub fn Model.best_route(self, from: Str, to: Str) -> List<Widening>? {
  @routes(from, to).min_by(route => (route.count(step => step.is_lossy), route.size))
}

fn Model.widens(self, from: Str, to: Str) -> Bool { not @routes(from, to).is_empty() }

// In both modes, this goes by all the declared widenings.
fn Model.is_narrower(self, one: Str, other: Str) -> Bool {
  Model { rules: @rules, mode: :lenient }.widens(one, other)
}

// The kinds that all the operands widen to.
pub fn Model.shared(self, operands: [Text]) -> List<Text> {
  @names().filter(kind => operands.all(operand => @widens(operand, kind)))
}

pub fn Model.common(self, operands: [Text]) -> Verdict {
  shared = @shared(operands)
  narrowest =
    shared.filter(kind => not shared.any(other => other != kind and @is_narrower(other, kind)))
  match narrowest {
    [] => :no_common_kind
    [kind] => :answer(kind, operands.map(_ => kind))
    tied => :tie(@narrow_first().filter(kind => tied.has(kind)))
  }
}

pub fn Model.combine(self, left: Str, operator: Str?, right: Str) -> Verdict {
  ordinary = @common([left, right])
  lenient = Model { rules: @rules, mode: :lenient }
  for (as_left, as_right) in @pairs_to_try(left, right) + lenient.pairs_to_try(left, right) {
    effect = @effect_for(as_left, operator, as_right) else continue
    return match effect {
      :gives(_) if not @widens(left, as_left) => :no_route(left, as_left)
      :gives(_) if not @widens(right, as_right) => :no_route(right, as_right)
      :gives(kind) => :answer(kind, [as_left, as_right])
      :converts(to) if not @widens(left, to.left) => :no_route(left, to.left)
      :converts(to) if not @widens(right, to.right) => :no_route(right, to.right)
      :converts(to) => :answer(to.gives, [to.left, to.right])
      :compares(kind) => if ordinary is :answer(_, targets) {
        :answer(kind, targets)
      } else {
        ordinary
      }
      :forbidden => :forbidden
    }
  }

  overloads = @rules.overloads.filter(each => operator is some(name) and each.operator == name)
  if overloads.is_empty() { ordinary } else { @overloaded(overloads, left, right) }
}

fn Model.overloaded(self, overloads: [Overload], left: Str, right: Str) -> Verdict {
  for (as_left, as_right) in @readings(left, right) {
    fitting =
      overloads.filter(each => @widens(as_left, each.left) and @widens(as_right, each.right))
    if fitting.is_empty() { continue }
    winner = fitting.first_where(each => fitting.all(other => @is_narrower_overload(each, other)))
      else return :overload_tie(@tied_among(fitting))

    are_literals = not @rules.kinds.has(left) and not @rules.kinds.has(right)
    if winner.keeps_left {
      options: List<Text> = [left, @default_of(left) else left, winner.left]
      fitted = options.filter(kind => @widens(@default_of(kind) else kind, winner.left))
      kept = fitted.filter(kind => are_literals or @rules.kinds.has(kind))[0]
      return :answer(kept, [kept, winner.right])
    }

    ordinary = @common([left, right])
    if are_literals and ordinary is :answer(kind, _) and @default_of(kind) is some(typed) {
      if winner.left == typed and winner.right == typed and winner.gives == typed {
        return ordinary
      }
    }

    return :answer(winner.gives, [winner.left, winner.right])
  }

  :no_overload
}

fn Model.readings(self, left: Str, right: Str) -> List<(Text, Text)> {
  var readings = List<(Text, Text)>()
  match (@rules.kinds.has(left), @rules.kinds.has(right)) {
    (false, true) if @can_take(left, right) => readings.push((right, right))
    (true, false) if @can_take(right, left) => readings.push((left, left))
    else => {}
  }

  readings.push((@default_of(left) else left, @default_of(right) else right))
  readings.push((left, right))
  readings
}

fn Model.is_narrower_overload(self, one: Overload, other: Overload) -> Bool {
  @is_narrower(one.left, other.left) and @is_narrower(one.right, other.right)
}

fn Model.tied_among(self, fitting: [Overload]) -> List<Overload> {
  kinds = @narrow_first()
  var tied = List<Overload>()
  for left in kinds {
    for right in kinds {
      one = fitting.first_where(each => each.left == left and each.right == right) else continue
      if not fitting.any(other => other != one and @is_narrower_overload(other, one)) {
        tied.push(one)
      }
    }
  }

  tied
}

fn Model.effect_for(self, left: Str, operator: Str?, right: Str) -> Effect? {
  name = try operator
  for case in @rules.special_cases {
    if case.operator == name and case.left.has(left) and case.right.has(right) {
      return case.effect
    }
  }

  none
}

fn Model.pairs_to_try(self, left: Str, right: Str) -> List<(Text, Text)> {
  named: List<(Text, Text)> = [(left, right)]
  match (@default_of(left), @default_of(right)) {
    (none, none) => named
    (some(_), none) => named + @tried_as(left, right).map(kind => (kind, copy right))
    (none, some(_)) => named + @tried_as(right, left).map(kind => (copy left, kind))
    (some(left_default), some(right_default)) => named + [(left_default, right_default)]
  }
}

pub fn Model.default_of(self, name: Str) -> Text? {
  @rules.literals.first_where(literal => literal.name == name)?.default_kind
}

fn Model.tried_as(self, literal: Str, beside: Str) -> List<Text> {
  if @can_take(literal, beside) { return [beside] }
  steps = @allowed_steps().filter(step => step.from == literal and @rules.kinds.has(step.to))
  steps.map(step => step.to)
}

// Some route from the literal to the typed kind passes through no other typed kind.
pub fn Model.can_take(self, literal: Str, kind: Str) -> Bool {
  @routes(literal, kind).any(route => route.all(step => not @rules.kinds.has(step.from)))
}
