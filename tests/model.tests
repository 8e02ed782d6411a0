// A slow, plain reading of SPEC.md and README.md. It uses the package's data types, and none of its
// functions.
import promotion { Effect, Mode, Rules, Widening }

pub data Model { rules: Rules, mode: Mode }

// The result's kind and the kind that each operand is needed as, or why there's no result.
pub type Verdict = answer(Text, List<Text>) | tie(Set<Text>) | no_common_kind | forbidden | no_route

pub fn Model.names(self) -> List<Text> { @rules.kinds + @rules.literals.map(each => each.name) }

fn Model.allowed_steps(self) -> List<Widening> {
  var steps = List<Widening>()
  for literal in @rules.literals {
    steps.push(Widening { from: literal.name, to: literal.default_kind, is_lossy: false })
    for to in literal.adapts_to {
      steps.push(Widening { from: literal.name, to, is_lossy: false })
    }
  }

  steps + @rules.widenings.filter(step => @mode == :lenient or not step.is_lossy)
}

// Every route from one kind to another.
pub fn Model.routes(self, from: Str, to: Str) -> List<List<Widening>> {
  if from == to { return [[]] }
  var routes = List<List<Widening>>()
  for step in @allowed_steps() {
    if step.from != from { continue }
    for rest in @routes(step.to, to) { routes.push([step] + rest) }
  }

  routes
}

fn Model.widens(self, from: Str, to: Str) -> Bool { not @routes(from, to).is_empty() }

pub fn Model.common(self, operands: [Text]) -> Verdict {
  shared = @names().filter(kind => operands.all(operand => @widens(operand, kind)))
  match shared.filter(kind => not shared.any(other => other != kind and @widens(other, kind))) {
    [] => :no_common_kind
    [kind] => :answer(kind, operands.map(_ => kind))
    tied => :tie(Set.of(tied))
  }
}

pub fn Model.combine(self, left: Str, operator: Str?, right: Str) -> Verdict {
  ordinary = @common([left, right])
  for (as_left, as_right) in @pairs_to_try(left, right) {
    effect = @effect_for(as_left, operator, as_right) else continue
    return match effect {
      :gives(kind) => :answer(kind, [as_left, as_right])
      :converts(to) if @widens(left, to.left) and @widens(right, to.right) => {
        :answer(to.gives, [to.left, to.right])
      }
      :converts(_) => :no_route
      :compares(kind) => if ordinary is :answer(_, targets) {
        :answer(kind, targets)
      } else {
        ordinary
      }
      :forbidden => :forbidden
    }
  }

  ordinary
}

fn Model.effect_for(self, left: Str, operator: Str?, right: Str) -> Effect? {
  name = try operator
  for case in @rules.special_cases {
    if case.operator == name and case.left.has(left) and case.right.has(right) {
      return case.effect
    }
  }

  none
}

fn Model.pairs_to_try(self, left: Str, right: Str) -> List<(Text, Text)> {
  named: List<(Text, Text)> = [(left, right)]
  match (@default_of(left), @default_of(right)) {
    (none, none) => named
    (some(_), none) => named + @tried_as(left, right).map(kind => (kind, copy right))
    (none, some(_)) => named + @tried_as(right, left).map(kind => (copy left, kind))
    (some(left_default), some(right_default)) => named + [(left_default, right_default)]
  }
}

fn Model.default_of(self, name: Str) -> Text? {
  @rules.literals.first_where(literal => literal.name == name)?.default_kind
}

fn Model.tried_as(self, literal: Str, beside: Str) -> List<Text> {
  steps = @allowed_steps().filter(step => step.from == literal and @rules.kinds.has(step.to))
  if steps.any(step => step.to == beside) { [beside] } else { steps.map(step => step.to) }
}
