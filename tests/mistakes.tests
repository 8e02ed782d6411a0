// Spoils valid rules at random, and compares what's refused with a plain list of their mistakes.
import promotion { Effect, Literal, Mode, Rules, RulesError, Signature, SpecialCase, Table }
import promotion { Overload, Widening }
import random
import ./drawn { keeping_rules, overloaded_rules, pick, random_rules }
import ./model { Model }

// Makes one or two changes, each of which may or may not be a mistake.
fn spoiled_rules(seed: u64) -> Rules {
  var rules = random_rules(seed), rng = random.new(~seed)
  names = Model { rules: copy rules, mode: :lenient }.names() + ["stray"]
  for _ in 0..=rng.below(2) {
    (one, other) = (pick(names, edit rng), pick(names, edit rng))
    match rng.below(10) {
      0 => rules.kinds.push(one)
      1 => rules.operators.push(pick(["+", "/", "%"], edit rng))
      2 => rules.literals.push(Literal { name: pick([one, "new"], edit rng), default_kind: other })
      3 => if edit rules.literals.first() is some(literal) { literal.adapts_to.push(one) }
      4..=6 => rules.widenings.push(Widening { from: one, to: other, is_lossy: rng.below(2) == 0 })
      else => rules.special_cases.push(any_case(names, edit rng))
    }
  }

  rng.shuffle(edit rules.special_cases)
  rules
}

// Adds one or two overloads, each of which may or may not be a mistake. Now and then, one that
// keeps names a result too.
fn spoiled_overloads(seed: u64, keeps_left: Bool) -> Rules {
  var rules = if keeps_left { keeping_rules(seed) } else { overloaded_rules(seed) }
  var rng = random.new(~seed)
  names = Model { rules: copy rules, mode: :lenient }.names() + ["stray"] + rules.kinds.repeat(3)
  for _ in 0..=rng.below(2) {
    rules.overloads.push(Overload {
      operator: pick(["+", "+", "+", "<", "%"], edit rng),
      left: pick(names, edit rng),
      right: pick(names, edit rng),
      gives: if not keeps_left or rng.below(8) == 0 { pick(names, edit rng) } else { "" },
      keeps_left,
    })
  }

  rng.shuffle(edit rules.overloads)
  rules
}

fn any_case(names: [Text], edit rng: random.Rng) -> SpecialCase {
  left = List.filled_by(rng.below(3), _ => pick(names, edit rng))
  right = List.filled_by(rng.below(3), _ => pick(names, edit rng))
  gives = pick(names, edit rng)
  effect: Effect = match rng.below(5) {
    0 => :gives(gives)
    1 => :compares(gives)
    2 => :forbidden
    else =>
      :converts(Signature { left: pick(names, edit rng), right: pick(names, edit rng), gives })
  }

  SpecialCase { operator: pick(["+", "+", "+", "<", "%"], edit rng), left, right, effect }
}

// Every mistake in the rules. Of the cycles, it has only the first step of each.
fn mistakes_in(rules: Rules) -> List<RulesError> {
  model = Model { rules, mode: :lenient }
  (names, steps) = (model.names(), model.allowed_steps())
  literals = rules.literals.map(literal => literal.name)
  var found = List<RulesError>()
  for name in repeated(names) { found.push(:duplicate_kind(name)) }
  for name in repeated(rules.operators) { found.push(:duplicate_operator(name)) }
  for name in kinds_used(rules, steps) {
    if not names.has(name) { found.push(:undeclared_kind(name)) }
  }

  for literal in rules.literals {
    if literals.has(literal.default_kind) { found.push(:not_typed(literal.default_kind)) }
  }

  for step in steps {
    if rules.kinds.has(step.from) and literals.has(step.to) { found.push(:not_typed(step.to)) }
    if is_narrower(steps, step.to, step.from) { found.push(:cycle([step.from, step.to])) }
    if steps.has(Widening { ..step, is_lossy: not step.is_lossy }) {
      found.push(:both_exact_and_lossy(step.from, step.to))
    }
  }

  for overload in rules.overloads { found.extend(mistakes_in_overload(overload, rules)) }
  found + rules.special_cases.flat_map(case => mistakes_in_case(case, rules, steps))
}

fn mistakes_in_overload(overload: Overload, rules: Rules) -> List<RulesError> {
  Overload { operator, left, right, gives, keeps_left } = overload
  var found = List<RulesError>()
  if not rules.operators.has(operator) { found.push(:undeclared_operator(operator)) }
  if keeps_left and gives != "" { found.push(:conflicting_overloads(operator, left, right)) }
  for literal in rules.literals {
    if kinds_named(overload).has(literal.name) { found.push(:not_typed(literal.name)) }
  }

  for other in rules.overloads {
    if other.operator == operator and other.left == left and other.right == right {
      if other.gives != gives or other.keeps_left != keeps_left {
        found.push(:conflicting_overloads(operator, left, right))
      }
    }
  }

  found
}

fn kinds_named(overload: Overload) -> List<Text> {
  sides: List<Text> = [overload.left, overload.right]
  if overload.keeps_left { sides } else { sides + [overload.gives] }
}

fn mistakes_in_case(case: SpecialCase, rules: Rules, steps: [Widening]) -> List<RulesError> {
  literals = rules.literals.map(literal => literal.name)
  var found = List<RulesError>()
  if not rules.operators.has(case.operator) { found.push(:undeclared_operator(case.operator)) }
  for left in case.left {
    for right in case.right {
      if result_of(case.effect) is some(kind) and literals.has(kind) {
        if rules.kinds.has(left) or rules.kinds.has(right) { found.push(:not_typed(kind)) }
      }

      if case.effect is :converts(to) {
        if not is_narrower(steps, left, to.left) { found.push(:cannot_convert(left, to.left)) }
        if not is_narrower(steps, right, to.right) { found.push(:cannot_convert(right, to.right)) }
      }

      for other in rules.special_cases {
        overlaps =
          other.operator == case.operator and other.left.has(left) and other.right.has(right)
        if overlaps
            and spelled_out(other.effect, left, right) != spelled_out(case.effect, left, right) {
          found.push(:conflicting_cases(case.operator, left, right))
        }
      }
    }
  }

  found
}

fn result_of(effect: Effect) -> Text? {
  match effect {
    :gives(kind) | :compares(kind) => kind
    :converts(to) => to.gives
    :forbidden => none
  }
}

// To leave the operands as they are is to convert them to their own kinds.
fn spelled_out(effect: Effect, left: Str, right: Str) -> Effect {
  if effect is :gives(gives) { :converts(Signature { left, right, gives }) } else { effect }
}

fn repeated(names: [Text]) -> List<Text> { names.filter(name => names.count(n => n == name) > 1) }

fn kinds_used(rules: Rules, steps: [Widening]) -> List<Text> {
  var used = steps.map(step => step.from) + steps.map(step => step.to)
  for each in rules.overloads { used.extend(kinds_named(each)) }
  for case in rules.special_cases {
    used.extend(case.left + case.right)
    match case.effect {
      :gives(kind) | :compares(kind) => used.push(kind)
      :converts(to) => used.extend([to.left, to.right, to.gives])
      :forbidden => {}
    }
  }

  used
}

// Unlike the model's search, this one ends even if there's a cycle.
fn is_narrower(steps: [Widening], from: Str, to: Str) -> Bool {
  var reached: List<Text> = [from]
  for _ in steps {
    for step in steps {
      if reached.has(step.from) { reached.push_unique(step.to) }
    }
  }

  reached.has(to)
}

fn error_of(rules: Rules, mode: Mode) -> RulesError? {
  _ = Table(rules, mode) catch error { return error }
  none
}

fn check_refusal(rules: Rules) {
  mistakes = mistakes_in(rules)
  expect error_of(rules, :strict) == error_of(rules, :lenient)
  match error_of(rules, :lenient) {
    none => expect mistakes == []
    some(:cycle(kinds)) => {
      expect not kinds.is_empty() and repeated(kinds) == []
      for at, kind in kinds {
        expect mistakes.has(:cycle([kind, kinds[(at + 1) % kinds.size]]))
      }
    }
    some(error) => expect mistakes.has(error)
  }
}

test "rules are refused just if they have a mistake, and the error names one" (seed: u64) {
  check_refusal(spoiled_rules(seed))
  check_refusal(spoiled_overloads(seed, keeps_left: false))
  check_refusal(spoiled_overloads(seed, keeps_left: true))
}

test "no rules that are accepted turn a typed operand into a literal" (seed: u64, mode: Mode) {
  check_typed_results(spoiled_rules(seed), mode)
  check_typed_results(spoiled_overloads(seed, keeps_left: false), mode)
  check_typed_results(keeping_rules(seed), mode)
}

fn check_typed_results(rules: Rules, mode: Mode) {
  table = Table(rules, mode) catch _ { return }
  for operator in rules.operators {
    for left in table.kinds {
      for right in table.kinds {
        answer = table.combine(left, operator, right) catch _ { continue }
        if rules.kinds.has(left) or rules.kinds.has(right) { expect rules.kinds.has(answer.kind) }
      }
    }
  }
}

test "the spoiled rules lead to every sort of error, and to none" {
  var seen = Set<Text>()
  all = List.filled_by(500, seed => spoiled_rules(u64(seed)))
  for rules in all + List.filled_by(100, seed => spoiled_overloads(u64(seed), keeps_left: false)) {
    check_refusal(rules)
    seen.add(match error_of(rules, :strict) {
      none => "accepted"
      some(:duplicate_kind(_)) => "duplicate_kind"
      some(:undeclared_kind(_)) => "undeclared_kind"
      some(:not_typed(_)) => "not_typed"
      some(:both_exact_and_lossy(_, _)) => "both_exact_and_lossy"
      some(:cycle(_)) => "cycle"
      some(:duplicate_operator(_)) => "duplicate_operator"
      some(:undeclared_operator(_)) => "undeclared_operator"
      some(:conflicting_cases(_, _, _)) => "conflicting_cases"
      some(:cannot_convert(_, _)) => "cannot_convert"
      some(:conflicting_overloads(_, _, _)) => "conflicting_overloads"
    })
  }

  expect seen.size == 11
}
