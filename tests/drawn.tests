// Valid rules, drawn from a seed, since generated lists are seldom dense enough to make ties.
import promotion { Effect, Literal, Overload, Rules, Signature, SpecialCase, Widening }
import random
import ./model { Model }

pub fn random_rules(seed: u64) -> Rules {
  var rng = random.new(seed)
  kinds = List.filled_by(2 + rng.below(5), n => "k{n}")
  operators: List<Text> = ["+", "<", "/"]
  var rules = Rules { kinds, operators: operators.first_items(1 + rng.below(3)) }
  add_widenings(edit rules, edit rng)
  for n in 0..rng.below(5) { add_literal(edit rules, "literal{n}", edit rng) }
  for _ in 0..rng.below(9 * rules.operators.size) { add_special_case(edit rules, edit rng) }
  if rules.widenings.first() is some(again) and rng.below(4) == 0 { rules.widenings.push(again) }
  rng.shuffle(edit rules.kinds)
  rng.shuffle(edit rules.widenings)
  rng.shuffle(edit rules.literals)
  rules
}

// The same rules, with overloads for most of their operators.
pub fn overloaded_rules(seed: u64) -> Rules {
  var rules = random_rules(seed), rng = random.new(seed +% 1)
  for operator in copy rules.operators {
    if rng.below(4) == 0 { continue }
    for _ in 0..=rng.below(2 * rules.kinds.size) { add_overload(edit rules, operator, edit rng) }
  }

  rng.shuffle(edit rules.overloads)
  rules
}

// The same again, but about half of the overloads keep their left operand's kind.
pub fn keeping_rules(seed: u64) -> Rules {
  var rules = overloaded_rules(seed), rng = random.new(seed +% 2)

  // Copies have to agree, so they all keep or none does.
  keepers = Set.of(rules.overloads).keys().filter(_ => rng.below(2) == 0)
  for edit overload in rules.overloads {
    if keepers.has(overload) {
      overload = Overload { ..overload, gives: "", keeps_left: true }
    }
  }

  rules
}

// A third of them take and give just one kind, as sums do. Some are copies of earlier ones.
fn add_overload(edit rules: Rules, operator: Str, edit rng: random.Rng) {
  left = pick(rules.kinds, edit rng)
  is_uniform = rng.below(3) == 0
  right = if is_uniform { left } else { pick(rules.kinds, edit rng) }
  gives = if is_uniform { left } else { pick(rules.kinds, edit rng) }
  overload = Overload { operator, left, right, gives }
  earlier = rules.overloads.first_where(other => Overload { ..other, gives } == overload)
  rules.overloads.push(earlier else overload)
}

pub fn pick(names: [Text], edit rng: random.Rng) -> Text { names[rng.below(names.size)] }

// Usually one name, and up to three, which may repeat.
fn pick_some(names: [Text], edit rng: random.Rng) -> List<Text> {
  List.filled_by(max(1, rng.below(4)), _ => pick(names, edit rng))
}

// Ties are rare by chance, so a third of the rules have narrow kinds that share several wide ones.
fn add_widenings(edit rules: Rules, edit rng: random.Rng) {
  (is_layered, middle) = (rng.below(3) == 0, rules.kinds.size / 2)
  for low, from in rules.kinds {
    for high, to in rules.kinds {
      fifths = if not is_layered { 2 } else if low < middle <= high { 5 } else { 1 }
      if low < high and rng.below(5) < fifths {
        rules.widenings.push(Widening { from, to, is_lossy: rng.below(3) == 0 })
      }
    }
  }
}

fn add_literal(edit rules: Rules, name: Str, edit rng: random.Rng) {
  var literal = Literal { name, default_kind: pick(rules.kinds, edit rng) }
  for kind in Model { rules, mode: :lenient }.names() {
    match rng.below(7) {
      0 | 1 => literal.adapts_to.push(kind)
      2 if kind != literal.default_kind => {
        rules.widenings.push(Widening { from: name, to: kind, is_lossy: true })
      }
      3 => rules.widenings.push(Widening { from: name, to: kind, is_lossy: false })
      else => {}
    }
  }

  rng.shuffle(edit literal.adapts_to)
  rules.literals.push(literal)
}

// The new case may overlap an earlier one that has the same effect.
fn add_special_case(edit rules: Rules, edit rng: random.Rng) {
  model = Model { rules: copy rules, mode: :lenient }
  names = model.names()
  operator = pick(rules.operators, edit rng)
  (left, right) = (pick_some(names, edit rng), pick_some(names, edit rng))
  has_typed = (left + right).any(kind => rules.kinds.has(kind))
  gives = pick(if has_typed { rules.kinds } else { names }, edit rng)
  (wider_left, wider_right) = (model.shared(left), model.shared(right))
  effect: Effect = match rng.below(4) {
    0 => :gives(gives)
    1 => :compares(gives)
    2 if not wider_left.is_empty() and not wider_right.is_empty() => :converts(Signature {
      left: pick(wider_left, edit rng),
      right: pick(wider_right, edit rng),
      gives,
    })
    else => :forbidden
  }

  for case in model.rules.special_cases {
    overlaps = left.any(kind => case.left.has(kind)) and right.any(kind => case.right.has(kind))
    if case.operator == operator and overlaps and case.effect != effect { return }
  }

  rules.special_cases.push(SpecialCase { operator, left, right, effect })
}
