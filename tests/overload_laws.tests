// What has to hold for any overloads. These compare tables with each other, and not with the model.
import promotion { Mode, Promotion, Refusal, Rules, Table }
import random
import ./drawn { overloaded_rules }

type Outcome = answer(Promotion) | refused(Refusal)

fn outcome(table: Table, left: Str, operator: Str, right: Str) -> Outcome {
  :answer(table.combine(left, operator, right) catch refusal { return :refused(refusal) })
}

fn outcomes(table: Table, operator: Str) -> List<Outcome> {
  table.kinds.flat_map(left => table.kinds.map(right => outcome(table, left, operator, right)))
}

test "reordering or repeating overloads changes no answer or audit" (seed: u64, mode: Mode) {
  rules = overloaded_rules(seed)
  var overloads = copy rules.overloads, rng = random.new(~seed)
  overloads.extend(rules.overloads.first_items(rng.below(3)))
  rng.shuffle(edit overloads)

  (table, shuffled) = (Table(rules, mode), Table(Rules { ..rules, overloads }, mode))
  for operator in rules.operators {
    expect outcomes(shuffled, operator) == outcomes(table, operator)
  }

  expect shuffled.audit() == table.audit()
}

test "overloads change nothing but their own operator" (seed: u64, mode: Mode) {
  rules = overloaded_rules(seed)
  (table, plain) = (Table(rules, mode), Table(Rules { ..rules, overloads: [] }, mode))
  expect table.kinds == plain.kinds and table.steps == plain.steps
  expect table.results(none) == plain.results(none) and table.audit_of(none) == plain.audit_of(none)
  for operator in rules.operators {
    if rules.overloads.any(overload => overload.operator == operator) { continue }
    expect outcomes(table, operator) == outcomes(plain, operator)
    expect table.audit_of(operator) == plain.audit_of(operator)
  }
}

// An engine has code for each overload and no other, so any other answer couldn't be run.
test "each answer is a declared overload, once its literals are settled" (seed: u64, mode: Mode) {
  rules = Rules { ..overloaded_rules(seed), special_cases: [] }
  table = Table(rules, mode)
  for operator in rules.operators {
    declared = rules.overloads.filter(overload => overload.operator == operator)
    if declared.is_empty() { continue }
    for found in outcomes(table, operator) {
      :answer(answer) = found else continue
      kinds = answer.operands.map(operand => operand.to) + [answer.kind]
      settled = kinds.map(kind => table.settle(kind).to)
      expect declared.any(overload => settled == [overload.left, overload.right, overload.gives])
      expect mode == :lenient or not answer.is_lossy()
    }
  }
}

test "the sides of an overload always get that overload" (seed: u64, mode: Mode) {
  rules = Rules { ..overloaded_rules(seed), special_cases: [] }
  table = Table(rules, mode)
  for overload in rules.overloads {
    answer = table.combine(overload.left, overload.operator, overload.right)
    expect answer.kind == overload.gives and answer.operands.all(operand => operand.steps == [])
  }
}
