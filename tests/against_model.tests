// Compares the package with the model, on every question about many small sets of rules.
import promotion {
  Ambiguity, Audit, Mode, OverloadTie, Promotion, Refusal, Regrouping, Rules, Table,
}
import ./drawn { keeping_rules, overloaded_rules, random_rules }
import ./model { Model, Verdict }

// Checks that each operand is given its best route, and sums up the answer.
fn checked(model: Model, operands: [Text], answer: Promotion) -> Verdict {
  expect answer.operands.map(operand => operand.from) == operands
  for operand in answer.operands {
    expect model.best_route(operand.from, operand.to) == operand.steps
  }

  expect answer.is_lossy() == answer.operands.any(each => each.steps.any(step => step.is_lossy))
  :answer(answer.kind, answer.operands.map(operand => operand.to))
}

fn refused(refusal: Refusal) -> Verdict {
  match refusal {
    :ambiguous(tied) => :tie(tied)
    :no_common_kind => :no_common_kind
    :forbidden => :forbidden
    :no_route(from, to) => :no_route(from, to)
    :no_overload => :no_overload
    :ambiguous_overloads(tied) => :overload_tie(tied)
    :unknown_kind(_) | :unknown_operator(_) | :no_operands => panic("the question was valid")
  }
}

// There are at most ten kinds, so more would only repeat them. size.tests has a long column.
type Picks = List<u8> where it.size <= 64

test "the common kind of any operands is the model's" (seed: u64, mode: Mode, picks: Picks) {
  model = Model { rules: random_rules(seed), mode }
  table = Table(model.rules, mode)
  names = model.names()
  var operands = List<Text>()
  for number in picks + [0] {
    operands.push(names[Int(number) % names.size])
    verdict = checked(model, operands, table.common(operands)) catch refusal { refused(refusal) }
    expect verdict == model.common(operands)
  }
}

test "every pair combines as in the model" (seed: u64, mode: Mode) {
  check_pairs(Model { rules: random_rules(seed), mode })
}

test "every pair combines as in the model, with overloads" (seed: u64, mode: Mode) {
  check_pairs(Model { rules: overloaded_rules(seed), mode })
}

test "every pair combines as in the model, with overloads that keep" (seed: u64, mode: Mode) {
  check_pairs(Model { rules: keeping_rules(seed), mode })
}

fn check_pairs(model: Model) {
  table = Table(model.rules, model.mode)
  expect table.kinds == model.narrow_first()
  expect table.operators() == model.rules.operators
  for operator in model.rules.operators {
    results = table.results(operator)
    for row, left in table.kinds {
      for column, right in table.kinds {
        verdict = checked(
          model,
          [left, right],
          table.combine(left, operator, right),
        ) catch refusal {
          refused(refusal)
        }

        expect verdict == model.combine(left, operator, right)
        expect results[row][column] == kind_of(verdict)
      }
    }
  }
}

test "every kind converts and settles as in the model" (seed: u64, mode: Mode) {
  model = Model { rules: random_rules(seed), mode }
  table = Table(model.rules, mode)
  for from in model.names() {
    settled = model.default_of(from) else from
    expect table.settle(from) == table.conversion(from, settled)
    for to in model.names() {
      if model.best_route(from, to) is some(steps) {
        expect table.conversion(from, to).steps == steps
      } else {
        expect table.conversion(from, to) fails :no_route(from, to)
      }
    }
  }
}

test "mirroring every case swaps the rows and columns of each table" (seed: u64, mode: Mode) {
  rules = random_rules(seed)
  special_cases = rules.special_cases.map(case => case.mirrored())
  (table, mirror) = (Table(rules, mode), Table(Rules { ..rules, special_cases }, mode))
  for operator in rules.operators {
    swapped = mirror.results(operator)
    for row, results in table.results(operator) { expect results == swapped.map(each => each[row]) }
  }
}

fn kind_of(verdict: Verdict) -> Text? {
  if verdict is :answer(kind, _) { kind } else { none }
}

test "the audit finds just what trying every pair and triple does" (seed: u64, mode: Mode) {
  check_audit(Model { rules: random_rules(seed), mode })
}

test "the audit finds just that with overloads too" (seed: u64, mode: Mode) {
  check_audit(Model { rules: overloaded_rules(seed), mode })
}

test "the audit finds just that with overloads that keep" (seed: u64, mode: Mode) {
  check_audit(Model { rules: keeping_rules(seed), mode })
}

fn check_audit(model: Model) {
  table = Table(model.rules, model.mode)
  var all = audit_in(model, none)
  expect table.audit_of(none) == all
  for operator in model.rules.operators {
    audit = audit_in(model, operator)
    expect table.audit_of(operator) == audit
    all.ambiguities.extend(audit.ambiguities)
    all.regroupings.extend(audit.regroupings)
    all.overload_ties.extend(audit.overload_ties)
  }

  expect table.audit() == all
}

fn audit_in(model: Model, operator: Str?) -> Audit {
  kinds = model.narrow_first()
  var ambiguities = List<Ambiguity>(), overload_ties = List<OverloadTie>()
  var results = Map<(Text, Text), Text>()
  for left in kinds {
    for right in kinds {
      verdict = model.combine(left, operator, right)
      if kind_of(verdict) is some(kind) { results[(left, right)] = kind }
      if verdict is :tie(tied) { ambiguities.push(Ambiguity { operator, left, right, tied }) }
      if verdict is :overload_tie(tied) and operator is some(name) {
        overload_ties.push(OverloadTie { operator: name, left, right, tied })
      }
    }
  }

  Audit { ambiguities, regroupings: regroupings_in(results, operator, kinds), overload_ties }
}

fn regroupings_in(
  results: Map<(Text, Text), Text>,
  operator: Str?,
  kinds: [Text],
) -> List<Regrouping> {
  var found = List<Regrouping>()
  for first in kinds {
    for second in kinds {
      for third in kinds {
        left_first = apply(results, apply(results, first, second), third)
        right_first = apply(results, first, apply(results, second, third))
        if left_first != right_first {
          found.push(Regrouping { operator, first, second, third, left_first, right_first })
        }
      }
    }
  }

  found
}

fn apply(results: Map<(Text, Text), Text>, left: Text?, right: Text?) -> Text? {
  results.get((try left, try right))
}

test "the random rules lead to every sort of verdict" {
  var seen = Set<Text>()
  for seed in 0..100 {
    model = Model { rules: random_rules(u64(seed)), mode: :strict }
    for left in model.names() {
      for right in model.names() { seen.add("{model.combine(left, "+", right)}".cut('(').0) }
    }
  }

  expect seen.size == 5
}

test "the overloaded rules lead to every sort of verdict, and some literals stay literals" {
  var seen = Set<Text>(), staying_literals = 0
  for seed in 0..100 {
    model = Model { rules: overloaded_rules(u64(seed)), mode: :strict }
    if not model.rules.overloads.any(each => each.operator == "+") { continue }
    for left in model.names() {
      for right in model.names() {
        verdict = model.combine(left, "+", right)
        seen.add("{verdict}".cut('(').0)
        if left != right and model.default_of(kind_of(verdict) else "") is not none {
          staying_literals += 1
        }
      }
    }
  }

  expect seen.size == 7 and staying_literals >= 20
}

test "the rules that keep have ties that mix both sorts, and literals that become typed" {
  var mixed_ties = 0, made_typed = 0
  for seed in 0..100 {
    rules = Rules { ..keeping_rules(u64(seed)), special_cases: [] }
    ties = Table(rules, :strict).audit_of("+").overload_ties
    mixed_ties += ties.count(tie => Set.of(tie.tied.map(each => each.keeps_left)).size == 2)

    overloads = rules.overloads.filter(each => each.keeps_left)
    if not overloads.any(each => each.operator == "+") { continue }
    table = Table(Rules { ..rules, overloads }, :strict)
    for literal in rules.literals {
      made_typed += rules.kinds.count(kind => table.combine(literal.name, "+", kind) succeeds)
    }
  }

  expect mixed_ties >= 20 and made_typed >= 20
}

test "the random rules have ties under several operators, and cases with several kinds a side" {
  all = List.filled_by(100, seed => random_rules(u64(seed)))
  expect all.count(rules => {
    ties = Table(rules, :strict).audit().ambiguities
    Set.of(ties.filter_map(tie => tie.operator)).size > 1
  }) >= 5

  expect all.count(rules => {
    rules.special_cases.any(case => Set.of(case.left).size > 1 and Set.of(case.right).size > 1)
  }) >= 20
}
