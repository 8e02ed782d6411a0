// Compares the package with the model, on every question about many small sets of rules.
import promotion { Ambiguity, Effect, Literal, Mode, Promotion, Refusal, Regrouping, Rules }
import promotion { Signature, Table, Widening }
import random
import ./model { Model, Verdict }
import ./samples { special }

// The rules come from a seed, since generated lists are seldom dense enough to make ties.
fn random_rules(seed: u64) -> Rules {
  var rng = random.new(seed)
  kinds = List.filled_by(2 + rng.below(5), n => "k{n}")
  var rules = Rules { kinds, operators: ["+"] }
  for at, from in kinds {
    for to in kinds[at + 1..] {
      if rng.below(5) < 2 {
        rules.widenings.push(Widening { from, to, is_lossy: rng.below(3) == 0 })
      }
    }
  }

  for n in 0..rng.below(3) { add_literal(edit rules, "literal{n}", edit rng) }
  for _ in 0..rng.below(9) { add_special_case(edit rules, edit rng) }
  rng.shuffle(edit rules.kinds)
  rng.shuffle(edit rules.widenings)
  rules
}

fn pick(names: [Text], edit rng: random.Rng) -> Text { names[rng.below(names.size)] }

fn add_literal(edit rules: Rules, name: Str, edit rng: random.Rng) {
  var literal = Literal { name, default_kind: pick(rules.kinds, edit rng) }
  for kind in Model { rules, mode: :lenient }.names() {
    match rng.below(6) {
      0 | 1 => literal.adapts_to.push(kind)
      2 if kind != literal.default_kind => {
        rules.widenings.push(Widening { from: name, to: kind, is_lossy: true })
      }
      else => {}
    }
  }

  rng.shuffle(edit literal.adapts_to)
  rules.literals.push(literal)
}

fn add_special_case(edit rules: Rules, edit rng: random.Rng) {
  model = Model { rules: copy rules, mode: :lenient }
  names = model.names()
  (left, right, gives) = (pick(names, edit rng), pick(names, edit rng), pick(names, edit rng))
  if rules.special_cases.any(case => case.left.has(left) and case.right.has(right)) { return }

  effect: Effect = match rng.below(4) {
    0 => :gives(gives)
    1 => :compares(gives)
    2 => :forbidden
    else => :converts(Signature {
      left: pick(names.filter(to => not model.routes(left, to).is_empty()), edit rng),
      right: pick(names.filter(to => not model.routes(right, to).is_empty()), edit rng),
      gives,
    })
  }

  rules.special_cases.push(special(left, "+", right, effect))
}

// Checks that each operand is given one of its cheapest routes, and sums up the answer.
fn checked(model: Model, operands: [Text], answer: Promotion) -> Verdict {
  expect answer.operands.map(operand => operand.from) == operands
  for operand in answer.operands {
    routes = model.routes(operand.from, operand.to)
    expect routes.has(operand.steps)
    expect routes.all(route => cost(operand.steps) <= cost(route))
  }

  :answer(answer.kind, answer.operands.map(operand => operand.to))
}

fn cost(route: [Widening]) -> (Int, Int) { (route.count(step => step.is_lossy), route.size) }

fn refused(refusal: Refusal) -> Verdict {
  match refusal {
    :ambiguous(tied) => :tie(Set.of(tied))
    :no_common_kind => :no_common_kind
    :forbidden => :forbidden
    :no_route(_, _) => :no_route
    :unknown_kind(_) | :unknown_operator(_) | :no_operands => panic("the question was valid")
  }
}

test "the common kind of any operands is the model's" (seed: u64, mode: Mode, picks: List<u8>) {
  model = Model { rules: random_rules(seed), mode }
  table = Table(model.rules, mode)
  names = model.names()
  var operands = List<Text>()
  for number in picks + [0] {
    operands.push(names[Int(number) % names.size])
    verdict = checked(model, operands, table.common(operands)) catch refusal { refused(refusal) }
    expect verdict == model.common(operands)
  }
}

test "every pair combines as in the model" (seed: u64, mode: Mode) {
  model = Model { rules: random_rules(seed), mode }
  table = Table(model.rules, mode)
  results = table.results("+")
  expect table.kinds.sorted() == model.names().sorted()
  for row, left in table.kinds {
    for column, right in table.kinds {
      verdict = checked(model, [left, right], table.combine(left, "+", right)) catch refusal {
        refused(refusal)
      }

      expect verdict == model.combine(left, "+", right)
      expect results[row][column] == kind_of(verdict)
    }
  }
}

fn kind_of(verdict: Verdict) -> Text? {
  if verdict is :answer(kind, _) { kind } else { none }
}

test "the audit finds just what trying every pair and triple does" (seed: u64, mode: Mode) {
  model = Model { rules: random_rules(seed), mode }
  table = Table(model.rules, mode)
  var ambiguities = List<Ambiguity>(), regroupings = List<Regrouping>()
  operators: List<Text?> = [none, "+"]
  for operator in operators {
    var results = Map<(Text, Text), Text>()
    for left in table.kinds {
      for right in table.kinds {
        verdict = model.combine(left, operator, right)
        if kind_of(verdict) is some(kind) { results[(left, right)] = kind }
        if verdict is :tie(kinds) {
          tied = table.kinds.filter(kind => kinds.has(kind))
          ambiguities.push(Ambiguity { operator, left, right, tied })
        }
      }
    }

    regroupings.append(regroupings_in(results, operator, table.kinds))
  }

  expect table.audit().ambiguities == ambiguities
  expect table.audit().regroupings == regroupings
}

fn regroupings_in(
  results: Map<(Text, Text), Text>,
  operator: Str?,
  kinds: [Text],
) -> List<Regrouping> {
  var found = List<Regrouping>()
  for first in kinds {
    for second in kinds {
      for third in kinds {
        left_first = apply(results, apply(results, first, second), third)
        right_first = apply(results, first, apply(results, second, third))
        if left_first != right_first {
          found.push(Regrouping { operator, first, second, third, left_first, right_first })
        }
      }
    }
  }

  found
}

fn apply(results: Map<(Text, Text), Text>, left: Text?, right: Text?) -> Text? {
  results.get((try left, try right))
}

test "the random rules lead to every sort of verdict" {
  var seen = Set<Text>()
  for seed in 0..100 {
    model = Model { rules: random_rules(u64(seed)), mode: :strict }
    for left in model.names() {
      for right in model.names() { seen.add("{model.combine(left, "+", right)}".cut('(').0) }
    }
  }

  expect seen.size == 5
}
