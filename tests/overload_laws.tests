// What has to hold for any overloads. These compare tables with each other, and not with the model.
import promotion { Mode, Overload, Rules, Table }
import random
import ./drawn { keeping_rules, overloaded_rules }
import ./helpers { outcomes }

test "reordering or repeating overloads changes no answer or audit" (seed: u64, mode: Mode) {
  rules = each(overloaded_rules(seed), keeping_rules(seed))
  var overloads = copy rules.overloads, rng = random.new(~seed)
  overloads.extend(rules.overloads.first_items(rng.below(3)))
  rng.shuffle(edit overloads)

  (table, shuffled) = (Table(rules, mode), Table(Rules { ..rules, overloads }, mode))
  for operator in rules.operators {
    expect outcomes(shuffled, operator) == outcomes(table, operator)
  }

  expect shuffled.audit() == table.audit()
}

test "overloads change nothing but their own operator" (seed: u64, mode: Mode) {
  rules = each(overloaded_rules(seed), keeping_rules(seed))
  (table, plain) = (Table(rules, mode), Table(Rules { ..rules, overloads: [] }, mode))
  expect table.kinds == plain.kinds and table.steps == plain.steps
  expect table.results(none) == plain.results(none) and table.audit_of(none) == plain.audit_of(none)
  for operator in rules.operators {
    if rules.overloads.any(overload => overload.operator == operator) { continue }
    expect outcomes(table, operator) == outcomes(plain, operator)
    expect table.audit_of(operator) == plain.audit_of(operator)
  }
}

// An engine has code for each overload and no other, so any other answer couldn't be run.
test "each answer is a declared overload, once its literals are settled" (seed: u64, mode: Mode) {
  rules = Rules { ..overloaded_rules(seed), special_cases: [] }
  table = Table(rules, mode)
  for operator in rules.operators {
    declared = rules.overloads.filter(overload => overload.operator == operator)
    if declared.is_empty() { continue }
    for found in outcomes(table, operator) {
      :answer(answer) = found else continue
      kinds = answer.operands.map(operand => operand.to) + [answer.kind]
      settled = kinds.map(kind => table.settle(kind).to)
      expect declared.any(overload => settled == [overload.left, overload.right, overload.gives])
      expect mode == :lenient or not answer.is_lossy()
    }
  }
}

test "the sides of an overload always get that overload" (seed: u64, mode: Mode) {
  rules = Rules { ..overloaded_rules(seed), special_cases: [] }
  table = Table(rules, mode)
  for overload in rules.overloads {
    answer = table.combine(overload.left, overload.operator, overload.right)
    expect answer.kind == overload.gives and answer.operands.all(operand => operand.steps == [])
  }
}

// The two tables differ only in which overloads keep. In the first, the kinds that typed operands
// are converted to show which overload won.
test "keeping changes no winner and no tie" (seed: u64, mode: Mode) {
  named = Table(Rules { ..overloaded_rules(seed), special_cases: [] }, mode)
  rules = Rules { ..keeping_rules(seed), special_cases: [] }
  table = Table(rules, mode)
  for operator in rules.operators {
    declared = rules.overloads.filter(overload => overload.operator == operator)
    befores = outcomes(named, operator)
    for at, after in outcomes(table, operator) {
      before = befores[at]
      match before {
        :refused(:ambiguous_overloads(tied)) => {
          same = tied.filter_map(each => with_sides(declared, each.left, each.right))
          expect after == :refused(:ambiguous_overloads(same))
        }
        :answer(was) => {
          [left, right] =
            was.operands.map(operand => named.settle(operand.to).to) else panic("there are two")
          if with_sides(declared, left, right) is some(winner) and winner.keeps_left {
            :answer(now) = after else panic("the same overload should win")
            expect now.operands[0].to == now.kind and now.operands[1].to == right
            expect now.kind == was.operands[0].from or not rules.kinds.has(was.operands[0].from)
          } else {
            expect after == before
          }
        }
        :refused(_) => expect after == before
      }
    }
  }
}

fn with_sides(overloads: [Overload], left: Str, right: Str) -> Overload? {
  overloads.first_where(overload => overload.left == left and overload.right == right)
}

// An engine has code for the kinds that fit an overload, so a kept kind mustn't be any other.
test "a kind that's kept fits an overload, and a typed one is never widened" (
  seed: u64,
  mode: Mode,
) {
  overloads = keeping_rules(seed).overloads.filter(overload => overload.keeps_left)
  rules = Rules { ..keeping_rules(seed), special_cases: [], overloads }
  table = Table(rules, mode)
  for operator in Set.of(overloads.map(overload => overload.operator)) {
    for found in outcomes(table, operator) {
      :answer(answer) = found else continue
      [left, right] = answer.operands else panic("there are two")
      expect answer.kind == left.to and (mode == :lenient or not answer.is_lossy())
      expect left.steps == [] or not rules.kinds.has(left.from)
      expect overloads.any(overload => {
        overload.operator == operator
          and overload.right == right.to
          and table.conversion(left.to, overload.left) succeeds
      })
    }
  }
}

// The rules, once for each of their overloads that keep, with no other to win in its place.
fn lone_keepers(seed: u64) -> List<Rules> {
  rules = keeping_rules(seed)
  keepers = rules.overloads.filter(overload => overload.keeps_left)
  keepers.map(keeper => Rules { ..rules, special_cases: [], overloads: [keeper] })
}

fn kind_of(table: Table, left: Str, operator: Str, right: Str) -> Text? {
  answer = table.combine(left, operator, right) catch _ { return none }
  answer.kind
}

// Or a shift could overflow just because its count is of a small kind.
test "a typed right operand never decides the kind of a kept literal" (seed: u64, mode: Mode) {
  for rules in lone_keepers(seed) {
    (table, operator) = (Table(rules, mode), rules.overloads[0].operator)
    for literal in rules.literals {
      kinds = rules.kinds.filter_map(right => kind_of(table, literal.name, operator, right))
      expect Set.of(kinds).size == min(1, kinds.size)

      // Writing the literal is as good as writing a value of its default kind.
      for right in rules.kinds {
        typed = kind_of(table, literal.default_kind, operator, right) else continue
        expect kind_of(table, literal.name, operator, right) == typed
      }
    }
  }
}

// An engine runs a formula once its literals are settled, so that's when it has to fit.
test "whatever is kept settles to a kind that widens to the left side" (seed: u64, mode: Mode) {
  for rules in lone_keepers(seed) {
    (table, keeper) = (Table(rules, mode), rules.overloads[0])
    for found in outcomes(table, keeper.operator) {
      :answer(answer) = found else continue
      expect table.conversion(table.settle(answer.kind).to, keeper.left) succeeds
    }
  }
}
