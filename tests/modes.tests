// Compares the two modes with each other, so these don't depend on how a literal fits a case.
import promotion { Promotion, Refusal, Rules, SpecialCase, Table }
import ./drawn { overloaded_rules, random_rules }

// With every case forbidding its pairs, a refusal shows just where a case applies.
fn all_forbidden(rules: Rules) -> Rules {
  special_cases = rules.special_cases.map(case => SpecialCase { ..case, effect: :forbidden })
  Rules { ..rules, special_cases }
}

fn is_forbidden(table: Table, left: Str, operator: Str, right: Str) -> Bool {
  _ = table.combine(left, operator, right) catch refusal { return refusal == :forbidden }
  false
}

test "strict mode never leaves a special case for the ordinary rule" (seed: u64) {
  check_bans(all_forbidden(random_rules(seed)))
}

test "strict mode never leaves a special case for an overload" (seed: u64) {
  check_bans(all_forbidden(overloaded_rules(seed)))
}

fn check_bans(rules: Rules) {
  (lenient, strict) = (Table(rules, :lenient), Table(rules, :strict))
  for operator in rules.operators {
    for left in lenient.kinds {
      for right in lenient.kinds {
        if is_forbidden(lenient, left, operator, right) {
          expect strict.combine(left, operator, right) fails :forbidden
        }
      }
    }
  }
}

// The answer, unless it's refused or has a lossy step.
fn lossless(ask: fn() -> Promotion fails Refusal) -> Promotion? {
  answer = ask() catch _ { return none }
  if answer.is_lossy() { none } else { answer }
}

test "strict mode gives each answer of the ordinary rule that loses nothing" (seed: u64) {
  rules = Rules { ..random_rules(seed), special_cases: [] }
  (lenient, strict) = (Table(rules, :lenient), Table(rules, :strict))
  for left in lenient.kinds {
    for right in lenient.kinds {
      if lossless(() => lenient.combine(left, "+", right)) is some(answer) {
        expect strict.combine(left, "+", right) == answer
      }

      for third in lenient.kinds {
        answer = lossless(() => lenient.common([left, right, third])) else continue
        expect strict.common([left, right, third]) == answer
      }
    }
  }
}

// Literals are left out, since the two modes may read them differently.
test "strict mode gives typed operands each overload that loses nothing" (seed: u64) {
  rules = Rules { ..overloaded_rules(seed), special_cases: [] }
  (lenient, strict) = (Table(rules, :lenient), Table(rules, :strict))
  for operator in Set.of(rules.overloads.map(overload => overload.operator)) {
    for left in rules.kinds {
      for right in rules.kinds {
        answer = lossless(() => lenient.combine(left, operator, right)) else continue
        expect strict.combine(left, operator, right) == answer
      }
    }
  }
}
