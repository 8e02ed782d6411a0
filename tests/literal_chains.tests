// How a literal fits a special case when it reaches a typed kind by way of other literals.
import promotion { Literal, Mode, Rules, SpecialCase, Table, exact, lossy }
import ./drawn { random_rules }
import ./helpers { answer, table_with }
import ./model { Model }
import ./samples { formulas, special }

test "a ban covers a literal that takes its kind through another literal" {
  table = Table(formulas(), each(Mode.all))
  kind = each("float", "double")
  expect table.combine(kind, "%", "whole") fails :forbidden
  expect table.combine("whole", "%", kind) fails :forbidden
}

test "a comparison covers a literal that takes its kind through another literal" {
  table = Table(formulas(), each(Mode.all))
  expect answer(table, "float", "<", "whole") == "bool (float, whole -> fraction -> float)"
  expect answer(table, "double", "<", "whole") == "bool (double, whole -> int -> double)"
}

test "a chain doesn't bring a literal under a case for kinds other than its neighbor's" {
  table = Table(formulas(), each(Mode.all))
  expect answer(table, "byte", "%", "whole") == "int (byte -> int, whole -> int)"
  expect answer(table, "float", "+", "whole") == "float (float, whole -> fraction -> float)"
  expect answer(table, "whole", "%", "fraction") == "fraction (whole -> fraction, fraction)"
}

fn with_digit() -> Rules {
  var rules = formulas()
  rules.literals.push(Literal { name: "digit", default_kind: "byte", adapts_to: ["whole"] })
  rules
}

test "a chain may have several literals" {
  table = Table(with_digit(), each(Mode.all))
  expect table.combine("float", "%", "digit") fails :forbidden
  expect answer(table, "digit", "<", "float") == "bool (digit -> whole -> fraction -> float, float)"
}

test "a literal that takes its neighbor's kind through a chain counts as no other" {
  case = special("float", "*", "int", :gives("double"))
  table = table_with(formulas(), each(Mode.all), cases: [case])
  expect answer(table, "float", "*", "whole") == "float (float, whole -> fraction -> float)"
}

test "a case that names a literal beats one that its chain leads to" {
  var rules = formulas()
  rules.special_cases.push(special("float", "%", "whole", :gives("float")))
  expect answer(Table(rules, each(Mode.all)), "float", "%", "whole") == "float (float, whole)"
}

test "a route through a typed kind isn't a chain" {
  var rules = formulas()
  rules.literals.push(Literal { name: "count", default_kind: "int" })
  table = Table(rules, each(Mode.all))
  expect answer(table, "double", "%", "count") == "double (double, count -> int -> double)"
}

test "a chain that ends in a lossy step fits in both modes, but strict mode never takes it" {
  var rules = formulas()
  rules.literals[1].adapts_to.clear()
  rules.widenings.push(lossy("fraction", "float"))
  rules.special_cases.push(special("float", "*", "float", :gives("float")))

  lenient = Table(rules, :lenient)
  expect lenient.combine("float", "%", "whole") fails :forbidden
  expect answer(lenient, "float", "<", "whole") == "bool (float, whole -> fraction ~> float)"
  expect answer(lenient, "float", "*", "whole") == "float (float, whole -> fraction ~> float)"

  strict = Table(rules, :strict)
  expect strict.combine("float", "%", "whole") fails :forbidden
  expect answer(strict, "float", "<", "whole") == "bool (float -> double, whole -> int -> double)"
  expect strict.combine("float", "*", "whole") fails :no_route("whole", "float")
}

test "strict mode first tries without a lossy step, wherever in the chain it is" {
  var rules = with_digit()
  for edit literal in rules.literals { literal.adapts_to.clear() }
  links = [exact("digit", "whole"), exact("whole", "fraction"), exact("fraction", "float")]
  rules.widenings.extend(links)
  rules.widenings[rules.widenings.size - each(1..=3)].is_lossy = true
  rules.special_cases.push(special("float", "%", "byte", :gives("byte")))

  expect Table(rules, :lenient).combine("float", "%", "digit") fails :forbidden
  strict = Table(rules, :strict)
  expect answer(strict, "float", "%", "digit") == "byte (float, digit -> byte)"
  expect strict.combine("digit", "%", "float") fails :forbidden
  expect strict.combine("digit", "<", "float").kind == "bool"
}

// Each literal, with each typed kind that it can take without loss.
fn exact_takings(rules: Rules) -> List<(Text, Text)> {
  model = Model { rules, mode: :strict }
  rules.literals.flat_map(literal => {
    kinds = rules.kinds.filter(kind => model.can_take(literal.name, kind))
    kinds.map(kind => (copy literal.name, kind))
  })
}

test "no literal escapes a ban on a kind that it can take" (seed: u64, mode: Mode) {
  rules = random_rules(seed)
  for (literal, kind) in exact_takings(rules) {
    // Every other reading of the literal is allowed, so it mustn't be tried first.
    others = rules.kinds.filter(other => other != kind)
    allowed = SpecialCase { operator: "+", left: [kind], right: others, effect: :gives(kind) }
    special_cases = [allowed, allowed.mirrored(), special(kind, "+", kind, :forbidden)]
    table = Table(Rules { ..rules, special_cases }, mode)
    expect table.combine(kind, "+", literal) fails :forbidden
    expect table.combine(literal, "+", kind) fails :forbidden
  }
}

test "the random rules have literals that only take a kind through two or more others" {
  all = List.filled_by(200, seed => random_rules(u64(seed)))
  expect all.count(rules => {
    table = Table(rules, :strict)
    exact_takings(rules).any(((literal, kind)) => table.conversion(literal, kind).steps.size >= 3)
  }) >= 5
}
