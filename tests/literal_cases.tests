import promotion { Literal, Mode, Rules, Signature, SpecialCase, Table, exact, lossy }
import ./helpers { answer, table_with }
import ./samples { machine, numbers, numbers_and_literals, special }

const floats = Signature { left: "float", right: "float", gives: "float" }

test "a literal adapts to fit a special case" {
  case = special("date", "+", "long", :gives("date"))
  table = table_with(numbers_and_literals(), :lenient, cases: [case, case.mirrored()])
  expect table.combine("date", "+", "whole").kind == "date"
  expect table.combine("date", "+", "whole").operands[1].steps == [exact("whole", "long")]
  expect table.combine("whole", "+", "date").operands[0].to == "long"
  expect table.combine("date", "+", "fraction") fails :no_common_kind
}

fn days_are_read_as(right: [Text]) -> Text {
  case = SpecialCase { operator: "+", left: ["date"], right, effect: :gives("date") }
  table = table_with(numbers_and_literals(), :lenient, cases: [case])
  table.combine("date", "+", "whole").operands[1].to
}

test "a literal that fits several cases prefers its default, and then its own order" {
  expect days_are_read_as(["byte", "long", "int"]) == "int"
  expect days_are_read_as(["byte", "long"]) == "long"
}

test "a literal that can take the other operand's kind fits no case but that one" {
  table = table_with(numbers_and_literals(), :lenient, cases: [
    special("byte", "/", "int", :forbidden),
    special("long", "/", "long", :forbidden),
  ])

  expect table.combine("byte", "/", "whole").kind == "byte"
  expect table.combine("long", "/", "whole") fails :forbidden
}

test "two literals fit the case for their defaults, and otherwise stay adaptable" {
  table = table_with(numbers_and_literals(), :lenient, cases: [
    special("int", "/", "int", :converts(floats)),
    special("byte", "+", "byte", :forbidden),
  ])

  expect table.combine("whole", "/", "whole").kind == "float"
  expect table.combine("whole", "+", "whole").kind == "whole"
}

test "a comparison leaves two literals as they are, and converts one beside a typed operand" {
  var rules = machine([])
  rules.kinds.push("bool")
  rules.operators.push("<")
  rules.special_cases.push(special("i32", "<", "i32", :compares("bool")))
  table = Table(rules, each(Mode.all))
  expect answer(table, "whole", "<", "whole") == "bool (whole, whole)"
  expect answer(table, "whole", "<", "i32") == "bool (whole -> i32, i32)"
}

test "a case that names a literal beats one that it would adapt to" {
  table = table_with(numbers_and_literals(), :lenient, cases: [
    special("int", "/", "int", :converts(floats)),
    special("int", "/", "whole", :gives("int")),
  ])

  expect table.combine("int", "/", "whole").kind == "int"
  expect table.combine("whole", "/", "int").kind == "float"
}

test "a literal fits a case for a kind that it takes through a literal, and not a typed kind" {
  cases = [special("float", "/", "float", :forbidden), special("float", "/", "int", :gives("long"))]
  chained = table_with(numbers_and_literals(), :lenient, cases)
  expect chained.combine("float", "/", "whole") fails :forbidden

  literals = [Literal { name: "whole", default_kind: "int" }]
  unchained = table_with(numbers(), :lenient, cases, literals: literals)
  expect unchained.combine("float", "/", "whole").kind == "long"
}

// 0.1 is only roughly a float. Any two of these kinds have `text` in common.
fn tenths() -> Rules {
  narrow: List<Text> = ["decimal", "float", "duration", "bool"]
  Rules {
    kinds: narrow + ["text"],
    widenings: narrow.map(kind => exact(kind, "text")) + [lossy("tenths", "float")],
    literals: [Literal { name: "tenths", default_kind: "decimal" }],
    operators: ["*", "<"],
  }
}

test "strict mode refuses a case that a literal only fits with a loss" {
  signature = Signature { left: "duration", right: "float", gives: "duration" }
  case = special("duration", "*", "float", each(:gives("duration"), :converts(signature)))
  cases = [case, case.mirrored()]
  expect table_with(tenths(), :lenient, cases).combine("duration", "*", "tenths").kind == "duration"

  strict = table_with(tenths(), :strict, cases)
  expect strict.combine("duration", "*", "tenths") fails :no_route("tenths", "float")
  expect strict.combine("tenths", "*", "duration") fails :no_route("tenths", "float")
}

test "a pair that a literal only fits with a loss is forbidden in both modes" {
  table = table_with(tenths(), each(Mode.all), cases: [special("float", "*", "float", :forbidden)])
  expect table.combine("float", "*", "tenths") fails :forbidden
}

test "a comparison that a literal only fits with a loss has its own result in both modes" {
  case = special("float", "<", "float", :compares("bool"))
  table = table_with(tenths(), each(Mode.all), cases: [case])
  expect table.combine("float", "<", "tenths").kind == "bool"
}

test "strict mode prefers a case that a literal fits without a loss" {
  cases = [
    special("float", "*", "float", :gives("float")),
    special("float", "*", "decimal", :gives("decimal")),
  ]

  expect table_with(tenths(), :lenient, cases).combine("float", "*", "tenths").kind == "float"
  expect table_with(tenths(), :strict, cases).combine("float", "*", "tenths").kind == "decimal"
}
