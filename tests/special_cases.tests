import promotion { Conversion, Effect, Mode, Promotion, Rules, Signature, SpecialCase, Table }
import promotion { exact, lossy }
import ./helpers { table_with }
import ./samples { numbers, special }

test "without a special case, an operator follows the ordinary rule" {
  table = table_with(numbers(), :lenient, cases: [special("date", "+", "int", :gives("date"))])
  expect table.operators() == ["+", "/", "<"]
  expect table.combine("byte", "+", "long") == table.common(["byte", "long"])
  expect table.combine("int", "plus", "int") fails :unknown_operator("plus")
  expect table.combine("int", "+", "time") fails :unknown_kind("time")
}

test "a special case covers only its own operator, kinds and order" {
  table = table_with(numbers(), :lenient, cases: [special("date", "+", "int", :gives("date"))])
  expect table.combine("date", "+", "int") == Promotion {
    kind: "date",
    operands: [
      Conversion { from: "date", to: "date", steps: [] },
      Conversion { from: "int", to: "int", steps: [] },
    ],
  }

  expect table.combine("date", "/", "int") fails :no_common_kind
  expect table.combine("date", "+", "byte") fails :no_common_kind
  expect table.combine("int", "+", "date") fails :no_common_kind
}

test "a case can convert its operands, and be mirrored" {
  signature = Signature { left: "date", right: "int", gives: "date" }
  case = special("date", "+", "byte", :converts(signature))
  table = table_with(numbers(), :lenient, cases: [case, case.mirrored()])
  expect table.combine("date", "+", "byte").operands[1].steps == [exact("byte", "int")]
  expect table.combine("byte", "+", "date").operands[0].steps == [exact("byte", "int")]
}

test "a mirrored case has its operands swapped, whatever its effect" {
  effect: Effect = each(:forbidden, :gives("date"), :compares("byte"))
  expect special("date", "+", "int", effect).mirrored() == special("int", "+", "date", effect)
}

test "strict mode refuses a case's lossy conversion, and doesn't fall back on the ordinary rule" {
  floats = Signature { left: "float", right: "float", gives: "float" }
  whole: List<Text> = ["int", "long"]
  case = SpecialCase { operator: "/", left: whole, right: whole, effect: :converts(floats) }
  lenient = table_with(numbers(), :lenient, cases: [case])
  expect lenient.combine("int", "/", "long").operands[1].steps == [lossy("long", "float")]

  strict = table_with(numbers(), :strict, cases: [case])
  expect strict.combine("int", "/", "int").kind == "float"
  expect strict.combine("int", "/", "long") fails :no_route("long", "float")
}

test "a comparison promotes its operands as usual, and has a result of its own" {
  all = numbers().kinds
  case = SpecialCase { operator: "<", left: all, right: all, effect: :compares("byte") }
  table = table_with(numbers(), :lenient, cases: [case])
  answer = table.combine("int", "<", "long")
  expect answer.kind == "byte" and answer.operands == table.common(["int", "long"]).operands
  expect table.combine("int", "<", "date") fails :no_common_kind
}

test "a case can forbid a pair" {
  table = table_with(numbers(), :lenient, cases: [special("date", "+", "date", :forbidden)])
  expect table.combine("date", "+", "date") fails :forbidden
}

test "cases may overlap only if they agree" {
  case = special("date", "+", "date", :gives("int"))
  table = table_with(numbers(), :lenient, cases: [case, case.mirrored()])
  expect table.combine("date", "+", "date").kind == "int"

  cases = [case, special("date", "+", "date", :forbidden)]
  expect table_with(numbers(), :lenient, cases) fails :conflicting_cases("+", "date", "date")
}

test "giving agrees with converting to the same kinds, and the audit misses a forgotten mirror" {
  unchanged = Signature { left: "date", right: "int", gives: "date" }
  special_cases = [
    special("date", "+", "int", :gives("date")),
    special("date", "+", "int", :converts(unchanged)),
    special("date", "+", "date", :forbidden),
  ]

  table = Table(Rules { kinds: ["int", "date"], operators: ["+"], special_cases }, each(Mode.all))
  expect table.combine("date", "+", "int").text() == "date (date, int)"
  expect table.combine("int", "+", "date") fails :no_common_kind
  expect table.audit().is_clean()
}

test "a case can only use what's declared" {
  stray = special("int", "%", "int", :forbidden)
  expect table_with(numbers(), :lenient, cases: [stray]) fails :undeclared_operator("%")

  time = special("int", "+", "time", :forbidden)
  expect table_with(numbers(), :lenient, cases: [time]) fails :undeclared_kind("time")

  less = special("int", "<", "int", :compares("bool"))
  expect table_with(numbers(), :lenient, cases: [less]) fails :undeclared_kind("bool")
  expect Table(Rules { kinds: [], operators: ["+", "+"] }, :strict) fails :duplicate_operator("+")

  ints = Signature { left: "int", right: "int", gives: "int" }
  cases = [special("int", "+", "long", :converts(ints))]
  expect table_with(numbers(), each(Mode.all), cases) fails :cannot_convert("long", "int")
}

test "a case with an empty side covers nothing, but its names are still checked" {
  empty = SpecialCase { operator: "+", left: [], right: ["int"], effect: :forbidden }
  expect table_with(numbers(), :lenient, cases: [empty]).results("+")
    == Table(numbers(), :lenient).results("+")

  misspelled = each(
    SpecialCase { ..empty, right: ["time"] },
    SpecialCase { ..empty, right: ["time"] }.mirrored(),
    SpecialCase { ..empty, effect: :gives("time") },
  )

  expect table_with(numbers(), :lenient, cases: [misspelled]) fails :undeclared_kind("time")
}
