import promotion { Conversion, Effect, Mode, Promotion, Rules, Signature, SpecialCase, Table }
import promotion { exact, lossy }
import ./samples { special }

fn table_with(special_cases: [SpecialCase], mode: Mode = :lenient) -> Table {
  Table(Rules { ..samples.numbers(), operators: ["+", "/", "<"], special_cases }, mode)
}

test "without a special case, an operator follows the ordinary rule" {
  table = table_with([special("date", "+", "int", :gives("date"))])
  expect table.operators() == ["+", "/", "<"]
  expect table.combine("byte", "+", "long") == table.common(["byte", "long"])
  expect table.combine("int", "plus", "int") fails :unknown_operator("plus")
  expect table.combine("int", "+", "time") fails :unknown_kind("time")
}

test "a special case covers only its own operator, kinds and order" {
  table = table_with([special("date", "+", "int", :gives("date"))])
  expect table.combine("date", "+", "int") == Promotion {
    kind: "date",
    operands: [
      Conversion { from: "date", to: "date", steps: [] },
      Conversion { from: "int", to: "int", steps: [] },
    ],
  }

  expect table.combine("date", "/", "int") fails :no_common_kind
  expect table.combine("date", "+", "byte") fails :no_common_kind
  expect table.combine("int", "+", "date") fails :no_common_kind
}

test "a case can convert its operands, and be mirrored" {
  signature = Signature { left: "date", right: "int", gives: "date" }
  case = special("date", "+", "byte", :converts(signature))
  table = table_with([case, case.mirrored()])
  expect table.combine("date", "+", "byte").operands[1].steps == [exact("byte", "int")]
  expect table.combine("byte", "+", "date").operands[0].steps == [exact("byte", "int")]
}

test "a mirrored case has its operands swapped, whatever its effect" {
  effect: Effect = each(:forbidden, :gives("date"), :compares("byte"))
  expect special("date", "+", "int", effect).mirrored() == special("int", "+", "date", effect)
}

test "strict mode refuses a case's lossy conversion, and doesn't fall back on the ordinary rule" {
  floats = Signature { left: "float", right: "float", gives: "float" }
  whole: List<Text> = ["int", "long"]
  case = SpecialCase { operator: "/", left: whole, right: whole, effect: :converts(floats) }
  lenient = table_with([case])
  expect lenient.combine("int", "/", "long").operands[1].steps == [lossy("long", "float")]

  strict = table_with([case], :strict)
  expect strict.combine("int", "/", "int").kind == "float"
  expect strict.combine("int", "/", "long") fails :no_route("long", "float")
}

test "a comparison promotes its operands as usual, and has a result of its own" {
  all = samples.numbers().kinds
  table =
    table_with([SpecialCase { operator: "<", left: all, right: all, effect: :compares("byte") }])
  answer = table.combine("int", "<", "long")
  expect answer.kind == "byte" and answer.operands == table.common(["int", "long"]).operands
  expect table.combine("int", "<", "date") fails :no_common_kind
}

test "a case can forbid a pair" {
  table = table_with([special("date", "+", "date", :forbidden)])
  expect table.combine("date", "+", "date") fails :forbidden
}

test "cases may overlap only if they agree" {
  case = special("date", "+", "date", :gives("int"))
  expect table_with([case, case.mirrored()]).combine("date", "+", "date").kind == "int"
  expect table_with([case, special("date", "+", "date", :forbidden)]) fails :conflicting_cases(
    "+",
    "date",
    "date",
  )
}

test "giving agrees with converting to the same kinds, and the audit misses a forgotten mirror" {
  unchanged = Signature { left: "date", right: "int", gives: "date" }
  special_cases = [
    special("date", "+", "int", :gives("date")),
    special("date", "+", "int", :converts(unchanged)),
    special("date", "+", "date", :forbidden),
  ]

  table = Table(Rules { kinds: ["int", "date"], operators: ["+"], special_cases }, each(Mode.all))
  expect table.combine("date", "+", "int").text() == "date (date, int)"
  expect table.combine("int", "+", "date") fails :no_common_kind
  expect table.audit().is_clean()
}

test "a case can only use what's declared" {
  expect table_with([special("int", "%", "int", :forbidden)]) fails :undeclared_operator("%")
  expect table_with([special("int", "+", "time", :forbidden)]) fails :undeclared_kind("time")
  expect table_with([special("int", "<", "int", :compares("bool"))]) fails :undeclared_kind("bool")
  expect Table(Rules { kinds: [], operators: ["+", "+"] }, :strict) fails :duplicate_operator("+")

  ints = Signature { left: "int", right: "int", gives: "int" }
  expect table_with(
    [special("int", "+", "long", :converts(ints))],
    each(Mode.all),
  ) fails :cannot_convert("long", "int")
}

test "a case with an empty side covers nothing, but its names are still checked" {
  empty = SpecialCase { operator: "+", left: [], right: ["int"], effect: :forbidden }
  expect table_with([empty]).results("+") == table_with([]).results("+")

  misspelled = each(
    SpecialCase { ..empty, right: ["time"] },
    SpecialCase { ..empty, right: ["time"] }.mirrored(),
    SpecialCase { ..empty, effect: :gives("time") },
  )

  expect table_with([misspelled]) fails :undeclared_kind("time")
}
