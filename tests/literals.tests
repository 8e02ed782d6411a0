import promotion { Literal, Mode, Rules, Table, exact, lossy }
import ./helpers { table_with }
import ./samples

test "a literal takes the other operand's kind in one step, even one narrower than its default" {
  kind = each("byte", "int", "long")
  answer = Table(samples.numbers_and_literals(), each(Mode.all)).common([kind, "whole"])
  expect answer.kind == kind
  expect answer.operands[0].steps == [] and answer.operands[1].steps == [exact("whole", kind)]
}

test "a literal that can't take the other operand's kind widens with it" {
  table = Table(samples.numbers_and_literals(), :strict)
  expect table.common(["byte", "fraction"]).kind == "float"
  expect table.common(["long", "fraction"]) fails :no_common_kind
  expect table.common(["date", "whole"]) fails :no_common_kind
}

test "literals alone stay adaptable until they're settled" {
  table = Table(samples.numbers_and_literals(), :strict)
  expect table.common(["whole", "whole"]).kind == "whole"
  expect table.common(["whole", "fraction"]).kind == "fraction"
  expect table.settle("whole").steps == [exact("whole", "int")]
  expect table.settle("fraction").to == "float"
  expect table.settle("long").to == "long" and table.settle("long").steps == []
  expect table.settle("half") fails :unknown_kind("half")
}

test "a default doesn't break a tie" {
  big = Literal { name: "big", default_kind: "long", adapts_to: ["float"] }
  table = Table(Rules { ..samples.tied(), literals: [big] }, :lenient)
  expect table.common(["int", "big"]) fails :ambiguous(["long", "float"])
}

test "two literals meet at the narrowest kind, though neither defaults to it" {
  var rules = samples.machine([])
  rules.literals[0].adapts_to = ["f32"]
  expect Table(rules, each(Mode.all)).combine("whole", "+", "fraction").text()
    == "f32 (whole -> f32, fraction -> f32)"
}

test "a literal only adapts with a loss in lenient mode" {
  rules = Rules {
    kinds: ["decimal", "float"],
    widenings: [lossy("tenths", "float")],
    literals: [Literal { name: "tenths", default_kind: "decimal" }],
  }

  expect Table(rules, :lenient).common(["float", "tenths"]).is_lossy()
  expect Table(rules, :strict).common(["float", "tenths"]) fails :no_common_kind
}

test "a literal needs a name of its own, and a typed default" {
  rules = samples.numbers_and_literals()
  twin = Literal { name: "int", default_kind: "long" }
  expect table_with(rules, :lenient, literals: [twin]) fails :duplicate_kind("int")

  nil = Literal { name: "nil", default_kind: "void" }
  expect table_with(rules, :lenient, literals: [nil]) fails :undeclared_kind("void")

  zero = Literal { name: "zero", default_kind: "whole" }
  expect table_with(rules, :lenient, literals: [zero]) fails :not_typed("whole")
}

test "a typed kind can't widen to a literal" {
  var rules = samples.numbers_and_literals()
  rules.widenings.push(exact("date", "whole"))
  expect Table(rules, :lenient) fails :not_typed("whole")
}
