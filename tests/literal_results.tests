// Only a value that's written in the formula may be a literal, and so adapt to a narrower kind.
import promotion { Mode, Signature, SpecialCase }
import ./helpers { answer, table_with }
import ./samples { formulas, special }

test "a case can't give a literal for typed operands, whatever its effect" {
  ints = Signature { left: "int", right: "int", gives: "whole" }
  case = each(
    special("int", "*", "int", :gives("whole")),
    special("int", "<", "int", :compares("whole")),
    special("byte", "*", "byte", :converts(ints)),
  )

  expect table_with(formulas(), each(Mode.all), cases: [case]) fails :not_typed("whole")
}

test "one typed kind on either side is enough to refuse a literal result" {
  case = SpecialCase {
    operator: "*",
    left: ["whole", "int"],
    right: ["whole"],
    effect: :gives("whole"),
  }

  either = each(case, case.mirrored())
  expect table_with(formulas(), each(Mode.all), cases: [either]) fails :not_typed("whole")
}

test "a case for two literals may give a literal" {
  case = special("whole", "/", "whole", :gives("fraction"))
  table = table_with(formulas(), each(Mode.all), cases: [case])
  expect answer(table, "whole", "/", "whole") == "fraction (whole, whole)"
}

test "a case with an empty side names no pair, so it may give a literal" {
  case = SpecialCase { operator: "*", left: [], right: ["int"], effect: :gives("whole") }
  table = table_with(formulas(), each(Mode.all), cases: [each(case, case.mirrored())])
  expect table.combine("int", "*", "int").kind == "int"
}

test "a misspelled operand isn't taken for a typed one" {
  case = special("hwole", "/", "whole", :gives("fraction"))
  expect table_with(formulas(), each(Mode.all), cases: [case]) fails :undeclared_kind("hwole")
}
