// Only a value that's written in the formula may be a literal, and so adapt to a narrower kind.
import promotion { Mode, Signature, SpecialCase, Table }
import ./samples { formulas, special }

fn table_with(case: SpecialCase, mode: Mode) -> Table {
  var rules = formulas()
  rules.special_cases.push(case)
  Table(rules, mode)
}

test "a case can't give a literal for typed operands, whatever its effect" {
  ints = Signature { left: "int", right: "int", gives: "whole" }
  case = each(
    special("int", "*", "int", :gives("whole")),
    special("int", "<", "int", :compares("whole")),
    special("byte", "*", "byte", :converts(ints)),
  )

  expect table_with(case, each(Mode.all)) fails :not_typed("whole")
}

test "one typed kind on either side is enough to refuse a literal result" {
  case = SpecialCase {
    operator: "*",
    left: ["whole", "int"],
    right: ["whole"],
    effect: :gives("whole"),
  }

  expect table_with(each(case, case.mirrored()), each(Mode.all)) fails :not_typed("whole")
}

test "a case for two literals may give a literal" {
  table = table_with(special("whole", "/", "whole", :gives("fraction")), each(Mode.all))
  expect table.combine("whole", "/", "whole").text() == "fraction (whole, whole)"
}

test "a case with an empty side names no pair, so it may give a literal" {
  case = SpecialCase { operator: "*", left: [], right: ["int"], effect: :gives("whole") }
  table = table_with(each(case, case.mirrored()), each(Mode.all))
  expect table.combine("int", "*", "int").kind == "int"
}

test "a misspelled operand isn't taken for a typed one" {
  case = special("hwole", "/", "whole", :gives("fraction"))
  expect table_with(case, each(Mode.all)) fails :undeclared_kind("hwole")
}
