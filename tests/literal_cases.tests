import promotion { Rules, Signature, SpecialCase, Table, exact }
import ./samples { special }

fn table_with(special_cases: [SpecialCase]) -> Table {
  Table(Rules { ..samples.numbers_and_literals(), operators: ["+", "/"], special_cases }, :lenient)
}

const floats = Signature { left: "float", right: "float", gives: "float" }

test "a literal adapts to fit a special case" {
  case = special("date", "+", "long", :gives("date"))
  table = table_with([case, case.mirrored()])
  expect table.combine("date", "+", "whole").kind == "date"
  expect table.combine("date", "+", "whole").operands[1].steps == [exact("whole", "long")]
  expect table.combine("whole", "+", "date").operands[0].to == "long"
  expect table.combine("date", "+", "fraction") fails :no_common_kind
}

fn days_are_read_as(right: [Text]) -> Text {
  case = SpecialCase { operator: "+", left: ["date"], right, effect: :gives("date") }
  table_with([case]).combine("date", "+", "whole").operands[1].to
}

test "a literal that fits several cases prefers its default, and then its own order" {
  expect days_are_read_as(["byte", "long", "int"]) == "int"
  expect days_are_read_as(["byte", "long"]) == "long"
}

test "a literal that can take the other operand's kind fits no case but that one" {
  table =
    table_with([special("byte", "/", "int", :forbidden), special("long", "/", "long", :forbidden)])

  expect table.combine("byte", "/", "whole").kind == "byte"
  expect table.combine("long", "/", "whole") fails :forbidden
}

test "two literals fit the case for their defaults, and otherwise stay adaptable" {
  table = table_with([
    special("int", "/", "int", :converts(floats)),
    special("byte", "+", "byte", :forbidden),
  ])

  expect table.combine("whole", "/", "whole").kind == "float"
  expect table.combine("whole", "+", "whole").kind == "whole"
}

test "a case that names a literal beats one that it would adapt to" {
  table = table_with([
    special("int", "/", "int", :converts(floats)),
    special("int", "/", "whole", :gives("int")),
  ])

  expect table.combine("int", "/", "whole").kind == "int"
  expect table.combine("whole", "/", "int").kind == "float"
}

test "a literal doesn't fit a case for a kind that it only reaches in two steps" {
  table = table_with([
    special("float", "/", "float", :forbidden),
    special("float", "/", "int", :gives("long")),
  ])

  expect table.combine("float", "/", "whole").kind == "long"
}
