import promotion { Mode, Overload, Table }
import ./samples { overload, special, sql }

fn table_with(extra: Overload, mode: Mode) -> Table {
  var rules = sql()
  rules.overloads.push(extra)
  Table(rules, mode)
}

test "an overload can only use what's declared" {
  mode = each(Mode.all)
  expect table_with(overload("i32", "%", "i32", "i32"), mode) fails :undeclared_operator("%")

  misspelled = each(
    overload("money", "*", "i32", "i32"),
    overload("i32", "*", "money", "i32"),
    overload("i32", "*", "i32", "money"),
  )

  expect table_with(misspelled, mode) fails :undeclared_kind("money")
}

test "an overload can't take or give a literal" {
  untyped = each(
    overload("whole", "*", "i32", "i32"),
    overload("i32", "*", "whole", "i32"),
    overload("i32", "*", "i32", "whole"),
    overload("whole", "*", "whole", "whole"),
  )

  expect table_with(untyped, each(Mode.all)) fails :not_typed("whole")
}

test "overloads with the same operator and sides have to agree" {
  mode = each(Mode.all)
  rival = overload("date", "-", "date", "interval")
  expect table_with(rival, mode) fails :conflicting_overloads("-", "date", "date")

  days = overload("date", "+", "i32", "timestamp")
  expect table_with(days, mode) fails :conflicting_overloads("+", "date", "i32")
  expect table_with(Overload { ..days, operator: "-" }, mode) succeeds
  expect table_with(Overload { ..days, left: "i32", right: "date" }, mode) succeeds
  expect table_with(Overload { ..days, gives: "date" }, mode) succeeds
}

test "a mistake in a special case is reported before one in an overload" {
  var rules = sql()
  rules.overloads.push(overload("i32", "%", "i32", "i32"))
  rules.special_cases.push(special("i32", "*", "i32", :gives("whole")))
  expect Table(rules, each(Mode.all)) fails :not_typed("whole")
}
