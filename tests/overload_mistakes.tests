import promotion { Mode, Overload, RulesError, Table }
import ./helpers { table_with }
import ./samples { overload, special, sql }

test "an overload can only use what's declared" {
  mode = each(Mode.all)
  stray = overload("i32", "%", "i32", "i32")
  expect table_with(sql(), mode, overloads: [stray]) fails :undeclared_operator("%")

  misspelled = each(
    overload("money", "*", "i32", "i32"),
    overload("i32", "*", "money", "i32"),
    overload("i32", "*", "i32", "money"),
  )

  expect table_with(sql(), mode, overloads: [misspelled]) fails :undeclared_kind("money")
}

test "an overload can't take or give a literal" {
  untyped = each(
    overload("whole", "*", "i32", "i32"),
    overload("i32", "*", "whole", "i32"),
    overload("i32", "*", "i32", "whole"),
    overload("whole", "*", "whole", "whole"),
  )

  expect table_with(sql(), each(Mode.all), overloads: [untyped]) fails :not_typed("whole")
}

test "overloads with the same operator and sides have to agree" {
  mode = each(Mode.all)
  span = overload("date", "-", "date", "interval")
  expect table_with(sql(), mode, overloads: [span]) fails RulesError(error)
    and error == :conflicting_overloads("-", "date", "date")

  days = overload("date", "+", "i32", "timestamp")
  expect table_with(sql(), mode, overloads: [days]) fails :conflicting_overloads("+", "date", "i32")

  agreeing = each(
    Overload { ..days, operator: "-" },
    Overload { ..days, left: "i32", right: "date" },
    Overload { ..days, gives: "date" },
  )

  expect table_with(sql(), mode, overloads: [agreeing]) succeeds
}

test "a mistake in a special case is reported before one in an overload" {
  var rules = sql()
  rules.overloads.push(overload("i32", "%", "i32", "i32"))
  rules.special_cases.push(special("i32", "*", "i32", :gives("whole")))
  expect Table(rules, each(Mode.all)) fails :not_typed("whole")
}
