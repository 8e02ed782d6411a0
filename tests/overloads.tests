import promotion { Mode, Rules, Signature, Table }
import ./helpers { answer, outcomes, table_with }
import ./samples { overload, special, sql }

test "the narrowest overload that fits wins, and the operands widen to its sides" {
  table = Table(sql(), each(Mode.all))
  expect answer(table, "date", "+", "i16") == "date (date, i16 -> i32)"
  expect answer(table, "date", "-", "date") == "i32 (date, date)"
  expect answer(table, "timestamp", "-", "date") == "interval (timestamp, date -> timestamp)"
  expect answer(table, "i16", "/", "i32") == "f64 (i16 -> i32 -> f64, i32 -> f64)"
  expect answer(table, "i32", "<", "i64") == "bool (i32 -> i64, i64)"
}

test "operands that no overload takes aren't left to the ordinary rule" {
  table = Table(sql(), each(Mode.all))
  expect table.combine("date", "+", each("date", "i64")) fails :no_overload
  expect table.combine("i32", "+", "date") fails :no_overload
  expect answer(table, "bool", "<", "bool") == "no overload takes these operands"
}

test "an operator with no overloads follows the ordinary rule" {
  table = Table(sql(), each(Mode.all))
  expect answer(table, "date", "*", "date") == "date (date, date)"
  expect table.combine("i16", "*", "u16") fails :ambiguous(["i32", "f32"])
}

test "an overload only fits by steps that the mode allows" {
  expect answer(Table(sql(), :lenient), "i64", "/", "i32") == "f64 (i64 ~> f64, i32 -> f64)"
  expect Table(sql(), :strict).combine("i64", "/", "i32") fails :no_overload
}

test "an overload is narrower by any declared steps, even those that the mode doesn't allow" {
  overloads = [overload("i64", "*", "i64", "i64"), overload("f64", "*", "f64", "f64")]
  rules = Rules { ..sql(), overloads }
  expect Table(rules, :lenient).combine("i32", "*", "i32").kind == "i64"
  expect Table(rules, :strict).combine("i32", "*", "i32").kind == "i64"
}

test "a tie lists the overloads that have no narrower one" {
  table = Table(sql(), each(Mode.all))
  tied = [overload("i32", "+", "i32", "i32"), overload("f32", "+", "f32", "f32")]
  expect table.combine("i16", "+", "u16") fails :ambiguous_overloads(tied)
  expect answer(table, "i16", "+", "u16")
    == "these overloads are equally narrow: i32 + i32, f32 + f32"
  expect answer(table, "i16", "<", "u16") == "bool (i16 -> i32, u16 -> i32)"
}

test "overloads with one result still tie, and are listed in the order of their kinds" {
  crossed = [overload("i64", "*", "i32", "i64"), overload("i32", "*", "i64", "i64")]
  table = table_with(sql(), each(Mode.all), overloads: crossed)
  expect answer(table, "i32", "*", "i32")
    == "these overloads are equally narrow: i32 * i64, i64 * i32"
  expect answer(table, "i16", "*", "i64") == "i64 (i16 -> i32, i64)"
  expect table.combine("date", "*", "date") fails :no_overload
}

test "special cases come first, and a ban doesn't withdraw an overload from other operands" {
  special_cases = [
    special("i32", "/", "i32", :forbidden),
    special("f64", "/", "f64", :forbidden),
    special("i16", "+", "u16", :converts(Signature { left: "i32", right: "i32", gives: "i32" })),
  ]

  table = Table(Rules { ..sql(), special_cases }, each(Mode.all))
  expect table.combine("i32", "/", each("i32", "whole")) fails :forbidden
  expect table.combine("f64", "/", "f64") fails :forbidden
  expect answer(table, "i16", "/", "i32") == "f64 (i16 -> i32 -> f64, i32 -> f64)"
  expect answer(table, "i16", "+", "u16") == "i32 (i16 -> i32, u16 -> i32)"
  expect table.combine("u16", "+", "i16") fails :ambiguous_overloads(_)
}

test "a case that compares widens by the ordinary rule, though its operator has overloads" {
  special_cases = [
    special("i16", "<", "i16", :compares("bool")),
    special("i16", "<", "u16", :compares("bool")),
  ]

  table = Table(Rules { ..sql(), special_cases }, each(Mode.all))
  expect answer(table, "i16", "<", "i16") == "bool (i16, i16)"
  expect table.combine("i16", "<", "u16") fails :ambiguous(["i32", "f32"])
}

test "a second copy of an overload changes no answer" {
  mode = each(Mode.all)
  once = Table(sql(), mode)
  twice = table_with(sql(), mode, overloads: [overload("date", "-", "date", "i32")])
  for operator in once.operators() { expect outcomes(twice, operator) == outcomes(once, operator) }
}
