// How literals are read when an operator has overloads.
import promotion { Literal, Mode, Table, lossy }
import ./helpers { answer, table_with }
import ./samples { overload, sql }

test "a literal first counts as its neighbor's kind, if it can take that" {
  table = Table(sql(), each(Mode.all))
  expect answer(table, "f32", "+", "whole") == "f32 (f32, whole -> fraction -> f32)"
  expect answer(table, "whole", "+", "f32") == "f32 (whole -> fraction -> f32, f32)"
  expect answer(table, "date", "-", "quoted") == "i32 (date, quoted -> date)"
}

test "it next counts as its default, which may widen its neighbor" {
  table = Table(sql(), each(Mode.all))
  expect answer(table, "date", "+", "whole") == "date (date, whole -> i32)"
  expect answer(table, "i16", "+", "fraction") == "f64 (i16 -> i32 -> f64, fraction -> f64)"
}

test "it last counts as itself" {
  table = Table(sql(), each(Mode.all))
  expect answer(table, "date", "+", "quoted") == "timestamp (date -> timestamp, quoted -> interval)"
  expect table.combine("bool", "+", "quoted") fails :no_overload
}

test "the first reading that fits decides, even if it ties and a later one wouldn't" {
  mode = each(Mode.all)
  tied = [overload("i32", "*", "i32", "i32"), overload("f32", "*", "f32", "f32")]
  uniform = table_with(sql(), mode, overloads: tied)
  expect uniform.combine("i16", "*", "whole") fails :ambiguous_overloads(tied)

  crossed = [overload("i32", "*", "i64", "i64"), overload("i64", "*", "i32", "i64")]
  table = table_with(sql(), mode, overloads: crossed + [overload("i16", "*", "i16", "i16")])
  expect table.combine("whole", "*", "whole") fails :ambiguous_overloads(crossed)
}

test "in strict mode, a literal doesn't count as a kind that it only takes with a loss" {
  var rules = sql()
  rules.literals[1].adapts_to.clear()
  rules.widenings.push(lossy("fraction", "f32"))
  expect answer(Table(rules, :lenient), "f32", "+", "fraction") == "f32 (f32, fraction ~> f32)"
  expect answer(Table(rules, :strict), "f32", "+", "fraction")
    == "f64 (f32 -> f64, fraction -> f64)"
}

test "two literals stay a literal if the overload takes and gives its default" {
  table = Table(sql(), each(Mode.all))
  expect answer(table, "whole", "+", "whole") == "whole (whole, whole)"
  expect answer(table, "whole", "+", "fraction") == "fraction (whole -> fraction, fraction)"
  expect table.combine("f32", "+", table.combine("whole", "+", "whole").kind).kind == "f32"
}

test "two literals become typed if a side or the result is another kind" {
  mode = each(Mode.all)
  table = Table(sql(), mode)
  expect answer(table, "whole", "/", "whole") == "f64 (whole -> i32 -> f64, whole -> i32 -> f64)"
  expect answer(table, "whole", "<", "whole") == "bool (whole -> i32, whole -> i32)"

  wide_side = each(overload("i64", "*", "i32", "i32"), overload("i32", "*", "i64", "i32"))
  wider = table_with(sql(), mode, overloads: [wide_side])
  expect wider.combine("whole", "*", "whole").kind == "i32"
}

test "two literals become typed if the ordinary rule's answer is" {
  var rules = sql()
  rules.literals.push(Literal { name: "count", default_kind: "i32" })
  table = Table(rules, each(Mode.all))
  expect answer(table, "whole", "+", "count") == "i32 (whole -> i32, count -> i32)"
}

test "two literals that no overload takes don't stay a literal" {
  expect Table(sql(), each(Mode.all)).combine("quoted", "/", "quoted") fails :no_overload
}
