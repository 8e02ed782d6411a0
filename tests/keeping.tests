// Overloads that keep their left operand's kind.
import promotion { Literal, Mode, Overload, RulesError, Table, lossy }
import ./helpers { answer, outcomes, table_with }
import ./samples { keeping, machine, overload, shifts, special }

test "the left operand keeps its kind, and the right one widens to its side" {
  table = Table(shifts(), each(Mode.all))
  expect answer(table, "u8", "<<", "i32") == "u8 (u8, i32)"
  expect answer(table, "i16", "<<", "u8") == "i16 (i16, u8 -> i16 -> i32)"
  expect answer(table, "i64", "<<", "i16") == "i64 (i64, i16 -> i32)"
  expect answer(table, "f32", "round", "i16") == "f32 (f32, i16 -> i32)"
}

test "both operands still have to fit their sides" {
  table = Table(shifts(), each(Mode.all))
  expect table.combine("f32", "<<", "i32") fails :no_overload
  expect table.combine("i16", "<<", "i64") fails :no_overload
}

test "a left operand that only fits with a loss loses nothing, but strict mode refuses it" {
  rounded = Table(shifts(), :lenient).combine("i64", "round", "i32")
  expect rounded.text() == "i64 (i64, i32)" and not rounded.is_lossy()
  expect Table(shifts(), :strict).combine("i64", "round", "i32") fails :no_overload
}

test "a literal on the right goes to its side, and the first of two literals stays one" {
  table = Table(shifts(), each(Mode.all))
  expect answer(table, "u8", "<<", "whole") == "u8 (u8, whole -> i32)"
  expect answer(table, "i64", "<<", "whole") == "i64 (i64, whole -> i32)"
  expect answer(table, "whole", "<<", "whole") == "whole (whole, whole -> i32)"
  expect answer(table, "fraction", "round", "whole") == "fraction (fraction, whole -> i32)"
  expect table.combine("u8", "+", table.combine("whole", "<<", "whole").kind).kind == "u8"
}

test "the second of two literals goes to its side, even if both sides are its default" {
  table = table_with(shifts(), each(Mode.all), overloads: [keeping("i32", "<<", "i32")])
  expect answer(table, "whole", "<<", "whole") == "whole (whole, whole -> i32)"
}

test "a literal on the left of a typed operand becomes its default, whatever that operand is" {
  table = Table(shifts(), each(Mode.all))
  expect answer(table, "whole", each("<<", "round"), "u8") == "i32 (whole -> i32, u8 -> i16 -> i32)"
  expect answer(table, "whole", "<<", "i32") == "i32 (whole -> i32, i32)"
  expect answer(table, "whole", "<<", "i16") == "i32 (whole -> i32, i16 -> i32)"
  expect answer(table, "fraction", "round", "i32") == "f64 (fraction -> f64, i32)"
}

test "a literal whose default doesn't fit becomes the left side, even beside another literal" {
  overloads = [keeping("i16", "<<", "i32"), keeping("f32", "round", "i32")]
  table = Table(machine(overloads), each(Mode.all))
  expect answer(table, "whole", "<<", "u8") == "i16 (whole -> u8 -> i16, u8 -> i16 -> i32)"
  expect answer(table, "whole", "<<", "i32") == "i16 (whole -> u8 -> i16, i32)"
  expect answer(table, "whole", "<<", "whole") == "i16 (whole -> u8 -> i16, whole -> i32)"
  expect answer(table, "fraction", "round", "i32") == "f32 (fraction -> f32, i32)"
  expect answer(table, "fraction", "round", "whole") == "f32 (fraction -> f32, whole -> i32)"
}

test "a default that only fits with a loss is kept in lenient mode alone" {
  var rules = machine([keeping("f64", "round", "i32")])
  rules.literals.push(Literal { name: "big", default_kind: "i64", adapts_to: ["f64"] })
  (lenient, strict) = (Table(rules, :lenient), Table(rules, :strict))
  expect answer(lenient, "big", "round", "i32") == "i64 (big -> i64, i32)"
  expect answer(strict, "big", "round", "i32") == "f64 (big -> f64, i32)"
  expect answer(lenient, "big", "round", "whole") == "big (big, whole -> i32)"
  expect answer(strict, "big", "round", "whole") == "f64 (big -> f64, whole -> i32)"
}

test "a literal that only becomes the left side with a loss is refused in strict mode" {
  var rules = machine([keeping("f32", "round", "i32")])
  rules.literals.push(Literal { name: "tenths", default_kind: "f64" })
  rules.widenings.push(lossy("tenths", "f32"))
  lenient = Table(rules, :lenient)
  expect answer(lenient, "tenths", "round", "i32") == "f32 (tenths ~> f32, i32)"
  expect answer(lenient, "tenths", "round", "whole") == "f32 (tenths ~> f32, whole -> i32)"
  expect Table(rules, :strict).combine("tenths", "round", each("i32", "whole")) fails :no_overload
}

test "the right operand can decide which overload wins, and so a literal's kind" {
  overloads = [keeping("i64", "<<", "i32"), keeping("u8", "<<", "u8")]
  table = Table(machine(overloads), each(Mode.all))
  expect answer(table, "whole", "<<", "u8") == "u8 (whole -> u8, u8)"
  expect answer(table, "whole", "<<", "i16") == "i32 (whole -> i32, i16 -> i32)"
}

test "a narrower overload that names its result wins" {
  table = table_with(shifts(), each(Mode.all), overloads: [overload("i16", "<<", "i32", "i32")])
  expect answer(table, "u8", "<<", "i32") == "i32 (u8 -> i16, i32)"
  expect answer(table, "i64", "<<", "i32") == "i64 (i64, i32)"
}

test "it ties by its sides, and the tie says which overloads keep" {
  table = table_with(shifts(), each(Mode.all), overloads: [overload("i16", "<<", "i64", "i64")])
  tied = [overload("i16", "<<", "i64", "i64"), keeping("i64", "<<", "i32")]
  expect table.combine("i16", "<<", "i32") fails :ambiguous_overloads(tied)
  expect answer(table, "i16", "<<", "i32")
    == "these overloads are equally narrow: i16 << i64, i64 << i32"
  expect answer(table, "i32", "<<", "i32") == "i32 (i32, i32)"

  audit = table.audit_of("<<")
  expect audit.text().lines().has("i16 << i32 could be i16 << i64 or i64 << i32")
  expect audit.overload_ties.any(
    tie => tie.left == "i16" and tie.right == "i32" and tie.tied == tied
  )
}

test "special cases come first, and the audit follows the kinds that are kept" {
  table = table_with(shifts(), each(Mode.all), cases: [special("u8", "<<", "u8", :forbidden)])
  expect table.combine("u8", "<<", each("u8", "whole")) fails :forbidden
  expect answer(table, "u8", "<<", "i16") == "u8 (u8, i16 -> i32)"

  text = table.audit_of("<<").text()
  expect text.lines().has("(u8 << i16) << u8 is refused, but u8 << (i16 << u8) is u8")
}

test "one that keeps disagrees with one that names any result" {
  rival = overload("i64", "<<", "i32", each("i64", "i32", "u8"))
  overloads = each(shifts().overloads + [rival], [rival] + shifts().overloads)
  expect Table(machine(overloads), each(Mode.all)) fails RulesError(error)
    and error == :conflicting_overloads("<<", "i64", "i32")
    and "{error}" == "two overloads disagree about i64 << i32"
}

test "a second copy changes no answer" {
  mode = each(Mode.all)
  once = Table(shifts(), mode)
  twice = table_with(shifts(), mode, overloads: [keeping("i64", "<<", "i32")])
  expect twice.audit() == once.audit()
  for operator in once.operators() { expect outcomes(twice, operator) == outcomes(once, operator) }
}

test "its operator and sides are checked" {
  mode = each(Mode.all)
  stray = keeping("i64", ">>", "i32")
  expect table_with(shifts(), mode, overloads: [stray]) fails :undeclared_operator(">>")

  misspelled = each(keeping("money", "<<", "i32"), keeping("i64", "<<", "money"))
  expect table_with(shifts(), mode, overloads: [misspelled]) fails :undeclared_kind("money")

  untyped = each(keeping("whole", "<<", "i32"), keeping("i64", "<<", "whole"))
  expect table_with(shifts(), mode, overloads: [untyped]) fails :not_typed("whole")
}

test "an overload has to keep or name a result, and can't do both" {
  mode = each(Mode.all)
  neither = Overload { operator: "<<", left: "u8", right: "u8" }
  expect table_with(shifts(), mode, overloads: [neither]) fails :undeclared_kind("")

  both = Overload { ..neither, gives: "u8", keeps_left: true }
  expect Table(machine([both]), mode) fails :conflicting_overloads("<<", "u8", "u8")
}

test "to give a kind whose name is empty isn't to keep" {
  var rules = shifts()
  rules.kinds.push("")
  rules.overloads.push(overload("u8", "<<", "u8", ""))
  mode = each(Mode.all)
  expect Table(rules, mode).combine("u8", "<<", "u8").kind == ""

  rules.overloads.push(keeping("u8", "<<", "u8"))
  expect Table(rules, mode) fails :conflicting_overloads("<<", "u8", "u8")
}
