// A lossy widening makes one kind narrower than another, even where it can't be taken.
import promotion { Mode, Rules, Table, exact, lossy }
import ./helpers { answer }
import ./samples { machine, overload, special }

test "a sum, a column and a comparison that lose nothing have an answer in both modes" {
  special_cases = [special("i32", "<<", "u32", :compares("u8"))]
  table = Table(Rules { ..machine([]), special_cases }, each(Mode.all))
  expect answer(table, "i32", "+", "u32") == "i64 (i32 -> i64, u32 -> i64)"
  expect table.common(["u32", "i16", "i32"]).text()
    == "i64 (u32 -> i64, i16 -> i32 -> i64, i32 -> i64)"
  expect answer(table, "i32", "<<", "u32") == "u8 (i32 -> i64, u32 -> i64)"
}

test "the audit has no tie, but finds where strict mode can't take the step" {
  expect Table(machine([]), each(Mode.all)).audit_of("+").ambiguities == []

  strict = Table(machine([]), :strict)
  expect strict.combine("i64", "+", "f64") fails :no_common_kind

  text = strict.audit_of("+").text()
  expect text.lines().has("(i32 + u32) + f64 is refused, but i32 + (u32 + f64) is f64")
}

test "without that widening, the two kinds tie" {
  var rules = machine([])
  rules.widenings.retain(step => step != lossy("i64", "f64"))
  expect answer(Table(rules, each(Mode.all)), "i32", "+", "u32")
    == "these kinds are equally narrow: i64, f64"
}

test "it decides between overloads, but doesn't let one fit in strict mode" {
  rules = machine([overload("i64", "+", "i64", "i64"), overload("f64", "+", "f64", "f64")])
  table = Table(rules, each(Mode.all))
  expect answer(table, "i32", "+", "i32") == "i64 (i32 -> i64, i32 -> i64)"
  expect answer(table, "whole", "+", "whole") == "i64 (whole -> i32 -> i64, whole -> i32 -> i64)"
  expect Table(rules, :strict).combine("i64", "+", "f64") fails :no_overload
}

test "a tie leaves out a kind that's only wider with a loss" {
  var rules = machine([])
  rules.kinds.push("decimal")
  rules.widenings.extend([exact("i32", "decimal"), exact("u32", "decimal")])
  expect answer(Table(rules, each(Mode.all)), "i32", "+", "u32")
    == "these kinds are equally narrow: i64, decimal"
}

test "a kind is narrower even by way of one that the operands can't become" {
  rules = Rules {
    kinds: ["a", "b", "near", "between", "far"],
    widenings: [
      exact("a", "near"),
      exact("a", "far"),
      exact("b", "near"),
      exact("b", "far"),
      lossy("near", "between"),
      exact("between", "far"),
    ],
    operators: ["+"],
  }

  expect answer(Table(rules, each(Mode.all)), "a", "+", "b") == "near (a -> near, b -> near)"
  expect answer(Table(rules, :lenient), "a", "+", "between")
    == "between (a -> near ~> between, between)"
  expect answer(Table(rules, :strict), "a", "+", "between") == "far (a -> far, between -> far)"
}
