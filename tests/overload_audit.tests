import promotion { Mode, OverloadTie, Rules, Table, exact }
import ./samples { overload, special, sql }

test "an operator's full table follows its overloads" {
  table = Table(sql(), each(Mode.all))
  [date, timestamp] =
    ["date", "timestamp"].filter_map(kind => table.kinds.find(kind)) else panic("both are declared")

  results = table.results("-")
  expect results[date][date] == "i32" and results[timestamp][date] == "interval"
  expect results[0].all(kind => kind is none)
}

test "an audit has each tie between overloads, and none of the ties that they replace" {
  table = Table(sql(), each(Mode.all))
  audit = table.audit_of("+")
  tied = [overload("i32", "+", "i32", "i32"), overload("f32", "+", "f32", "f32")]
  expect audit.ambiguities == []
    and audit.overload_ties == [
      OverloadTie { operator: "+", left: "i16", right: "u16", tied },
      OverloadTie { operator: "+", left: "u16", right: "i16", tied },
      OverloadTie { operator: "+", left: "u16", right: "u16", tied },
    ]

  text = audit.text()
  expect text.lines()[0] == "i16 + u16 could be i32 + i32 or f32 + f32"
  expect text.lines()
    .has("(date + i32) + interval is timestamp, but date + (i32 + interval) is refused")

  expect table.audit_of("<").ambiguities == [] and table.audit_of("<").overload_ties == []
  expect table.audit().overload_ties == audit.overload_ties
}

test "a special case settles a tie between overloads, or compares and ties by kinds" {
  special_cases = [
    special("i16", "+", "u16", :gives("i32")),
    special("u16", "+", "i16", :compares("bool")),
  ]

  audit = Table(Rules { ..sql(), special_cases }, each(Mode.all)).audit_of("+")
  expect audit.text().lines()[..3] == [
    "u16 + whole could be i32 or f32",  // The literal adapts to fit the comparison.
    "u16 + i16 could be i32 or f32",
    "u16 + u16 could be i32 + i32 or f32 + f32",
  ]

  expect audit.ambiguities.size == 2 and audit.overload_ties.size == 1
}

// Nothing takes a bool, so no grouping has a result and no triple is reported.
test "a tie between overloads is enough to spoil an audit" {
  rules = Rules {
    kinds: ["int", "long", "bool"],
    widenings: [exact("int", "long")],
    operators: ["<"],
    overloads: [overload("int", "<", "long", "bool"), overload("long", "<", "int", "bool")],
  }

  audit = Table(rules, each(Mode.all)).audit()
  expect not audit.is_clean() and "{audit}" == "int < int could be int < long or long < int"
}
