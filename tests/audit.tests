import promotion { Ambiguity, Mode, Regrouping, Rules, SpecialCase, Table, exact }
import ./samples { special }

test "the full table has a cell for every pair" {
  rules = Rules {
    kinds: ["int", "long", "date"],
    widenings: [exact("int", "long")],
    operators: ["+"],
    special_cases: [special("date", "+", "int", :gives("date"))],
  }

  table = Table(rules, :lenient)
  expect table.results(none)
    == [["int", "long", none], ["long", "long", none], [none, none, "date"]]
  expect table.results("+")[2] == ["date", none, "date"]
  expect table.results("-") fails :unknown_operator("-")
}

test "a table with no ties and no special cases is clean" {
  expect Table(samples.numbers(), each(Mode.all)).audit().is_clean()
  expect Table(Rules { kinds: [] }, :strict).audit().is_clean()
}

test "a tie is reported for each operator that has no special case for it" {
  special_cases = [special("int", "+", "unsigned", :gives("long"))]
  table = Table(Rules { ..samples.tied(), operators: ["+"], special_cases }, :lenient)
  tied: List<Text> = ["long", "float"]
  expect table.audit().ambiguities == [
    Ambiguity { operator: none, left: "int", right: "unsigned", tied },
    Ambiguity { operator: none, left: "unsigned", right: "int", tied },
    Ambiguity { operator: "+", left: "unsigned", right: "int", tied },
  ]
}

test "a triple is reported if only one of its groupings has a result" {
  found = Table(samples.tied(), :lenient).audit().regroupings
  expect found.size == 8
  expect found[0] == Regrouping {
    operator: none,
    first: "int",
    second: "unsigned",
    third: "long",
    left_first: none,
    right_first: "long",
  }
}

test "a triple is reported if its groupings give different kinds" {
  rules = Rules {
    kinds: ["bool", "byte", "int"],
    widenings: [exact("bool", "byte"), exact("byte", "int")],
    operators: ["+"],
    special_cases: [special("bool", "+", "bool", :gives("int"))],
  }

  table = Table(rules, :strict)
  [one, other] = table.audit().regroupings else panic("there should be two")
  expect (one.first, one.second, one.third) == ("bool", "bool", "byte")
  expect one.operator == "+" and one.left_first == "int" and one.right_first == "byte"
  expect (other.first, other.second, other.third) == ("byte", "bool", "bool")
  expect other.left_first == "byte" and other.right_first == "int"

  expect table.audit_of(none).is_clean()
  expect table.audit_of("+") == table.audit() and not table.audit().is_clean()
  expect table.audit_of("-") fails :unknown_operator("-")
}

// With the wide kinds forbidden, no grouping of a tied pair has a result, so no triple is reported.
test "a tie alone is enough to spoil an audit" {
  (narrow, wide): (List<Text>, List<Text>) = (["int", "unsigned"], ["long", "float"])
  case = SpecialCase { operator: "+", left: narrow, right: wide, effect: :forbidden }
  rules = Rules { ..samples.tied(), operators: ["+"], special_cases: [case, case.mirrored()] }
  audit = Table(rules, :lenient).audit_of("+")
  expect audit.regroupings == [] and not audit.is_clean()
  expect "{audit}" == "int + unsigned could be long or float\nunsigned + int could be long or float"
}
