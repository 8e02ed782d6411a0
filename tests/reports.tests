import promotion { Refusal, Rules, RulesError, Table }
import ./samples { special }

test "an answer shows each operand's steps, and marks the lossy ones" {
  answer = Table(samples.numbers(), :lenient).common(["byte", "long", "float"])
  expect "{answer}" == "float (byte -> int -> float, long ~> float, float)"
}

test "an audit has a line for each finding" {
  lines = Table(samples.tied(), :strict).audit().text()
  expect lines.lines().size == 10
  expect lines.lines()[0] == "int with unsigned could be long or float"
  expect lines.lines()[2]
    == "(int with unsigned) with long is refused, but int with (unsigned with long) is long"

  clean = Table(samples.numbers(), :strict).audit()
  expect "{clean}" == "nothing is ambiguous, and no grouping changes a result"
}

test "the table has a row for each left operand" {
  special_cases = [special("date", "+", "days", :gives("date"))]
  table = Table(Rules { kinds: ["date", "days"], operators: ["+"], special_cases }, :strict)
  expect table.results_text("+") == "+     date  days\ndate  date  date\ndays  .     days\n"
}

test "an error names the kinds that it's about" {
  expect "{Refusal.ambiguous(["a", "b"])}" == "these kinds are equally narrow: a, b"
  expect "{Refusal.no_route("a", "b")}" == "no allowed steps lead from a to b"
  expect "{RulesError.cycle(["a", "b"])}" == "these kinds widen in a circle: a, b"
  expect "{RulesError.conflicting_cases("+", "a", "b")}" == "two special cases disagree about a + b"
  expect "{RulesError.conflicting_overloads("+", "a", "b")}" == "two overloads disagree about a + b"
}

test "a question about what wasn't declared says so" {
  expect "{Refusal.unknown_kind("a")}" == "no kind is named a"
  expect "{Refusal.unknown_operator("+")}" == "no operator is named +"
  expect "{Refusal.no_operands}" == "there are no operands"
}

fn message(error: RulesError) -> Text { "{error}" }

test message {
  :duplicate_kind("a")            => "the kind a is declared twice"
  :undeclared_kind("a")           => "the kind a isn't declared"
  :not_typed("a")                 => "the literal a is used where a typed kind is needed"
  :both_exact_and_lossy("a", "b") => "the widening from a to b is both exact and lossy"
  :duplicate_operator("+")        => "the operator + is declared twice"
  :undeclared_operator("+")       => "the operator + isn't declared"
  :cannot_convert("a", "b")       => "a special case needs a to widen to b, and it doesn't"
}
