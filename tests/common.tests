import promotion { Conversion, Promotion, Rules, Table, exact, lossy }
import ./samples

test "the result is the narrowest kind, with each operand's steps" {
  table = Table(samples.numbers(), :lenient)
  expect table.common(["long", "byte"]) == Promotion {
    kind: "long",
    operands: [
      Conversion { from: "long", to: "long", steps: [] },
      Conversion { from: "byte", to: "long", steps: [exact("byte", "int"), exact("int", "long")] },
    ],
  }

  expect table.common(["date"]).kind == "date"
}

test "a question with no answer says why" {
  table = Table(samples.numbers(), :lenient)
  expect table.common(["int", "date"]) fails :no_common_kind
  expect table.common(["int", "time"]) fails :unknown_kind("time")
  expect table.common([]) fails :no_operands
}

test "two equally narrow kinds are an error, unless another operand decides" {
  table = Table(samples.tied(), :lenient)
  expect table.common(["int", "unsigned"]) fails :ambiguous(["long", "float"])
  expect table.common(["int", "unsigned", "float"]).kind == "float"
}

test "strict mode refuses a loss, or goes wider to avoid it" {
  var rules = samples.numbers()
  expect Table(rules, :strict).common(["long", "float"]) fails :no_common_kind

  rules.kinds.push("fraction")
  rules.widenings.extend([exact("long", "fraction"), exact("float", "fraction")])
  lenient = Table(rules, :lenient).common(["long", "float"])
  strict = Table(rules, :strict).common(["long", "float"])
  expect lenient.kind == "float" and lenient.is_lossy()
  expect strict.kind == "fraction" and not strict.is_lossy()
}

test "a lossy widening that breaks a tie breaks it in strict mode too" {
  rules = Rules { ..samples.tied(), widenings: samples.tied().widenings + [lossy("long", "float")] }
  expect Table(rules, :lenient).common(["int", "unsigned"]).kind == "long"
  expect Table(rules, :strict).common(["int", "unsigned"]).kind == "long"
}
