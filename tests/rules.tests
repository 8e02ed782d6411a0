import promotion { Mode, Rules, Table, exact, lossy }

test "kinds are listed narrow first, and otherwise as they were declared" {
  rules = Rules { kinds: ["date", "long", "int", "text"], widenings: [exact("int", "long")] }
  expect Table(rules, :lenient).kinds == ["date", "int", "long", "text"]
  expect Table(Rules { kinds: [] }, :lenient).kinds == []
}

test "a kind has to be declared, and only once" {
  mode = each(Mode.all)
  expect Table(Rules { kinds: ["int", "long", "int"] }, mode) fails :duplicate_kind("int")

  widening = each(lossy("int", "lnog"), exact("lnog", "int"))
  rules = Rules { kinds: ["int", "long"], widenings: [widening] }
  expect Table(rules, mode) fails :undeclared_kind("lnog")
}

test "a widening may be repeated, but not contradicted" {
  var rules = Rules { kinds: ["a", "b"], widenings: [exact("a", "b"), exact("a", "b")] }
  expect Table(rules, :strict).conversion("a", "b").steps == [exact("a", "b")]

  rules.widenings.push(lossy("a", "b"))
  expect Table(rules, :strict) fails :both_exact_and_lossy("a", "b")
}

test "a cycle is refused, even if strict mode would leave out one of its steps" {
  widenings = [exact("a", "b"), exact("b", "c"), lossy("c", "a"), exact("c", "d")]
  rules = Rules { kinds: ["a", "b", "c", "d"], widenings }
  expect Table(rules, each(Mode.all)) fails :cycle(["b", "c", "a"])

  looped = Rules { kinds: ["a"], widenings: [exact("a", "a")] }
  expect Table(looped, :lenient) fails :cycle(["a"])
}
