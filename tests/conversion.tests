import promotion { Conversion, Rules, Table, exact, lossy }
import ./samples

test "a conversion lists its steps, and avoids a loss if it can" {
  table = Table(samples.numbers(), :lenient)
  steps = [exact("byte", "int"), exact("int", "float")]
  expect table.conversion("byte", "float") == Conversion { from: "byte", to: "float", steps }
  expect not table.conversion("byte", "float").is_lossy()
  expect table.conversion("date", "date").steps == []
}

test "only lenient mode takes a lossy step" {
  conversion = Table(samples.numbers(), :lenient).conversion("long", "float")
  expect conversion.steps == [lossy("long", "float")] and conversion.is_lossy()

  strict = Table(samples.numbers(), :strict)
  expect strict.conversion("long", "float") fails :no_route("long", "float")
}

test "nothing narrows, and an unknown kind is named" {
  table = Table(samples.numbers(), :lenient)
  expect table.conversion("long", "int") fails :no_route("long", "int")
  expect table.conversion("int", "Long") fails :unknown_kind("Long")
}

test "one lossy step makes a conversion lossy, wherever it comes" {
  widenings = [exact("int", "decimal"), lossy("decimal", "float"), exact("float", "complex")]
  table = Table(Rules { kinds: ["int", "decimal", "float", "complex"], widenings }, :lenient)
  expect table.conversion(each("int", "decimal"), each("float", "complex")).is_lossy()
  expect table.common(["complex", "int", "float"]).is_lossy()
  expect not table.conversion("int", each("int", "decimal")).is_lossy()
}
