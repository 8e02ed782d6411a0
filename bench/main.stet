// Runs the largest inputs through an optimized build, and panics if one is wrong or too slow.
import promotion { Mode, Rules, Table, exact }
import random

fn check(name: Str, holds: Bool) {
  if not holds { panic("{name} has the wrong answer") }
}

fn check_time(name: Str, start: MonotonicTime, limit: Duration) {
  time = Clock.monotonic() - start
  Console.print("{name} took {time}")
  if time > limit { panic("{name} should take under {limit}") }
}

// Each of `varchar1` to the last widens to the next.
fn varchars(count: Size) -> Rules {
  kinds = List.filled_by(count, n => "varchar{n + 1}")
  Rules { kinds, widenings: List.filled_by(count - 1, n => exact(kinds[n], kinds[n + 1])) }
}

fn check_column(mode: Mode) {
  var cells = List.filled_by(999_999, n => "varchar{5 + n % 20}")
  cells.push("varchar255")

  start = Clock.monotonic()
  table = Table(varchars(255), mode)
  column = table.column(cells)
  steps = cells.map(cell => column.conversions.get(cell)?.steps.size)
  check_time("a million cells", start, 2s)
  check("the column", column.kind == "varchar255" and steps[999_999] == 0)
  for n in 0..999_999 { check("a cell", steps[n] == 250 - n % 20) }

  cells[999_999] = "varchar0"
  answer = table.column(cells).kind catch refusal { "{refusal}" }
  check("the misspelled column", answer == "no kind is named varchar0")
}

// A kind for each precision up to 76, and each scale up to that precision.
fn decimals() -> Rules {
  var rules = Rules { kinds: [], operators: ["+"] }
  for precision in 1..=76 {
    for scale in 0..=precision {
      name = "d{precision}_{scale}"
      rules.kinds.push(name)
      if precision == 76 { continue }
      rules.widenings.push(exact(name, "d{precision + 1}_{scale}"))
      rules.widenings.push(exact(name, "d{precision + 1}_{scale + 1}"))
    }
  }

  rules
}

fn timed_table(name: Str, rules: Rules, mode: Mode) -> Table {
  start = Clock.monotonic()
  table = Table(rules, mode)
  check_time("building {name}", start, 10s)
  table
}

fn check_decimals(mode: Mode) {
  table = timed_table("the decimals", decimals(), mode)
  check("d5_2 + d6_0", table.combine("d5_2", "+", "d6_0").kind == "d8_2")
  check("d38_0 + d38_38", table.combine("d38_0", "+", "d38_38").kind == "d76_38")

  refusal = table.combine("d76_0", "+", "d1_1").kind catch why { "{why}" }
  check("d76_0 + d1_1", refusal == "there's no kind that all the operands widen to")
}

// Each kind widens to some that are drawn from the next `span`, where those exist.
fn drawn(count: Size, exits: Size, span: Size) -> Rules {
  var rules = Rules { kinds: List.filled_by(count, n => "k{n}") }, rng = random.new(1)
  for from in 0..count {
    for _ in 0..exits {
      to = from + 1 + rng.below(span)
      if to < count { rules.widenings.push(exact("k{from}", "k{to}")) }
    }
  }

  rules
}

// Each of the first half widens to each of the second, so those all tie for any two of the first.
fn tied(count: Size) -> Rules {
  var rules = Rules { kinds: List.filled_by(count, n => "k{n}") }
  for from in 0..count / 2 {
    for to in count / 2..count { rules.widenings.push(exact("k{from}", "k{to}")) }
  }

  rules
}

// The limit isn't just for decimals, so this tries rules of other shapes.
fn check_shapes() {
  _ = timed_table("unrelated kinds", drawn(3000, exits: 0, span: 1), :strict)
  _ = timed_table("a chain", drawn(3000, exits: 1, span: 1), :lenient)
  _ = timed_table("a tree", drawn(3000, exits: 1, span: 100), :strict)
  _ = timed_table("a tangle", drawn(3000, exits: 3, span: 30), :lenient)
  _ = timed_table("wide ties", tied(700), :strict)
}

fn main() {
  check_shapes()
  for mode in Mode.all {
    check_column(mode)
    check_decimals(mode)
  }
}
