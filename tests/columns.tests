// Columns, which have many cells and few kinds.
import promotion { Mode, Refusal, Table, exact }
import random
import ./drawn { pick, random_rules }
import ./samples { chain, machine }

// The cells go round and round from `varchar5` to `varchar24`, but for the last.
fn cells_ending_in(last: Str) -> List<Text> {
  List.filled_by(999, n => "varchar{5 + n % 20}") + [last]
}

test "a column's answer has one route for each kind of cell" {
  rules = chain("varchar", 255)
  answer = Table(rules, :strict).column(cells_ending_in("varchar255"))
  expect answer.kind == "varchar255" and answer.conversions.size == 21
  expect answer.conversions.get("varchar5")?.steps == rules.widenings[4..]
  expect answer.conversions.get("varchar255")?.steps == []
}

test "a column with no answer says why" {
  table = Table(chain("varchar", 255), each(Mode.all))
  expect table.column(cells_ending_in("varchar0")) fails :unknown_kind("varchar0")
  expect table.column(["varchar5", "text", "blob", "text"]) fails :unknown_kind("text")
  expect table.column([]) fails :no_operands
}

test "a column's literals adapt to a typed cell, and alone they stay a literal" {
  table = Table(machine([]), each(Mode.all))
  column = table.column(["whole", "i16", "fraction", "whole"])
  expect column.kind == "f32"
  expect column.conversions.values().map(conversion => conversion.text())
    == ["whole -> fraction -> f32", "i16 -> f32", "fraction -> f32"]
  expect table.column(["whole", "fraction", "whole"]).kind == "fraction"
}

test "a column's tie is refused, unless another cell decides" {
  var rules = machine([])
  rules.kinds.push("decimal")
  rules.widenings.extend([exact("i32", "decimal"), exact("u32", "decimal")])
  table = Table(rules, each(Mode.all))
  expect table.column(["u32", "i32", "u32"]) fails Refusal(why)
    and "{why}" == "these kinds are equally narrow: i64, decimal"
  expect table.column(["u32", "i32", "u32", "decimal"]).kind == "decimal"
}

test "a column gets the kind, the steps or the refusal that `common` gives" (
  seed: u64,
  mode: Mode,
) {
  table = Table(random_rules(seed), mode)
  names = table.kinds + ["unknown", "missing"]
  var rng = random.new(~seed)
  for size in 0..10 {
    cells =
      List.filled_by(size, _ => pick(if size % 3 == 0 { names } else { table.kinds }, edit rng))
    expected = table.common(cells) catch refusal {
      expect table.column(cells) fails Refusal(same) and same == refusal
      continue
    }

    answer = table.column(cells)
    expect answer.kind == expected.kind
    expect cells.filter_map(cell => answer.conversions.get(cell)) == expected.operands
  }
}

// So the answer's size can't depend on the number of cells.
test "more cells of the same kinds add nothing to a column's answer" (seed: u64, mode: Mode) {
  table = Table(random_rules(seed), mode)
  var rng = random.new(~seed)
  cells = List.filled_by(1 + rng.below(4), _ => pick(table.kinds, edit rng))
  longer = cells + List.filled_by(1 + rng.below(100), _ => pick(cells, edit rng))
  answer = table.column(cells) catch refusal {
    expect table.column(longer) fails Refusal(same) and same == refusal
    return
  }

  expect table.column(longer) == answer
}
