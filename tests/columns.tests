// Columns, which have many cells and few kinds.
import promotion { Mode, Refusal, Table }
import random
import ./drawn { pick, random_rules }
import ./samples { varchars }

// The cells go round and round from `varchar5` to `varchar24`, but for the last.
fn cells_ending_in(last: Str) -> List<Text> {
  List.filled_by(999, n => "varchar{5 + n % 20}") + [last]
}

test "a column's answer has one route for each kind of cell" {
  answer = Table(varchars(), :strict).common(cells_ending_in("varchar255"))
  expect answer.kind == "varchar255" and answer.operands.size == 21
}

// So the answer's size can't depend on the number of cells.
test "more cells of the same kinds add nothing to a column's answer" (seed: u64, mode: Mode) {
  table = Table(random_rules(seed), mode)
  var rng = random.new(~seed)
  cells = List.filled_by(1 + rng.below(4), _ => pick(table.kinds, edit rng))
  longer = cells + List.filled_by(1 + rng.below(100), _ => pick(cells, edit rng))
  answer = table.common(cells) catch refusal {
    expect table.common(longer) fails Refusal(same) and same == refusal
    return
  }

  expect table.common(longer) == answer
}
