// Columns, which have many cells and few kinds.
import promotion { Table }
import ./samples { varchars }

// The cells go round and round from `varchar5` to `varchar24`, but for the last.
fn cells_ending_in(last: Str) -> List<Text> {
  List.filled_by(999, n => "varchar{5 + n % 20}") + [last]
}

test "a column's answer has one route for each kind of cell" {
  answer = Table(varchars(), :strict).common(cells_ending_in("varchar255"))
  expect answer.kind == "varchar255" and answer.operands.size == 21
}
