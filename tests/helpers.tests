// How the tests build a table and ask it questions. The rules that they start from are in
// samples.tests and drawn.tests.
import promotion { Literal, Mode, Overload, Promotion, Refusal, Rules, SpecialCase, Table }

// The table for a sample's rules, with these added after its own.
pub fn table_with(
  take sample: Rules,
  mode: Mode,
  cases: [SpecialCase] = [],
  overloads: [Overload] = [],
  literals: [Literal] = [],
) -> Table {
  sample.special_cases.extend(cases)
  sample.overloads.extend(overloads)
  sample.literals.extend(literals)
  Table(sample, mode)
}

// What a user would be shown: the result with its steps, or why it's refused.
pub fn answer(table: Table, left: Str, operator: Str, right: Str) -> Text {
  table.combine(left, operator, right).text() catch refusal { "{refusal}" }
}

pub type Outcome = answer(Promotion) | refused(Refusal)

// What each pair of kinds gets, row by row.
pub fn outcomes(table: Table, operator: Str) -> List<Outcome> {
  table.kinds.flat_map(left => table.kinds.map(right => outcome(table, left, operator, right)))
}

fn outcome(table: Table, left: Str, operator: Str, right: Str) -> Outcome {
  :answer(table.combine(left, operator, right) catch refusal { return :refused(refusal) })
}
