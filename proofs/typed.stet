// Why a typed value never becomes a literal, which could then narrow with no loss reported.

part of promotion

// If either operand is typed, the result is never a literal, under any operator or none.
pub proof fn a_typed_operand_has_a_typed_result(
  table: Table,
  left: Text,
  operator: Str?,
  right: Text,
) {
  require not table.rules.is_literal(left) or not table.rules.is_literal(right)
  claim if table.kind_of(left, operator, right) is some(kind) { not table.rules.is_literal(kind) }
}

// The same goes for any number of operands.
pub proof fn a_typed_cell_has_a_typed_column(table: Table, operands: [Text], typed: Text) {
  require operands.has(typed), not table.rules.is_literal(typed)
  claim if table.common(operands) returns answer { not table.rules.is_literal(answer.kind) }
}
