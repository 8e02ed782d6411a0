// Types some formulas for a small spreadsheet, and then audits the rules that it used.
import promotion { Literal, Rules, Signature, SpecialCase, Table, exact, lossy }

fn spreadsheet_rules() -> Rules {
  add_days = SpecialCase { operator: "+", left: ["date"], right: ["int"], effect: :gives("date") }
  decimals = Signature { left: "decimal", right: "decimal", gives: "decimal" }
  Rules {
    kinds: ["int", "decimal", "float", "date"],
    widenings: [exact("int", "decimal"), lossy("decimal", "float")],
    literals: [Literal { name: "whole", default_kind: "int", adapts_to: ["decimal", "float"] }],
    operators: ["+", "/"],
    special_cases: [
      add_days,
      add_days.mirrored(),
      SpecialCase { operator: "+", left: ["date"], right: ["date"], effect: :forbidden },
      SpecialCase { operator: "/", left: ["int"], right: ["int"], effect: :converts(decimals) },
    ],
  }
}

fn print_formula(table: Table, left: Str, operator: Str, right: Str) {
  answer = table.combine(left, operator, right).text() catch refusal { "refused, as {refusal}" }
  Console.print("  {left} {operator} {right}: {answer}")
}

fn main() {
  table = Table(spreadsheet_rules(), :lenient)
  Console.print(table.results_text("+"))

  Console.print("Formulas")
  print_formula(table, "int", "+", "float")
  print_formula(table, "float", "+", "whole")
  print_formula(table, "date", "+", "whole")
  print_formula(table, "int", "/", "int")
  print_formula(table, "date", "+", "date")

  Console.print("\nIn strict mode")
  strict = Table(spreadsheet_rules(), :strict)
  print_formula(strict, "int", "+", "float")

  Console.print("\nA column with three kinds of cell")
  column = strict.column(["int", "whole", "decimal"])
  conversions = column.conversions.values().map(conversion => conversion.text())
  Console.print("  {column.kind} ({conversions.join(", ")})")

  Console.print("\nAudit\n  {table.audit()}")

  // Now int and a new kind both fit in decimal and in long, and neither of those is narrower.
  var rules = spreadsheet_rules()
  rules.kinds.extend(["count", "long"])
  rules.widenings.extend([exact("count", "decimal"), exact("count", "long"), exact("int", "long")])
  audit = Table(rules, :lenient).audit_of("+")
  Console.print("\nAudit of +, after adding count and long")
  for tie in audit.ambiguities { Console.print("  {tie}") }
  for triple in audit.regroupings.first_items(3) { Console.print("  {triple}") }
  Console.print("  {audit.regroupings.size} triples in all")
}
