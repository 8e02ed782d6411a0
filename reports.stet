// Answers and findings as text for people to read.

part of promotion

import unicode

// Such as "int -> long ~> float", where ~> is a lossy step.
Conversion is Shown {
  fn text(self) -> Text {
    var text = copy @from
    for step in @steps {
      text.add(" {if step.is_lossy { "~>" } else { "->" }} {step.to}")
    }

    text
  }
}

Promotion is Shown {
  fn text(self) -> Text {
    "{@kind} ({@operands.map(operand => operand.text()).join(", ")})"
  }
}

Ambiguity is Shown {
  fn text(self) -> Text {
    "{@left} {symbol(@operator)} {@right} could be {@tied.join(" or ")}"
  }
}

OverloadTie is Shown {
  fn text(self) -> Text {
    "{@left} {@operator} {@right} could be {sides(@tied).join(" or ")}"
  }
}

Regrouping is Shown {
  fn text(self) -> Text {
    operator = symbol(@operator)
    left = "({@first} {operator} {@second}) {operator} {@third} {outcome(@left_first)}"
    right = "{@first} {operator} ({@second} {operator} {@third}) {outcome(@right_first)}"
    "{left}, but {right}"
  }
}

// One line for each finding.
Audit is Shown {
  fn text(self) -> Text {
    if @is_clean() {
      return "nothing is ambiguous, and no grouping changes a result"
    }

    lines = @ambiguities.map(found => found.text())
      + @overload_ties.map(found => found.text())
      + @regroupings.map(found => found.text())
    lines.join("\n")
  }
}

// Lays out `results` in columns, with a dot where a pair is refused.
pub fn Table.results_text(self, operator: Str?) -> Text fails Refusal {
  var rows: List<List<Text>> = [[symbol(operator)] + @kinds]
  for at, results in @results(operator) {
    rows.push([@kinds[at]] + results.map(kind => kind else "."))
  }

  unicode.format_table(rows, [])
}

// The ordinary rule has no operator of its own.
fn symbol(operator: Str?) -> Text { operator else "with" }

// Such as "date + int", for each overload.
fn sides(overloads: [Overload]) -> List<Text> {
  overloads.map(overload => "{overload.left} {overload.operator} {overload.right}")
}

fn outcome(kind: Str?) -> Text {
  if kind is some(name) { "is {name}" } else { "is refused" }
}
