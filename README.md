# promotion
Type promotion tables, for formula engines and data importers. Declare your kinds of value, which widen to which, and the exceptions that your operators make. The package gives the result kind for any operands, with each one's conversion steps, and finds the ties and the triples whose grouping changes the result.

Add it to a project with `stet add PATH_TO_THIS_FOLDER local/promotion`.

```stet
import local/promotion { Literal, Rules, SpecialCase, Table, exact, lossy }

fn main() {
  rules = Rules {
    kinds: ["int", "decimal", "float", "date"],
    widenings: [exact("int", "decimal"), lossy("decimal", "float")],
    literals: [Literal { name: "whole", default_kind: "int", adapts_to: ["decimal", "float"] }],
    operators: ["+"],
    special_cases: [
      SpecialCase { operator: "+", left: ["date"], right: ["int"], effect: :gives("date") },
    ],
  }

  table = Table(rules, :lenient)
  Console.print("{table.combine("int", "+", "float")}")   // float (int -> decimal ~> float, float)
  Console.print("{table.combine("date", "+", "whole")}")  // date (date, whole -> int)
  Console.print("{table.audit()}")
}
```
`~>` marks a lossy step, and with `:strict` the first sum is refused. The audit shows that these rules forgot `int + date`:
```text
(date + whole) + date is date, but date + (whole + date) is refused
(date + int) + date is date, but date + (int + date) is refused
```
demo/main.stet is a longer example, which `stet run demo/main.stet` builds and runs.

## The calls
| Call | What it gives |
|-|-|
| `Table(rules, mode)` | The table, in `:lenient` or `:strict` mode. It fails with a `RulesError` for a mistake such as an undeclared name, a cycle or two special cases that disagree. |
| `combine(left, operator, right)` | A `Promotion`: the result's `kind`, and for each of the `operands` its `from`, `to` and `steps`. |
| `common(operands)` | The same for any number of operands and no operator, as for the cells of a column. |
| `conversion(from, to)` | The steps from one kind to another. |
| `settle(kind)` | The step from a literal to its default kind, for the end of a formula. |
| `results(operator)`, `results_text(operator)` | The full table, as data or for printing. Pass `none` for the ordinary rule. |
| `audit()`, `audit_of(operator)` | The `ambiguities`, which are pairs with a tie, and the `regroupings`, which are triples where `(a + b) + c` differs from `a + (b + c)`. |

A question with no answer fails with a `Refusal`, such as `:no_common_kind` or `:ambiguous(kinds)`. Answers, findings and failures can all be printed.

## How a result is chosen
**The ordinary rule.** The result is the narrowest kind that all the operands widen to, and a tie is refused. Each operand gets the route with the fewest lossy steps, and then the fewest steps. Strict mode leaves the lossy widenings out, so it may choose a wider kind or find none.

**Special cases** cover just the operator, kinds and order that they list. `case.mirrored()` gives the other order.

| Effect | The operands | For example |
|-|-|-|
| `:gives(kind)` | Stay as they are | `date - date` gives `days` |
| `:converts(Signature { left, right, gives })` | Widen to the kinds that you name | `int / int` divides decimals |
| `:compares(kind)` | Widen by the ordinary rule | `int < float` gives `bool` |
| `:forbidden` | Are refused | `date + date` |

**Literals** become their default, or any kind that they adapt to, in one step, and widen from there. A result of literals alone stays a literal where it can. The package never sees a value, so if 7 fits in a byte and 700 doesn't, declare two sorts of literal. If no special case names a literal, it adapts to fit one:
- If it can take the other operand's kind, it counts as that kind.
- If it can't, it tries its default and then its other kinds, in the order that you listed them.
- Two literals count as their defaults.

## What's proved
- Where no special case applies, `combine` and `common` answer exactly when there's one narrowest kind that all the operands widen to, and they give that kind. So a tie is always refused.
- Every step in an answer is one that you declared, and an operand's steps join up from its `from` to its `to`. In strict mode none of them is lossy.
- If any allowed steps lead from one kind to another, `conversion` finds a route, and no other has fewer lossy steps, or as many and is shorter.
- The audit reports every triple whose grouping changes the result that `combine` or `common` gives. Each one that it reports does change, and has the right two results.
- By the ordinary rule, a literal beside a kind that it adapts to gives that kind.

These are about calls that return: that none panics is only tested. Also only tested are which rules are accepted, which special case applies and what it does, the audit's list of ties, `results`, the kind that `settle` picks, and all printed text. Beside the examples, tests compare pairs, columns and audits with a slow, plain model on random rules.

## Size
Building a table and auditing an operator both take time that grows with the cube of the number of kinds. With 100 kinds and four operators, building took 4 ms and a clean audit 16 ms. With 1,000 they took about 10 s each. `combine` takes under a microsecond if the routes are short. An audit holds all its findings in memory.
