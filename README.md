# promotion
A formula engine or a data importer has to decide what results when an integer meets a decimal or a date. This package works that out from rules that you declare. It gives you the result's kind and the steps that convert each operand, and it audits your rules for ties and for formulas whose grouping changes the result. It only deals in the names of kinds, and never sees a value.

Add it to a project with `stet add PATH_TO_THIS_FOLDER local/promotion`.

## Using it
Declare your rules, build a table from them once, and then ask the table.

```stet
import local/promotion { Literal, Rules, SpecialCase, Table, exact, lossy }

fn main() {
  rules = Rules {
    kinds: ["int", "decimal", "float", "date"],
    widenings: [exact("int", "decimal"), lossy("decimal", "float")],
    literals: [Literal { name: "whole", default_kind: "int", adapts_to: ["decimal", "float"] }],
    operators: ["+"],
    special_cases: [
      SpecialCase { operator: "+", left: ["date"], right: ["int"], effect: :gives("date") },
    ],
  }

  table = Table(rules, :lenient)

  // Type a pair. One that has no answer fails with the reason.
  Console.print("{table.combine("int", "+", "float")}")
  Console.print("{table.combine("date", "+", "whole")}")
  Console.print(table.combine("int", "+", "date").kind catch refusal { "refused: {refusal}" })

  // Type a column.
  column = table.column(["int", "whole", "decimal", "int"])
  Console.print("the column is {column.kind}")
  for _, conversion in column.conversions { Console.print("  {conversion}") }

  // Audit the table.
  Console.print("{table.audit()}")
}
```
```text
float (int -> decimal ~> float, float)
date (date, whole -> int)
refused: there's no kind that all the operands widen to
the column is decimal
  int -> decimal
  whole -> decimal
  decimal
(date + whole) + date is date, but date + (whole + date) is refused
(date + int) + date is date, but date + (int + date) is refused
```
An answer shows its kind and then each operand's steps, where `~>` is a lossy one. The audit has findings because these rules allow `date + int` and `date + date`, but not `int + date`. For a longer example, run `stet run demo/main.stet`.

### What you declare
- A **kind** is a type of value, such as `int` or `date`.
- A **widening** is a step from one kind to another, which is exact or lossy. Steps chain, so you only declare each link. A `:lenient` table may take any step, and a `:strict` one never takes a lossy one.
- A **literal** is an untyped value in a formula, such as `7`. It becomes its default kind, or any kind that it adapts to, in one step, and widens from there. If 7 fits in a byte and 700 doesn't, declare two sorts of literal. Every other kind is **typed**.
- An [**overload**](#overloads) is one signature of an operator, such as `date - date` giving `int`. It covers every pair that widens to its two sides.
- A [**special case**](#special-cases) makes an exception for exactly the kinds that it names, as by forbidding `date + date`.

A special case comes first. If none applies, an operator that has overloads uses the narrowest that fits. Any other follows **the ordinary rule**: the result is the narrowest kind that all the operands widen to. A tie is always refused. Each operand gets the route with the fewest lossy steps, and then the fewest steps.

### What you can ask
| Call | What it does |
|-|-|
| `Table(rules, mode)` | It builds the table, or fails with a `RulesError` for a mistake such as an undeclared name or a cycle. |
| `combine(left, operator, right)` | It gives the result's `kind`, and a `from`, a `to` and the `steps` for each of the `operands`. |
| `common(operands)` | It does the same by the ordinary rule for any number of operands, such as the branches of an `if`. |
| `column(cells)` | It answers as `common` does, but `conversions` is a Map with one entry for each kind of cell. Use it for columns, since `common` holds a route for every cell. |
| `conversion(from, to)` | It gives the steps from one kind to another. |
| `settle(kind)` | It takes a literal to its default, for the end of a formula. |
| `results(operator)`, `results_text(operator)` | They give the full table, as data or as text. Pass `none` for the ordinary rule. |
| `audit()`, `audit_of(operator)` | They list the ties of kinds (`ambiguities`), the `overload_ties`, and the triples where `(a + b) + c` differs from `a + (b + c)` (`regroupings`). |

A question with no answer fails with a `Refusal`, such as `:no_common_kind`. Promotions, conversions, findings and failures can all be printed.

The audit compares only kinds, under one operator at a time. So even if it's clean, one grouping may be lossy where the other isn't, `(a + b) - c` may differ from `a + (b - c)`, and `a + b` may differ from `b + a`.

## What's proved
These hold for any table that's built. theorems.stet has the same headings, and says where each proof is.

**The table**
- It has just the kinds, operators and steps that you declared, less the lossy steps in strict mode.
- `results` has the kind that `combine` or `common` gives for each pair.
- Every loop ends, and no index, sum or other check in the package's own code can fail.

**The ordinary rule**
- You get an answer exactly when there's one narrowest kind that all the operands widen to, and you get that kind. A kind is narrower than another exactly when declared steps lead from it to that one.
- A tie lists all the tied kinds and no others, and `:no_common_kind` means that there really is none.
- If both modes follow this rule, and lenient mode's answer has no lossy step, strict mode gives the same kind.
- `column` answers exactly when `common` does, with the same kind. It has a conversion to that kind for each kind of cell, and no others.

**Special cases**
- A case applies just to the operands that it names, and to literals that adapt to them as described below. `combine` then does what its effect says, or refuses with `:no_route` if that needs a step that the mode doesn't allow.
- If a case applies in lenient mode, one applies in strict mode too. For a literal it may be a different one, so strict mode can allow a pair that lenient mode forbids.
- `mirrored` swaps the sides of any case.

**Overloads**
- Where no special case applies, you get an answer exactly when one overload that fits is narrower than all the others that do, and you get that one. Literals are read as described below.
- A tie lists all the tied overloads, once each, and no others. `:no_overload` means that none fits.
- If the winner [keeps](#keeping-the-left-operands-kind), a typed left operand isn't converted and the result has its kind. A literal there gets the kind described below. Either way, the result settles to a kind that widens to the winner's left side.
- Whether overloads keep doesn't change which one wins, or which ones tie.
- Reordering or repeating overloads doesn't change whether one wins, the kinds that it converts the operands to, or its result.

**Steps**
- Every step in an answer is one that you declared, and an operand's steps join up from its `from` to its `to`.
- In strict mode no step is lossy. `is_lossy` says yes exactly when some step is.
- If any allowed steps lead from one kind to another, `conversion` finds a route.
- Every route from `conversion`, `combine`, `common` or `column` is a cheapest one between its two kinds.

**Literals**
- If any operand is typed, the result is never a literal.
- Say that `whole` can take `float` without loss, and no case names `float + whole`. Then a case for `float + float` applies to it. If there's no such case, and `+` has no overloads, the result is `float`. That goes for any literal, typed kind and operator, in either order.
- `settle` gives a literal's default, and leaves a typed kind alone.

**The audit**
- It reports every triple whose grouping changes the result's kind, with the right two results, and no other triple.
- It reports every pair that's refused for a tie, with all the tied kinds or overloads, and no other pair.
- `is_clean` says yes exactly when there's no finding.

The proofs take the claims of Stet's libraries as given, and don't rule out a panic inside those, or running out of memory. Three calls of `panic` aren't proved to be unreachable, all where `Table(rules, mode)` sorts the kinds. One is for more than 2^30 kinds or steps, and two would take a fault in Stet's graph library.

## What's only tested
- Which rules are accepted, and the error for the rest, is compared with a plain list of the mistakes in randomly spoiled rules.
- Every pair's answer and every audit is compared with a slow, plain model, on random rules with up to six typed kinds, four literals and three operators. That covers which of two equally cheap routes wins, the kinds that a `:no_route` names, the order of kinds, operators, ties and findings, that no finding is repeated, and that `audit_of` has no other operator's.
- Random rules also show that strict mode takes the same steps for a lossless answer, that `column` has the steps and refusals of `common`, that reordering overloads changes no steps, refusals or audit, and that one operator's overloads leave the others alone.
- The refusals for an unknown name or an empty list, and all printed text, are checked by examples, including those on this page.
- A script times large builds and a long column. The other figures under [Size](#size) were measured by hand.

## The fine points
NOTES.md has the smallest of these, such as the order of `kinds`.

### Narrower kinds
In both modes, one kind is **narrower** than another if declared widenings lead from it to that one, lossy or not. Strict mode only limits what an operand can become, so it may choose a wider kind or find none. Say that `i32` and `u32` each widen exactly to `i64` and to `f64`, and `i64` to `f64` with a loss. Then `i32 + u32` is `i64` in both modes, and only lenient mode allows `i64 + f64`.

### Special cases
A case covers just the operator, kinds and order that it lists, and not kinds that only widen to those. `case.mirrored()` gives the other order.

| Effect | The operands | For example |
|-|-|-|
| `:gives(kind)` | Stay as they are | `date - date` gives `days` |
| `:converts(Signature { left, right, gives })` | Widen to the kinds that you name | `int / int` divides decimals |
| `:compares(kind)` | Widen by the ordinary rule | `int < float` gives `bool` |
| `:forbidden` | Are refused | `date + date` |

A case may give a literal only if every pair that it names is two literals, or the rules are refused with `:not_typed`. A ban doesn't withdraw an overload from other operands, so with `int - int` forbidden, `short - int` still uses that overload.

### Overloads
An overload is for one order of operands, and its sides and result have to be typed, or the rules are refused with `:not_typed`.

```stet
import local/promotion { Literal, Overload, Rules, Table, exact }

fn main() {
  rules = Rules {
    kinds: ["short", "int", "date", "timestamp", "interval"],
    widenings: [exact("short", "int"), exact("date", "timestamp")],
    literals: [Literal { name: "whole", default_kind: "int", adapts_to: ["short"] }],
    operators: ["-", "<<"],
    overloads: [
      Overload { operator: "-", left: "date", right: "date", gives: "int" },
      Overload { operator: "-", left: "timestamp", right: "timestamp", gives: "interval" },
      Overload { operator: "<<", left: "int", right: "int", keeps_left: true },
    ],
  }

  table = Table(rules, :strict)
  Console.print("{table.combine("date", "-", "date")}")
  Console.print("{table.combine("timestamp", "-", "date")}")
  Console.print("{table.combine("short", "<<", "short")}")
  Console.print("{table.combine("whole", "<<", "short")}")
}
```
```text
int (date, date)
interval (timestamp, date -> timestamp)
short (short, short -> int)
int (whole -> int, short -> int)
```
An overload **fits** if each operand widens to its side, by steps that the mode allows. One is narrower than another if both its sides are the same or narrower kinds. So `date - date` is an `int`, although the overload for timestamps fits too.

- If none fits, the refusal is `:no_overload`. The ordinary rule isn't tried, so `int - int` is refused here.
- If there's no single narrowest, it's `:ambiguous_overloads(tied)`, even if their results agree. That lists each one that fits and has no narrower one that does. To settle a tie, add a narrower overload or a special case.

### Keeping the left operand's kind
A shift or a rounding gives back the kind that it was given, so write `keeps_left: true` in place of `gives`. Such an overload fits, wins and ties by its sides as any other does, but the left operand isn't widened and the result has its kind. So a typed operand that only fits with a loss loses nothing, though in strict mode it doesn't fit.

A literal on the left becomes its default beside a typed operand, and stays a literal beside another literal. But if its default doesn't widen to the left side by steps that the mode allows, it becomes that side, which in lenient mode may take a lossy step.

### Literals
A result of literals alone stays a literal where it can, so that `1 + 2` can still adapt. A literal **can take** a typed kind that it becomes in one step or through other literals, but not through a typed kind.

**If no special case names a literal,** it adapts to fit one.
- If it can take the other operand's kind, it counts as that kind and no other. So a ban on `float % float` covers `float % whole`.
- If it can't, it tries its default and then the other typed kinds that it becomes in one step, in the order that you listed them.
- Two literals count as their defaults.

Strict mode tries this without the lossy steps first. If no case fits, the one that lenient mode would use still applies, and is refused if it needs a lossy step.

A literal can thus fit a case that its default wouldn't. If `whole` lists `float` and can't take `byte`, forbidding `byte % float` forbids `byte % whole` too, unless that pair has a case of its own. The audit doesn't look for this, so check `results_text`.

**Overloads read a literal in up to three ways.** The first that any overload fits decides, even if it ties.
1. A literal that can take its typed neighbor's kind, by steps that the mode allows, counts as that kind.
2. Each literal counts as its default, which may widen its neighbor.
3. Each literal counts as itself, and so fits any side that it widens to.

Two literals then stay a literal if the ordinary rule gives one, and the winner's sides and named result are all that literal's default.

## Size
A table's memory grows with the square of its kinds, and at practical sizes so does the time to build it. 100 kinds took 2 ms, and 3,002 decimal kinds took 2 s and 770 MB. Many widenings or large ties cost more.

`combine` takes under a microsecond if the routes are short, but it looks through all of its operator's overloads, which took 80 µs for 10,000. A column of a million cells takes a few MB besides the cells, where `common` could take over 20 GB.

An audit's time grows with the cube of the kinds, and it holds all its findings in memory. With four operators it took 20 ms for 100 kinds, and over 10 s for 1,000. With 1,000 kinds and 1,000 overloads, one operator can take most of a minute.
