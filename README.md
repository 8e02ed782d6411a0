# promotion
Type promotion tables, for formula engines and data importers. Declare your kinds of value, which widen to which, and your operators' overloads and exceptions. The package gives the result kind for any operands, with each one's conversion steps, and finds the ties and the triples whose grouping changes the result.

Add it to a project with `stet add PATH_TO_THIS_FOLDER local/promotion`.

```stet
import local/promotion { Literal, Rules, SpecialCase, Table, exact, lossy }

fn main() {
  rules = Rules {
    kinds: ["int", "decimal", "float", "date"],
    widenings: [exact("int", "decimal"), lossy("decimal", "float")],
    literals: [Literal { name: "whole", default_kind: "int", adapts_to: ["decimal", "float"] }],
    operators: ["+"],
    special_cases: [
      SpecialCase { operator: "+", left: ["date"], right: ["int"], effect: :gives("date") },
    ],
  }

  table = Table(rules, :lenient)
  Console.print("{table.combine("int", "+", "float")}")   // float (int -> decimal ~> float, float)
  Console.print("{table.combine("date", "+", "whole")}")  // date (date, whole -> int)
  Console.print("{table.audit()}")
}
```
`~>` marks a lossy step, and with `:strict` the first sum is refused. These rules forgot `int + date`, and since they allow `date + date`, that changes two groupings in the audit:
```text
(date + whole) + date is date, but date + (whole + date) is refused
(date + int) + date is date, but date + (int + date) is refused
```
demo/main.stet is a longer example, which `stet run demo/main.stet` builds and runs.

## The calls
| Call | What it gives |
|-|-|
| `Table(rules, mode)` | The table, in `:lenient` or `:strict` mode. It fails with a `RulesError` for a mistake such as an undeclared name, a cycle, or two special cases or overloads that disagree. |
| `combine(left, operator, right)` | A `Promotion`: the result's `kind`, and for each of the `operands` its `from`, `to` and `steps`. |
| `common(operands)` | The same for any number of operands and no operator, as for the branches of an `if`. |
| `column(cells)` | A `Column`: the cells' common `kind`, and `conversions`, a Map from each kind of cell to its `from`, `to` and `steps`. |
| `conversion(from, to)` | The steps from one kind to another. |
| `settle(kind)` | The step from a literal to its default kind, for the end of a formula. |
| `results(operator)`, `results_text(operator)` | The full table, as data or for printing. Pass `none` for the ordinary rule. |
| `audit()`, `audit_of(operator)` | The `ambiguities`, which are pairs with a tie between kinds, the `overload_ties`, and the `regroupings`, which are triples where `(a + b) + c` differs from `a + (b + c)`. |

A question with no answer fails with a `Refusal`, such as `:no_common_kind` or `:ambiguous(kinds)`. Promotions, conversions, findings and failures can all be printed.

**For a column, use `column`.** It gives the same kind, steps and refusals as `common`, and `answer.conversions.get(cell)` has any cell's steps. But it holds each route once, where `common` holds a copy for every cell. For a million cells with routes of 240 steps, `column` takes a few MB besides the cells, and `common` would take over 20 GB.

## How a result is chosen
A special case comes first. If none applies, an operator that has [overloads](#overloads) uses them, and any other follows the ordinary rule.

**The ordinary rule.** The result is the narrowest kind that all the operands widen to, and a tie is refused. Each operand gets the route with the fewest lossy steps, and then the fewest steps.

In both modes, one kind is **narrower** than another if declared widenings lead from it to that one, lossy or not. Strict mode only limits what an operand can become, so it may choose a wider kind or find none. But where both modes follow this rule, it gives any answer that lenient mode reaches with no loss. Say that `i32` and `u32` each widen exactly to `i64` and to `f64`, and `i64` to `f64` with a loss. Then `i32 + u32` is `i64` in both modes, and only lenient mode allows `i64 + f64`.

**Special cases** cover just the operator, kinds and order that they list, and not kinds that only widen to those. `case.mirrored()` gives the other order.

| Effect | The operands | For example |
|-|-|-|
| `:gives(kind)` | Stay as they are | `date - date` gives `days` |
| `:converts(Signature { left, right, gives })` | Widen to the kinds that you name | `int / int` divides decimals |
| `:compares(kind)` | Widen by the ordinary rule | `int < float` gives `bool` |
| `:forbidden` | Are refused | `date + date` |

A case's result may be a literal only if every pair that it names is two literals, as when `whole / whole` gives `fraction`. Otherwise the rules are refused with `:not_typed`, since a value worked out from a typed one could then narrow with no loss reported.

**Literals** become their default, or any kind that they adapt to, in one step, and widen from there. A result of literals alone stays a literal where it can. The package never sees a value, so if 7 fits in a byte and 700 doesn't, declare two sorts of literal. If no special case names a literal, it adapts to fit one:
- If it can take the other operand's kind, it counts as that kind and no other. It **can take** a typed kind that it becomes in one step, or through any number of other literals, but not through a typed kind. So if `whole` adapts to `fraction`, and that to `float`, a ban on `float % float` covers `float % whole`.
- If it can't, it tries its default and then the other typed kinds that it becomes in one step, in the order that you listed them.
- Two literals count as their defaults.

Strict mode tries this without the lossy steps first, wherever in a chain of literals they are. If no case fits, the one that lenient mode would use still applies, and is refused if it needs a lossy step.

A literal can fit a case that its default wouldn't. If `whole` lists `float` and can't take `byte`, forbidding `byte % float` forbids `byte % whole` too. The rules can't tell that from `date + "1 day"`, which has to adapt to fit its case. To allow the pair, name it in a case of its own. The audit doesn't look for this, so check how your literals meet your cases in `results_text`.

## Overloads
An overload is one signature of an operator, for that order of operands only. Write it once, and it covers every pair that widens to it.

```stet
import local/promotion { Literal, Overload, Rules, Table, exact }

fn main() {
  rules = Rules {
    kinds: ["short", "int", "date", "timestamp", "interval"],
    widenings: [exact("short", "int"), exact("date", "timestamp")],
    literals: [Literal { name: "whole", default_kind: "int", adapts_to: ["short"] }],
    operators: ["-"],
    overloads: [
      Overload { operator: "-", left: "int", right: "int", gives: "int" },
      Overload { operator: "-", left: "date", right: "int", gives: "date" },
      Overload { operator: "-", left: "date", right: "date", gives: "int" },
      Overload { operator: "-", left: "timestamp", right: "timestamp", gives: "interval" },
    ],
  }

  table = Table(rules, :strict)
  Console.print("{table.combine("date", "-", "short")}")      // date (date, short -> int)
  Console.print("{table.combine("date", "-", "date")}")       // int (date, date)
  Console.print("{table.combine("timestamp", "-", "date")}")  // interval (timestamp, date -> timestamp)
  Console.print("{table.combine("short", "-", "whole")}")     // int (short -> int, whole -> int)
  Console.print("{table.combine("whole", "-", "whole")}")     // whole (whole, whole)
}
```
An overload **fits** if each operand widens to its side, by steps that the mode allows. One is **narrower** than another if both its sides widen to the other's, by any declared steps, even in strict mode. The narrowest that fits wins, so `date - date` is an `int` although the overload for timestamps fits too. Each operand gets the cheapest route to its side. The order in which you declare overloads doesn't matter.

- If none fits, as for `int - date`, the refusal is `:no_overload`. The ordinary rule isn't tried, so once an operator has one overload, it needs them for all that it takes.
- If there's no single narrowest, it's `:ambiguous_overloads(tied)`, even if their results agree. That lists each one that fits and has no narrower one that does, in the order of `kinds`, by left side and then right. The audit lists these pairs in `overload_ties`. To settle one, add a narrower overload or a special case.

An overload's sides and result have to be typed kinds, or the rules are refused with `:not_typed`. Two with the same operator and sides but different results are `:conflicting_overloads`, as they are if only one of them [keeps](#keeping-the-left-operands-kind).

**Literals** are read in up to three ways. The first that any overload fits decides, even if it ties, and the steps still start from the literal itself.
1. A literal that can take its typed neighbor's kind, by steps that the mode allows, counts as that kind.
2. Each literal counts as its default.
3. Each literal counts as itself, and so fits any side that it widens to.

So unlike the ordinary rule, overloads favor a literal's default, and may widen its neighbor. Two literals keep the ordinary rule's answer if that's a literal, and the winning overload's sides and named result are all that literal's default. That's why `1 - 2` can still adapt.

**Use a special case instead** when the rule is about exactly the kinds that you name: to forbid a pair, to treat a pair in a way that narrower kinds shouldn't inherit, or to take or give a literal. A ban doesn't withdraw an overload from other operands, so with `int - int` forbidden, `short - int` still uses that overload.

### Keeping the left operand's kind
A shift or a rounding gives back the kind that it was given. Write `keeps_left: true` in place of `gives`, and one overload does that for every kind that fits its left side, even those that you add later.

```stet
import local/promotion { Literal, Overload, Rules, Table, exact }

fn main() {
  rules = Rules {
    kinds: ["u8", "i16", "i32", "i64"],
    widenings: [exact("u8", "i16"), exact("i16", "i32"), exact("i32", "i64")],
    literals: [Literal { name: "whole", default_kind: "i32", adapts_to: ["u8"] }],
    operators: ["<<"],
    overloads: [Overload { operator: "<<", left: "i64", right: "i32", keeps_left: true }],
  }

  table = Table(rules, :strict)
  Console.print("{table.combine("i16", "<<", "u8")}")       // i16 (i16, u8 -> i16 -> i32)
  Console.print("{table.combine("u8", "<<", "whole")}")     // u8 (u8, whole -> i32)
  Console.print("{table.combine("whole", "<<", "whole")}")  // whole (whole, whole -> i32)
  Console.print("{table.combine("whole", "<<", "u8")}")     // i32 (whole -> i32, u8 -> i16 -> i32)
}
```
It fits, wins and ties by its two sides, as any overload does, and special cases still come first. When it wins, the left operand isn't widened and the result has its kind. The right operand goes to its side as usual.

- A typed left operand that only fits with a loss loses nothing, since it isn't converted. In strict mode it doesn't fit.
- A literal on the left of a typed operand becomes its default, since a typed operand never has a literal result. So `1 << n` is an `i32` here, even if `n` is a `u8`.
- The first of two literals stays a literal, so `1 << 4` can still adapt.
- Both of those need the literal's default to widen to the overload's left side, by steps that the mode allows. If it doesn't, the literal becomes that side, which in lenient mode may take a lossy step. With only `i16 << i32`, both `1 << n` and `1 << 4` are `i16`.
- A tie prints just the sides. In its data, each overload's `keeps_left` says whether it keeps, and `gives` is empty if it does.
- An overload that sets both `gives` and `keeps_left` is refused with `:conflicting_overloads`.

## What's proved
These hold for any table that's built, and are stated in terms of the `Rules` that you gave it. terms.stet has the definitions.

**The table**
- It has just the kinds, operators and steps that you declared, less the lossy steps in strict mode.
- `results` has the kind that `combine` or `common` gives for each pair.
- Every loop ends, and no index, sum or other check in the package's own code can fail.

**The ordinary rule,** which `common` and `column` always follow, and `combine` does if no special case applies and the operator has no overloads
- You get an answer exactly when there's one narrowest kind that all the operands widen to, and you get that kind. In both modes, a kind is narrower than another exactly when declared steps lead from it to that one.
- If both modes follow this rule, and lenient mode's answer has no lossy step, strict mode gives the same kind. That it takes the same steps is only tested.
- A tie is refused as `:ambiguous`, with all the tied kinds and no others. `:no_common_kind` means that there really is none.
- `column` answers exactly when `common` does, with the same kind. It has a conversion to that kind for each kind of cell that you gave it, and no others.

**Special cases**
- A case applies just to the operands that it names, and to literals that adapt to them as described above. `combine` then does what its effect says, or refuses with `:no_route` if that needs a step that the mode doesn't allow.
- If a case applies in lenient mode, one applies in strict mode too. For a literal it may be a different case, so strict mode can allow a pair that lenient mode forbids.
- `mirrored` swaps the sides of any case.

**Overloads,** where no special case applies
- You get an answer exactly when one overload that fits is narrower than all the others that do. You get that one, with literals read as described above.
- A tie has all the tied overloads, once each, and no others. `:no_overload` means that none fits.
- If the winner keeps, the left operand isn't converted and the result has its kind. The exception is a literal on the left, which may become a typed kind as described above. Either way, the result settles to a kind that widens to the winner's left side.
- Whether overloads keep doesn't change which one wins, or which ones tie.
- Reordering or repeating overloads doesn't change whether one wins, the kinds that it converts the operands to, or its result.

**Steps**
- Every step in an answer is one that you declared, and an operand's steps join up from its `from` to its `to`.
- In strict mode no step is lossy. `is_lossy` says yes exactly when some step is.
- If any allowed steps lead from one kind to another, `conversion` finds a route.
- Every route from `conversion`, `combine`, `common` or `column` is a cheapest one between its two kinds: no other has fewer lossy steps, or as many and is shorter.

**Literals**
- If any operand is typed, the result of `combine`, `common` or `column` is never a literal.
- Say that `whole` can take `float` without loss, and no case names `float + whole`. Then a case for `float + float` applies to it. If there's no such case, and `+` has no overloads, the result is `float`. That goes for any literal, typed kind and operator, in either order.
- `settle` gives a literal's default, and leaves a typed kind alone.

**The audit**
- It reports every triple whose grouping changes the result's kind, with the right two results, and no other triple.
- It reports every pair that's refused for a tie, with all the tied kinds or overloads, and no other pair.
- `is_clean` says yes exactly when there's no finding of any sort.

The audit compares only kinds, under one operator at a time. So even if it's clean, one grouping may be lossy where the other isn't, and `(a + b) - c` may differ from `a + (b - c)`. It never compares `a + b` with `b + a` either, so it can be clean when you've declared `date + int` and forgotten `int + date`.

### Where it can still panic
`stet add` counts 3 calls of `panic`. All are in `Table(rules, mode)`, as it sorts the kinds, and none is proved to be unreachable:
- `too_many_rules`, in building.stet, for more than 2^30 kinds or steps.
- One in `kinds_narrow_first`, in the same file, in case Stet's graph library reports a cycle through a node that doesn't exist.
- One inside that library. Its docs warn of a panic on an edge to a missing node, and the graph is built by a call that refuses such an edge.

The proofs take the claims of Stet's libraries as given, such as that the sort is right. They don't rule out a panic inside those, or running out of memory.

### What's only tested
- Which rules are accepted, and the error for those that aren't. Tests spoil random rules, and compare the outcome with a plain list of their mistakes.
- Which of two equally cheap routes wins, and the kinds that a `:no_route` names.
- The order of kinds, operators, tied kinds, tied overloads and findings, that no finding is repeated, and that `audit_of` has no other operator's findings.
- That reordering overloads leaves the steps, the refusals and the audit exactly as they were, and that one operator's overloads leave those of the others alone. Tests compare the tables for random rules.
- That `column` has exactly the steps and refusals of `common`, on random rules, and the times under [Size](#size) that test/sizes.sh checks. Memory is only measured by hand.
- The refusal for an unknown name or an empty list, and all printed text, by examples.

The choice of route and those orders are compared with a slow, plain model, as is every pair's answer and every audit. That's on random rules with up to six typed kinds, four literals and three operators, with and without overloads, some of which keep, in both modes.

## Size
A table has an entry for every pair of kinds, so its memory grows with their square, and at practical sizes so does the time to build it. With 100 kinds, building took 2 ms. The 3,002 decimal kinds up to precision 76 took 2 s and 770 MB. Many widenings or large ties cost more: 1,000 kinds with half a million widenings took 1 s, and 800 kinds took 1.5 s and 720 MB when half of them tied for every pair of the rest. test/sizes.sh times such tables, and a column of a million cells.

Auditing an operator takes time that grows with the cube of the number of kinds. With four operators, a clean audit took 20 ms for 100 kinds, and over 10 s for 1,000. `combine` takes under a microsecond if the routes are short. An audit holds all its findings in memory.

Overloads add little to building, but `combine` looks through all of its operator's, and an audit does that for every pair. With 100 kinds and 100 overloads, `combine` took 1 µs and the operator's audit 30 ms. With 10,000 overloads they took 80 µs and 2 s. With 1,000 kinds and 1,000 overloads, the audit took about 50 s. Large ties cost more: when up to 300 overloads tied for half the pairs of 300 kinds, the audit took 3 s and about 700 MB.
