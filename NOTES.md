# Notes

## Open questions
SPEC.md leaves these open. Each says what the package does today.

- **May a literal adapt into a special case when its default needs none?** Yes, unless it can take the other operand's kind. If 700 adapts to `float` and not to `byte`, then forbidding `byte % float` refuses `byte % 700`, though `byte % int` is fine. Likewise a case for `byte + float` makes `byte + 700` a float. Trying the default first would mend that, but then `date + "1 day"` would miss a case for `date + interval` wherever dates widen to text.
- **Is a triple reported if grouping only changes what's lost?** No, only kinds are compared. `(int + unsigned) + float` may take a lossy step from `long` where `int + (unsigned + float)` is exact, and the audit is clean. The alternative is a third sort of finding.
- **Does strict mode look for another result, or refuse the lenient one?** It looks for another. Its ordinary rule works as if the lossy widenings had never been declared, so its result may be a different kind from lenient mode's.
- **What does "equally narrow" mean?** Kinds have no sizes, so one is narrower than another only if it widens to it. Two kinds that all operands reach are tied if nothing that they all reach is narrower than either, however many steps away each is.
- **Does a special case cover kinds that widen to the ones it names?** No. Otherwise a case for `text + text` would capture `int + int` wherever numbers widen to text. Only literals adapt to a case.
- **Does a literal's default break a tie?** No. If `int` beside `0.5` could be `decimal` or `float`, that's an error like any other tie. Nor does it beat a narrower kind: if neither of `1` and `0.5` adapts to the other and both adapt to `f32`, their sum is `f32` even if `0.5` defaults to `f64`.
- **Is a triple reported if one grouping has no result?** Yes, if the other has one. If neither has, nothing changes and it isn't reported.
- **Can a triple mix two operators?** No. The audit compares `(a + b) + c` with `a + (b + c)`, for one operator at a time.

## Rules that must always hold
1. Without a special case, I get the narrowest kind that all my operands widen to.
2. If two kinds are equally narrow, I get an error and never a guess.
3. Strict mode never gives me a lossy step, even for a special case or a literal.
4. The steps that I'm given are ones that I declared, and they lead from my operand to the kind that it's needed as.
5. Every triple whose grouping changes the result is reported, and no other is.
6. A literal never widens a typed operand whose kind it can take by steps that the mode allows, unless a special case says so.
7. If a special case covers my operands in lenient mode, strict mode never leaves them to the ordinary rule.
8. If a literal can take its typed neighbor's kind without loss, and no case names the two, then a case for two operands of that kind always applies to them.
9. If either operand is typed, the result is never a literal.

## Other rules
- The same rules are valid in both modes, so a cycle is refused even if one of its steps is lossy.
- In strict mode, a special case that needs a lossy step is refused with `:no_route`. One that a literal only fits with a loss needs no such step if it forbids the pair, compares it, or has an exact route.
- A widening or a special case may be repeated if the copies agree. A kind, a literal or an operator may not. `:gives` agrees with a `:converts` that has the same result and leaves both operands as they are.
- A special case may have an empty side. It then covers nothing, so its result may be a literal, but its names still have to be declared.
- No typed kind may widen to a literal, and a literal's default has to be typed.
- A literal may adapt to another literal. A lossy adaptation is declared as a lossy widening from the literal, and is tried after the ones that the literal lists.
- A literal that fits a case through other literals still gets the cheapest route, which may not be that chain. `double < whole` can convert by `whole -> int -> double`, though it fits by `whole -> fraction -> double`.
- Of two routes that cost the same, the one whose step was declared first wins, at the point where they part. A literal's adaptations count as declared before the widenings.
- `:compares` leaves two literals as literals, and `:gives` does that for a literal that its case names. The caller settles them.
- Names are compared exactly, and an operator that wasn't declared is refused.
- `common` refuses an empty list.
- `kinds` lists the literals and then the typed kinds as they were declared, except that each comes after all that widen to it. Those are moved up to just before it, in the order of their widenings. Tables, ties and findings follow that order.
- The audit covers the ordinary rule and then each operator, so a tie that no special case mends is listed once for each, in both orders.
