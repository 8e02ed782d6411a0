# Notes

## Open questions
None.

## Rules that must always hold
1. Without a special case or overloads, I get the narrowest kind that all my operands widen to.
2. If two kinds or two overloads are equally narrow, I get an error and never a guess.
3. Strict mode never gives me a lossy step, even for a special case, an overload or a literal.
4. The steps that I'm given are ones that I declared, and they lead from my operand to the kind that it's needed as.
5. Every triple whose grouping changes the result is reported, and no other is.
6. A literal never widens a typed operand whose kind it can take by steps that the mode allows, unless a special case says so or the operator has overloads.
7. If a special case covers my operands in lenient mode, strict mode never leaves them to the ordinary rule or to overloads.
8. If a literal can take its typed neighbor's kind without loss, and no case names the two, then a case for two operands of that kind always applies to them.
9. If either operand is typed, the result is never a literal.
10. If an operator has overloads and no special case applies, two typed operands get an answer exactly when one fitting overload is narrower than every other that fits, and they get that one.
11. The order in which I declare overloads never changes an answer or an audit.
12. An operator with no overloads answers the same, whatever overloads the others have.
13. Whether an overload keeps its left operand's kind never changes which overload wins, or which ones tie.
14. If an overload that keeps wins, a typed left operand isn't converted, and the result has its kind.
15. Where both modes follow the ordinary rule, and lenient mode's answer has no lossy step, strict mode gives me the same answer.
16. If an overload that keeps wins, its result settles to a kind that widens to its left side.

## Other rules
- Kinds have no sizes, so one is narrower than another only if declared steps lead from it to that one. In both modes that includes the lossy ones, and a literal's adaptations, even through kinds that the operands can't become. Two kinds that all operands reach are tied if nothing that they all reach is narrower than either, however many steps away each is.
- A literal's default doesn't break a tie. If `int` beside `0.5` could be `decimal` or `float`, that's an error like any other tie.
- Nor does a default beat a narrower kind. If neither of `1` and `0.5` adapts to the other and both adapt to `f32`, their sum is `f32` even if `0.5` defaults to `f64`.
- The same rules are valid in both modes, so a cycle is refused even if one of its steps is lossy.
- In strict mode, a special case that needs a lossy step is refused with `:no_route`. One that a literal only fits with a loss needs no such step if it forbids the pair, compares it, or has an exact route.
- A widening, a special case or an overload may be repeated if the copies agree. A kind, a literal or an operator may not. `:gives` agrees with a `:converts` that has the same result and leaves both operands as they are.
- An overload that keeps never agrees with one that names a result. So one that does both disagrees with itself, and is refused as `:conflicting_overloads`. One that does neither names the kind `""`, which is refused like any other that isn't declared.
- Overloads are checked last, so a mistake elsewhere in the rules is reported first.
- A special case may have an empty side. It then covers nothing, so its result may be a literal, but its names still have to be declared.
- No typed kind may widen to a literal, and a literal's default has to be typed.
- A literal may adapt to another literal. A lossy adaptation is declared as a lossy widening from the literal, and is tried after the ones that the literal lists.
- A literal that fits a case through other literals still gets the cheapest route, which may not be that chain. `double < whole` can convert by `whole -> int -> double`, though it fits by `whole -> fraction -> double`.
- The same goes for an overload: a literal's route to its side needn't pass through the kind that it counted as.
- Of two routes that cost the same, the one whose step was declared first wins, at the point where they part. A literal's adaptations count as declared before the widenings.
- `:compares` leaves two literals as literals, and `:gives` does that for a literal that its case names. The caller settles them.
- An overload that keeps always converts the second of two literals. If the first stays a literal, the result can still adapt to its next neighbor, even to a kind that the overload wouldn't have taken.
- `:compares` widens by the ordinary rule even if its operator has overloads, so its ties are between kinds, and the audit still lists them.
- Names are compared exactly, and an operator that wasn't declared is refused.
- `common` and `column` refuse an empty list, and name the first unknown kind in any other.
- `kinds` lists the literals and then the typed kinds as they were declared, except that each comes after all that widen to it. Those are moved up to just before it, in the order of their widenings. Tables, ties and findings follow that order.
- The audit reports a triple if just one of its groupings has a result. If neither has, it isn't reported.
- The audit covers the ordinary rule and then each operator, so a tie of kinds that no special case mends is listed once for each that has no overloads, in both orders.
- A printed audit has the ties of kinds, then the ties of overloads, and then the triples.
