# Notes

## Rules that must always hold
1. Where no special case applies, I get the narrowest kind that all my operands widen to. If the operator has overloads, two typed operands instead get an answer exactly when one that fits is narrower than every other that does, and they get that one. A tie is an error and never a guess.
2. The steps that I'm given are ones that I declared, and they lead from my operand to the kind that it's needed as. In strict mode none is lossy, even for a special case, an overload or a literal.
3. Strict mode never leaves a pair to the ordinary rule or to overloads if a special case covers it in lenient mode. Where both modes follow the ordinary rule, it gives me any lenient answer that has no lossy step.
4. Every triple whose grouping changes the result is reported, and no other is.
5. If either operand is typed, the result is never a literal.
6. A literal never widens a typed neighbor whose kind it can take by steps that the mode allows, unless a special case says so or the operator has overloads. If it can take that kind without loss, and no case names the two, then a case for two operands of that kind always applies to them.
7. An operator's answers and audit never depend on the order of its overloads, or on another operator's. Which overload wins or ties never depends on whether they keep.
8. If an overload that keeps wins, its result settles to a kind that widens to its left side. A typed left operand isn't converted, and the result has its kind.

## Other rules
**Declaring**
- The same rules are valid in both modes, so a cycle is refused even if one of its steps is lossy.
- Names are compared exactly. A special case with an empty side covers nothing, so its result may be a literal, but its names still have to be declared.
- A widening, a special case or an overload may be repeated if the copies agree, and is refused if they don't. A kind, a literal or an operator may not be repeated. `:gives` agrees with a `:converts` that has the same result and leaves both operands as they are.
- Two overloads with the same operator and sides are `:conflicting_overloads` if their results differ, or if only one keeps. So is one that both keeps and names a result. One that does neither names the kind `""`, which has to be declared like any other.
- Overloads are checked last, so a mistake elsewhere in the rules is reported first.
- No typed kind may widen to a literal, and a literal's default has to be typed.
- A literal may adapt to another literal. A lossy adaptation is declared as a lossy widening from the literal, and is tried after the ones that the literal lists.

**Answers**
- A literal's adaptations make one kind narrower than another as widenings do, and the steps may pass through kinds that the operands can't become. Two kinds that all operands widen to are tied if no such kind is narrower than either, however many steps away each is.
- Under the ordinary rule, a literal's default neither breaks a tie nor beats a narrower kind. If neither of `1` and `0.5` adapts to the other and both adapt to `f32`, their sum is `f32` even if `0.5` defaults to `f64`.
- A literal gets the cheapest route from itself, whatever it counted as to fit a case or an overload. `double < whole` can convert by `whole -> int -> double`, though it fits by `whole -> fraction -> double`.
- Of two routes that cost the same, the one whose step was declared first wins, at the point where they part. A literal's adaptations count as declared before the widenings.
- Strict mode doesn't refuse a case with `:no_route` just because a literal only fits it with a loss. The case may forbid the pair, compare it, or have an exact route.
- `:compares` leaves two literals as literals, and `:gives` does that for a literal that its case names. The caller settles them.
- `:compares` widens by the ordinary rule even if its operator has overloads, so its ties are between kinds.
- An overload that keeps always converts the second of two literals. If the first stays a literal, the result can still adapt to its next neighbor, even to a kind that the overload wouldn't have taken.
- An operator that wasn't declared is refused. `common` and `column` refuse an empty list, and name the first unknown kind in any other.

**Lists and audits**
- `kinds` lists the literals and then the typed kinds as they were declared, except that each comes after all that widen to it. Those are moved up to just before it, in the order of their widenings. Tables, ties and findings follow that order, and tied overloads go by left side and then right.
- A tie of overloads prints just their sides. In its data, one that keeps has `keeps_left` set and an empty `gives`.
- The audit reports a triple if just one of its groupings has a result, but not if neither has.
- The audit covers the ordinary rule and then each operator, so a tie of kinds is listed once for each under which the pair ties, in both orders.
- A printed audit has the ties of kinds, then the ties of overloads, and then the triples.
