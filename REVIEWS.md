# Reviews

## 2027-01-07, of 263dfa6
No wrong answer and no panic was found. There's one bug, of speed, and some gaps for the owner to decide.

### What was tried
All of it went through a separate program that added the package with `stet add`.
- 4,000 drawn rule sets in both modes, against a new model of README.md and NOTES.md. They had up to nine kinds and four literals, special cases, and overloads of which half keep. Every pair's answer, steps and refusal, the order of kinds, the whole printed audit, `common` and `settle` agreed.
- Empty rules, names that are empty, `.`, `with`, Japanese or hold a tab, unknown names, repeated declarations, and cycles of 1, 3 and 200,000 kinds.
- A column of a million cells (0.4 s), audits of a keeping overload on 300 kinds (0.1 s), and the decimal kinds below.
- The README's examples and the demo. A caller with `must terminate` also passes `stet release`.

### Bugs
**1. A table of decimal kinds takes minutes to build.**
- Input: a kind `dP_S` for each precision P from 1 to 76 and scale S from 0 to P, as an importer of 256-bit decimals could declare. That's 3,002 kinds. Each widens exactly to `d(P+1)_S` and `d(P+1)_(S+1)`, where those exist. There's one operator, with no literals, cases or overloads. Call `Table(rules, :strict)`, and ask for `d5_2 + d6_0`.
- Right answer: `d8_2`, in seconds. The spec names data importers and decimals, nothing here ties, and a few lines of Python found the common kind of all nine million pairs in 2.5 s.
- What it did: it gave `d8_2`, after 196 s and with 1.1 GB. Up to precision 38 (779 kinds) it took 2.6 s. README.md does warn that building grows with the cube of the kinds, so the owner may accept this.

### For the owner to decide
Each of these was seen, and all but the last follow from README.md or NOTES.md. The first three use the kinds and literals of the ticket's cases.
1. **The kind of `1 << n` depends on the count's kind.** With `i64 << i32` keeping, `whole << u8` is `u8`, and `whole << i16` is `i32`. So `1 << n` overflows when `n` is a `u8` holding 20, and no step is marked lossy. This is the open question in NOTES.md.
2. **A kept literal can become a kind that the operator refuses.** With the same overload, `f32 << i32` is refused, but `f32 + (whole << whole)` makes the shift's result an `f32`. With only `u8 << i32` keeping, `whole << whole` settles to `i32`, though `i32 << i32` is refused. An engine may then have no shift to run.
3. **Literals and narrower kinds get past a ban.** With `i64 << i32` keeping and `u8 << i32` forbidden, `u8 << whole` is `u8 (u8, whole -> i32)`, which is the very pair that's banned. With `f32 % f32` and `f64 % f64` forbidden, `fraction % fraction` is refused, but `whole % fraction` is `fraction (whole -> fraction, fraction)`, and `i32 % f64` is `f64`.
4. **Strict mode can allow what lenient mode forbids.** Let `whole` default to `int`, with a lossy step to `float`. Forbid `float % float`, and let `float % int` give `float`. Then `float % whole` is forbidden in lenient mode, and is `float (float, whole -> int)` in strict mode.
5. **A ban can catch a literal whose default is allowed.** Let `byte` widen to `int`, and `whole` default to `int` and adapt to `float`. Forbid `byte % float`. Then `byte % whole` is forbidden, though `byte % int` is `int`.
6. **A clean audit can hide a grouping that loses information.** Let `i16` and `u16` each widen exactly to `i32` and `f32`, and `i32` to `f32` with a loss. In lenient mode `(i16 + u16) + f32` takes the lossy step, and `i16 + (u16 + f32)` takes none. Both are `f32`, so the audit says "no grouping changes a result".
7. **The audit doesn't mix operators.** Let `date + int` and `int + date` give `date`, and forbid `date + date` and `date - date`. The audit is clean, but `(date + int) - int` is refused, and `date + (int - int)` is `date`.
8. **One sort of old program no longer compiles,** though the ticket says that programs that don't keep need no change. `Overload { operator, left, right, gives } = sum` ran at 1113cd1, and is now refused with `fields-left`. Adding `..` mends it.
