# Reviews

## 2027-01-07, of 263dfa6
No wrong answer and no panic was found. There's one bug, of speed, and some gaps for the owner to decide.

### What was tried
All of it went through a separate program that added the package with `stet add`.
- 4,000 drawn rule sets in both modes, against a new model of README.md and NOTES.md. They had up to nine kinds and four literals, special cases, and overloads of which half keep. Every pair's answer, steps and refusal, the order of kinds, the whole printed audit, `common` and `settle` agreed.
- Empty rules, names that are empty, `.`, `with`, Japanese or hold a tab, unknown names, repeated declarations, and cycles of 1, 3 and 200,000 kinds.
- A column of a million cells (0.4 s), audits of a keeping overload on 300 kinds (0.1 s), and the decimal kinds below.
- The README's examples and the demo. A caller with `must terminate` also passes `stet release`.

### Bugs
**1. A table of decimal kinds takes minutes to build.**
- Input: a kind `dP_S` for each precision P from 1 to 76 and scale S from 0 to P, as an importer of 256-bit decimals could declare. That's 3,002 kinds. Each widens exactly to `d(P+1)_S` and `d(P+1)_(S+1)`, where those exist. There's one operator, with no literals, cases or overloads. Call `Table(rules, :strict)`, and ask for `d5_2 + d6_0`.
- Right answer: `d8_2`, in seconds. The spec names data importers and decimals, nothing here ties, and a few lines of Python found the common kind of all nine million pairs in 2.5 s.
- What it did: it gave `d8_2`, after 196 s and with 1.1 GB. Up to precision 38 (779 kinds) it took 2.6 s. README.md does warn that building grows with the cube of the kinds, so the owner may accept this.

### For the owner to decide
Each of these was seen, and all but the last follow from README.md or NOTES.md. The first three use the kinds and literals of the ticket's cases.
1. **The kind of `1 << n` depends on the count's kind.** With `i64 << i32` keeping, `whole << u8` is `u8`, and `whole << i16` is `i32`. So `1 << n` overflows when `n` is a `u8` holding 20, and no step is marked lossy. This is the open question in NOTES.md.
2. **A kept literal can become a kind that the operator refuses.** With the same overload, `f32 << i32` is refused, but `f32 + (whole << whole)` makes the shift's result an `f32`. With only `u8 << i32` keeping, `whole << whole` settles to `i32`, though `i32 << i32` is refused. An engine may then have no shift to run.
3. **Literals and narrower kinds get past a ban.** With `i64 << i32` keeping and `u8 << i32` forbidden, `u8 << whole` is `u8 (u8, whole -> i32)`, which is the very pair that's banned. With `f32 % f32` and `f64 % f64` forbidden, `fraction % fraction` is refused, but `whole % fraction` is `fraction (whole -> fraction, fraction)`, and `i32 % f64` is `f64`.
4. **Strict mode can allow what lenient mode forbids.** Let `whole` default to `int`, with a lossy step to `float`. Forbid `float % float`, and let `float % int` give `float`. Then `float % whole` is forbidden in lenient mode, and is `float (float, whole -> int)` in strict mode.
5. **A ban can catch a literal whose default is allowed.** Let `byte` widen to `int`, and `whole` default to `int` and adapt to `float`. Forbid `byte % float`. Then `byte % whole` is forbidden, though `byte % int` is `int`.
6. **A clean audit can hide a grouping that loses information.** Let `i16` and `u16` each widen exactly to `i32` and `f32`, and `i32` to `f32` with a loss. In lenient mode `(i16 + u16) + f32` takes the lossy step, and `i16 + (u16 + f32)` takes none. Both are `f32`, so the audit says "no grouping changes a result".
7. **The audit doesn't mix operators.** Let `date + int` and `int + date` give `date`, and forbid `date + date` and `date - date`. The audit is clean, but `(date + int) - int` is refused, and `date + (int - int)` is `date`.
8. **One sort of old program no longer compiles,** though the ticket says that programs that don't keep need no change. `Overload { operator, left, right, gives } = sum` ran at 1113cd1, and is now refused with `fields-left`. Adding `..` mends it.

## 2027-01-07, a second review, of 91a097b
No new bug was found. There are five more gaps for the owner to decide. The code is the same as at 263dfa6, so all of the above still stands.

### What was tried
- 20,000 drawn rule sets with up to three random additions, against a new list of the mistakes that README.md and NOTES.md name. The 5,523 valid ones were accepted. Each of the rest was refused for a mistake that it has, the same in both modes, and each reported cycle was real.
- 5,000 rule sets in which no overload keeps, some of them invalid, against the package as it was before the ticket (1113cd1). Every printed answer, error, table and audit was the same, as it was in a development build, which keeps its guards.
- 3,000 rule sets with their kinds, literals, operators, cases and overloads shuffled, and their cases, overloads and widenings declared twice. No pair's answer changed, nor the kind of a column that was shuffled and doubled. `audit` had just the findings of all the `audit_of` calls. Comparing the two modes on these gave gaps 2 and 3.
- The ticket's cases, a table read by 230 tasks, and names with a newline, an escape or an emoji in `results_text`.
- Columns with long routes, 600,000 special cases (built in 4 s), and 3,000 operators on 100 kinds (audited in 10 s). `stet release` of the package passes.

### For the owner to decide
Each of these was seen. README.md doesn't warn of the first, and the rest follow from its rules.
1. **A column's memory grows with its cells times their steps.** Declare `varchar1` to `varchar255`, each widening exactly to the next. Give `common` cells of `varchar5` to `varchar24`, and one of `varchar255`. The answer is right, but 100,000 cells took 2.3 GB and 300,000 took 7 GB, though they have only 21 kinds. A million would take about 23 GB, and wasn't run. A million decimal cells, with routes of about 15 steps, took 1.5 GB. A caller can avoid this by passing each kind once, but README.md offers `common` for "the cells of a column".
2. **Strict mode can tie where lenient mode's answer loses nothing.** Let `i32` and `u32` each widen exactly to `i64` and `f64`, and `i64` to `f64` with a loss. `i32 + u32` is `i64 (i32 -> i64, u32 -> i64)` in lenient mode, and is refused in strict mode as a tie of `i64` and `f64`. With the ticket's kinds and the overloads `i64 + i64` and `f64 + f64`, strict mode refuses even `i32 + i32` and `whole + whole`. README.md says only that it "may choose a wider kind or find none".
3. **In lenient mode, a lossy adaptation hides a case that fits exactly.** Let `u8` widen to `i32`, and the literal `big` default to `i32`, with a lossy step to `u8`. Let `u8 + i32` give `i32`. Then `u8 + big` is `u8 (u8, big ~> u8)` in lenient mode, and `i32 (u8, big -> i32)` in strict mode. A ban on that pair is skipped in the same way, so it only holds for the literal in strict mode.
4. **A clean audit can hide a forgotten mirror.** Let `date + int` give `date`, forget `int + date`, and forbid `date + date`. `int + date` is refused, and the audit is clean. It's also clean with just the overloads `date + int` and `int + int`. README.md's first example says that the audit shows this mistake, but it does so there only because `date + date` is allowed. The audit never compares `a + b` with `b + a`.
5. **An audit of decimal sums can outgrow memory.** Take the decimal kinds of the first review, up to precision 28 (434 kinds). Give each pair a case for `+`, whose result has the larger scale and one more whole digit than either operand, up to 28 digits in all. `audit_of("+")` finds 12.7 million triples, and takes 3.3 GB. Precision 38 would take about 20 GB, and wasn't run. README.md warns that all findings are held in memory, but there's no call for just the first few.
