# Notes

## Open questions
- **Should the budget also limit time and memory?** SPEC.md only asks for a step budget, so a step costs more for a formula with many nodes, but not for one with long numbers. Within the default budget, `x^400*exp(10^9000*x)` passes 3 GB in 30 seconds, and `2^2^…^x` with 300 levels takes 30 seconds. Charging for those would leave some answers marked that are finished now. README.md tells callers to set limits of their own.
- **Should the derivative match at every single point?** SPEC.md says "wherever the stated conditions hold". Conditions are only about parameters, so this is taken to mean open intervals on which the input has a value. It leaves out their ends, and points that rely on 0^0: `ln(x^(x^2))` has a value at 0, but its answer holds `ln(x)`.
- **Is a true antiderivative good enough, if `differentiate` of it has a gap?** It's taken not to be, since SPEC.md promises that differentiating gives the input's value. So `x*sqrt(sqrt(x^2) + 1)` stays marked, though a substitution finds a formula whose derivative only lacks a value at 0. The test for a gap goes by shape, and refuses an answer when it can't tell.
- **What should a polynomial give if its answer can't fit in memory?** SPEC.md says that they're always integrated. One that needs a sum multiplied out to a power above 1,000,000 fails with `TooLarge`. Below that there's no limit, so a smaller one can still use up the machine's memory. Only a term's highest power of a sum can be kept whole, and only if it's a factor. So `x*((x + 1)^2000000 + 1)` fails, though its answer is short and `x*(x + 1)^2000000 + x` is solved. So does `(a*x + 1)^2000000`, whose short answer would need `a != 0`.
- **How far should an exponent that's too long to work out be followed?** One whose shape shows it to be a natural number, as `2^70000 - 1` does, makes a polynomial like any other. Where the shape doesn't tell, as with `2^70000/3` or `3^70000 - 2^70000`, the usual rules are tried, within the budget and perhaps with a condition on that number. If they don't finish, the call fails with `TooLarge`, so that no polynomial comes back marked. That also refuses `(x^2 + 1)^(1/2^70000)`, which isn't one. An exponent with a root or a function in it, such as `sqrt(4)`, never makes a polynomial.
- **Should the cases that a condition rules out get answers of their own?** They don't: `x^n` gives one formula, for `n + 1 != 0`. Integrate again with the parameter's value to get the other.

## What must always hold
1. If I differentiate an answer, I get my formula back, wherever my formula has a value and the stated conditions hold. That includes negative x.
2. An answer never divides by something that my parameters could make zero, unless a condition says so, or my formula already did.
3. My polynomial is integrated completely, with no conditions, whatever the budget.
4. My fractions are never rounded, and never overflow.
5. A part that wasn't solved is marked as an integral. It's never dropped, and never called impossible.
6. The search never takes more steps than I allowed, and it counts all that it tries.
7. Each step of the derivation is true by itself and follows from the steps below it by the rule that it names, and the first one is my answer.

## Other rules
- The derivation starts from the simplified input. Simplifying may give a value to more points, as `x/x = 1` does, but never to fewer.
- Conditions are enough, but not always needed: `exp(a*x)*sin(x)` states `a != 0`, because a step on the way divided by `a`.
- A rule isn't used if it would divide by a constant that seems to be 0 for all parameters, such as `ln(2) + ln(1/2)`. That's a guess, from floats at 24 points whose parameters are between -3 and 3.
- Splitting sums, moving constants and looking in the table take no steps. Taking on any other integrand takes one, and so does each substitution that's tried, each product of two terms, each use of a product-to-sum identity and each look for a gap at a corner. A large integrand takes more.
- The terms of a sum share the budget, and the smallest go first. The derivation lists them in that order.
- A substitution or an integration by parts is only kept if it's finished. Multiplying out, or an identity, is kept if it solves at least one term.
- Rules nest at most 500 deep, whatever the budget, so `x^501*exp(x)` is marked as `too_deep`.
- Text may nest 2,500 deep. A tree that's built directly has no limit but the stack, and one that's too deep for that panics.
- `x*(x + 1)^n` is multiplied out up to n = 20. Above that, the answer is in powers of `x + 1`, if that leaves less to multiply out. It does for `x^29*(x + 1)^30`, but not for `x^30*(x + 1)^30`.
- A power of a number that would take more than about 65,536 bits is left as a power.
- `(2*x)^a` is simplified to `2^a*x^a`, but not if the exponent has more than 50 nodes.
- A marked integral in the input is treated as a function whose derivative is known. No rule looks inside it.
