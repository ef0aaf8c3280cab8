# Notes

## What must always hold
1. If I differentiate an answer, I get my formula back, on any open interval where my formula has a value and the stated conditions hold. The answer has no gap or jump there. That includes negative x and negative parameters. It leaves out an interval's ends, and points that rely on 0^0, as `ln(x^(x^2))` does at 0.
2. An answer never divides by something that my parameters could make zero, unless a condition says so, or my formula already did.
3. My polynomial is integrated completely, with no conditions, whatever the budget. That has two limits:
   - One that needs a sum multiplied out to a power above 1,000,000 fails with `TooLarge`. It never gets a condition to make its answer shorter, so `(a*x + 1)^2000000` fails. A lower power can still use up the machine's memory.
   - An exponent that's too long to work out may bring a condition, need the budget or fail with `TooLarge`, unless its shape shows it to be a natural number, as that of `2^70000 - 1` does and that of `2^70000/3` doesn't.
4. My fractions are never rounded, and never overflow.
5. A part that wasn't solved is marked as an integral. It's never dropped, and never called impossible.
6. The search never takes more steps than I allowed, and it counts all that it tries. Choosing a quadratic's form or a mark's reason isn't a try.
7. Each step of the derivation is true by itself and follows from the steps below it by the rule that it names, and the first one is my answer.
8. Whether I write a linear inner function as `k*(a - x)` or as `k*a - k*x` doesn't decide whether my formula is solved, unless the steps run out. There are two exceptions, where simplifying treats the forms differently:
   - It makes `((k*a - k*x)^3)^(2/3)` a square, and forgets that the line isn't negative. So the square root of that stays marked, though it's solved with `k*(a - x)`.
   - It takes a number out of a root. So `1/(1 + (2*k*(a - x))^(3/2))` stays marked, with `2^(3/2)` in a cubic, though it's solved with `2*k*a - 2*k*x`. A root of two different powers of such a line can stay marked too.
9. The partial fractions in a derivation add up to exactly the quotient that they came from, wherever it has a value and the conditions hold.
10. With the default budget, my quotient is solved if its bottom is a product of lines and quadratics. With plain numbers, that holds up to degree 12, however it's written, and with no conditions. With parameters, it holds for a bottom that's written as such a product, up to degree 6. Only the budget limits the top's degree then. A general top of degree 12 over a general bottom of degree 6 fits it. A higher top may not, and nor may coefficients that are each a sum of parameters.
11. A quotient that's too large for the budget is marked as out of steps, promptly, and never fails with `TooLarge`. So is a part of it that's left beside a solved term. A mark that wasn't left for want of steps keeps its reason.
12. No answer has a term without the variable in it, unless the whole answer is 0.
13. Partial fractions never cost me an answer that the other rules find within the default budget, or any of the parameter values that it holds for. This comes before rule 10, so a quotient waits until every term has had its earlier tries, and stays marked if those use up the steps. There are two exceptions, and either could cost a formula that needs nearly the whole budget: a small quotient with plain numbers doesn't wait, and half of the steps are kept for splitting.
14. In my answer, the logarithm of a power is written as the exponent times the logarithm of the base, wherever it stands, and a term that's a constant times a logarithm has no constant factor inside that logarithm.
    - This tidying doesn't touch a logarithm without the variable in it, or anything inside a marked integral.
    - It takes no steps, and changes neither what's solved nor the conditions. It has a step of its own in the derivation, only if it changed something.
    - Rule 1 comes first, so an answer keeps all of its logarithms if tidying might put a gap in its derivative. That takes a root that may touch 0. The answer to `sqrt(u)*exp(sqrt(u))*sin(x)/cos(x)`, where u is `ln(1/cos(x))`, keeps that logarithm, since with `-ln(cos(x))` its derivative would be 0/0 at x = 0. The test goes by shape, so it also keeps a few that would do no harm, such as `ln(x^x)` in the same place.
15. A condition isn't said to hold at values that make its formula exactly 0. If rounding leaves that unclear, it doesn't hold.
16. A quadratic keeps its usual form wherever that leaves my formula a value. It gets the other form if the usual one is shown to leave none, and the other isn't.

## Other rules

### What takes steps
- Splitting sums, moving constants and looking in the table take no steps. Taking on any other integrand takes one, and so does each substitution that's tried, each product of two terms, each use of a product-to-sum identity and each look for a gap at a corner, except the one for rule 14. A formula with many nodes takes more, but one with long numbers doesn't.
- Splitting a quotient takes 1 step, a quarter of the square of the bottom's degree and a sixteenth of the square of the top's, as they're written. Its arithmetic takes a step for each 1,000 operations on terms, and so does integrating a fraction over a quadratic, even by the table.

### The order of tries
- The terms of a sum share the budget, and the smallest go first. The derivation lists them in that order. Every term has one try before any has the next, and only a term that's left marked goes on:
  1. It's tried as it's written. A term that has both forms of one line has that line substituted here, and one that's a quotient with plain numbers and degrees up to 12 is split here.
  2. A line such as `k*(a - x)` or `k*a - k*x` is substituted, on the condition that its slope isn't 0. A corner that's only there when a constant is 0, as in `sqrt(x^2 + a^2)` or `sqrt(a - x^2)`, is ruled out by the condition that it isn't.
  3. Any quotient that the term leads to is split.
  4. Tries 2 and 3 are made together.
  5. Simplifying makes `(k*(a - x))^3` a product. If that's under another power, the line is put together again and substituted, on the condition that its slope isn't 0. That also solves `sqrt(k*x^3)`.
- If the first try uses up the budget, a line's form may decide: `x^3*(x + 1)^2*cos(1 + sqrt(k*(a - x)))` is solved within the default budget, and its multiplied-out form isn't.
- In any try, the other rules go first on a quotient, so `(2*x + 1)/(x*(x + 1))` is a substitution. They get half of the steps that are left, and it's split if they run out. They get all of them if starting to split would take over a quarter, or the top's degree is above 12 times one more than the number of factors that are written below.

### Which answers are kept
- A substitution or an integration by parts is only kept if it's finished. Multiplying out, or an identity, is kept if it solves at least one term.
- A product or a quotient isn't looked for in an integral that parts has made. Its derivative may be multiplied out, or have `sin^2 + cos^2 = 1` used on it, but no other identity.
- The test for a gap at a corner goes by shape, and refuses an answer when it can't tell, even if it's a true antiderivative.
- A rule isn't used if it would divide by a constant that seems to be 0 for all parameters, such as `ln(2) + ln(1/2)`. That's a guess, from floats at 24 points whose parameters are between -3 and 3.
- Conditions are enough, but not always needed: `exp(a*x)*sin(x)` states `a != 0`, because a step on the way divided by `a`.
- A case that a condition rules out gets no answer of its own: `x^n` gives one formula, for `n + 1 != 0`. Integrate again with the parameter's value to get the other.

### Marks
- A mark is also out of steps if they ran out for a later rule or try that could have replaced it. That doesn't promise that more will solve it. A quotient with nothing to split, such as `1/(x^3 + x + 1)`, keeps its reason even inside a larger one. Seeing that takes no steps, and is given up above about degree 18.
- Rules nest at most 500 deep, whatever the budget, so `x^501*exp(x)` is marked as `too_deep`.
- A marked integral in the input is treated as a function whose derivative is known. No rule looks inside it.

### Quotients and quadratics
- In splitting, a constant that isn't a fraction counts as a parameter. That includes `sqrt(2)`, and a number that's left as a power, such as `2^70000`.
- A single fraction over a quadratic with no real roots, such as `1/(x^2 + 1)`, has nothing to split, and so no step for it. One with irrational roots has a second step of partial fractions, over those roots.
- A quadratic's usual form is a guess at whether positive parameters give it real roots, from floats at 1,000 points. Those points also suit the usual forms of the quadratics before it, so that two of them don't get forms that rule each other out.
- For rule 16, my formula counts as I wrote it, before it's simplified. A power such as `(1 - a)^n` has a value for a negative base, since n may be whole, but `(1 - a)^x` doesn't. If two usual forms each leave a value, but not together, the later quadratic in the derivation gets its other form. Each question that this asks is given up after 50,000 operations on terms.

### Added constants and logarithms
- An added constant is dropped by one last step of the derivation. That includes one in a multiple of a sum, which is multiplied out for it, so `(a*x + 1)/a^2` becomes `x/a`. If that makes a term of a logarithm with a constant factor inside, the step for logarithms follows it, and the factor goes. Otherwise a logarithm inside a multiple of a sum isn't a term, so `(x + ln(2*x))/a` keeps its 2.
- What's left inside a tidied `ln` gets bars unless it has to be positive, whatever the conditions say. So `ln(x^3)`, `ln(sqrt(x))` and `ln(a^x)` need none, while `ln(x^2)`, `ln(x^n)` and the terms `ln(a*x)` and `ln(-x)` become multiples of `ln|x|`. An exponent such as `sqrt(2)` counts as a parameter.

### Polynomials
- What can't be told from a polynomial is never left marked, so `(x^2 + 1)^(1/2^70000)` fails with `TooLarge`. An exponent that still has a root or a function in it once it's simplified, as `sqrt(2)*sqrt(8)` does, never makes a polynomial.
- `x*(x + 1)^n` is multiplied out up to n = 20. Above that, the answer is in powers of `x + 1`, if that leaves less to multiply out. It does for `x^29*(x + 1)^30`, but not for `x^30*(x + 1)^30`. The same goes for a power inside a sum, as in `x*((x + 1)^n + 1)`.
- A sum is multiplied out in whole numbers, over its common denominator, unless that would make its terms over 16 times as large. So a power of a sum with thousands of different denominators is slower than with whole numbers.

### Reading and simplifying
- Text may nest 2,500 deep. A tree that's built directly has no limit but the stack, and one that's too deep for that panics.
- The derivation starts from the simplified input. Simplifying may give a value to more points, as `x/x = 1` does, but never to fewer.
- A positive fraction to a fractional power is worked out if its value is a fraction, as `(8/27)^(-2/3)` is, and is then treated exactly as that value. So `sqrt(4)` is 2, and `(a*x + 1)^sqrt(4*10^12)` fails with `TooLarge`. `sqrt(8)` stays a root, and `(-8)^(1/3)` has no value.
- A power of a number that would take more than about 65,536 bits is left as a power, whether its exponent is whole or not.
- `(2*x)^a` is simplified to `2^a*x^a`, but not if the exponent has more than 50 nodes.
