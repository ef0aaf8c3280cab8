# Reviews

## 2027-01-09, at 3e059b2

### What was tried
About 125,000 generated formulas went through a caller of the built library, along with some 300 by hand.
- Answers and the steps of derivations were differentiated by a separate model, at 60 digits or more, with negative x and parameters such as 0, 1 and -1. None had a wrong slope, or a gap where its conditions hold.
- Quotients within rule 10's degrees, polynomials with a budget of 0, and other formulas with budgets from 0 to 100,000.
- Answers were compared with those from before the rules for logarithms (rule 15) and before partial fractions (rule 13). Nothing was lost.
- Both forms of a line, whether an answer's conditions can be met, marks in the input, odd text, and formulas nested up to the limit. Nothing panicked.

### Bugs
The variable is x, and the budget is the default.

**1. A complete answer may have a value for no parameters at all.**
- Input: `sqrt(b^2 - 4*a*c)/(a*x^2 + b*x + c)`.
- Right answer: `ln|(2*a*x + b - sqrt(b^2 - 4*a*c))/(2*a*x + b + sqrt(b^2 - 4*a*c))|`, if a != 0 and `b^2 - 4*a*c > 0`. The input is that formula's derivative, and only has a value where the roots are real. Leaving it marked would at least be honest.
- It gave: `2*(-4*a*c + b^2)^(1/2)*atan((2*a*x + b)/(4*a*c - b^2)^(1/2))/(4*a*c - b^2)^(1/2), if 4*a*c - b^2 > 0 and a != 0`, as a complete answer. Wherever that condition holds, neither the input nor the answer has a value. README.md's choice of the arctangent is for where the parameters could go either way, and here they can't.
- `sqrt(1 - a)/(x^2 + a - 1)` does the same, with `a - 1 > 0`. For `(1 - a)^x + 1/(x^2 + a - 1)`, the stated conditions contradict each other: `-a + 1 > 0 and a != 0 and a - 1 > 0`. Both need logarithms, for a < 1.

**2. How a line is written decides whether a root of its cube is solved.**
- Input: `sqrt((k*(a - x))^3)`.
- Right answer: `-2*(k*(a - x))^(5/2)/(5*k)`, if k != 0. That's what `sqrt((k*a - k*x)^3)` gets, in 0 steps. Rule 8 of NOTES.md and README.md both say that the form doesn't decide, unless the steps run out.
- It gave: `integral((k^3*(a - x)^3)^(1/2), x)`, with "no rule that was tried worked", after 7 of 2,000 steps.
- These stay marked too, though each is solved with its line multiplied out: `1/sqrt((k*(a - x))^3)`, `x*sqrt((k*(a - x))^3)`, `((k*(a - x))^3)^n`, `sqrt((2*g*(h - x))^3)`, `sqrt(((x - a)/b)^3)` and `((2*k*(x + 1))^(2/3))^(2/3)`.

### For the owner to decide
README.md or NOTES.md names each of these gaps, but a user could still trip on it.
- **A constant factor keeps the exponent in.** `ln(1/(2*x))` gives `x*ln(1/(2*x)) + x`, `ln(sqrt(2*x))` gives `x*ln(2^(1/2)*x^(1/2)) - x/2`, and `ln((2*x)^3)` gives `x*ln(8*x^3) - 3*x`. The ticket asks for reciprocals and roots to come out, and they do in `ln(1/(2*x + 1))` and `ln(sqrt(a*x))`.
- **One term can keep the whole answer untidy.** With u = `ln(1/cos(x))`, the answer to `(x^3 + 1)/x + sqrt(u)*exp(sqrt(u))*sin(x)/cos(x)` still has the ticket's `ln|x^3|/3`, which has nothing to do with the root.
- **One root in two spellings stays marked.** `1/((x - sqrt(8))*(x - 2*sqrt(2)))` and `1/((x - ln(4))*(x - 2*ln(2)))` are written as products of lines, which rule 10 says are solved. Another rule refuses to divide by a constant that seems to be 0.
- **A constant that's too large for a float may get the wrong form.** `1/(x^2 + 1 - exp(1000))` gets an arctangent, if `-exp(1000) + 1 > 0`, which is false.
- **The budget doesn't limit time.** `exp(exp(…x…))` and `x^x^…^x`, nested 300 deep, were each stopped after 8 seconds. That matters if formulas come from strangers.

## 2027-01-09, at 41c222f, a second look

### What was tried
About 90,000 generated formulas and some 250 by hand went through a caller that added the library as README.md says. The review above wasn't repeated, and the code hasn't changed since.
- Other names for the variable and the parameters, in other orders and including `u` and `w`, a constant factor in front, and ten times the budget. Nothing that was solved was lost.
- Constants such as `sqrt(a)`, `ln|a|` and `a^b` as coefficients, and answers integrated again, in x and in a parameter. A separate model at 60 digits found no wrong slope, and no gap where the conditions hold.
- The kinds of quotient that README.md says a substitution or parts leads to, and nested fractions, which were compared with a separate factoring. With plain numbers, none that's promised stayed marked.
- The reason that's given for a mark, `holds_at` on the edge of a condition, reading printed formulas back, and trees built by hand with empty sums and products.
- Times for wide sums, long products, high powers and decimals. `tasks.isolated` stopped the slow ones on time, as README.md advises. Nothing panicked.

### Bugs
The variable is x, and the budget is the default. The numbers go on from the review above.

**3. `holds_at` passes a whole number that the condition rules out, and the answer then has a wrong value.**
- Input: `sin(k*x/5)*sin(3*x/5)`, whose answer needs `k/5 - 3/5 != 0`. Call `holds_at` on that condition with k = 3.
- Right answer: false. 3 is exact as a float, and 3/5 - 3/5 is 0. For `sin(k*x/5)*sin(2*x/5)` at k = 2 it does say false.
- It gave: true, for both conditions. `value_at` then gives the answer a rise of 4.2236 from x = 0 to 10, where the area is 5.2236. So a caller who tests the conditions, as README.md says to, gets a believable wrong number and no warning. The comment on `holds_at` says that it uses floats, but README.md doesn't.
- `exp(k*x/100 - 0.35*x)` at k = 35 is the constant 1. Its condition passes, and its answer rises by 8 from 0 to 10. `x^(k/10 - 1.3)` at k = 3 is 1/x, and its answer rises by 0 from 1 to 2.

**4. The logarithm or root of `1 - x^2 - y^2` gets an answer only for those y at which it has no value.** This is a wider form of bug 1. There a constant had no value. Here every constant has one, and it's x that has nowhere to be.
- Input: `ln(1 - x^2 - y^2)`, as in a double integral over a disk.
- Right answer: `x*ln(1 - x^2 - y^2) - 2*x + s*ln|(s + x)/(s - x)|`, where s is `sqrt(1 - y^2)`, if `1 - y^2 > 0`. The input has no value for any other y. `ln(c - x^2)` gets that form.
- It gave: `x*ln(-x^2 - y^2 + 1) - 2*x + 2*(y^2 - 1)^(1/2)*atan(x/(y^2 - 1)^(1/2)), if y^2 - 1 > 0`, as a complete answer. It has a value at no x and y at all.
- So do `ln(r^2 - x^2 - y^2)`, `sqrt(r^2 - x^2 - y^2)/x`, `1/(x*sqrt(1 - x^2 - y^2))`, `ln(b*x - x^2 - c)` and `ln(-1 - a*x^2)`.

**5. A polynomial with decimals takes minutes, where the same one with whole numbers takes seconds.**
- Input: `(0.37*x^2 + 0.41*x + 0.22)^1000`, the generating function of 1,000 trials with three outcomes.
- Right answer: the one that it gives, in seconds. `(37*x^2 + 41*x + 22)^1000/100^1000` gets the very same answer in 2 seconds, and README.md says that a polynomial's time grows with its answer.
- It took: 169 seconds, in an optimized build. At the power 500, it's 16 seconds against 0.4.

**6. A quotient that's too large for the budget isn't marked as out of steps, if one of its terms is solved.**
- Input: `(x + 2)/(x*(x + 1)^100)`.
- Right answer: a mark whose reason is "out of steps", as rule 11 and README.md say. A larger budget solves it, in 2,598 steps.
- It gave: `-1/(99*(x + 1)^99) + 2*integral(1/(x*(x + 1)^100), x)`, with "no rule that was tried worked", after 14 steps. Nothing in the derivation says that more steps would help. That same `1/(x*(x + 1)^100)` is marked as out of steps when it's the whole input.
- So it goes for `(x + 1)/(x^2 - 5)^2000` and `(x^99 + 1)/(x^100 - 1)`, and for `(x - 5)/(x^2 - 5)^2` with a budget of 12.

### For the owner to decide
- **An answer may divide by a sine that's 0.** There is no name for pi, so a user may write `4*atan(1)`. `exp(x*sin(4*atan(1)))` is the constant 1, and gets `exp(x*sin(4*atan(1)))/sin(4*atan(1))`, if `sin(4*atan(1)) != 0`. `holds_at` says that this is true, and the answer rises by 11 from 0 to 10. NOTES.md says that spotting a divisor of 0 is a guess.
- **"One exponential" means one base as it's written.** The textbook's `2^x/(1 + 4^x)` stays marked, and so does `(1/2)^x/(1 + 2^x)`. Both are solved when they're written with `2^(2*x)` and `2^(-x)`.
