# Reviews

## 2027-01-09, at 3e059b2

### What was tried
About 125,000 generated formulas went through a caller of the built library, along with some 300 by hand.
- Answers and the steps of derivations were differentiated by a separate model, at 60 digits or more, with negative x and parameters such as 0, 1 and -1. None had a wrong slope, or a gap where its conditions hold.
- Quotients within rule 10's degrees, polynomials with a budget of 0, and other formulas with budgets from 0 to 100,000.
- Answers were compared with those from before the rules for logarithms (rule 15) and before partial fractions (rule 13). Nothing was lost.
- Both forms of a line, whether an answer's conditions can be met, marks in the input, odd text, and formulas nested up to the limit. Nothing panicked.

### Bugs
The variable is x, and the budget is the default.

**1. A complete answer may have a value for no parameters at all.**
- Input: `sqrt(b^2 - 4*a*c)/(a*x^2 + b*x + c)`.
- Right answer: `ln|(2*a*x + b - sqrt(b^2 - 4*a*c))/(2*a*x + b + sqrt(b^2 - 4*a*c))|`, if a != 0 and `b^2 - 4*a*c > 0`. The input is that formula's derivative, and only has a value where the roots are real. Leaving it marked would at least be honest.
- It gave: `2*(-4*a*c + b^2)^(1/2)*atan((2*a*x + b)/(4*a*c - b^2)^(1/2))/(4*a*c - b^2)^(1/2), if 4*a*c - b^2 > 0 and a != 0`, as a complete answer. Wherever that condition holds, neither the input nor the answer has a value. README.md's choice of the arctangent is for where the parameters could go either way, and here they can't.
- `sqrt(1 - a)/(x^2 + a - 1)` does the same, with `a - 1 > 0`. For `(1 - a)^x + 1/(x^2 + a - 1)`, the stated conditions contradict each other: `-a + 1 > 0 and a != 0 and a - 1 > 0`. Both need logarithms, for a < 1.

**2. How a line is written decides whether a root of its cube is solved.**
- Input: `sqrt((k*(a - x))^3)`.
- Right answer: `-2*(k*(a - x))^(5/2)/(5*k)`, if k != 0. That's what `sqrt((k*a - k*x)^3)` gets, in 0 steps. Rule 8 of NOTES.md and README.md both say that the form doesn't decide, unless the steps run out.
- It gave: `integral((k^3*(a - x)^3)^(1/2), x)`, with "no rule that was tried worked", after 7 of 2,000 steps.
- These stay marked too, though each is solved with its line multiplied out: `1/sqrt((k*(a - x))^3)`, `x*sqrt((k*(a - x))^3)`, `((k*(a - x))^3)^n`, `sqrt((2*g*(h - x))^3)`, `sqrt(((x - a)/b)^3)` and `((2*k*(x + 1))^(2/3))^(2/3)`.

### For the owner to decide
README.md or NOTES.md names each of these gaps, but a user could still trip on it.
- **A constant factor keeps the exponent in.** `ln(1/(2*x))` gives `x*ln(1/(2*x)) + x`, `ln(sqrt(2*x))` gives `x*ln(2^(1/2)*x^(1/2)) - x/2`, and `ln((2*x)^3)` gives `x*ln(8*x^3) - 3*x`. The ticket asks for reciprocals and roots to come out, and they do in `ln(1/(2*x + 1))` and `ln(sqrt(a*x))`.
- **One term can keep the whole answer untidy.** With u = `ln(1/cos(x))`, the answer to `(x^3 + 1)/x + sqrt(u)*exp(sqrt(u))*sin(x)/cos(x)` still has the ticket's `ln|x^3|/3`, which has nothing to do with the root.
- **One root in two spellings stays marked.** `1/((x - sqrt(8))*(x - 2*sqrt(2)))` and `1/((x - ln(4))*(x - 2*ln(2)))` are written as products of lines, which rule 10 says are solved. Another rule refuses to divide by a constant that seems to be 0.
- **A constant that's too large for a float may get the wrong form.** `1/(x^2 + 1 - exp(1000))` gets an arctangent, if `-exp(1000) + 1 > 0`, which is false.
- **The budget doesn't limit time.** `exp(exp(…x…))` and `x^x^…^x`, nested 300 deep, were each stopped after 8 seconds. That matters if formulas come from strangers.
