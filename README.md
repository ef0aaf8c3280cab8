# antiderivative
This Stet package finds a formula whose derivative is a given formula, and shows the rules that it used. It's for teaching tools and modeling programs.

You give it a formula made of sums, products, powers, `exp`, `ln`, `sin`, `cos` and `atan`, with exact fractions. It integrates that by a table, substitution, integration by parts and partial fractions, within a budget of steps. A part that defeats the rules stays as a marked integral, which doesn't mean that it's impossible.

Its main promise is that **differentiating an answer gives your formula back, wherever the answer's conditions hold.** That's proved for a polynomial that's integrated without a substitution, and only tested for other formulas, as [the section on proofs](#whats-proved-and-whats-only-tested) explains.

## Using it
Make a project with `stet new calculus tool empty`, and in its folder run `stet add DIR local/antiderivative`, where DIR is this package's folder. Then save this program as src/main.stet, and run it with `stet run src/main.stet`.

```stet
import local/antiderivative { integrate, parse, ratio, symbol }

fn main() {
  answer = integrate(parse("x*cos(x^2) + x^n + exp(x^2)"), "x")
  Console.print("{answer}")
  Console.print("{answer.unsolved()}")

  // A tree can be built without text, too.
  x = symbol("x")
  Console.print("{integrate(ratio(2, 3).times(x).times(x.exp()), "x").derivation}")
}
```

It prints an answer with its condition, the part that was left marked, and a derivation:

```text
x^(n + 1)/(n + 1) + sin(x^2)/2 + integral(exp(x^2), x), if n + 1 != 0
[integral(exp(x^2), x)]
integral(2*x*exp(x)/3, x) = 2*x*exp(x)/3 - 2*exp(x)/3  [constant factor 2/3]
  integral(x*exp(x), x) = x*exp(x) - exp(x)  [by parts, differentiating x and integrating exp(x)]
    integral(exp(x), x) = exp(x)  [table, exponential]
    integral(exp(x), x) = exp(x)  [table, exponential]
```

To try a formula without writing a program, run `stet run demo/main.stet -- 'exp(x)*sin(x)'` in this folder.

These are the calls that you'll need:
- `parse(text)` reads a formula from `+ - * / ^`, names, whole or decimal numbers, `exp ln sin cos atan sqrt`, `ln|x|` and `integral(f, x)`. Write every `*`, and write `exp(x)` and not `e^x`.
- `symbol`, `whole` and `ratio` make the leaves of a tree, which you combine with `plus`, `minus`, `times`, `over`, `pow`, `negated`, `exp`, `ln`, `sin`, `cos` and `atan`. `Expression` is a plain variant, so you can also build and match its cases.
- `integrate(formula, variable, max_steps = 2000)` returns an `Answer`. Every other symbol is a real parameter.
- `differentiate(formula, variable)` and `simplify(formula)` each return another tree.
- `formula.value_at(values)` returns a formula's value as a float, or none if it has no value there.

An `Answer` has these parts:
- `formula` is the antiderivative. It has no added constant, so every term has the variable in it, unless the whole answer is 0.
- `conditions` lists what the parameters must meet. Each is `:nonzero(formula)` or `:positive(formula)`, and `holds_at(values)` tests it.
- `derivation` is a tree of steps, each with its `rule`, `integrand`, `variable`, `result`, `conditions` and `steps`. An unsolved step's rule says why it was left.
- `is_complete()` says whether it's free of marked integrals, and `unsolved()` lists any that are left.
- `steps_used` is what the search cost.

## What an answer means
Numbers are real. On any open interval where your formula has a value, and for parameters that meet the conditions, the answer has a value too, and its derivative is your formula. So 1/x gives `ln|x|`, which holds on both sides of 0. For this promise, a power with the variable in its exponent needs a positive base, and a point that relies on 0^0 doesn't count.

`holds_at` tests a condition in floats, and keeps track of what rounding could have changed, including in the values that you give it. If that leaves it unclear whether the formula is 0, the condition doesn't hold, whichever kind it is. So `k/5 - 3/5 != 0` fails at k = 3, and `3*k - 3/10 != 0` at k = 0.1. A small value that's clearly not 0 passes, as `k != 0` does at 1e-30. The limit is a float's precision. A true condition may fail if its terms cancel to about 15 digits, or its value is too small for a float. And each of your values is taken to be right to its last place, so one that your own arithmetic has moved further than that may pass.

## Limits
Polynomials are always integrated completely, with no conditions, even with a budget of 0. Their time and memory grow with the answer: `(x^2 + 1)^10000` takes under a second and 150 MB. Decimals and fractions take about as long as the same polynomial in whole numbers over one denominator. `integrate` only fails, with `TooLarge`, in two cases, which NOTES.md explains:
- It finds no way around multiplying out a sum to a power above 1,000,000, which would fill more than 80 GB. A substitution can avoid that for the powers of one sum in each term, as it does in `x*(x + 1)^2000000` and `x*((x + 1)^2000000 + 1)`.
- It can't finish what may be a polynomial, because an exponent such as `2^70000/2` is too long to work out. Such an exponent can also bring a condition, or need the budget.

The budget limits steps, and not time or memory. It doesn't limit polynomials, and a step on very long numbers or a deep formula is slow: `x^400*exp(10^9000*x)` takes gigabytes. So if formulas come from strangers, call `integrate` inside `tasks.isolated`, with limits on both.

An answer isn't given if `differentiate` of it might have a gap where your formula has none, so a few formulas with a corner, such as `x*sqrt(sqrt(x^2) + 1)`, stay marked. If the root's shape shows that the corner is only there when a parameter is 0, a condition rules that out: `x/(1 + sqrt(x^2 + a^2))` is solved for `a != 0`.

A product or a quotient is spotted beside its derivative, as in `(2*x + 1)/(x*(x + 1))`. But substitution goes by the simplified formula's shape. Where simplifying merges the inner function's factors with its derivative's, as in `sin(x)^2/cos(x)^4`, the formula may stay marked. So may one whose derivative only matches once a polynomial is factored.

## What's proved, and what's only tested
The proofs about values use exact rational numbers, which exact/meaning.stet defines. So they cover *rational formulas*, made of numbers, symbols, sums, products and whole powers, at every point whose coordinates are fractions and where the formula doesn't divide by 0. They say nothing of the value of a formula with a root, `exp`, `ln`, `sin`, `cos`, `atan` or a mark in it. Each proof is about the calls that return.

### The answer differentiates back to your formula
This is proved for a rational formula whose derivation only has constants, sums, constant factors, multiplying out and the power rule. Wherever the conditions hold, the answer has a value, and its slope is exactly your formula. That covers a polynomial, unless its derivation has a substitution, as that of `x*(x^2 + 1)^5` does.

For every other answer it's only tested, and no answer is checked at run time. Worked examples and random formulas are checked in floating point, both by a separate model and through `differentiate`. The points include negative x, corners such as `sqrt(x^2)` has at 0, and parameters such as 0, 1 and -1. The tests also cover answers whose steps ran out, and those whose logarithms were tidied. Polynomials are checked exactly, against plain lists of coefficients, and partial fractions are added up exactly, at points that include coinciding roots. That an answer has no jump is only tested on a few examples, by the area under them.

### The conditions
It's proved that the answer's conditions are exactly those of its steps, and that the conditions which are worked out for dividing by a rational formula keep it from being 0. That a rule passes them on is only proved for the power rule. Nothing proves that any parameters meet an answer's conditions.

These are only tested:
- `holds_at` passes no condition at decimal values that make its formula exactly 0, and goes by the formula's sign where that's clear.
- A rule is refused if its divisor is always 0, but not if that's only so for some parameters.
- A corner that's only there when a parameter is 0 is ruled out by a condition that other values meet.
- A quadratic keeps its usual form if that leaves the formula a value, even in a very narrow range, and gets the other in the kinds of formula that were drawn. Inequalities that hold at some point are never called contradictory.

### The derivation and the answer's form
These are proved:
- The derivation starts from the simplified input, and its result is the answer.
- Each step has as many steps below it as its rule calls for, in the right variable. A sum has one for each term, and an unsolved step's result is the mark of its own integrand. A table entry for 1/u, `ln`, `sin` or `cos` names the function and the power that the integrand has.
- An answer is 0, or each of its terms has the variable in it.
- Neither rule for logarithms has anything left to change in an answer. But if even one term that they'd change has a root that may have a corner, this says nothing of the whole answer. The step for logarithms always changes the result, and never the conditions.

It's only tested that each step differentiates back, and that its integrand and result follow from the steps below it by the rule that it names. Spotting a root that may have a corner is only tested too. A logarithm under a root is tidied in a few examples where that makes no gap, and kept in a few where it would.

### The budget
These are proved:
- An answer never reports more steps than the budget, or fewer than the number of integrands that the search took on.
- The search pays a step for each substitution that it tries, each product of two terms in multiplying out, each use of a product-to-sum identity and each look for a gap.
- Only the code for polynomials has a budget of steps apart from yours, and only the choice of a quadratic's form or a mark's reason has arithmetic that you don't pay for.

These are only tested:
- The search ends. A large integrand takes more steps, and the budget stops a rule that would make very many terms.
- Splitting a quotient takes steps, and more for a higher degree. Tidying logarithms takes none.
- If a larger budget solves a formula, its marks say that they're out of steps. A hopeless mark beside such a one keeps its reason, and `unsolved()` finds every mark.

### What gets solved
Nothing proves that a formula gets solved, so all of this is only tested:
- Polynomials are finished, with no conditions and no steps. One high power beside lower ones doesn't make the answer longer, even inside a sum. In several shapes of polynomial, decimals take at most three times as long as whole numbers.
- Random quotients are solved within the degrees that are given below, and exactly the lines and quadratics that were multiplied together are found again.
- A product or a quotient of two textbook functions is solved beside its derivative.
- A problem that comes around, such as `a^x*sin(a*x)`, is solved in a few steps.
- Writing a linear inner function as `k*(a - x)` or as `k*a - k*x` doesn't decide whether a formula is solved, even under several powers, as in `sqrt((k*(a - x))^3)`. If the steps run out, one form may get further than the other. Rule 8 in NOTES.md has two rarer exceptions.

### Simplifying, differentiating and fractions
These are proved:
- `simplify` keeps a rational formula's value and slope.
- `differentiate` gives a rational formula's slope, if the simplified formula has the variable in no exponent and doesn't rely on 0^0.
- Adding, multiplying, negating, inverting, comparing and taking whole powers of fractions is exact, at any size.

Three things are checked on every call. The common divisor that reduces a fraction really divides it, a line or a quadratic that's found in a bottom really divides it, and a root of a fraction that's worked out gives the fraction back when it's raised again.

It's only tested that simplifying keeps the value of other formulas, works out each root that's a fraction, and doesn't multiply the size of a deeply nested formula. It's also only tested that text is read and printed correctly, and that fractions are in lowest terms.

## Logarithms
Two rules write an answer's logarithms as a book does:
- **The exponent comes out.** The logarithm of a power becomes the exponent times the logarithm of the base, wherever it stands. That includes roots, reciprocals, exponentials and exponents with parameters. So `ln(x^3)` becomes `3*ln(x)`, and `ln(2^x)` becomes `x*ln(2)`. The base gets bars if it may be negative: `ln(x^2)` becomes `2*ln|x|`, and `ln(x^n)` becomes `n*ln|x|`.
- **A constant factor goes.** If a term is a constant times a logarithm, a constant factor inside that logarithm only adds a constant, so it's dropped. What's left may be a power, whose exponent comes out too. So the term `ln|b*exp(k*x)|/(a*k)` becomes `x/a`. Anywhere else the factor stays, as in `x*ln(2*x)`.

They take nothing from the budget, and add no conditions. The derivation has a step for them if they changed something:

```text
integral((x^3 + 1)/x, x) = x^3/3 + ln|x|  [tidy the logarithms]
  integral((x^3 + 1)/x, x) = x^3/3 + ln|x^3|/3  [substitute u = x^3]
```

A logarithm without the variable in it is left as it is, and so is anything inside a marked integral. Sums aren't factored, products aren't split, and logarithms aren't combined. `simplify` and `differentiate` use neither rule.

The rules see a logarithm as simplifying left it, and that may have made a power into a product. So `x*ln(1/(2*x))` keeps its reciprocal, and `x*ln((2*x)^3)` becomes `x*ln(8*x^3)`.

An answer keeps its logarithms as they are if `differentiate` of the tidy one might have a new gap. That happens to a few with a logarithm under a root, such as `sqrt(ln(1/cos(x)))`.

## Quotients of polynomials
A quotient that the other rules leave gets a step named "partial fractions", and the step below it shows the fractions:

```text
integral((x + 5)/(x^2 + x - 2), x) = 2*ln|x - 1| - ln|x + 2|  [partial fractions]
  integral(2/(x - 1) - 1/(x + 2), x) = 2*ln|x - 1| - ln|x + 2|  [sum]
```

These are solved with the default budget:
- **Plain numbers.** Both degrees are at most 12, and the bottom is a product of lines and quadratics with fractions as coefficients. It may be factored, multiplied out or partly each, its factors may repeat, and its numbers may be long. The answer has no conditions, and an irrational root is exact, as `2^(1/2)` is. Higher degrees are tried as far as the budget goes.
- **Parameters.** The bottom is written as a product of lines and quadratics, up to degree 6. Conditions may rule out values that make roots coincide or lower a factor's degree. `1/(x^2 + a^2)` has one formula for either sign of `a`. Where the parameters decide whether a quadratic has real roots, the answer suits positive ones and says so: `1/(g - k*x^2)` gives logarithms, if `g*k > 0`. If being positive doesn't settle it, as for `1/(a*x^2 + b*x + c)`, it gives the arctangent.
- **What a substitution or parts leads to,** as in `ln(x^2 + 1)` and `x*atan(x)`. That includes a quotient in one exponential, in the roots of one line, or in a sine and a cosine with an odd power to spare: `1/(1 + exp(x))`, `sqrt(x)/(x + 1)` and `1/cos(x)^3`.

If that usual form for a quadratic would leave your whole formula with no value, and the other form wouldn't, you get the other. So `ln(1 - x^2 - y^2)` gives logarithms, if `1 - y^2 > 0`, though `1/(1 - x^2 - y^2)` gives the arctangent. The form only changes when exact algebra shows that it must, from what your logarithms and roots need and the other conditions of the answer. So a usual form that has a value is kept, however few the parameters that it suits. The limit is that the algebra may miss a case. It's good at lines and quadratics, knows only a little of higher powers, `exp`, `ln` and `sqrt`, and gives up on long work. Then the usual form stays, and may have no value, as for `sqrt(-atan(a))/(x^2 + a)` and `sqrt(ln(a) - ln(b))/(x^2 + b - a)`.

These may stay marked:
- The share of a factor that doesn't split, such as `x^3 + x + 1` or `x^4 + 1`. The other fractions are still integrated, so `1/(x^4 + x^2 + x)` gives `ln|x| - integral((x^2 + 1)/(x^3 + x + 1), x)`. Several such factors have one share between them.
- A factor above degree 2 with a parameter in it, such as `x^4 - a^4`. Write it as a product.
- Exponentials that are written with different bases, as in `2^x/(1 + 4^x)`. Write `2^(2*x)` for `4^x`.
- A quotient that's too large for the budget, such as `1/(x^1000000 - 1)`. It's promptly marked as out of steps, even if some of its terms are solved, and never fails with `TooLarge`. With parameters, that can happen at degree 6 too, if the top's degree is above 12 or the coefficients are sums of many parameters. So it can for a long formula that only leads to a quotient, if the other rules use up the steps first.
- What needs the tangent as a new variable, such as `1/(2 + cos(x))`, and roots of quadratics, such as `1/sqrt(1 - x^2)`.

## Reading the source
Start with `integrate` in antiderivative.stet, which has all that a caller can use. It works on the tree in expression.stet, which algebra.stet simplifies, and returns the steps in derivation.stet. Then read search.stet, which takes each integrand to the table in lookup.stet and on to search/methods.stet. From there, follow what you want to change:
- The order of tries is in tries.stet, the count of steps in budget.stet, and the reason for a mark in reasons.stet.
- Substitution starts in search/substitutions.stet, and each kind has a file: substitution.stet, linear.stet, products.stet and rationalizing.stet.
- Polynomials start in search/polynomials.stet, and are multiplied out in expansion.stet.
- Quotients start in search/splitting.stet, and go on to partial_fractions.stet and quadratics.stet. A quadratic's form is chosen in forms.stet.
- A finished answer is tidied by logarithms.stet and added_constant.stet.
- exact/ defines what the claims mean, and proofs/ has their lemmas.

A module's own tests are beside it, and tests/ has the tests of whole answers, with a file for each subject. They check answers with model.tests and rules.tests, which share none of the package's rules on purpose. test/large.stet runs large inputs through an optimized build. NOTES.md has the rules that a change must keep.

To check a change, run `stet prove --thorough` and then `stet test --thorough --scripts`.
