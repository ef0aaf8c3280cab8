# Notes

## Open questions
None yet.

## What must always hold
1. If I differentiate an answer, I get my formula back, wherever my formula has a value and the stated conditions hold. That includes negative x.
2. An answer never divides by something that my parameters could make zero, unless a condition says so.
3. My polynomial is integrated completely, with no conditions, whatever the budget.
4. My fractions are never rounded, and never overflow.
5. A part that wasn't solved is marked as an integral. It's never dropped, and never called impossible.
6. The search never takes more steps than I allowed.
7. Each step of the derivation is true by itself, and the first one is my answer.
