# Notes

## Open questions
SPEC.md is a short brief, so the card format, the size of the store and every price in turns are our
own. README.md gives them. These are the choices that the owner is likeliest to want otherwise.

- **What is "out of step"?** Each variable card is punched for a role, and each operation calls for
  certain roles in order. The chains are out of step when the next variable card has another role,
  or when one chain runs out while the other still needs it. A branch that lands on a *whole* other
  group of the right roles is in step, since that's how one run of operation cards is reused on
  other columns, which is the point of having two chains.
- **Are the two chains wound at once?** No. One crank winds one and then the other, so the cards
  passed on both are added up.
- **Are the chains loops?** No. Winding past either end stops the engine.
- **What if an answer doesn't fit its column?** The engine stops. It doesn't drop the top digits.

## Rules that must always hold
1. The same cards always give the same answers and bells, after the same number of turns.
2. An answer is never silently wrong. The mill's arithmetic is exact, or the engine stops.
3. A destructive read leaves its column at zero. A restoring read leaves it as it was, and costs
   more. Neither disturbs another column.
4. Every carry costs a turn.
5. Winding costs a turn for every card passed, on either chain and in either direction.
6. If the chains fall out of step, the engine stops before it does any of that operation, and names
   both cards.
7. A damaged card is refused and named. It's never taken for some other card.
