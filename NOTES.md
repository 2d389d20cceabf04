# Notes

## Open questions
- **Does a "live price table" include one in Postgres or behind a web service?** The lookup is
  `readonly`, and Stet refuses those calls there, so a planner has to load such prices first. To
  allow Postgres, every user would have to trust this package with all of their program's rights.
  To allow a web service, it would have to give up rule 7.
- **Is a color just dark or light?** SPEC.md has no scale of darkness, so the planner marks each
  color as one or the other. Black to navy needs no full purge if both are marked dark.
- **May any color be a flush color?** SPEC.md doesn't set some apart, so any color of the palette
  may be one. A planner can keep a color out by having its lookup return none for a purge into it,
  unless it's the next job's.

## Rules that must always hold
1. No trace of a dark color reaches a light one: every dark-to-light step is a full purge, unless
   the test-booth function was used. That function is marked, so a production program can ban it.
2. A path can be run as it stands: it leads from the current color to the next one, by purges that
   are in the table, at the table's prices.
3. The cost that I'm quoted is the sum of the path's steps.
4. No path in the table is cheaper than the one I get.
5. A path never visits the same color twice.
6. I'm told that a color can't be reached exactly when there's no path to it.
7. Looking up a cost changes nothing.
8. A call asks for each price at most once. If the table is changing, "the table" in rules 2, 4 and
   6 is the prices that it gave during the call.

## Other rules
- Names are compared exactly, so "White" and "white" are different colors.
- The path from a color to itself has no steps and costs 0, whatever the table says.
- A price applies only in its own direction.
- If a full purge and a partial one cost the same, the full one is used.
- If going through flush colors costs the same as a direct purge, the direct purge is used. Other
  ties depend on the palette's order, and the same inputs always give the same path.
- If the table has only a partial purge from a dark color to a light one, that step can't be used
  outside a test booth. It isn't treated as a full purge at the partial one's price.
