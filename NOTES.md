# Notes

## Open questions
None.

## Rules that must always hold
1. No trace of a dark color reaches a light one: every dark-to-light step is a full purge, unless
   the test-booth function was used. That function is marked, so a production program can ban it.
2. A path can be run as it stands: it leads from the current color to the next one, by purges that
   are in the table, at the table's prices, and by steps that need no purge.
3. The cost that I'm quoted is the sum of the path's steps.
4. No path in the table is cheaper than the one I get, and none that keeps the rules and costs the
   same has fewer steps. A step with no purge counts as a step.
5. A path never visits the same color twice.
6. I'm told that a color can't be reached exactly when there's no path to it.
7. Looking up a cost changes nothing. In a command or a server, a lookup that would is refused. A
   web page isn't checked for this. Nor are a model's vars, code in another language or a test's
   fake. There it's the author who has to keep the lookup from changing anything.
8. A call asks for each price at most once. If the table is changing, "the table" in rules 2, 4 and
   6 is the prices that it gave during the call. The same goes for a whole shift, in rules 9 to 11.
9. A shift's plan runs every job exactly once, in wave order, and can be run as it stands, with a
   full purge on every dark-to-light step and no reserved color as a flush.
10. A plan's total is the sum of its changeovers, and no plan that keeps the rules is cheaper.
11. I'm told that a shift has no plan exactly when none keeps the rules.
12. A step with no purge costs 0, and only ever joins two colors that name the same family. A blank
    name is no family.
13. I never get part of a path or a plan. A deadline or a cancel doesn't stop a call whose lookup
    goes on answering. If the calling code is itself ended, as by a limit on CPU time or a page's
    `race`, there's no answer.
14. What I'm told about lookups and deadlines is true wherever the package can be used.

## Other rules
- Decided: a color is just dark or light. Black to navy needs no full purge if both are dark.
- Decided: any color may be a flush color, unless a shift reserves it.
- Decided: in a command or a server, the lookup can't query a database or a web service, so such
  prices are loaded first. In a web page, it may ask a web service.
- Names are compared exactly, so "White" and "white" are different colors.
- The path from a color to itself has no steps and costs 0, whatever the table says.
- A price applies only in its own direction.
- If a full purge and a partial one cost the same, the full one is used.
- Steps only settle a tie between two paths. They play no part in a shift's order of jobs.
- If the table has only a partial purge from a dark color to a light one, that step can't be used
  outside a test booth. It isn't treated as a full purge at the partial one's price.
- A change between two colors of one family is a step with no purge, in either direction, unless
  rule 1 forbids it. It's chosen over any purge between the two, so their prices aren't asked for.
- Decided: from dark to light within a family takes a full purge, outside a test booth.
- Decided: the family is part of a color. A lookup that takes a color apart has to allow for it, and
  a table is keyed by name or by the palette's own colors.
- A color that's passed through with no purge is a flush color like any other.
- A family name is blank if it's empty or only white space. That includes tabs, line breaks,
  no-break spaces and zero-width ones, such as a byte-order mark. The palette keeps it as it was
  given.
- Two colors of one family are still two colors, also for a wave's limit of 16.
- A lookup is only asked about full and partial purges.
- A shift's jobs of one color in one wave run back to back, in booked order.
- A shift's changeovers keep the rules of a single path, ties included, and never use a reserved
  color as a flush. It may still be the starting color, a job's color or the closing color.
- Of a shift's orders that cost the same, the plan is the one whose first job was booked earliest,
  then whose second was, and so on.
- A shift is refused, before any price is asked for, if it names a color that isn't in the palette,
  has two jobs with one name, or has a wave of more than 16 colors.
- Jobs' names are compared exactly too.
- Decided: a wave's number may be 0 or negative, a color may be reserved twice, and a shift may read
  the whole table first.
- Decided: a shift's speed is only promised for 500 jobs in four waves of 16 colors, on 200 colors
  with every pair priced. That has to stay under five seconds.
