# Notes

## Open questions
None.

## Rules that must always hold
A shift's changeovers are paths, so the rules of a path hold for each of them.

1. No trace of a dark color reaches a light one: every dark-to-light step is a full purge, unless
   the test-booth function was used. That function is marked, so a production program can ban it.
2. A path can be run as it stands. It leads from the current color to the next one, by purges that
   are in the table, at the table's prices, and by steps that need no purge. It never visits the
   same color twice.
3. A step with no purge costs 0, and only ever joins two colors that name the same family. A blank
   name is no family.
4. A shift's plan runs every job exactly once, in wave order. Each changeover starts from the color
   that's in the line, and none uses a reserved color as a flush.
5. A path's cost is the sum of its steps, and a plan's is the sum of its changeovers.
6. No path or plan that keeps the rules is cheaper than the one I get, and no such path of the same
   cost has fewer steps. A step with no purge counts as a step.
7. I'm told that there's no path, or no plan, exactly when none keeps the rules.
8. A call asks for each price at most once, even for a whole shift. If the table is changing, these
   rules hold for the prices that it gave during the call.
9. Looking up a cost changes nothing. In a command or a server, a lookup that would is refused. A
   web page isn't checked for this. Nor are a model's vars, code in another language or a test's
   fake. There it's the author who has to keep the lookup from changing anything.
10. I never get part of a path or a plan. A deadline or a cancel doesn't stop a call whose lookup
    goes on answering. If the calling code is itself ended, as by a limit on CPU time or a page's
    `race`, there's no answer.
11. What I'm told about lookups and deadlines is true wherever the package can be used.

## Other rules
- There are no degrees of dark or light, so black to navy needs no full purge if both are dark.
- The names of colors and jobs are compared exactly, so "White" and "white" are different colors.
- The path from a color to itself has no steps and costs 0, whatever the table says.
- A price applies only in its own direction.
- If the table has only a partial purge from a dark color to a light one, that step can't be used
  outside a test booth. It isn't treated as a full purge at the partial one's price.
- The white space of a blank family name includes tabs, line breaks, no-break spaces and zero-width
  ones, such as a byte-order mark. The palette keeps the name as it was given.
- The number of steps plays no part in a shift's order of jobs.
- A wave's number may be 0 or negative, and a color may be reserved twice.
- If several colors aren't in the palette, and the starting color is one, that's the one named.
