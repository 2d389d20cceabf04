# Reviews

## 2027-01-07, at fd52965
One small bug, in a tie. I found no wrong cost, unsafe step, lost job or panic.

### Bug: a path passes through a relative that saves nothing
**Input.** Five light colors. White and ivory are in the family "whites", and gray, silver and red
name none. The only prices are partial purges: white to silver 6, silver to red 4, ivory to gray 5
and gray to red 5. Ask for the path from white to red.

**Right answer.** Partial to silver and partial to red, for 10. The ticket and README.md both say
that a relative is passed through "only if it saves something". Ivory saves no cost and no purge:
with ivory reserved, or with no families named, this is the path that's returned.

**What it did.** No purge to ivory, partial to gray and partial to red, also for 10. So naming the
family has the operator load one more paint, for nothing. Both path calls and a shift's changeover
do this, in all 120 orders of the palette, so it isn't one of the ties that NOTES.md leaves to the
palette's order. If the owner only meant "saves something over a direct step", that does hold, and
it's README.md's sentence that is wrong.

### For the owner to decide
README.md or NOTES.md names all but the last of these. I tried each.
1. **Naming a family can lose a color's prices, with no warning.** Take a table keyed by whole
   `Color`s that have no family, with white to red at 6. Once white names a family in the palette,
   red "can't be reached" from it. The ticket says that today's lookups must work unedited.
2. **Some of today's lookups no longer compile,** against that same sentence. One with
   `Color { name, shade } = from` ran before there were families, and is now refused for lack of `..`.
3. **Dark to light in one family needs a price.** With navy and sky in "blues" and an empty table,
   sky to navy is free, and navy to sky can't be reached. That's the safe reading, but the ticket
   says "in either direction".
4. **A blank family is a family.** White and yellow, both with `family: ""`, as an empty column of a
   spreadsheet would give, are joined with no purge, though the table asks 20 for one.
5. **A shift of many different colors on a large palette is slow.** With every pair priced, 500 jobs
   of 500 colors in waves of 8 took 3 s on a palette of 500, 15 s on 1,000 and 58 s on 2,000. On
   2,000, `cheapest_path` finds the plan's 500 changeovers in 11 s. One job on a palette of 5,000
   takes 700 MB. These are all well past the 200 colors that the owner asked for.

### What I tried
- 6,000 random shops against a separate model, with up to 20 colors, 24 jobs and four waves, and
  with families, reserved and closing colors, many ties and the highest prices. Both path calls and
  the plan agreed with it on cost, on each step's purge and on the order of the jobs.
- Empty and odd names, an empty palette, and the lowest and highest wave numbers.
- In a user's project, lookups that read a file, fail with `UnknownColor` or call the package again,
  and price rows saved as JSON or bytes before there were families. All worked.
- Getting round the ban on opt-outs through proved.stet or the private search, and building or
  editing a `Palette` directly. The compiler refused each.
- Proving a rule for a user's own lookup, as README.md suggests. It was proved.
