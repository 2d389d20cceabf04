# Reviews

## 2027-01-07, at fd52965
One small bug, in a tie. I found no wrong cost, unsafe step, lost job or panic.

### Bug: a path passes through a relative that saves nothing
**Input.** Five light colors. White and ivory are in the family "whites", and gray, silver and red
name none. The only prices are partial purges: white to silver 6, silver to red 4, ivory to gray 5
and gray to red 5. Ask for the path from white to red.

**Right answer.** Partial to silver and partial to red, for 10. The ticket and README.md both say
that a relative is passed through "only if it saves something". Ivory saves no cost and no purge:
with ivory reserved, or with no families named, this is the path that's returned.

**What it did.** No purge to ivory, partial to gray and partial to red, also for 10. So naming the
family has the operator load one more paint, for nothing. Both path calls and a shift's changeover
do this, in all 120 orders of the palette, so it isn't one of the ties that NOTES.md leaves to the
palette's order. If the owner only meant "saves something over a direct step", that does hold, and
it's README.md's sentence that is wrong.

### For the owner to decide
README.md or NOTES.md names all but the last of these. I tried each.
1. **Naming a family can lose a color's prices, with no warning.** Take a table keyed by whole
   `Color`s that have no family, with white to red at 6. Once white names a family in the palette,
   red "can't be reached" from it. The ticket says that today's lookups must work unedited.
2. **Some of today's lookups no longer compile,** against that same sentence. One with
   `Color { name, shade } = from` ran before there were families, and is now refused for lack of `..`.
3. **Dark to light in one family needs a price.** With navy and sky in "blues" and an empty table,
   sky to navy is free, and navy to sky can't be reached. That's the safe reading, but the ticket
   says "in either direction".
4. **A blank family is a family.** White and yellow, both with `family: ""`, as an empty column of a
   spreadsheet would give, are joined with no purge, though the table asks 20 for one.
5. **A shift of many different colors on a large palette is slow.** With every pair priced, 500 jobs
   of 500 colors in waves of 8 took 3 s on a palette of 500, 15 s on 1,000 and 58 s on 2,000. On
   2,000, `cheapest_path` finds the plan's 500 changeovers in 11 s. One job on a palette of 5,000
   takes 700 MB. These are all well past the 200 colors that the owner asked for.

### What I tried
- 6,000 random shops against a separate model, with up to 20 colors, 24 jobs and four waves, and
  with families, reserved and closing colors, many ties and the highest prices. Both path calls and
  the plan agreed with it on cost, on each step's purge and on the order of the jobs.
- Empty and odd names, an empty palette, and the lowest and highest wave numbers.
- In a user's project, lookups that read a file, fail with `UnknownColor` or call the package again,
  and price rows saved as JSON or bytes before there were families. All worked.
- Getting round the ban on opt-outs through proved.stet or the private search, and building or
  editing a `Palette` directly. The compiler refused each.
- Proving a rule for a user's own lookup, as README.md suggests. It was proved.

## 2027-01-07, second review, at 017ca6b
One bug, which shows only when the caller is a web page. I found no wrong cost, unsafe step or lost
job. The code is as it was for the first review, so that review's bug is still open.

### Bug: in a web page, a lookup can change the price table
**Input.** Make a page with `stet new DIR web`, and add this package. Black is dark, white is light,
and the page keeps its prices in a var. The lookup removes each price that it reads:

```stet
var prices: Map<Text, Cost> = Map.of_pairs([("black>white", 80)])

fn price(from: Color, to: Color) -> Cost? { @prices.swap_remove("{from.name}>{to.name}") }
```

A button calls `palette.cheapest_path("black", "white", (a, b, _) => price(a, b))`. Click it twice.

**Right answer.** The program is refused, as a command with such a lookup is. SPEC.md asks for a
lookup that can't change anything, and that's rule 7 in NOTES.md. README.md says that "the compiler
refuses a lookup that changes its table or a variable", and names no exception.

**What it did.** `stet check` and `stet release` both passed. The first click quoted 80 and emptied
the table, and the second found that white can't be reached. The test-booth call and `plan_shift`
did the same. These lookups were accepted too, and ran:
- One that does `@price /= 2`, much like the misuse in test/misuse.sh. It quoted 40 and then 20.
- One that sends a `DELETE` by `web.send`, which the test's server received.
- One that gets its price from a web service, which README.md says in bold that a lookup can't do.

I ran these in a page's tests, and not in a browser. `stet doc 16.3` lists these as things that
`readonly` allows in a page. If pages aren't meant to be covered, it's README.md and NOTES.md that
promise too much.

### For the owner to decide
1. **A tie can add any number of purges, even with no families.** README.md names this gap. Take
   light colors with white to silver 6, silver to red 4, white to cream 2, cream to gray 3 and gray
   to red 5. White to red takes three purges, through cream and gray, where two cost the same 10. On
   a table built for it, I got 198 purges where two cost the same. Preferring the shorter path would
   change answers that the ticket on families says must stay the same.
2. **A deadline doesn't stop a shift.** With 40 waves of 16 colors, `tasks.within(100ms, …)`
   returned the whole plan after 7 s. 400 such waves take 70 s, in line with README.md's figure for
   one. README.md says that a path's call carries on after a deadline, but doesn't say it of a shift.

### What I tried
- 60 shifts with waves of 16, 15 and 16 colors, many ties, families and reserved colors, against a
  separate model. All agreed on the cost and the exact order, or, for 15, that there's no plan.
- 40,000 small shops with many ties. A shift's changeover was always the very path that
  `cheapest_path` gives, and reserving a color was always the same as leaving it out of the palette.
- A million jobs in one wave, a million waves, a million reserved names, 200-byte color names, and a
  path in a family of 20,000. Each took under 2 s.
- In a command, lookups that save, rename or remove a file, send a POST, or edit a Map or a shared
  provider. Each was refused. A negative price in a shift panics in the lookup, as it does in a path.
- The ban on opt-outs, in a page and through another package that was granted the test-booth call.
  It held in both.
- Callers from before there were families, built against both versions. Colors and paths are written
  as the same JSON. `step.purge == Purge.full` no longer compiles, as README.md's note on
  `StepPurge` suggests.
- Releasing the package, `stet prove deps` in a user's project, and releasing a `must not panic`
  program that calls `cheapest_path`. All passed.
