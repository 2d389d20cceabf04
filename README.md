# purgepath
purgepath is a Stet package that finds the cheapest way to change a paint line from one color to
another. It can also put a whole shift's jobs in their cheapest order.

Before a line sprays a new color, the old one has to be cleaned out of its guns and hoses. That's
called a **purge**, and it costs solvent, paint and time. A **full purge** leaves no trace of the
old color, and a **partial purge** may leave one. Every color is either dark or light. Even a trace
of a dark color shows in a light one, so a change from dark to light always takes a full purge. Only
a [test booth](#test-booths) may skip it.

It's sometimes cheaper to go through a third color, as from black to gray and then to white. A color
that's loaded only on the way to another is a **flush color**. Each change of color is a **step**,
and the steps from the color that's in the line to the one that you want are a **path**.

## Getting a path
Add the package to your project with `stet add DIR paint/purgepath`, where DIR is this folder.

List your line's colors in a `Palette`, and write a **lookup**, which is a function that returns the
price of one direct purge. Then ask the palette for a path.

```stet
import paint/purgepath { Color, Cost, Palette, Purge }

fn cost_of(from: Color, to: Color, purge: Purge) -> Cost? {
  match (from.name[..], to.name[..], purge) {
    ("black", "white", :full) => 90
    ("black", "white", :partial) => 15  // Dark to light, so this is never chosen.
    ("black", "gray", :full) => 40
    ("gray", "white", :partial) => 10
    else => none  // The line can't do this purge.
  }
}

fn main() {
  palette = Palette.new([
    Color { name: "black", shade: :dark },
    Color { name: "gray", shade: :light },
    Color { name: "white", shade: :light },
  ])

  path = palette.cheapest_path("black", "white", cost_of) else {
    Console.print("white can't be reached")
    return
  }

  for step in path.steps { Console.print("{step.purge.name} purge to {step.to.name}") }
  Console.print("total {path.cost}")
}
```

That prints:

    full purge to gray
    partial purge to white
    total 50

`Palette.new` fails with `DuplicateColor` if a name is listed twice. `cheapest_path` returns the
path's `steps` and its `cost`, or none if the color can't be reached. It fails with `UnknownColor`
if a name isn't in the palette. Any color in the palette may be used as a flush.

Of the paths that cost least, you get one with the fewest steps. If a full purge and a partial one
cost the same, the full one is used. A tie that remains may depend on the palette's order, but the
same inputs always give the same path.

demo/main.stet is a longer program, which reads its prices through a port. Build it with
`stet build demo/main.stet -o tmp/demo`.

### Test booths
A booth that only sprays sample panels may call `cheapest_path_for_test_booth`, with the same
arguments. There a dark-to-light step may be a partial purge, or no purge within a family, so **the
dark color can show**.

That function is marked as an opt-out. To keep it out of a production program, put
`nobody may use other opt-outs` in that program's limits, in its package.stet.

## Families
A color may name its `family`, such as the base paint that it's a tint of. Colors of one family are
**relatives**, and one can follow another with no purge. Such a change is a step whose `purge` is
`:no`. It costs 0, but still counts as a step.

```stet
import paint/purgepath { Color, Cost, Palette, Purge }

fn cost_of(from: Color, to: Color, purge: Purge) -> Cost? {
  match (from.name[..], to.name[..], purge) {
    ("black", "gray", :full) => 40
    ("jet", "gray", :full) => 30
    ("gray", "ivory", :partial) => 10
    ("gray", "white", :partial) => 12
    else => none  // Relatives need no price.
  }
}

fn main() {
  palette = Palette.new([
    Color { name: "black", shade: :dark, family: "blacks" },
    Color { name: "jet", shade: :dark, family: "blacks" },
    Color { name: "gray", shade: :light },
    Color { name: "ivory", shade: :light, family: "whites" },
    Color { name: "white", shade: :light, family: "whites" },
  ])

  path = palette.cheapest_path("black", "white", cost_of) else {
    Console.print("white can't be reached")
    return
  }

  for step in path.steps {
    Console.print(match step.purge {
      :full | :partial => "{step.purge.name} purge to {step.to.name}, {step.cost}"
      :no => "load {step.to.name} with no purge"
    })
  }

  Console.print("total {path.cost}")
}
```

That prints:

    load jet with no purge
    full purge to gray, 30
    partial purge to ivory, 10
    load white with no purge
    total 40

- The purge is skipped in either direction, in both path calls and in a shift. That's chosen over
  any purge between the same two colors, so the lookup isn't asked for their prices.
- **A dark color still takes a full purge before a light one, even in its own family,** so that
  step needs a price. Only the test-booth function skips it.
- A color that's passed through, like jet above, is a flush color. It never adds a step unless
  that lowers the cost, and it's never used if a shift reserves it.
- A color that names no family has no relatives. Nor has one whose family is blank, which means
  empty or only white space. Any other name is compared exactly, so " whites" isn't "whites".
- Relatives are still different colors, also for a wave's limit of 16.

A lookup is only ever given a `Purge`, which is `:full` or `:partial`. A step's `purge` is a
`StepPurge`, so code that matches on it needs an arm for `:no`, and can't pass it on as a `Purge`.
A pattern that lists all of a `Color`'s fields has to list `family` too, or end with `..`. The
family also counts when two colors are compared, so key a price table by name, or by the palette's
own colors.

## Planning a shift
`plan_shift` chooses the order of a shift's jobs, and the path before each one, which is called its
**changeover**. Give it the color that's now in the line, and the jobs in the order that they were
booked. Each job has a **wave**, which is a number for a group of jobs that has to finish before the
next begins, such as those that leave on one truck. You may also give a `closing` color to leave the
line in, and `reserved` colors that are too costly or scarce to flush with.

```stet
import paint/purgepath { Color, Cost, Job, Palette, Purge, PurgePath, Shift }

fn cost_of(from: Color, to: Color, purge: Purge) -> Cost? {
  match (from.name[..], to.name[..], purge) {
    ("white", "gray", :partial) => 5
    ("white", "black", :partial) => 10
    ("gray", "white", :partial) => 10
    ("gray", "black", :partial) => 8
    ("black", "gray", :full) => 40
    ("black", "white", :full) => 90
    else => none
  }
}

fn print_purges(changeover: PurgePath) {
  for step in changeover.steps {
    Console.print("{step.purge.name} purge to {step.to.name}, {step.cost}")
  }
}

fn main() {
  palette = Palette.new([
    Color { name: "black", shade: :dark },
    Color { name: "gray", shade: :light },
    Color { name: "white", shade: :light },
  ])

  shift = Shift {
    start: "white",
    jobs: [
      Job { name: "roofs", color: "white", wave: 2 },
      Job { name: "doors", color: "gray", wave: 1 },
      Job { name: "grilles", color: "black", wave: 1 },
      Job { name: "hoods", color: "gray", wave: 1 },
    ],
    closing: "gray",
    reserved: ["gray"],
  }

  plan = palette.plan_shift(shift, cost_of) else {
    Console.print("no order of these jobs can be run")
    return
  }

  for planned in plan.jobs {
    print_purges(planned.changeover)
    Console.print("  paint the {planned.job.name}")
  }

  if plan.closing is some(changeover) { print_purges(changeover) }
  Console.print("total {plan.cost}")
}
```

That prints:

    partial purge to black, 10
      paint the grilles
    full purge to gray, 40
      paint the doors
      paint the hoods
    partial purge to white, 10
      paint the roofs
    partial purge to gray, 5
    total 65

Wave 1 would cost only 13 with gray first, but black to white would then cost 90.

A plan has the `jobs` in running order, the `closing` changeover and the total `cost`. The call
returns none if no order can be run, and it has no test-booth form. A plan keeps these rules:
- Every job of a lower wave runs before any of a higher one. Waves may be booked in any order.
- Jobs of one color in one wave run back to back, in booked order.
- Each changeover is chosen as `cheapest_path` would, except that a reserved color is never a flush.
  It may still be the starting color, a job's color or the closing color.
- The plan is the cheapest for the whole shift, closing included. Of orders that cost the same, it's
  the one whose first job was booked earliest, then whose second was, and so on.

Before it asks for any price, the call fails with `UnknownColor` if a color isn't in the palette,
`DuplicateJob` if two jobs have one name, or `TooManyColors` if a wave has more than 16 different
colors. There's no limit on jobs or waves.

A shift of 500 jobs in four waves of 16 colors, on 200 colors with every pair priced, is planned in
under five seconds. It took about 0.6 s, and each further wave of 16 colors adds about 0.15 s. No
speed is promised for a larger shift or palette.

## The lookup
The lookup returns the price of one direct purge, as a whole number from 0 up, in any unit. It may
read a live table, and must not change it. If it fails, the call fails in the same way, so return
none only for a purge that the line can't do. A price that may be negative is checked at run time,
and panics in your lookup, where it becomes a `Cost`.

A call asks for each price at most once and keeps none for later, so its answer is right for the
prices that it was given. If the table changes, a price may be out of date by the time that the call
returns. With n colors, a path takes at most n × (n − 1) lookups. A shift reads the whole table
first, however few jobs it has, which takes up to 2 × n × (n − 1).

### In a command or a server
The compiler refuses a lookup that changes its table or a variable, apart from the cases under
[Elsewhere](#elsewhere). The table may be in memory, in a file or behind a `readonly` port. **The
lookup can't query Postgres or a web service,** even through a provider of your own, since Stet
doesn't count those calls as `readonly`. Load such prices into a Map before the call, and have the
lookup read that.

### In a web page
**The page's author has to keep the lookup from changing anything.** A web page isn't checked for
this: the compiler accepts a lookup that edits one of the page's vars, changes the document or sends
any request by `web.send`, even a DELETE. If a lookup removed each price that it read, the next call
would find no path. The compiler does refuse a write to `Storage`, and a service's operation that's
declared as a write.

In a web page, the lookup may ask a web service, if you `await` it. That's a request for each price,
so it's usually better to load the table first.

### Elsewhere
In these cases too, it's up to you to keep the lookup from changing anything:
- The vars of a terminal program's model aren't protected either. That goes for the vars of any code
  that a `ui` line in package.stet covers.
- If code in another language answers a port, Stet takes your word that it's `readonly`. That code
  could query a web service, or change the table.
- A test's fake may change itself.

## Deadlines
**A deadline or a cancel doesn't stop a path or a shift.** If the lookup goes on answering, the call
runs to its end, and gives the same whole answer as it would with no deadline. That may be long
afterward: 40 waves of 16 colors take several seconds, even inside `tasks.within(100ms, …)`. If the
call never waited, `within` even reports it as `:whole`.

A deadline does interrupt the lookup's own waits. To give up then, have the lookup fail, and not
return none. That's no help once a shift has read its prices and is ordering its waves.

You never get part of an answer, but you get none at all if the calling code is itself ended:
- A limit on CPU time does that, as in `tasks.isolated`. A server's request has one, of 250 ms by
  default, so raise it for a large shift.
- A page that stops its own code does end the call, as by a `race` or by restarting an action, but
  only while the lookup waits. Otherwise the page is frozen until the call returns. A page's
  `calls.with_timeout` is a deadline, and just interrupts the lookup's requests.
- A caller in another language may abort the call that it made.

## What's proved
These rules are proved for any palette and any shift, and whatever the lookup answers, even if it
waits, it fails or its prices change during the call. Paths and plans are compared at the prices
that the lookup gave, and the rules hold whatever it would have said of the rest. So if the table
stays the same, you get the cheapest answer in the table.

Every path keeps these rules, whether it comes from a path call or is one of a shift's changeovers:
- It leads from the one color to the other, and never visits the same color twice.
- Outside a test booth, every dark-to-light step is a full purge. So there's a full purge somewhere
  between any dark color and any light one that comes after it.
- A step with no purge costs 0, and only joins two colors of one family, whose name isn't blank.
  Every step within a family takes no purge, except one from dark to light outside a test booth.
- Each other step is a purge that the lookup offered during the call, at the price that it gave, and
  the path's cost is the sum of its steps.
- No path that keeps the rules is cheaper, and none that costs the same has fewer steps. In a shift,
  a path through a reserved color doesn't count.

A shift's plan also keeps these:
- It runs every job exactly once, in wave order. Jobs of one color in one wave run back to back, in
  booked order.
- Each changeover leads from the color in the line to the next job's, or to the closing color, and
  none flushes with a reserved color.
- Its cost is the sum of its changeovers, and no plan that keeps the rules is cheaper.

These hold for both path calls and for `plan_shift`:
- The answer is none exactly when no path, or no plan, keeps the rules.
- No price is asked for twice, and none from a color to itself or where no purge is needed. The
  number of lookups is within the limits under [The lookup](#the-lookup).
- The call fails exactly when the lookup fails, a color isn't in the palette, or a shift has two
  jobs with one name or a wave of more than 16 colors. A refusal names the color, job or wave.
- No price is asked for after a lookup has failed, or in a shift that's refused.
- The call ends, if the lookup ends without waiting.

`Palette.new` is proved to keep its colors, and to refuse them exactly when a name is listed twice.

The two path calls are proved not to panic unless the lookup does. **That isn't proved of
`plan_shift`,** so a program that says `must not panic` can't be released with a call to it. Its
indexes and sums are checked at run time instead.

The proofs take your word for each color's shade and family, and assume that memory doesn't run out
and the call isn't canceled. They're made for the lookups in proved.stet, which stand for a fixed
table, a changing one and one that's waited for. To have a rule proved for your own lookup, claim it
on your function that calls this package.

## What the compiler checks
The compiler checks a lookup only as far as [The lookup](#the-lookup) says. test/misuse.sh and
test/remote_table.sh try that in a user's command, test/page_lookups.sh in a web page, and
test/model_lookups.sh in a model.

The compiler refuses the test-booth function in a program that bans opt-outs, which test/misuse.sh
tries too. It also checks that the package offers no way into its search but `cheapest_path`,
`plan_shift` and the test-booth function.

## What's only tested
These are tested, and not proved:
- A call ends when its lookup waits, and several planners can share one table.
- A path or a shift carries on after a cancel or a deadline, for as long as its lookup answers.
- A limit on CPU time stops a shift, and a page's `race` stops any of the calls.
- A negative price panics, in a path or a shift.
- A full purge wins over a partial one at the same price, and a tie between a shift's orders goes to
  the job that was booked first.
- A shift's changeover is the very path that `cheapest_path` gives, where several are as good.
- A shift with several things wrong is refused for an unknown color first, then for two jobs with
  one name, and then for a wave's colors.
- A second shift asks for its prices afresh.
- The examples above print what's shown.
- A path through 2,000 colors is found, and the shift of 500 jobs is planned in under five seconds.

The tests also compare both path calls with a model that tries every path, and `plan_shift` with one
that tries every order. They compare all three with a third model, for cost and steps, on 30 colors,
and with the recorded costs and orders of 200 shops that have no families.

To check the package yourself, run `stet prove --thorough` and `stet test --thorough --scripts`.
