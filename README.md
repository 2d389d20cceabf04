# purgepath
A Stet package that chooses the cheapest way to purge a paint line from one color to the next. It
goes through flush colors when that costs less, and uses a full purge for every step from a dark
color to a light one.

Add it to your project with `stet add DIR paint/purgepath`, where DIR is this folder.

```stet
import paint/purgepath { Color, Cost, Palette, Purge }

fn cost_of(from: Color, to: Color, purge: Purge) -> Cost? {
  match (from.name[..], to.name[..], purge) {
    ("black", "white", :full) => 90
    ("black", "white", :partial) => 15  // Dark to light, so this is never chosen.
    ("black", "gray", :full) => 40
    ("gray", "white", :partial) => 10
    else => none  // The line can't do this purge.
  }
}

fn main() {
  palette = Palette.new([
    Color { name: "black", shade: :dark },
    Color { name: "gray", shade: :light },
    Color { name: "white", shade: :light },
  ])

  path = palette.cheapest_path("black", "white", cost_of) else {
    Console.print("white can't be reached")
    return
  }

  for step in path.steps { Console.print("{step.purge.name} purge to {step.to.name}") }
  Console.print("total {path.cost}")
}
```

That prints:

    full purge to gray
    partial purge to white
    total 50

demo/main.stet is a longer program, which reads its prices through a port. Build it with
`stet build demo/main.stet -o tmp/demo`.

| Call | What it does |
|-|-|
| `Palette.new(colors)` | Makes a palette. It fails with `DuplicateColor` if a name is listed twice. |
| `palette.cheapest_path(from, to, cost_of)` | Returns the path's `steps` and `cost`, or none if `to` can't be reached. It fails with `UnknownColor` if a name isn't in the palette. |
| `palette.cheapest_path_for_test_booth(from, to, cost_of)` | The same, but a dark-to-light step may be a partial purge, so **the dark color can show**. |

The test-booth function is marked as an opt-out. To keep it out of a production program, put
`nobody may use other opt-outs` in that program's limits, in its package.stet.

## The lookup
`cost_of` returns the price of one direct purge, as a whole number from 0 up, in any unit. It may
read a live table, and the compiler refuses one that changes it. If it fails, the call fails in the
same way, so return none only for a purge that the line can't do.

A call asks for each price at most once and keeps none for later, so its answer is right for the
prices that it was given. With n colors, it makes at most n × (n − 1) lookups.

## What's proved
These are proved of both functions, for any palette and any table of prices that stays the same
during the call:
- A path leads from the one color to the other, by purges that are in the table, at its prices.
- Its cost is the sum of its steps, and no path in the table is cheaper. Outside a test booth, that
  means no path that keeps the dark-to-light rule.
- It never visits the same color twice.
- The answer is none exactly when there's no such path.
- The call ends and doesn't panic, and it fails exactly when a name isn't in the palette.

Of `cheapest_path`, it's also proved that every dark-to-light step is a full purge, and that there's
a full purge somewhere between any dark color and any light one that comes after it.

These are only tested: lookups that change or fail, that each price is asked for once, and how ties
are broken. Both functions are also compared with a model that tries every path.
