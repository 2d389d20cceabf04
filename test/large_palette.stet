// The worst case for the search: every pair of colors has a price, every label keeps improving, and
// the cheapest path goes through all of the colors.

import purgepath { Color, Cost, Palette }

const color_count = 2000

// A color's name is its number, and a purge costs the square of the distance between the two.
fn price(from: Color, to: Color) -> Cost? {
  a = try u16.of(try from.name.to_int())
  b = try u16.of(try to.name.to_int())
  (Int(a) - b) * (Int(a) - b)
}

fn visits_every_color(colors: List<Color>, cost: Int) -> Bool {
  palette = Palette.new(colors)
  found = palette.cheapest_path("0", "{color_count - 1}", (from, to, _) => price(from, to))
  found is some(path) and path.steps.size == color_count - 1 and path.cost == cost
}

fn main() -> u8 {
  unrelated = List.filled_by(color_count, i => Color { name: "{i}", shade: :light })

  // With the colors in families of two, every other step takes no purge.
  paired = List.filled_by(color_count, i => Color { ..unrelated[i], family: "pair {i / 2}" })
  if visits_every_color(unrelated, color_count - 1)
      and visits_every_color(paired, color_count / 2 - 1) {
    return 0
  }

  Log.line("the path should take one step to each color")
  1
}
