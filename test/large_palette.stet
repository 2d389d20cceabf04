// The worst case for the search: every pair of colors has a price, every label keeps improving, and
// the cheapest path goes through all of the colors.

import purgepath { Color, Cost, Palette }

const color_count = 2000

// A color's name is its number, and a purge costs the square of the distance between the two.
fn price(from: Color, to: Color) -> Cost? {
  a = try u16.of(try from.name.to_int())
  b = try u16.of(try to.name.to_int())
  (Int(a) - b) * (Int(a) - b)
}

fn main() -> u8 {
  palette = Palette.new(List.filled_by(color_count, i => Color { name: "{i}", shade: :light }))
  found = palette.cheapest_path("0", "{color_count - 1}", (from, to, _) => price(from, to))
  if found is some(path) and path.steps.size == color_count - 1 and path.cost == color_count - 1 {
    return 0
  }

  Log.line("the path should take one step to each color")
  1
}
