// The worst case for the search: every pair of colors has a price, every label keeps improving, and
// the cheapest path goes through all of the colors.

import purgepath { Color, Palette }
import ./distance_prices { squared_distance }

const color_count = 2000

fn visits_every_color(colors: List<Color>, cost: Int) -> Bool {
  palette = Palette.new(colors)
  found = palette.cheapest_path("0", "{color_count - 1}", squared_distance)
  found is some(path) and path.steps.size == color_count - 1 and path.cost == cost
}

fn main() -> u8 {
  unrelated = List.filled_by(color_count, i => Color { name: "{i}", shade: :light })

  // With the colors in families of two, every other step takes no purge.
  paired = List.filled_by(color_count, i => Color { ..unrelated[i], family: "pair {i / 2}" })
  if visits_every_color(unrelated, color_count - 1)
      and visits_every_color(paired, color_count / 2 - 1) {
    return 0
  }

  Log.line("the path should take one step to each color")
  1
}
