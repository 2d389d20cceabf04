// The worst case for the search: every pair of colors has a price, every label keeps improving, and
// the cheapest path goes through all of the colors.

import purgepath { Color, Palette }

const color_count = 2000

fn position(color: Color) -> Int { color.name.to_int() else panic("every name is a number") }

fn main() -> u8 {
  palette = Palette.new(List.filled_by(color_count, i => Color { name: "{i}", shade: :light }))
  found = palette.cheapest_path("0", "{color_count - 1}", (from, to, _) => {
    (position(to) - position(from)).pow(2)
  })

  if found is some(path) and path.steps.size == color_count - 1 and path.cost == color_count - 1 {
    return 0
  }

  Log.line("the path should take one step to each color")
  1
}
