// Draws the small shops on which the package is compared with its models.

import purgepath { Color, Purge }
import random
import ./shop { Shop, Table }

// The families that a shop's colors may name: none, three that are nearly alike, or mostly blanks.
pub const family_lists: List<List<Text>> = [
  [],
  ["whites", "Whites", " whites"],
  ["whites", "", " \t\u{a0}"],
]

// Low prices make ties and free purges common, and sparse tables make long paths and dead ends.
pub fn draw_shop(
  edit rng: random.Rng,
  families: [Text],
  most_colors: Size,
  least_percent_listed: Size,
) -> Shop {
  colors = List.filled_by(1 + rng.below(most_colors), i => Color {
    name: "color {i}",
    shade: if rng.below(2) == 0 { :dark } else { :light },
    family: families.get(rng.below(4)),
  })

  percent_listed = least_percent_listed + rng.below(70)
  price_limit = [2, 5, 100, Int.max_value()][rng.below(4)]
  var prices = Table()
  for from in colors {
    for to in colors {
      for purge in Purge.all {
        if rng.below(100) < percent_listed {
          prices[(from.name, to.name, purge)] = rng.below(price_limit)
        }
      }
    }
  }

  Shop { colors, prices }
}
