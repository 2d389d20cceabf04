// The cheapest path from one color to another, worked out by hand.

import purgepath { Palette }
import ./helpers/samples { five_colors }
import ./helpers/shop { Price, dark, full, light, partial }

test "a palette keeps its colors in order" {
  expect Palette.new([dark("black"), light("white")]).colors == [dark("black"), light("white")]
  expect Palette.new([]).colors.is_empty()
}

test "a direct purge is the cheaper kind, and the full one at the same price" {
  for (cost, expected) in [(4, "partial 4 = 4"), (5, "full 5 = 5"), (6, "full 5 = 5")] {
    prices: List<Price> = [full("white", "navy", 5), partial("white", "navy", cost)]
    expect five_colors(prices).answer(:path, "white", "navy") == "white>navy {expected}"
  }
}

test "a flush color is used only when it costs less" {
  flush: List<Price> = [full("black", "gray", 30), partial("gray", "white", 10)]
  expect five_colors(flush + [full("black", "white", 41)]).answer(:path, "black", "white")
    == "black>gray full 30, gray>white partial 10 = 40"
  expect five_colors(flush + [full("black", "white", 40)]).answer(:path, "black", "white")
    == "black>white full 40 = 40"
}

test "a price only applies in its own direction" {
  expect five_colors([full("white", "gray", 1)]).answer(:path, "gray", "white") == "unreachable"
}

test "staying on a color needs no purge" {
  expect five_colors([full("black", "black", 7)]).answer(:path, "black", "black") == " = 0"
}

test "free purges don't lead round in a circle" {
  prices: List<Price> = [
    partial("gray", "cream", 0),
    partial("cream", "gray", 0),
    partial("cream", "cream", 0),
    partial("cream", "white", 0),
  ]

  expect five_colors(prices).answer(:path, "gray", "white")
    == "gray>cream partial 0, cream>white partial 0 = 0"
  expect five_colors(prices).answer(:path, "gray", "black") == "unreachable"
}

test "the highest prices add up exactly" {
  path = five_colors([]).palette().cheapest_path("gray", "white", (from, to, _) => {
    if from.name == "cream" or to.name == "cream" { Int.max_value() } else { none }
  })

  expect path?.cost == 18_446_744_073_709_551_614
}
