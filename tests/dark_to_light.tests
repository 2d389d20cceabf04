// Every step from a dark color to a light one is a full purge, except in a test booth.

import purgepath { Color, PurgePath, Shift }
import ./helpers/samples { family_shop_with, five_colors }
import ./helpers/shop {
  Price, Shop, dark, describe, describe_plan, full, job, light, partial, path_calls,
}

test "dark to light takes the full purge, however cheap the partial one is" {
  prices: List<Price> = [partial("black", "white", 0), full("black", "white", 90)]
  expect five_colors(prices).answer(:path, "black", "white") == "black>white full 90 = 90"
  expect five_colors(prices[..1]).answer(:path, "black", "white") == "unreachable"
}

test "a dark flush color needs a full purge too" {
  prices: List<Price> = [
    partial("cream", "navy", 1),
    partial("navy", "black", 1),
    partial("black", "white", 1),
    full("black", "white", 20),
  ]

  expect five_colors(prices).answer(:path, "cream", "white")
    == "cream>navy partial 1, navy>black partial 1, black>white full 20 = 22"
}

test "a test booth may take either purge from dark to light, and nobody else may after it" {
  palette = five_colors([]).palette()
  for (cost, expected) in [(5, "partial 5 = 5"), (90, "full 90 = 90"), (95, "full 90 = 90")] {
    shop = five_colors([full("black", "white", 90), partial("black", "white", cost)])
    sample = palette.cheapest_path_for_test_booth(
      "black",
      "white",
      (a, b, purge) => shop.price(a, b, purge),
    )
    expect describe(sample) == "black>white {expected}"

    production = palette.cheapest_path("black", "white", (a, b, purge) => shop.price(a, b, purge))
    expect describe(production) == "black>white full 90 = 90"
  }
}

test "dark to light takes a full purge even within a family, except in a test booth" {
  shop = family_shop_with(["gray", "silver"], "blacks")
  expect shop.answer(:path, "jet", "gray") == "jet>gray full 30 = 30"
  expect shop.answer(:path, "black", "silver")
    == "black>jet no 0, jet>gray full 30, gray>silver no 0 = 30"
  expect family_shop_with(["red"], "whites").answer(:path, "red", "white") == "unreachable"

  expect shop.answer(:test_booth, "jet", "gray") == "jet>gray no 0 = 0"
  expect shop.answer(each(path_calls), "gray", "jet") == "gray>jet no 0 = 0"
}

test "a shift takes a full purge from dark to light, even within a family" {
  shop = family_shop_with(["gray"], "blacks")
  expect shop.answer(:shift, "jet", "gray") == "jet>gray full 30 = 30"
  expect shop.answer(:shift, "gray", "jet") == "gray>jet no 0 = 0"
}

test "in a family of both shades, only the way from light to dark is free in a shift" {
  colors: List<Color> = [dark("navy", "blues"), light("sky", "blues")]
  unpriced = Shop.new(colors, [])
  shift = Shift { start: "sky", jobs: [job("A", "navy"), job("B", "sky")] }
  found = unpriced.plan(shift)
  expect describe_plan(found) == "B 0, A 0 = 0"
  expect describe(found?.jobs[1].changeover) == "sky>navy no 0 = 0"

  back_to_sky = Shift { ..shift, closing: "sky" }
  expect unpriced.plan(back_to_sky) is none

  closed = Shop.new(colors, [full("navy", "sky", 30)]).plan(back_to_sky)
  expect describe_plan(closed) == "A 0, B 30, close 0 = 30"
  expect closed?.jobs.map(planned => describe(planned.changeover))
    == ["sky>navy no 0 = 0", "navy>sky full 30 = 30"]
  expect closed?.closing == PurgePath { steps: [], cost: 0 }
}
