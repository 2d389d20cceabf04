// The shops and shifts that tests on more than one subject use.

import purgepath { Color, Cost, Shift }
import ./shop { Price, Shop, dark, full, job, light, partial }

// Black to white costs 30, or through gray, 10 and then the given price. Both purges cost the same.
pub fn four_colors(gray_to_white: Cost = 5) -> Shop {
  Shop.new(
    [dark("black"), dark("navy"), light("gray"), light("white")],
    [
      full("black", "white", 30),
      partial("black", "white", 30),
      full("black", "gray", 10),
      partial("black", "gray", 10),
      full("gray", "white", gray_to_white),
      partial("gray", "white", gray_to_white),
    ],
  )
}

// A shop whose prices each test gives for itself.
pub fn five_colors(prices: [Price]) -> Shop {
  Shop.new([dark("black"), dark("navy"), light("gray"), light("cream"), light("white")], prices)
}

// Gold and blue are dead ends, since no purge leaves them.
pub fn six_colors() -> Shop {
  colors: List<Color> = [
    light("white"),
    light("gray"),
    light("gold"),
    dark("red"),
    dark("black"),
    dark("blue"),
  ]

  Shop.new(colors, [
    partial("white", "gray", 5),
    partial("white", "gold", 5),
    partial("white", "blue", 5),
    partial("white", "red", 10),
    partial("white", "black", 10),
    partial("gray", "white", 10),
    partial("gray", "red", 10),
    partial("gray", "black", 8),
    partial("red", "black", 5),
    full("red", "gray", 45),
    partial("black", "red", 5),
    partial("black", "white", 15),
    full("black", "gray", 40),
    full("black", "white", 90),
  ])
}

// A shift for six_colors.
pub fn five_jobs() -> Shift {
  Shift {
    start: "white",
    jobs: [
      job("A", "black"),
      job("B", "white"),
      job("C", "red"),
      job("D", "gray"),
      job("E", "white"),
    ],
  }
}

pub fn family_shop() -> Shop {
  colors: List<Color> = [
    light("white", "whites"),
    light("ivory", "whites"),
    light("cream", "whites"),
    dark("black", "blacks"),
    dark("jet", "blacks"),
    light("gray"),
    light("silver"),
    dark("red"),
  ]

  Shop.new(colors, [
    partial("white", "ivory", 4),
    partial("white", "gray", 5),
    partial("white", "red", 6),
    partial("white", "black", 10),
    partial("ivory", "red", 6),
    full("cream", "white", 0),
    partial("gray", "jet", 8),
    partial("gray", "ivory", 10),
    partial("gray", "white", 12),
    full("black", "gray", 40),
    full("black", "white", 90),
    full("jet", "gray", 30),
  ])
}

// The same shop, with some of its colors moved to a family.
pub fn family_shop_with(names: [Str], family: Text?) -> Shop {
  var shop = family_shop()
  for edit color in shop.colors {
    if names.has(color.name) { color.family = family }
  }

  shop
}
