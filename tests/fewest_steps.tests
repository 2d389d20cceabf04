// Of the paths that cost least, a call gives one with the fewest steps. The cases are the owner's.

import ./all_calls { Call, Shop, dark, light, partial }

const through_silver = "partial purge to silver 6, partial purge to red 4 = 10"

const through_cream_and_gray =
  "partial purge to cream 2, partial purge to gray 3, partial purge to red 5 = 10"

test "a relative that saves nothing isn't passed through" {
  shop = Shop {
    colors: [
      light("white", "whites"),
      light("ivory", "whites"),
      light("gray"),
      light("silver"),
      light("red"),
    ],
    prices: [
      partial("white", "silver", 6),
      partial("silver", "red", 4),
      partial("ivory", "gray", 5),
      partial("gray", "red", 5),
    ],
  }

  expect shop.answers(each(Call.all), "white", "red") == [through_silver]
}

fn two_ways_to_red(silver_to_red: Size) -> Shop {
  Shop {
    colors: [light("white"), light("cream"), light("gray"), light("silver"), light("red")],
    prices: [
      partial("white", "silver", 6),
      partial("silver", "red", silver_to_red),
      partial("white", "cream", 2),
      partial("cream", "gray", 3),
      partial("gray", "red", 5),
    ],
  }
}

test "a purge that saves nothing isn't run" {
  expect two_ways_to_red(4).answers(each(Call.all), "white", "red") == [through_silver]
}

test "cost and reserved colors still come before the number of steps" {
  expect two_ways_to_red(5).answers(each(Call.all), "white", "red") == [through_cream_and_gray]

  without_silver = Shop { ..two_ways_to_red(4), reserved: ["silver"] }
  expect without_silver.answers(:shift, "white", "red") == [through_cream_and_gray]
}

// Jet is first reached by the longer way, at the same cost as black, so a search mustn't stop
// there.
test "the shorter path may end with a free step" {
  shop = Shop {
    colors: [
      light("white"),
      light("cream"),
      light("gray"),
      dark("jet", "blacks"),
      dark("black", "blacks"),
    ],
    prices: [
      partial("white", "cream", 1),
      partial("cream", "gray", 1),
      partial("gray", "jet", 8),
      partial("white", "black", 10),
    ],
  }

  expect shop.answers(each(Call.all), "white", "jet")
    == ["partial purge to black 10, no purge to jet 0 = 10"]
}
