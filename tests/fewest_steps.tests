// Of the paths that cost least, a call gives one with the fewest steps.

import purgepath { Shift }
import ./helpers/samples { family_shop }
import ./helpers/shop { Call, Shop, dark, describe, describe_plan, job, light, partial, path_calls }

const through_silver = "white>silver partial 6, silver>red partial 4 = 10"

const through_cream_and_gray =
  "white>cream partial 2, cream>gray partial 3, gray>red partial 5 = 10"

test "a relative is passed through only if it saves something" {
  call = each(path_calls)
  var shop = family_shop()
  if each(false, true) { shop.colors.reverse() }
  expect shop.answer(call, "white", "red") == "white>red partial 6 = 6"
  expect shop.answer(call, "ivory", "red") == "ivory>red partial 6 = 6"
  expect shop.answer(call, "ivory", "gray") == "ivory>white no 0, white>gray partial 5 = 5"
}

test "a relative that saves nothing isn't passed through" {
  shop = Shop.new(
    [
      light("white", "whites"),
      light("ivory", "whites"),
      light("gray"),
      light("silver"),
      light("red"),
    ],
    [
      partial("white", "silver", 6),
      partial("silver", "red", 4),
      partial("ivory", "gray", 5),
      partial("gray", "red", 5),
    ],
  )

  expect shop.answers(each(Call.all), "white", "red") == [through_silver]
}

fn two_ways_to_red(silver_to_red: Size) -> Shop {
  Shop.new(
    [light("white"), light("cream"), light("gray"), light("silver"), light("red")],
    [
      partial("white", "silver", 6),
      partial("silver", "red", silver_to_red),
      partial("white", "cream", 2),
      partial("cream", "gray", 3),
      partial("gray", "red", 5),
    ],
  )
}

test "a purge that saves nothing isn't run" {
  expect two_ways_to_red(4).answers(each(Call.all), "white", "red") == [through_silver]
}

test "cost and reserved colors still come before the number of steps" {
  expect two_ways_to_red(5).answers(each(Call.all), "white", "red") == [through_cream_and_gray]

  expect two_ways_to_red(4).answers(:shift, "white", "red", reserved: ["silver"])
    == [through_cream_and_gray]
}

// Jet is first reached by the longer way, at the same cost as black, so a search mustn't stop
// there.
test "the shorter path may end with a free step" {
  shop = Shop.new(
    [light("white"), light("cream"), light("gray"), dark("jet", "blacks"), dark("black", "blacks")],
    [
      partial("white", "cream", 1),
      partial("cream", "gray", 1),
      partial("gray", "jet", 8),
      partial("white", "black", 10),
    ],
  )

  expect shop.answers(each(Call.all), "white", "jet")
    == ["white>black partial 10, black>jet no 0 = 10"]
}

// Both orders cost 9, in three steps or in two.
test "steps don't choose a shift's order" {
  shop = Shop.new(
    [light("white"), light("cream"), light("gray"), light("silver")],
    [
      partial("white", "cream", 2),
      partial("cream", "gray", 3),
      partial("white", "silver", 5),
      partial("gray", "silver", 4),
      partial("silver", "gray", 4),
    ],
  )

  gray_first = shop.plan(Shift { start: "white", jobs: [job("A", "gray"), job("B", "silver")] })
  expect describe_plan(gray_first) == "A 5, B 4 = 9"
  expect gray_first?.jobs.map(planned => describe(planned.changeover))
    == ["white>cream partial 2, cream>gray partial 3 = 5", "gray>silver partial 4 = 4"]

  silver_first = shop.plan(Shift { start: "white", jobs: [job("B", "silver"), job("A", "gray")] })
  expect describe_plan(silver_first) == "B 5, A 4 = 9"
  expect silver_first?.jobs.map(planned => describe(planned.changeover))
    == ["white>silver partial 5 = 5", "silver>gray partial 4 = 4"]
}
