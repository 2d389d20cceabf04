// Changes between colors of one family, worked out by hand, most of them by the owner.

import purgepath { Color, Cost, Palette, Purge, Shift, TooManyColors }
import ./helpers/shop { Call, Shop, dark, describe, full, job, light, partial, path_calls }

fn family_shop() -> Shop {
  colors: List<Color> = [
    light("white", "whites"),
    light("ivory", "whites"),
    light("cream", "whites"),
    dark("black", "blacks"),
    dark("jet", "blacks"),
    light("gray"),
    light("silver"),
    dark("red"),
  ]

  Shop.new(colors, [
    partial("white", "ivory", 4),
    partial("white", "gray", 5),
    partial("white", "red", 6),
    partial("white", "black", 10),
    partial("ivory", "red", 6),
    full("cream", "white", 0),
    partial("gray", "jet", 8),
    partial("gray", "ivory", 10),
    partial("gray", "white", 12),
    full("black", "gray", 40),
    full("black", "white", 90),
    full("jet", "gray", 30),
  ])
}

// The same shop, with some of its colors moved to a family.
fn shop_with(names: [Str], family: Text?) -> Shop {
  var shop = family_shop()
  for edit color in shop.colors {
    if names.has(color.name) { color.family = family }
  }

  shop
}

// White to ivory has a price, and cream to white has one of 0.
test "a change between relatives is one step with no purge, priced or not" {
  call = each(path_calls)
  (from, to) = each(("white", "ivory"), ("ivory", "white"), ("jet", "black"), ("cream", "white"))
  expect family_shop().answer(call, from, to) == "{from}>{to} no 0 = 0"
  expect family_shop().answer(call, from, from) == " = 0"
}

test "a step with no purge may be part of a longer path" {
  call = each(path_calls)
  expect family_shop().answer(call, "black", "white")
    == "black>jet no 0, jet>gray full 30, gray>ivory partial 10, ivory>white no 0 = 40"

  no_families = shop_with(["white", "ivory", "cream", "black", "jet"], none)
  expect no_families.answer(call, "black", "white")
    == "black>gray full 40, gray>white partial 12 = 52"
}

test "a relative is passed through only if it saves something" {
  call = each(path_calls)
  var shop = family_shop()
  if each(false, true) { shop.colors.reverse() }
  expect shop.answer(call, "white", "red") == "white>red partial 6 = 6"
  expect shop.answer(call, "ivory", "red") == "ivory>red partial 6 = 6"
  expect shop.answer(call, "ivory", "gray") == "ivory>white no 0, white>gray partial 5 = 5"
}

test "colors are relatives only if they name exactly the same family" {
  call = each(path_calls)
  expect family_shop().answer(call, "gray", "silver") == "unreachable"
  expect shop_with(["cream"], "Whites").answer(call, "white", "cream") == "unreachable"
  expect shop_with(["gray"], "").answer(call, "gray", "silver") == "unreachable"
  expect shop_with(["gray", "silver"], "").answer(call, "gray", "silver") == "unreachable"
}

test "dark to light takes a full purge even within a family, except in a test booth" {
  shop = shop_with(["gray", "silver"], "blacks")
  expect shop.answer(:path, "jet", "gray") == "jet>gray full 30 = 30"
  expect shop.answer(:path, "black", "silver")
    == "black>jet no 0, jet>gray full 30, gray>silver no 0 = 30"
  expect shop_with(["red"], "whites").answer(:path, "red", "white") == "unreachable"

  expect shop.answer(:test_booth, "jet", "gray") == "jet>gray no 0 = 0"
  expect shop.answer(each(path_calls), "gray", "jet") == "gray>jet no 0 = 0"
}

// It has no `else`, so it would stop compiling if Purge gained a case.
fn flat_rate(_from: Color, _to: Color, purge: Purge) -> Cost? {
  match purge {
    :full => 9
    :partial => 4
  }
}

test "a lookup only has to know of full and partial purges" {
  palette = family_shop().palette()
  expect describe(palette.cheapest_path("white", "ivory", flat_rate)) == "white>ivory no 0 = 0"
  expect describe(palette.cheapest_path("jet", "ivory", flat_rate)) == "jet>ivory full 9 = 9"
}

data NoSuchPrice {}

// A table that has nothing for relatives, and takes a question about them as an error.
fn look_up_strictly(from: Color, to: Color, purge: Purge) -> Cost? {
  if from.family is not none and from.family == to.family { fail NoSuchPrice {} }
  family_shop().price(from, to, purge)
}

test "a path asks for no price between relatives" {
  palette = family_shop().palette()
  expect each(path_calls).path_in(palette, "black", "white", look_up_strictly)?.cost == 40
}

test "a shift runs relatives one after the other" {
  booked = [("A", "jet"), ("B", "gray"), ("C", "white"), ("D", "black"), ("E", "ivory")]
  jobs = booked.map(((name, color)) => job(name, color))
  plan = family_shop().plan(Shift { start: "white", jobs }) else panic("no plan")
  expect plan.cost == 13
  expect plan.jobs.map(planned => "{planned.job.name}: {describe(planned.changeover)}") == [
    "C:  = 0",
    "E: white>ivory no 0 = 0",
    "B: ivory>white no 0, white>gray partial 5 = 5",
    "A: gray>jet partial 8 = 8",
    "D: jet>black no 0 = 0",
  ]
}

test "a reserved relative is never passed through" {
  expect family_shop().answer(:shift, "black", "white", reserved: ["jet"])
    == "black>gray full 40, gray>ivory partial 10, ivory>white no 0 = 50"
  expect family_shop().answer(:shift, "black", "white", reserved: ["jet", "ivory"])
    == "black>gray full 40, gray>white partial 12 = 52"
}

test "a reserved color may begin or end a step with no purge" {
  expect family_shop().answer(:shift, "jet", "black", reserved: ["jet", "black"])
    == "jet>black no 0 = 0"

  shift = Shift { start: "white", jobs: [], closing: "cream", reserved: ["white", "cream"] }
  expect describe(family_shop().plan(shift)?.closing) == "white>cream no 0 = 0"
}

test "a shift takes a full purge from dark to light, even within a family" {
  shop = shop_with(["gray"], "blacks")
  expect shop.answer(:shift, "jet", "gray") == "jet>gray full 30 = 30"
  expect shop.answer(:shift, "gray", "jet") == "gray>jet no 0 = 0"
}

test "relatives count as different colors toward a wave's limit" {
  palette = Palette.new(List.filled_by(17, i => light("{i}", "tints")))
  var jobs = List.filled_by(17, i => job("job {i}", "{i}", 4))
  expect palette.plan_shift(Shift { start: "0", jobs }, (_, _, _) => none) fails TooManyColors {
    wave: 4,
  }

  jobs[0].wave = 5
  found = palette.plan_shift(Shift { start: "0", jobs }, (_, _, _) => none)
  expect found?.jobs.map(planned => planned.job) == jobs[1..] + [jobs[0]]
  expect found?.cost == 0
}

test "a shift asks for no price between relatives" {
  shift = Shift { start: "black", jobs: [], closing: "white" }
  expect family_shop().palette().plan_shift(shift, look_up_strictly)?.cost == 40
}
