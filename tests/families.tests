// Changes between colors of one family, worked out by hand, most of them by the owner.

import purgepath { Color, Cost, Job, Palette, Purge, PurgePath, Shift, TooManyColors }

fn colors() -> List<Color> {
  [
    Color { name: "white", shade: :light, family: "whites" },
    Color { name: "ivory", shade: :light, family: "whites" },
    Color { name: "cream", shade: :light, family: "whites" },
    Color { name: "black", shade: :dark, family: "blacks" },
    Color { name: "jet", shade: :dark, family: "blacks" },
    Color { name: "gray", shade: :light },
    Color { name: "silver", shade: :light },
    Color { name: "red", shade: :dark },
  ]
}

fn shop() -> Palette { Palette.new(colors()) }

// The same shop, with some of its colors moved to a family.
fn shop_with(names: [Str], family: Text?) -> Palette {
  Palette.new(colors()
    .map(color => if names.has(color.name) { Color { ..color, family } } else { color }))
}

table listed(from: Str, to: Str, purge: Purge) -> Cost? {
  "white" | "ivory" | :partial => 4
  "white" | "gray"  | :partial => 5
  "white" | "red"   | :partial => 6
  "white" | "black" | :partial => 10
  "ivory" | "red"   | :partial => 6
  "cream" | "white" | :full    => 0
  "gray"  | "jet"   | :partial => 8
  "gray"  | "ivory" | :partial => 10
  "gray"  | "white" | :partial => 12
  "black" | "gray"  | :full    => 40
  "black" | "white" | :full    => 90
  "jet"   | "gray"  | :full    => 30
  _       | _       | _        => none
}

fn look_up(from: Color, to: Color, purge: Purge) -> Cost? { listed(from.name, to.name, purge) }

fn describe(found: PurgePath?) -> Text {
  path = found else return "unreachable"
  steps = path.steps.map(step => "{step.purge.name} purge to {step.to.name} {step.cost}")
  "{steps.join(", ")} = {path.cost}"
}

type Booth = production | sample_panels

fn Booth.plan(self, palette: Palette, from: Str, to: Str) -> Text {
  describe(match self {
    :production => palette.cheapest_path(from, to, look_up)
    :sample_panels => palette.cheapest_path_for_test_booth(from, to, look_up)
  })
}

// White to ivory has a price, and cream to white has one of 0.
test "a change between relatives is one step with no purge, priced or not" {
  booth = each(Booth.all)
  (from, to) = each(("white", "ivory"), ("ivory", "white"), ("jet", "black"), ("cream", "white"))
  expect booth.plan(shop(), from, to) == "no purge to {to} 0 = 0"
  expect booth.plan(shop(), from, from) == " = 0"
}

test "a step with no purge may be part of a longer path" {
  booth = each(Booth.all)
  expect booth.plan(shop(), "black", "white")
    == "no purge to jet 0, full purge to gray 30, partial purge to ivory 10, no purge to white 0 = 40"

  no_families = shop_with(["white", "ivory", "cream", "black", "jet"], none)
  expect booth.plan(no_families, "black", "white")
    == "full purge to gray 40, partial purge to white 12 = 52"
}

test "a relative is passed through only if it saves something" {
  booth = each(Booth.all)
  palette = Palette.new(each(colors(), colors().reversed()))
  expect booth.plan(palette, "white", "red") == "partial purge to red 6 = 6"
  expect booth.plan(palette, "ivory", "red") == "partial purge to red 6 = 6"
  expect booth.plan(palette, "ivory", "gray") == "no purge to white 0, partial purge to gray 5 = 5"
}

test "colors are relatives only if they name exactly the same family" {
  booth = each(Booth.all)
  expect booth.plan(shop(), "gray", "silver") == "unreachable"
  expect booth.plan(shop_with(["cream"], "Whites"), "white", "cream") == "unreachable"
  expect booth.plan(shop_with(["gray"], ""), "gray", "silver") == "unreachable"
  expect booth.plan(shop_with(["gray", "silver"], ""), "gray", "silver") == "unreachable"
}

test "dark to light takes a full purge even within a family, except in a test booth" {
  palette = shop_with(["gray", "silver"], "blacks")
  expect Booth.production.plan(palette, "jet", "gray") == "full purge to gray 30 = 30"
  expect Booth.production.plan(palette, "black", "silver")
    == "no purge to jet 0, full purge to gray 30, no purge to silver 0 = 30"
  expect Booth.production.plan(shop_with(["red"], "whites"), "red", "white") == "unreachable"

  expect Booth.sample_panels.plan(palette, "jet", "gray") == "no purge to gray 0 = 0"
  expect each(Booth.all).plan(palette, "gray", "jet") == "no purge to jet 0 = 0"
}

// It has no `else`, so it would stop compiling if Purge gained a case.
fn flat_rate(_from: Color, _to: Color, purge: Purge) -> Cost? {
  match purge {
    :full => 9
    :partial => 4
  }
}

test "a lookup only has to know of full and partial purges" {
  expect describe(shop().cheapest_path("white", "ivory", flat_rate)) == "no purge to ivory 0 = 0"
  expect describe(shop().cheapest_path("jet", "ivory", flat_rate)) == "full purge to ivory 9 = 9"
}

data NoSuchPrice {}

// A table that has nothing for relatives, and takes a question about them as an error.
fn look_up_strictly(from: Color, to: Color, purge: Purge) -> Cost? {
  if from.family is not none and from.family == to.family { fail NoSuchPrice {} }
  look_up(from, to, purge)
}

test "a path asks for no price between relatives" {
  expect shop().cheapest_path("black", "white", look_up_strictly)?.cost == 40
  expect shop().cheapest_path_for_test_booth("black", "white", look_up_strictly)?.cost == 40
}

test "a shift runs relatives one after the other" {
  booked = [("A", "jet"), ("B", "gray"), ("C", "white"), ("D", "black"), ("E", "ivory")]
  jobs = booked.map(((name, color)) => Job { name, color, wave: 1 })
  plan = shop().plan_shift(Shift { start: "white", jobs }, look_up) else panic("no plan")
  expect plan.cost == 13
  expect plan.jobs.map(planned => "{planned.job.name}: {describe(planned.changeover)}") == [
    "C:  = 0",
    "E: no purge to ivory 0 = 0",
    "B: no purge to white 0, partial purge to gray 5 = 5",
    "A: partial purge to jet 8 = 8",
    "D: no purge to black 0 = 0",
  ]
}

// The changeover of a shift that has one job.
fn changeover(palette: Palette, from: Str, to: Str, reserved: List<Text>) -> Text {
  shift = Shift { start: from, jobs: [Job { name: "A", color: to, wave: 1 }], reserved }
  describe(palette.plan_shift(shift, look_up)?.jobs[0].changeover)
}

test "a reserved relative is never passed through" {
  expect changeover(shop(), "black", "white", ["jet"])
    == "full purge to gray 40, partial purge to ivory 10, no purge to white 0 = 50"
  expect changeover(shop(), "black", "white", ["jet", "ivory"])
    == "full purge to gray 40, partial purge to white 12 = 52"
}

test "a reserved color may begin or end a step with no purge" {
  expect changeover(shop(), "jet", "black", ["jet", "black"]) == "no purge to black 0 = 0"

  shift = Shift { start: "white", jobs: [], closing: "cream", reserved: ["white", "cream"] }
  expect describe(shop().plan_shift(shift, look_up)?.closing) == "no purge to cream 0 = 0"
}

test "a shift takes a full purge from dark to light, even within a family" {
  palette = shop_with(["gray"], "blacks")
  expect changeover(palette, "jet", "gray", []) == "full purge to gray 30 = 30"
  expect changeover(palette, "gray", "jet", []) == "no purge to jet 0 = 0"
}

test "relatives count as different colors toward a wave's limit" {
  palette =
    Palette.new(List.filled_by(17, i => Color { name: "{i}", shade: :light, family: "tints" }))
  var jobs = List.filled_by(17, i => Job { name: "job {i}", color: "{i}", wave: 4 })
  expect palette.plan_shift(Shift { start: "0", jobs }, (_, _, _) => none) fails TooManyColors {
    wave: 4,
  }

  jobs[0].wave = 5
  found = palette.plan_shift(Shift { start: "0", jobs }, (_, _, _) => none)
  expect found?.jobs.map(planned => planned.job) == jobs[1..] + [jobs[0]]
  expect found?.cost == 0
}

test "a shift asks for no price between relatives" {
  shift = Shift { start: "black", jobs: [], closing: "white" }
  expect shop().plan_shift(shift, look_up_strictly)?.cost == 40
}
