// A change between two colors of one family takes no purge. dark_to_light.tests has the exception.

import codec
import purgepath { Color, Cost, Palette, Purge, PurgePath, Shift, TooManyColors }
import random
import sha256
import ./helpers/samples { family_shop, family_shop_with }
import ./helpers/shop { Call, Shop, Table, dark, describe, full, job, light, partial, path_calls }

// White to ivory has a price, and cream to white has one of 0.
test "a change between relatives is one step with no purge, priced or not" {
  call = each(path_calls)
  (from, to) = each(("white", "ivory"), ("ivory", "white"), ("jet", "black"), ("cream", "white"))
  expect family_shop().answer(call, from, to) == "{from}>{to} no 0 = 0"
  expect family_shop().answer(call, from, from) == " = 0"
}

test "a step with no purge may be part of a longer path" {
  call = each(path_calls)
  expect family_shop().answer(call, "black", "white")
    == "black>jet no 0, jet>gray full 30, gray>ivory partial 10, ivory>white no 0 = 40"

  no_families = family_shop_with(["white", "ivory", "cream", "black", "jet"], none)
  expect no_families.answer(call, "black", "white")
    == "black>gray full 40, gray>white partial 12 = 52"
}

test "colors are relatives only if they name exactly the same family" {
  call = each(path_calls)
  expect family_shop().answer(call, "gray", "silver") == "unreachable"
  expect family_shop_with(["cream"], "Whites").answer(call, "white", "cream") == "unreachable"
}

data NoSuchPrice {}

// A table that has nothing for relatives, and takes a question about them as an error.
fn look_up_strictly(from: Color, to: Color, purge: Purge) -> Cost? {
  if from.family is not none and from.family == to.family { fail NoSuchPrice {} }
  family_shop().price(from, to, purge)
}

test "a path asks for no price between relatives" {
  palette = family_shop().palette()
  expect each(path_calls).path_in(palette, "black", "white", look_up_strictly)?.cost == 40
}

test "a shift runs relatives one after the other" {
  booked = [("A", "jet"), ("B", "gray"), ("C", "white"), ("D", "black"), ("E", "ivory")]
  jobs = booked.map(((name, color)) => job(name, color))
  plan = family_shop().plan(Shift { start: "white", jobs }) else panic("no plan")
  expect plan.cost == 13
  expect plan.jobs.map(planned => "{planned.job.name}: {describe(planned.changeover)}") == [
    "C:  = 0",
    "E: white>ivory no 0 = 0",
    "B: ivory>white no 0, white>gray partial 5 = 5",
    "A: gray>jet partial 8 = 8",
    "D: jet>black no 0 = 0",
  ]
}

test "relatives count as different colors toward a wave's limit" {
  palette = Palette.new(List.filled_by(17, i => light("{i}", "tints")))
  var jobs = List.filled_by(17, i => job("job {i}", "{i}", 4))
  expect palette.plan_shift(Shift { start: "0", jobs }, (_, _, _) => none) fails TooManyColors {
    wave: 4,
  }

  jobs[0].wave = 5
  found = palette.plan_shift(Shift { start: "0", jobs }, (_, _, _) => none)
  expect found?.jobs.map(planned => planned.job) == jobs[1..] + [jobs[0]]
  expect found?.cost == 0
}

test "a shift asks for no price between relatives" {
  shift = Shift { start: "black", jobs: [], closing: "white" }
  expect family_shop().palette().plan_shift(shift, look_up_strictly)?.cost == 40
}

// A family name that's empty, or only white space, names no family.

const blanks: List<Text> = ["", "  ", "\t", " \r\n", "\u{a0}", "\u{3000}", "\u{200b}", "\u{feff}"]

fn white_and_yellow(ours: Text, theirs: Text) -> Shop {
  Shop.new([light("white", ours), light("yellow", theirs)], [partial("white", "yellow", 20)])
}

test "two colors with a blank family need a purge" {
  (call, blank) = (each(Call.all), each(blanks))
  shop = white_and_yellow(blank, blank)
  expect shop.answers(call, "white", "yellow") == ["white>yellow partial 20 = 20"]
  expect shop.answers(call, "yellow", "white") == ["unreachable"]
}

test "a blank family doesn't join a color to one that names none, or to another blank one" {
  call = each(path_calls)
  expect family_shop_with(["gray"], "").answer(call, "gray", "silver") == "unreachable"
  expect family_shop_with(["gray", "silver"], "").answer(call, "gray", "silver") == "unreachable"
}

test "any other family name is compared exactly, with its spaces" {
  call = each(Call.all)
  related = white_and_yellow(" whites", " whites")
  expect related.answers(call, "white", "yellow") == ["white>yellow no 0 = 0"]
  expect related.answers(call, "yellow", "white") == ["yellow>white no 0 = 0"]

  unrelated = white_and_yellow(" whites", "whites")
  expect unrelated.answers(call, "white", "yellow") == ["white>yellow partial 20 = 20"]
  expect unrelated.answers(call, "yellow", "white") == ["unreachable"]
}

test "a blank family doesn't spare a test booth its purge" {
  shop = Shop.new(
    [dark("black", ""), light("white", "")],
    [partial("black", "white", 15), full("black", "white", 90)],
  )

  expect shop.answers(:test_booth, "black", "white") == ["black>white partial 15 = 15"]
  expect shop.answers(each(Call.path, Call.shift), "black", "white") == ["black>white full 90 = 90"]
}

test "a color with a blank family is given back as it was given" {
  colors = white_and_yellow(each(blanks), "").colors
  palette = Palette.new(colors)
  expect palette.colors == colors

  path = palette.cheapest_path("white", "yellow", (_, _, _) => 20) else panic("no path")
  expect path.steps.map(step => (step.from, step.to)) == [(colors[0], colors[1])]
}

// A palette with no families gets the costs, and a shift the order of jobs, that it got before
// the package had families. A tie between two paths may go another way, so the steps aren't pinned.

fn describe_cost(found: PurgePath?) -> Text {
  if found is some(path) { "{path.cost};" } else { "none;" }
}

// Every path in one random shop, and one shift. The prices are low, so that ties are common.
// The digest depends on each of these draws, so they aren't shared with the models'.
fn answers_for(seed: u32) -> Text {
  var rng = random.new(seed), prices = Table(), answers = ""
  colors = List.filled_by(7, i => Color {
    name: "{i}",
    shade: if rng.below(2) == 0 { :dark } else { :light },
  })

  for _ in 0..40 {
    key = (colors[rng.below(7)].name, colors[rng.below(7)].name, Purge.all[rng.below(2)])
    prices[key] = rng.below(3)
  }

  shop = Shop { colors, prices }
  for from in colors {
    for to in colors {
      for call in path_calls {
        answers.add(describe_cost(shop.path(call, from.name, to.name)))
      }
    }
  }

  shift = Shift {
    start: "0",
    jobs: List.filled_by(6, i => job("{i}", "{rng.below(7)}", rng.below(2))),
    closing: "1",
    reserved: List.filled_by(2, _ => "{rng.below(7)}"),
  }

  plan = shop.plan(shift) else return answers
  for planned in plan.jobs {
    answers.add("{planned.job.name}: {describe_cost(planned.changeover)}")
  }

  answers + describe_cost(plan.closing)
}

// The digest was recorded from the last version that had no families.
test "200 shops with no families get the costs and the orders that they always have" {
  answers = List.filled_by(200, seed => answers_for(u32(seed))).join("\n")
  expect codec.hex(sha256.sha256(answers))
    == "4f6cfcbf094a9ccfcf82bd929ee7b7c767a872c69db68c36d39d796088dcbe79"
}
