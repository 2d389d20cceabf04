// The palettes, colors and shifts that are refused, and what each refusal says.

import purgepath { DuplicateColor, DuplicateJob, Palette, Shift, TooManyColors, UnknownColor }
import ./helpers/live_table { Market, Prices, quote }
import ./helpers/samples { five_colors, six_colors }
import ./helpers/shop { Shop, dark, job, light, path_calls }

test "a palette refuses a name that's listed twice, whatever its shade" {
  again = each(dark("gray"), light("gray"))
  expect Palette.new([dark("gray"), light("white"), again]) fails DuplicateColor { name: "gray" }
}

test "a color that isn't in the palette is refused" {
  expect five_colors([]).answer(:path, "White", "black") fails UnknownColor { name: "White" }
  expect five_colors([]).answer(:path, "black", "teal") fails UnknownColor { name: "teal" }
  expect five_colors([]).answer(:path, "teal", "teal") fails UnknownColor { name: "teal" }
}

test "an unknown color is refused wherever it's given, before any price is asked for"
    with Prices = Market { shop: six_colors() } {
  known = Shift { start: "white", jobs: [job("A", "gray")], closing: "red", reserved: ["gold"] }
  shift = each(
    Shift { ..known, start: "teal" },
    Shift { ..known, jobs: [job("A", "gray"), job("B", "teal", 2)] },
    Shift { ..known, closing: "teal" },
    Shift { ..known, reserved: ["gold", "teal"] },
  )

  expect six_colors().palette().plan_shift(shift, quote) fails UnknownColor { name: "teal" }
  expect Prices.quote never called
}

test "a wave may have 16 colors, and one with 17 is refused before any price is asked for"
    with Prices = Market { shop: six_colors() } {
  palette = Palette.new(List.filled_by(17, i => light("{i}")))
  var jobs = List.filled_by(17, i => job("job {i}", "{i}", 4))
  expect palette.plan_shift(Shift { start: "0", jobs }, quote) fails TooManyColors { wave: 4 }
  expect Prices.quote never called

  // It's the colors that count, and not the jobs.
  jobs[0].wave = 5
  jobs.push(job("again", "1", 4))
  found = palette.plan_shift(Shift { start: "0", jobs }, (_, _, _) => 1)
  expect found?.jobs.map(planned => planned.job) == [jobs[1], jobs[17]] + jobs[2..17] + [jobs[0]]
  expect found?.cost == 17
}

test "two jobs with one name are refused, even in different waves"
    with Prices = Market { shop: six_colors() } {
  again = each(job("A", "gray"), job("A", "red"), job("A", "gray", 2))
  shift = Shift { start: "white", jobs: [job("A", "gray"), job("a", "gray"), again] }
  expect six_colors().palette().plan_shift(shift, quote) fails DuplicateJob { name: "A" }
  expect Prices.quote never called
}

test "a shift with several things wrong is refused for a color, then a name, then a wave" {
  shop = Shop.new(List.filled_by(17, i => light("{i}")), [])
  wide_wave = List.filled_by(17, i => job("job {i}", "{i}", 4))
  var shift = Shift {
    start: "0",
    jobs: wide_wave + [job("A", "0"), job("A", "1")],
    closing: "teal",
  }

  expect shop.plan(shift) fails UnknownColor { name: "teal" }

  shift.closing = none
  expect shop.plan(shift) fails DuplicateJob { name: "A" }

  _ = shift.jobs.pop()
  expect shop.plan(shift) fails TooManyColors { wave: 4 }
}

test "an empty palette refuses the starting color first" {
  shop = Shop.new([], [])
  expect shop.path(each(path_calls), "teal", "mauve") fails UnknownColor { name: "teal" }
  expect shop.plan(Shift { start: "teal", jobs: [], closing: "mauve" }) fails UnknownColor {
    name: "teal",
  }
}

test "a refusal's message names the color" {
  expect "{DuplicateColor { name: "gray" }}" == "the palette has more than one color named \"gray\""
  expect "{UnknownColor { name: "teal" }}" == "the palette has no color named \"teal\""
}

test "a refusal's message names the job or the wave" {
  expect "{DuplicateJob { name: "A" }}" == "the shift has more than one job named \"A\""
  expect "{TooManyColors { wave: 4 }}" == "wave 4 has more than 16 different colors"
}
