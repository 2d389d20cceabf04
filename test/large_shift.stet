// The size that the owner asked for: 500 jobs in four waves of 16 colors, on 200 colors with every
// pair priced, in under five seconds, with and without families. Then a shift with very many waves.

import purgepath { Color, Job, Palette, Shift }
import ./distance_prices { squared_distance }

fn is_planned_in_time(palette: Palette, shift: Shift, cost: Int) -> Bool {
  began = Clock.monotonic()
  found = palette.plan_shift(shift, squared_distance)
  elapsed = Clock.monotonic() - began
  Log.line("{shift.jobs.size} jobs cost {found?.cost else -1}, and took {elapsed} to plan")
  found is some(plan) and plan.jobs.size == shift.jobs.size and plan.cost == cost and elapsed < 5s
}

fn main() -> u8 {
  palette = Palette.new(List.filled_by(200, i => Color { name: "{i}", shade: :light }))

  // Wave w has the colors w, w + 12, … w + 180, booked out of order. The best plan sweeps up, down,
  // up and down again, which costs 4 × 180, and 1 between each two waves, and 3 to close.
  wide = List.filled_by(500, i => Job {
    name: "{i}",
    color: "{i % 4 + i / 4 * 7 % 16 * 12}",
    wave: i % 4,
  })

  if not is_planned_in_time(palette, Shift { start: "0", jobs: wide, closing: "0" }, 726) {
    return 1
  }

  // In families of two, only a step between two families costs anything. So a sweep costs 90, and
  // there's 1 between the second wave and the third, and 1 to close.
  paired = Palette.new(List.filled_by(200, i => Color {
    name: "{i}",
    shade: :light,
    family: "pair {i / 2}",
  }))

  if not is_planned_in_time(paired, Shift { start: "0", jobs: wide, closing: "0" }, 362) {
    return 1
  }

  long = List.filled_by(100_000, i => Job { name: "{i}", color: "{i % 2}", wave: -i })
  if not is_planned_in_time(palette, Shift { start: "0", jobs: long }, 100_000) { return 1 }
  0
}
