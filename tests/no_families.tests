// A palette with no families gets the costs, and a shift the order of jobs, that it got before
// there were families. A tie between two paths may go another way, so the steps aren't pinned.

import codec
import purgepath { Color, Cost, Job, Palette, Purge, PurgePath, Shift }
import random
import sha256

fn describe(found: PurgePath?) -> Text {
  if found is some(path) { "{path.cost};" } else { "none;" }
}

// Every path in one random shop, and one shift. The prices are low, so that ties are common.
fn answers_for(seed: u32) -> Text {
  var rng = random.new(seed), prices = Map<(Color, Color, Purge), Cost>(), answers = ""
  colors = List.filled_by(7, i => Color {
    name: "{i}",
    shade: if rng.below(2) == 0 { :dark } else { :light },
  })

  for _ in 0..40 {
    key = (colors[rng.below(7)], colors[rng.below(7)], Purge.all[rng.below(2)])
    prices[key] = rng.below(3)
  }

  palette = Palette.new(colors)
  for from in colors {
    for to in colors {
      job = palette.cheapest_path(from.name, to.name, (a, b, purge) => prices.get((a, b, purge)))
      sample = palette.cheapest_path_for_test_booth(
        from.name,
        to.name,
        (a, b, purge) => prices.get((a, b, purge)),
      )
      answers.add(describe(job) + describe(sample))
    }
  }

  shift = Shift {
    start: "0",
    jobs: List.filled_by(6, i => Job { name: "{i}", color: "{rng.below(7)}", wave: rng.below(2) }),
    closing: "1",
    reserved: List.filled_by(2, _ => "{rng.below(7)}"),
  }

  plan = palette.plan_shift(shift, (a, b, purge) => prices.get((a, b, purge))) else return answers
  for planned in plan.jobs {
    answers.add("{planned.job.name}: {describe(planned.changeover)}")
  }

  answers + describe(plan.closing)
}

// The digest was recorded from the last version that had no families.
test "200 shops with no families get the costs and the orders that they always have" {
  answers = List.filled_by(200, seed => answers_for(u32(seed))).join("\n")
  expect codec.hex(sha256.sha256(answers))
    == "4f6cfcbf094a9ccfcf82bd929ee7b7c767a872c69db68c36d39d796088dcbe79"
}
