// A palette with no families gets the costs, and a shift the order of jobs, that it got before
// there were families. A tie between two paths may go another way, so the steps aren't pinned.

import codec
import purgepath { Color, Purge, PurgePath, Shift }
import random
import sha256
import ./helpers/shop { Shop, Table, job, path_calls }

fn describe_cost(found: PurgePath?) -> Text {
  if found is some(path) { "{path.cost};" } else { "none;" }
}

// Every path in one random shop, and one shift. The prices are low, so that ties are common.
// The digest depends on each of these draws, so they aren't shared with the models'.
fn answers_for(seed: u32) -> Text {
  var rng = random.new(seed), prices = Table(), answers = ""
  colors = List.filled_by(7, i => Color {
    name: "{i}",
    shade: if rng.below(2) == 0 { :dark } else { :light },
  })

  for _ in 0..40 {
    key = (colors[rng.below(7)].name, colors[rng.below(7)].name, Purge.all[rng.below(2)])
    prices[key] = rng.below(3)
  }

  shop = Shop { colors, prices }
  for from in colors {
    for to in colors {
      for call in path_calls {
        answers.add(describe_cost(shop.path(call, from.name, to.name)))
      }
    }
  }

  shift = Shift {
    start: "0",
    jobs: List.filled_by(6, i => job("{i}", "{rng.below(7)}", rng.below(2))),
    closing: "1",
    reserved: List.filled_by(2, _ => "{rng.below(7)}"),
  }

  plan = shop.plan(shift) else return answers
  for planned in plan.jobs {
    answers.add("{planned.job.name}: {describe_cost(planned.changeover)}")
  }

  answers + describe_cost(plan.closing)
}

// The digest was recorded from the last version that had no families.
test "200 shops with no families get the costs and the orders that they always have" {
  answers = List.filled_by(200, seed => answers_for(u32(seed))).join("\n")
  expect codec.hex(sha256.sha256(answers))
    == "4f6cfcbf094a9ccfcf82bd929ee7b7c767a872c69db68c36d39d796088dcbe79"
}
