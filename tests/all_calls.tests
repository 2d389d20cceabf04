// A helper that puts one question to each of the three calls, in every order of the palette.

import purgepath { Color, Cost, Job, Palette, Purge, PurgePath, Shift }

pub type Call = path | test_booth | shift

pub data Price { from: Text, to: Text, cost: Cost, purge: Purge = :partial }

// Only a shift looks at the reserved colors.
pub data Shop { colors: List<Color>, prices: List<Price>, reserved: List<Text> = [] }

pub fn light(name: Str, family: Text? = none) -> Color { Color { name, shade: :light, family } }
pub fn dark(name: Str, family: Text? = none) -> Color { Color { name, shade: :dark, family } }

pub fn partial(from: Str, to: Str, cost: Cost) -> Price { Price { from, to, cost } }
pub fn full(from: Str, to: Str, cost: Cost) -> Price { Price { from, to, cost, purge: :full } }

// Each different answer that some order of the palette gets. A shift has one job.
pub fn Shop.answers(self, call: Call, from: Str, to: Str) -> List<Text> {
  var answers = List<Text>()
  for colors in all_orders(@colors) {
    answers.push_unique(describe(@plan(Palette.new(colors), call, from, to)))
  }

  answers
}

fn Shop.plan(self, palette: Palette, call: Call, from: Str, to: Str) -> PurgePath? {
  match call {
    :path => palette.cheapest_path(from, to, (a, b, purge) => @price(a, b, purge))
    :test_booth =>
      palette.cheapest_path_for_test_booth(from, to, (a, b, purge) => @price(a, b, purge))
    :shift => {
      job = Job { name: "A", color: to, wave: 1 }
      shift = Shift { start: from, jobs: [job], reserved: @reserved }
      palette.plan_shift(shift, (a, b, purge) => @price(a, b, purge))?.jobs[0].changeover
    }
  }
}

fn Shop.price(self, from: Color, to: Color, purge: Purge) -> Cost? {
  @prices.first_where(
    row => row.from == from.name and row.to == to.name and row.purge == purge
  )?.cost
}

fn all_orders(colors: [Color]) -> List<List<Color>> {
  if colors.is_empty() { return [[]] }
  var orders = List<List<Color>>()
  for at, last in colors {
    for earlier in all_orders(colors[..at] + colors[at + 1..]) { orders.push(earlier + [last]) }
  }

  orders
}

fn describe(found: PurgePath?) -> Text {
  path = found else return "unreachable"
  steps = path.steps.map(step => "{step.purge.name} purge to {step.to.name} {step.cost}")
  "{steps.join(", ")} = {path.cost}"
}
