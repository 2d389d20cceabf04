// How the tests write down a paint shop, put a question to it and read the answer.

import purgepath { Color, Cost, Job, Palette, Purge, PurgePath, Shift, ShiftPlan }

pub fn light(name: Str, family: Text? = none) -> Color { Color { name, shade: :light, family } }
pub fn dark(name: Str, family: Text? = none) -> Color { Color { name, shade: :dark, family } }
pub fn job(name: Str, color: Str, wave: Int = 1) -> Job { Job { name, color, wave } }

pub data Price { from: Text, to: Text, purge: Purge, cost: Cost }

pub fn partial(from: Str, to: Str, cost: Cost) -> Price {
  Price { from, to, purge: :partial, cost }
}

pub fn full(from: Str, to: Str, cost: Cost) -> Price { Price { from, to, purge: :full, cost } }

pub type Table = Map<(Text, Text, Purge), Cost>

pub data Shop { colors: List<Color>, prices: Table }

pub fn Shop.new(take colors: List<Color>, prices: [Price]) -> Shop {
  Shop {
    colors,
    prices: Map.of(prices, price => ((price.from, price.to, price.purge), price.cost)),
  }
}

pub fn Shop.palette(self) -> Palette { Palette.new(@colors) }

pub fn Shop.price(self, from: Color, to: Color, purge: Purge) -> Cost? {
  @prices.get((from.name, to.name, purge))
}

// The three calls that can be asked for the way from one color to another.
pub type Call = path | test_booth | shift

pub const path_calls: List<Call> = [:path, :test_booth]

// A shift is given one job, and is the only call that looks at the reserved colors.
pub fn Call.path_in<E>(
  self,
  palette: Palette,
  from: Str,
  to: Str,
  cost_of: readonly fn(Color, Color, Purge) -> Cost? fails E,
  reserved: List<Text> = [],
) -> PurgePath? {
  match self {
    :path => palette.cheapest_path(from, to, cost_of)
    :test_booth => palette.cheapest_path_for_test_booth(from, to, cost_of)
    :shift => {
      shift = Shift { start: from, jobs: [job("A", to)], reserved }
      palette.plan_shift(shift, cost_of)?.jobs[0].changeover
    }
  }
}

pub fn Shop.path(self, call: Call, from: Str, to: Str, reserved: List<Text> = []) -> PurgePath? {
  call.path_in(@palette(), from, to, (a, b, purge) => @price(a, b, purge), reserved)
}

pub fn Shop.plan(self, shift: Shift) -> ShiftPlan? {
  @palette().plan_shift(shift, (a, b, purge) => @price(a, b, purge))
}

pub fn Shop.answer(self, call: Call, from: Str, to: Str, reserved: List<Text> = []) -> Text {
  describe(@path(call, from, to, reserved))
}

// Each different answer that some order of the palette gets.
pub fn Shop.answers(self, call: Call, from: Str, to: Str, reserved: List<Text> = []) -> List<Text> {
  var answers = List<Text>()
  for colors in all_orders(@colors) {
    answers.push_unique(Shop { ..self, colors }.answer(call, from, to, reserved))
  }

  answers
}

fn all_orders(colors: [Color]) -> List<List<Color>> {
  if colors.is_empty() { return [[]] }
  var orders = List<List<Color>>()
  for at, last in colors {
    for earlier in all_orders(colors[..at] + colors[at + 1..]) { orders.push(earlier + [last]) }
  }

  orders
}

// Each step's colors, purge and cost, and then the total.
pub fn describe(found: PurgePath?) -> Text {
  path = found else return "unreachable"
  steps = path.steps.map(step => "{step.from.name}>{step.to.name} {step.purge.name} {step.cost}")
  "{steps.join(", ")} = {path.cost}"
}

// Each job's name and the cost of its changeover, and then the total.
pub fn describe_plan(found: ShiftPlan?) -> Text {
  plan = found else return "no plan"
  var parts = plan.jobs.map(planned => "{planned.job.name} {planned.changeover.cost}")
  if plan.closing is some(path) { parts.push("close {path.cost}") }
  "{parts.join(", ")} = {plan.cost}"
}
