// Compares the package with a model that tries every path, as SPEC.md and NOTES.md word the rules.

import purgepath { Color, Cost, Palette, Purge, PurgePath, Step, StepPurge }
import random

type Table = Map<(Text, Text, Purge), Cost>

fn price(table: Table, from: Color, to: Color, purge: Purge) -> Cost? {
  table.get((from.name, to.name, purge))
}

fn leaves_a_trace(from: Color, to: Color, purge: StepPurge) -> Bool {
  from.shade == :dark and to.shade == :light and purge != :full
}

fn named_family(color: Color) -> Text? {
  name = try color.family
  if name.chars.all(c => c.is_space()) { none } else { name }
}

data Shop { colors: List<Color>, prices: Table, is_test_booth: Bool }

// The cost of one kind of step between two colors, or none if the shop can't take it.
fn Shop.step_cost(self, from: Color, to: Color, purge: StepPurge) -> Cost? {
  if leaves_a_trace(from, to, purge) and not @is_test_booth { return none }
  match purge {
    :full => price(@prices, from, to, :full)
    :partial => price(@prices, from, to, :partial)
    :no => if (try named_family(from)) == (try named_family(to)) { 0 } else { none }
  }
}

fn Shop.direct_costs(self, from: Color, to: Color) -> List<Cost> {
  StepPurge.all.filter_map(purge => @step_cost(from, to, purge))
}

// The cost of every path that avoids the colors that have been visited.
fn Shop.all_costs(self, from: Color, to: Color, visited: List<Color>) -> List<i128> {
  if from == to { return [0] }
  var costs = List<i128>()
  for next in @colors {
    if next == from or visited.has(next) { continue }
    for cost in @direct_costs(from, next) {
      for rest in @all_costs(next, to, visited + [from]) { costs.push(rest + cost) }
    }
  }

  costs
}

fn Shop.plan(self, from: Color, to: Color) -> PurgePath? {
  palette = Palette.new(@colors)
  if @is_test_booth {
    palette.cheapest_path_for_test_booth(
      from.name,
      to.name,
      (a, b, purge) => price(@prices, a, b, purge),
    )
  } else {
    palette.cheapest_path(from.name, to.name, (a, b, purge) => price(@prices, a, b, purge))
  }
}

fn Shop.expect_agreement(self, from: Color, to: Color) {
  found = @plan(from, to)
  expect found?.cost == @all_costs(from, to, []).min()
  path = found else return
  var visited: List<Color> = [from], total: i128 = 0
  for step in path.steps {
    expect step.from == visited.last() and @colors.has(step.to) and not visited.has(step.to)
    expect @step_cost(step.from, step.to, step.purge) == step.cost
    expect step.purge == :no or @step_cost(step.from, step.to, :no) is none
    expect step.purge != :partial or price(@prices, step.from, step.to, :full) != step.cost
    expect @is_test_booth or not leaves_a_trace(step.from, step.to, step.purge)
    visited.push(step.to)
    total += step.cost
  }

  expect visited.last() == to and path.cost == total
  @expect_every_flush_to_pay(path.steps)
}

// No run of steps could be replaced by one direct step that costs the same.
fn Shop.expect_every_flush_to_pay(self, steps: [Step]) {
  for last in 0..steps.size {
    var total: i128 = steps[last].cost
    for first in reverse 0..last {
      total += steps[first].cost
      expect @direct_costs(steps[first].from, steps[last].to).all(cost => cost > total)
    }
  }
}

// Low prices make ties and free purges common, and sparse tables make long paths and dead ends.
test "every pair of colors gets what trying every path would find" (
  seed: u32,
  is_test_booth: Bool,
) {
  families = each(List<Text>(), ["whites", "Whites", " whites"], ["whites", "", " \t\u{a0}"])
  var rng = random.new(seed), prices = Table()
  colors = List.filled_by(1 + rng.below(5), i => Color {
    name: "color {i}",
    shade: if rng.below(2) == 0 { :dark } else { :light },
    family: families.get(rng.below(4)),
  })

  percent_listed = 15 + rng.below(70)
  price_limit = [2, 5, 100, Int.max_value()][rng.below(4)]
  for from in colors {
    for to in colors {
      for purge in Purge.all {
        if rng.below(100) < percent_listed {
          prices[(from.name, to.name, purge)] = rng.below(price_limit)
        }
      }
    }
  }

  shop = Shop { colors, prices, is_test_booth }
  for from in colors {
    for to in colors { shop.expect_agreement(from, to) }
  }
}
