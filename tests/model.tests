// Compares the package with a model that tries every path, as SPEC.md and NOTES.md word the rules.

import purgepath { Color, Cost, Palette, Purge, PurgePath, Shift, StepPurge }
import random

type Table = Map<(Text, Text, Purge), Cost>

fn price(table: Table, from: Color, to: Color, purge: Purge) -> Cost? {
  table.get((from.name, to.name, purge))
}

fn leaves_a_trace(from: Color, to: Color, purge: StepPurge) -> Bool {
  from.shade == :dark and to.shade == :light and purge != :full
}

fn named_family(color: Color) -> Text? {
  name = try color.family
  if name.chars.all(c => c.is_space()) { none } else { name }
}

data Shop { colors: List<Color>, prices: Table, is_test_booth: Bool }

// The cost of one kind of step between two colors, or none if the shop can't take it.
fn Shop.step_cost(self, from: Color, to: Color, purge: StepPurge) -> Cost? {
  if leaves_a_trace(from, to, purge) and not @is_test_booth { return none }
  match purge {
    :full => price(@prices, from, to, :full)
    :partial => price(@prices, from, to, :partial)
    :no => if (try named_family(from)) == (try named_family(to)) { 0 } else { none }
  }
}

fn Shop.direct_costs(self, from: Color, to: Color) -> List<Cost> {
  StepPurge.all.filter_map(purge => @step_cost(from, to, purge))
}

// A path's cost and its number of steps. Of two scores, the lower is the better.
type Score = (i128, Int)

fn score_of(found: PurgePath?) -> Score? { found.map(path => (path.cost, Int(path.steps.size))) }

// The score of every path that avoids the colors that have been visited.
fn Shop.all_scores(self, from: Color, to: Color, visited: List<Color>) -> List<Score> {
  if from == to { return [(0, 0)] }
  var scores = List<Score>()
  for next in @colors {
    if next == from or visited.has(next) { continue }
    for cost in @direct_costs(from, next) {
      for (rest, steps) in @all_scores(next, to, visited + [from]) {
        scores.push((rest + cost, steps + 1))
      }
    }
  }

  scores
}

fn Shop.plan(self, from: Color, to: Color) -> PurgePath? {
  palette = Palette.new(@colors)
  if @is_test_booth {
    palette.cheapest_path_for_test_booth(
      from.name,
      to.name,
      (a, b, purge) => price(@prices, a, b, purge),
    )
  } else {
    palette.cheapest_path(from.name, to.name, (a, b, purge) => price(@prices, a, b, purge))
  }
}

fn Shop.expect_agreement(self, from: Color, to: Color, best: Score?) {
  found = @plan(from, to)
  expect score_of(found) == best
  path = found else return
  var visited: List<Color> = [from], total: i128 = 0
  for step in path.steps {
    expect step.from == visited.last() and @colors.has(step.to) and not visited.has(step.to)
    expect @step_cost(step.from, step.to, step.purge) == step.cost
    expect step.purge == :no or @step_cost(step.from, step.to, :no) is none
    expect step.purge != :partial or price(@prices, step.from, step.to, :full) != step.cost
    expect @is_test_booth or not leaves_a_trace(step.from, step.to, step.purge)
    visited.push(step.to)
    total += step.cost
  }

  expect visited.last() == to and path.cost == total
}

// Low prices make ties and free purges common, and sparse tables make long paths and dead ends.
test "every pair of colors gets what trying every path would find" (
  seed: u32,
  is_test_booth: Bool,
) {
  families = each(List<Text>(), ["whites", "Whites", " whites"], ["whites", "", " \t\u{a0}"])
  var rng = random.new(seed), prices = Table()
  colors = List.filled_by(1 + rng.below(5), i => Color {
    name: "color {i}",
    shade: if rng.below(2) == 0 { :dark } else { :light },
    family: families.get(rng.below(4)),
  })

  percent_listed = 15 + rng.below(70)
  price_limit = [2, 5, 100, Int.max_value()][rng.below(4)]
  for from in colors {
    for to in colors {
      for purge in Purge.all {
        if rng.below(100) < percent_listed {
          prices[(from.name, to.name, purge)] = rng.below(price_limit)
        }
      }
    }
  }

  shop = Shop { colors, prices, is_test_booth }
  for from in colors {
    for to in colors {
      shop.expect_agreement(from, to, shop.all_scores(from, to, []).min())
    }
  }
}

// For a shop with too many paths to try. It finds the least cost of reaching each color in one
// step, then in two, and so on, and keeps the first number of steps that gave the lowest.
fn Shop.best_scores(self, start: Color) -> Map<Color, Score> {
  var best = Map<Color, Score>()
  best[start] = (0, 0)
  for steps in 1..@colors.size {
    for from, (so_far, earlier_steps) in copy best {
      if earlier_steps != steps - 1 { continue }
      for to in @colors {
        for cost in @direct_costs(from, to) {
          if best.get(to) is some((least, _)) and least <= so_far + cost { continue }
          best[to] = (so_far + cost, steps)
        }
      }
    }
  }

  best
}

// Two ways of different lengths seldom tie among five colors, but often do here.
test "among 30 colors with prices in fives, a path is the shortest of the cheapest" (
  seed: u32,
  is_test_booth: Bool,
) {
  var rng = random.new(seed), prices = Table()
  colors = List.filled_by(30, i => Color {
    name: "color {i}",
    shade: if rng.below(3) == 0 { :dark } else { :light },
    family: if rng.below(2) == 0 { "family {rng.below(6)}" } else { none },
  })

  for _ in 0..200 {
    key = (colors[rng.below(30)].name, colors[rng.below(30)].name, Purge.all[rng.below(2)])
    prices[key] = 5 * rng.below(6)
  }

  shop = Shop { colors, prices, is_test_booth }
  start = colors[rng.below(30)]
  best = shop.best_scores(start)
  for to in colors { shop.expect_agreement(start, to, best.get(to)) }
  if is_test_booth { return }

  goal = colors[rng.below(30)]
  shift = Shift { start: start.name, jobs: [], closing: goal.name }
  plan = Palette.new(colors).plan_shift(shift, (a, b, purge) => price(prices, a, b, purge))
  expect score_of(plan?.closing) == best.get(goal)
}
