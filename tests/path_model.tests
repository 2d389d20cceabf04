// Compares paths with a model that tries every one, as SPEC.md and NOTES.md word the rules.

import purgepath { Color, Cost, Purge, PurgePath, Shift, StepPurge }
import random
import ./helpers/random_shop { draw_shop, family_lists }
import ./helpers/shop { Call, Shop, Table, path_calls }

fn leaves_a_trace(from: Color, to: Color, purge: StepPurge) -> Bool {
  from.shade == :dark and to.shade == :light and purge != :full
}

fn named_family(color: Color) -> Text? {
  name = try color.family
  if name.chars.all(c => c.is_space()) { none } else { name }
}

// What one of the calls should answer in a shop.
type PathModel { shop: Shop, call: Call }

// The cost of one kind of step between two colors, or none if the shop can't take it.
fn PathModel.step_cost(self, from: Color, to: Color, purge: StepPurge) -> Cost? {
  if leaves_a_trace(from, to, purge) and @call != :test_booth { return none }
  match purge {
    :full => @shop.price(from, to, :full)
    :partial => @shop.price(from, to, :partial)
    :no => if (try named_family(from)) == (try named_family(to)) { 0 } else { none }
  }
}

fn PathModel.direct_costs(self, from: Color, to: Color) -> List<Cost> {
  StepPurge.all.filter_map(purge => @step_cost(from, to, purge))
}

// A path's cost and its number of steps. Of two scores, the lower is the better.
type Score = (i128, Int)

fn score_of(found: PurgePath?) -> Score? { found.map(path => (path.cost, Int(path.steps.size))) }

// The score of every path that avoids the colors that have been visited.
fn PathModel.all_scores(self, from: Color, to: Color, visited: List<Color>) -> List<Score> {
  if from == to { return [(0, 0)] }
  var scores = List<Score>()
  for next in @shop.colors {
    if next == from or visited.has(next) { continue }
    for cost in @direct_costs(from, next) {
      for (rest, steps) in @all_scores(next, to, visited + [from]) {
        scores.push((rest + cost, steps + 1))
      }
    }
  }

  scores
}

fn PathModel.expect_agreement(self, from: Color, to: Color, best: Score?) {
  found = @shop.path(@call, from.name, to.name)
  expect score_of(found) == best
  path = found else return
  var visited: List<Color> = [from], total: i128 = 0
  for step in path.steps {
    expect step.from == visited.last() and @shop.colors.has(step.to) and not visited.has(step.to)
    expect @step_cost(step.from, step.to, step.purge) == step.cost
    expect step.purge == :no or @step_cost(step.from, step.to, :no) is none
    expect step.purge != :partial or @shop.price(step.from, step.to, :full) != step.cost
    expect @call == :test_booth or not leaves_a_trace(step.from, step.to, step.purge)
    visited.push(step.to)
    total += step.cost
  }

  expect visited.last() == to and path.cost == total
}

test "every pair of colors gets what trying every path would find" (seed: u32) {
  var rng = random.new(seed)
  shop = draw_shop(edit rng, each(family_lists), most_colors: 5, least_percent_listed: 15)
  model = PathModel { shop, call: each(path_calls) }
  for from in shop.colors {
    for to in shop.colors {
      model.expect_agreement(from, to, model.all_scores(from, to, []).min())
    }
  }
}

// For a shop with too many paths to try. It finds the least cost of reaching each color in one
// step, then in two, and so on, and keeps the first number of steps that gave the lowest.
fn PathModel.best_scores(self, start: Color) -> Map<Color, Score> {
  var best = Map<Color, Score>()
  best[start] = (0, 0)
  for steps in 1..@shop.colors.size {
    for from, (so_far, earlier_steps) in copy best {
      if earlier_steps != steps - 1 { continue }
      for to in @shop.colors {
        for cost in @direct_costs(from, to) {
          if best.get(to) is some((least, _)) and least <= so_far + cost { continue }
          best[to] = (so_far + cost, steps)
        }
      }
    }
  }

  best
}

// Two ways of different lengths seldom tie among five colors, but often do here. That's why
// this shop isn't one of draw_shop's.
test "among 30 colors with prices in fives, a path is the shortest of the cheapest" (seed: u32) {
  var rng = random.new(seed), prices = Table()
  colors = List.filled_by(30, i => Color {
    name: "color {i}",
    shade: if rng.below(3) == 0 { :dark } else { :light },
    family: if rng.below(2) == 0 { "family {rng.below(6)}" } else { none },
  })

  for _ in 0..200 {
    key = (colors[rng.below(30)].name, colors[rng.below(30)].name, Purge.all[rng.below(2)])
    prices[key] = 5 * rng.below(6)
  }

  model = PathModel { shop: Shop { colors, prices }, call: each(path_calls) }
  start = colors[rng.below(30)]
  best = model.best_scores(start)
  for to in colors { model.expect_agreement(start, to, best.get(to)) }
  if model.call == :test_booth { return }

  goal = colors[rng.below(30)]
  plan = model.shop.plan(Shift { start: start.name, jobs: [], closing: goal.name })
  expect score_of(plan?.closing) == best.get(goal)
}
