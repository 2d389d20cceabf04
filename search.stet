// Dijkstra's algorithm, over the colors' positions in the palette. Any pair of colors may have a
// price, so it scans for the best label, and a heap wouldn't be faster.

part of purgepath

// The last step of a path. `previous` is the position of the color that it leaves.
type Link { previous: Size, purge: StepPurge, cost: Cost }

// The best path to one color that's been found so far. Only the start's has no link. Once a label
// is settled, no path is better, and it never changes.
type Label { total: i128, step_count: Size, link: Link?, is_settled: Bool = false }

// The better of two paths is the cheaper, or at the same cost, the one with fewer steps.
fn Label.is_as_good_as(self, total: i128, step_count: Size) -> Bool {
  @total < total or (@total == total and @step_count <= step_count)
}

fn search<E>(
  colors: [Color],
  start: Size,
  goal: Size,
  booth: Booth,
  cost_of: readonly fn(Color, Color, Purge) -> Cost? fails E,
) -> PurgePath? fails E {
  proved require start < colors.size, goal < colors.size, has_distinct_names(colors)
  claim if succeeds and result is some(path) {
    leads(path.steps, colors, colors[start].name, colors[goal].name)
      and never_returns(path.steps)
      and path.cost == total_cost(path.steps)
      and (booth == :sample_panels or purges_dark_to_light_fully(path.steps))
      and skips_needless_purges(path.steps, booth)
  }

  claim if succeeds and result is some(path) { is_priced(path.steps, cost_of) }
  claim every other: List<Step> {
    if succeeds and is_rival(other, colors, start, goal, booth, Set(), cost_of) {
      result is some(path) and is_no_worse(path.steps, other)
    }
  }

  claim if succeeds and result is some(path) { are_quoted_for_path(path.steps) }
  claim every prices: Table {
    every other: List<Step> {
      if succeeds and is_live_rival(other, prices, colors, start, goal, booth) {
        result is some(path) and is_no_worse(path.steps, other)
      }
    }
  }

  claim before ask_for_path(a, b, purge) { a != b and ask_for_path(a, b, purge) never called }
  claim before ask_for_path(a, b, _) { not is_purge_needless(booth, a, b) }
  claim ask_for_path.calls.size <= colors.size * (colors.size - 1)

  path_between(start, goal, colors, label_colors(colors, start, goal, booth, Set(), cost_of))
}

// Labels the colors, from the start outward. It stops once the goal's label is the best, or with
// no goal, once they all are. A color that can't be reached gets no label. A reserved color
// may be a path's start or its end, but is never a flush.
fn label_colors<E>(
  colors: [Color],
  start: Size,
  goal: Size?,
  booth: Booth,
  reserved: Set<Text>,
  cost_of: readonly fn(Color, Color, Purge) -> Cost? fails E,
) -> List<Label?> fails E {
  proved require start < colors.size, has_distinct_names(colors)
  claim if succeeds { is_sound(result, colors, start, booth, reserved) }
  claim if succeeds { links_are_priced(result, colors, cost_of) }
  claim every end in 0..colors.size {
    if succeeds and (goal is none or goal == end) {
      is_best(end, result, colors, start, booth, reserved, cost_of)
    }
  }

  claim if succeeds { links_are_quoted(result, colors) }
  claim every prices: Table {
    every end in 0..colors.size {
      if succeeds and fits_quotes_for_path(prices) and (goal is none or goal == end) {
        in_table(prices, listed => is_best(end, result, colors, start, booth, reserved, listed))
      }
    }
  }

  claim before ask_for_path(a, b, purge) { a != b and ask_for_path(a, b, purge) never called }
  claim before ask_for_path(a, b, _) { not is_purge_needless(booth, a, b) }
  claim ask_for_path.calls.size <= colors.size * (colors.size - 1)

  var labels = List<Label?>.filled(colors.size, none)
  labels[start] = Label { total: 0, step_count: 0, link: none }
  while best_unsettled(labels) is some((at, label)) {
    invariant is_sound(labels, colors, start, booth, reserved)
    invariant settled_are_best(labels)
    invariant links_are_priced(labels, colors, cost_of)
    invariant settled_are_extended(labels, colors, start, booth, reserved, cost_of, but: none)
    invariant links_are_quoted(labels, colors)
    invariant settled_are_extended_live(labels, colors, start, booth, reserved, but: none)
    invariant only_asked_from_settled(labels, colors)
    invariant ask_for_path.calls.size <= lookups_for(settled_count(labels), colors.size)
    decreases labels.size - settled_count(labels)

    if at == goal { break }

    spec settled_before = settled_count(labels)
    labels[at] = Label { ..label, is_settled: true }
    if not may_leave(colors[at], colors[start].name, reserved) { continue }

    for next, color in colors {
      invariant is_sound(labels, colors, start, booth, reserved)
      invariant labels[at] == Label { ..label, is_settled: true }
      invariant settled_count(labels) == settled_before + 1
      invariant is_frontier(labels, label.total, label.step_count)
      invariant links_are_priced(labels, colors, cost_of)
      invariant settled_are_extended(labels, colors, start, booth, reserved, cost_of, but: at)
      invariant is_extended(at, next, labels, colors, booth, cost_of)
      invariant links_are_quoted(labels, colors)
      invariant settled_are_extended_live(labels, colors, start, booth, reserved, but: at)
      invariant is_extended_live(at, next, labels, colors, booth)
      invariant only_asked_from_settled(labels, colors)
      invariant every k in next..colors.size { ask_for_path(colors[at], colors[k]) never called }
      invariant ask_for_path.calls.size
        <= lookups_for(settled_before, colors.size) + 2 * (next - settled_count(labels[..next]))

      if labels[next] is some(known) and known.is_settled { continue }

      // This color is unsettled, so its two lookups are within the limit.
      prove settled_count(labels)
        == settled_count(labels[..next]) + settled_count(labels[next + 1..])
      prove ask_for_path.calls.size + 2 <= lookups_for(settled_before + 1, colors.size)
      prove lookups_for(settled_before + 1, colors.size) <= colors.size * (colors.size - 1)

      (purge, cost) = cheapest_step(colors[at], color, booth, cost_of) else continue
      total = label.total + cost
      step_count = label.step_count + 1
      if labels[next] is some(known) and known.is_as_good_as(total, step_count) { continue }
      labels[next] = Label { total, step_count, link: Link { previous: at, purge, cost } }
    }
  }

  prove every end in 0..colors.size {
    if goal is none or goal == end {
      is_best(end, labels, colors, start, booth, reserved, cost_of)
    }
  } by {
    finds_the_best(end, labels, colors, start, booth, reserved, cost_of)
  }

  prove every prices: Table {
    every end in 0..colors.size {
      if fits_quotes_for_path(prices) and (goal is none or goal == end) {
        in_table(prices, listed => is_best(end, labels, colors, start, booth, reserved, listed))
      }
    }
  } by {
    finds_the_best(
      end,
      labels,
      colors,
      start,
      booth,
      reserved,
      (a, b, purge) => prices.get((a, b, purge)),
    )
  }

  labels
}

// No step leaves a reserved color, unless the path starts there, so it can't be a flush.
fn may_leave(color: Color, start: Str, reserved: Set<Text>) -> Bool {
  color.name == start or not reserved.has(color.name)
}

// The unsettled label with the lowest total, and of those, the fewest steps.
fn best_unsettled(labels: [Label?]) -> (Size, Label)? {
  claim if result is some((at, label)) {
    at < labels.size and labels[at] == label and not label.is_settled
  }

  claim every k in 0..labels.size {
    if labels[k] is some(other) and not other.is_settled {
      result is some((at, _)) and has_label_as_good_as(labels, at, other.total, other.step_count)
    }
  }

  var best: (Size, Label)? = none
  for at, entry in labels {
    label = entry else continue
    if label.is_settled { continue }
    if best is some((_, leader)) and leader.is_as_good_as(label.total, label.step_count) {
      continue
    }

    best = (at, label)
  }

  best
}

// No purge if none is needed, and otherwise the cheaper of the direct purges that are allowed. At
// the same price, the full one is cleaner.
fn cheapest_step<E>(
  from: Color,
  to: Color,
  booth: Booth,
  cost_of: readonly fn(Color, Color, Purge) -> Cost? fails E,
) -> (StepPurge, Cost)? fails E {
  least = least_purge(booth, from, to)
  if least == :no { return (:no, 0) }

  full = ask_for_path(from, to, :full, cost_of)
  partial = if least == :partial { ask_for_path(from, to, :partial, cost_of) } else { none }
  match (full, partial) {
    (some(a), some(b)) => if a <= b { (:full, a) } else { (:partial, b) }
    (some(cost), none) => (:full, cost)
    (none, some(cost)) => (:partial, cost)
    (none, none) => none
  }
}

fn path_between(start: Size, goal: Size, colors: [Color], labels: [Label?]) -> PurgePath? {
  proved require labels.size == colors.size, is_tree(labels, start), has_distinct_names(colors)
  proved require goal < labels.size

  label = try labels[goal]
  PurgePath { steps: steps_between(start, goal, colors, labels), cost: label.total }
}

// Follows the links back from the goal.
fn steps_between(start: Size, goal: Size, colors: [Color], labels: [Label?]) -> List<Step> {
  proved require labels.size == colors.size, is_tree(labels, start), has_distinct_names(colors)
  proved require goal < labels.size, labels[goal] is not none
  claim leads(result, colors, colors[start].name, colors[goal].name)
  claim never_returns(result)
  claim total_cost(result) == total_at(labels, goal) and result.size == step_count_at(labels, goal)
  claim every step in result { is_linked(step, labels, colors) }

  var steps = List<Step>(), at = goal
  while at != start {
    invariant at < labels.size and labels[at] is not none
    invariant leads(steps.reversed(), colors, colors[at].name, colors[goal].name)
    invariant steps.size == 0 or steps[steps.size - 1].from == colors[at]
    invariant total_cost(steps) + total_at(labels, at) == total_at(labels, goal)
    invariant steps.size + step_count_at(labels, at) == step_count_at(labels, goal)
    invariant every step in steps { is_linked(step, labels, colors) }
    invariant every step in steps {
      every k in 0..colors.size {
        if colors[k].name == step.to.name { step_count_at(labels, k) > step_count_at(labels, at) }
      }
    }

    invariant never_returns(steps.reversed())
    decreases step_count_at(labels, at)

    Link { previous, purge, cost } = labels[at]?.link else never
    steps.push(Step { from: colors[previous], to: colors[at], purge, cost })
    at = previous
  }

  steps.reverse()
  steps
}
