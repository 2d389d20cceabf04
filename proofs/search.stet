// What's true of the labels while the search runs.

part of purgepath

spec fn total_at(labels: [Label?], at: Int) -> Int {
  if 0 <= at < labels.size and labels[at] is some(label) { label.total } else { 0 }
}

spec fn step_count_at(labels: [Label?], at: Int) -> Int {
  if 0 <= at < labels.size and labels[at] is some(label) { label.step_count } else { 0 }
}

// The start's label costs nothing, and each of the others extends a settled one by its link.
spec fn is_tree(labels: [Label?], start: Int) -> Bool {
  0 <= start < labels.size
    and labels[start] is some(first)
    and first.total == 0
    and first.step_count == 0
    and first.link is none
    and every at in 0..labels.size {
      if at != start and labels[at] is some(label) {
        first.is_settled
          and label.link is some(link)
          and link.previous < labels.size
          and labels[link.previous] is some(before)
          and before.is_settled
          and label.total == before.total + link.cost
          and label.step_count == before.step_count + 1
      }
    }
}

spec fn settled_count(labels: [Label?]) -> Int {
  labels.count(entry => entry is some(label) and label.is_settled)
}

// No path has more steps than there are settled colors, which is why no total overflows.
spec fn is_bounded(labels: [Label?]) -> Bool {
  every at in 0..labels.size {
    if labels[at] is some(label) {
      label.step_count <= settled_count(labels)
        and 0 <= label.total <= label.step_count * Int.max_value()
    }
  }
}

// The step that a color's link stands for.
spec fn step_into(at: Int, labels: [Label?], colors: [Color]) -> Step? {
  if at < 0 or at >= labels.size or at >= colors.size { return none }
  link = try labels[at]?.link
  Step { from: try colors.get(link.previous), to: colors[at], purge: link.purge, cost: link.cost }
}

spec fn is_linked(step: Step, labels: [Label?], colors: [Color]) -> Bool {
  any at in 0..labels.size { step_into(at, labels, colors) == step }
}

spec fn links_are_allowed(
  labels: [Label?],
  colors: [Color],
  start: Int,
  booth: Booth,
  reserved: Set<Text>,
) -> Bool {
  0 <= start < colors.size and every at in 0..labels.size {
    if step_into(at, labels, colors) is some(step) {
      may_leave(step.from, colors[start].name, reserved)
        and (step.purge == :full or may_leave_a_trace(booth, step.from, step.to))
        and skips_if_needless(step, booth)
    }
  }
}

// What holds of the labels whatever the lookup answers.
spec fn is_sound(
  labels: [Label?],
  colors: [Color],
  start: Int,
  booth: Booth,
  reserved: Set<Text>,
) -> Bool {
  labels.size == colors.size
    and is_tree(labels, start)
    and is_bounded(labels)
    and links_are_allowed(labels, colors, start, booth, reserved)
}

spec fn links_are_priced(
  labels: [Label?],
  colors: [Color],
  cost_of: fn(Color, Color, Purge) -> Cost?,
) -> Bool {
  every at in 0..labels.size {
    if step_into(at, labels, colors) is some(step) { is_step_priced(step, cost_of) }
  }
}

spec fn is_settled(labels: [Label?], at: Int) -> Bool {
  0 <= at < labels.size and labels[at] is some(label) and label.is_settled
}

// Paths are ranked by their totals, and then by their numbers of steps.
spec fn ranks_no_lower(total: Int, steps: Int, other_total: Int, other_steps: Int) -> Bool {
  total < other_total or (total == other_total and steps <= other_steps)
}

// The color has a label, which is as good as a path with this total and this many steps.
spec fn has_label_as_good_as(labels: [Label?], at: Int, total: Int, steps: Int) -> Bool {
  0 <= at < labels.size
    and labels[at] is some(label)
    and ranks_no_lower(label.total, label.step_count, total, steps)
}

// No unsettled label is better than a settled one.
spec fn settled_are_best(labels: [Label?]) -> Bool {
  every settled in 0..labels.size {
    every other in 0..labels.size {
      if is_settled(labels, settled) and labels[other] is some(label) and not label.is_settled {
        has_label_as_good_as(labels, settled, label.total, label.step_count)
      }
    }
  }
}

// Such a path is no better than any settled label, and no worse than any other.
spec fn is_frontier(labels: [Label?], total: Int, steps: Int) -> Bool {
  every at in 0..labels.size {
    if labels[at] is some(label) {
      if label.is_settled {
        ranks_no_lower(label.total, label.step_count, total, steps)
      } else {
        ranks_no_lower(total, steps, label.total, label.step_count)
      }
    }
  }
}

// No step out of one color would improve the label of any of the first `count` colors.
spec fn is_extended(
  from: Int,
  count: Int,
  labels: [Label?],
  colors: [Color],
  booth: Booth,
  cost_of: fn(Color, Color, Purge) -> Cost?,
) -> Bool {
  0 <= from < colors.size and count <= colors.size and every to in 0..count {
    (if is_purge_needless(booth, colors[from], colors[to]) {
      has_label_as_good_as(labels, to, total_at(labels, from), step_count_at(labels, from) + 1)
    })
      and (if cost_of(colors[from], colors[to], :full) is some(cost) {
        has_label_as_good_as(
          labels,
          to,
          total_at(labels, from) + cost,
          step_count_at(labels, from) + 1,
        )
      })
      and (if may_leave_a_trace(booth, colors[from], colors[to])
          and cost_of(colors[from], colors[to], :partial) is some(cost) {
            has_label_as_good_as(
              labels,
              to,
              total_at(labels, from) + cost,
              step_count_at(labels, from) + 1,
            )
          })
  }
}

spec fn settled_are_extended(
  labels: [Label?],
  colors: [Color],
  start: Int,
  booth: Booth,
  reserved: Set<Text>,
  cost_of: fn(Color, Color, Purge) -> Cost?,
  but: Int?,
) -> Bool {
  0 <= start < colors.size and labels.size == colors.size and every from in 0..labels.size {
    if from != but
        and is_settled(labels, from)
        and may_leave(colors[from], colors[start].name, reserved) {
      is_extended(from, labels.size, labels, colors, booth, cost_of)
    }
  }
}

// Where no purge is needed, a rival's step may have any cost, since none is less than 0. So a rival
// may purge there, though that price is never asked for.
spec fn is_priced_where_needed(
  steps: [Step],
  booth: Booth,
  cost_of: fn(Color, Color, Purge) -> Cost?,
) -> Bool {
  every step in steps {
    is_purge_needless(booth, step.from, step.to) or is_step_priced(step, cost_of)
  }
}

// A path in the table that the booth could take in place of the search's answer.
spec fn is_rival(
  steps: [Step],
  colors: [Color],
  start: Int,
  goal: Int,
  booth: Booth,
  reserved: Set<Text>,
  cost_of: fn(Color, Color, Purge) -> Cost?,
) -> Bool {
  0 <= start < colors.size
    and 0 <= goal < colors.size
    and leads(steps, colors, colors[start].name, colors[goal].name)
    and is_priced_where_needed(steps, booth, cost_of)
    and (booth == :sample_panels or purges_dark_to_light_fully(steps))
    and every step in steps { may_leave(step.from, colors[start].name, reserved) }
}

// A path either stays among the settled colors, and is no better than its end's label, or leaves
// them, and is no better than the label of the first unsettled color that it meets.
proof fn crosses_the_frontier(
  steps: [Step],
  end: Int,
  labels: [Label?],
  colors: [Color],
  start: Int,
  booth: Booth,
  reserved: Set<Text>,
  cost_of: fn(Color, Color, Purge) -> Cost?,
) {
  require labels.size == colors.size,
    has_distinct_names(colors),
    has_label_as_good_as(labels, start, 0, 0)
  require settled_are_extended(labels, colors, start, booth, reserved, cost_of, but: none)
  require is_rival(steps, colors, start, end, booth, reserved, cost_of)
  claim any at in 0..labels.size {
    has_label_as_good_as(labels, at, total_cost(steps), steps.size)
      and (at == end or not is_settled(labels, at))
  }

  decreases steps.size

  if steps.last() is some(last) and colors.find(last.from) is some(previous) {
    earlier = steps[..steps.size - 1]
    crosses_the_frontier(earlier, previous, labels, colors, start, booth, reserved, cost_of)
  }
}

// No path to a color is better than its label, and if it has no label, there's no path.
spec fn is_best(
  end: Int,
  labels: [Label?],
  colors: [Color],
  start: Int,
  booth: Booth,
  reserved: Set<Text>,
  cost_of: fn(Color, Color, Purge) -> Cost?,
) -> Bool {
  every other: List<Step> {
    if is_rival(other, colors, start, end, booth, reserved, cost_of) {
      has_label_as_good_as(labels, end, total_cost(other), other.size)
    }
  }
}

// A color's label is the best once no unsettled label is better.
proof fn finds_the_best(
  end: Int,
  labels: [Label?],
  colors: [Color],
  start: Int,
  booth: Booth,
  reserved: Set<Text>,
  cost_of: fn(Color, Color, Purge) -> Cost?,
) {
  require labels.size == colors.size,
    has_distinct_names(colors),
    has_label_as_good_as(labels, start, 0, 0)
  require settled_are_extended(labels, colors, start, booth, reserved, cost_of, but: none)
  require every at in 0..labels.size {
    if labels[at] is some(label) and not label.is_settled {
      has_label_as_good_as(labels, end, label.total, label.step_count)
    }
  }

  claim is_best(end, labels, colors, start, booth, reserved, cost_of)

  prove every other: List<Step> {
    if is_rival(other, colors, start, end, booth, reserved, cost_of) {
      has_label_as_good_as(labels, end, total_cost(other), other.size)
    }
  } by {
    crosses_the_frontier(other, end, labels, colors, start, booth, reserved, cost_of)
  }
}

// No price has been asked for out of a color that's still to be settled.
spec fn only_asked_from_settled(labels: [Label?], colors: [Color]) -> Bool {
  every at in 0..colors.size {
    is_settled(labels, at) or ask_for_path(colors[at]) never called
  }
}

// The most lookups that it takes to settle some of the colors. Each one asks for two prices to
// every color that's still unsettled.
spec fn lookups_for(settled: Int, color_count: Int) -> Int {
  settled * (2 * color_count - settled - 1)
}

// A claim can't call a lookup that's live. So these say what the definitions above do, of the
// answers that it has given, and of every table that fits those. The claims about a fixed table
// follow from them, but proving them that way takes a user's program about three times as long.

spec fn links_are_quoted(labels: [Label?], colors: [Color]) -> Bool {
  every at in 0..labels.size {
    if step_into(at, labels, colors) is some(step) { is_quoted_for_path(step) }
  }
}

spec fn is_extended_live(
  from: Int,
  count: Int,
  labels: [Label?],
  colors: [Color],
  booth: Booth,
) -> Bool {
  every prices: Table {
    if fits_quotes_for_path(prices) {
      in_table(prices, listed => is_extended(from, count, labels, colors, booth, listed))
    }
  }
}

spec fn settled_are_extended_live(
  labels: [Label?],
  colors: [Color],
  start: Int,
  booth: Booth,
  reserved: Set<Text>,
  but: Int?,
) -> Bool {
  every prices: Table {
    if fits_quotes_for_path(prices) {
      in_table(
        prices,
        listed => settled_are_extended(labels, colors, start, booth, reserved, listed, but),
      )
    }
  }
}

spec fn is_live_rival(
  steps: [Step],
  prices: Table,
  colors: [Color],
  start: Int,
  goal: Int,
  booth: Booth,
) -> Bool {
  fits_quotes_for_path(prices)
    and in_table(prices, listed => is_rival(steps, colors, start, goal, booth, Set(), listed))
}
