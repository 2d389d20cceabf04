// What's true of the labels while the search runs.

part of purgepath

spec fn total_at(labels: [Label?], at: Int) -> Int {
  if 0 <= at < labels.size and labels[at] is some(label) { label.total } else { 0 }
}

spec fn depth_at(labels: [Label?], at: Int) -> Int {
  if 0 <= at < labels.size and labels[at] is some(label) { label.step_count } else { 0 }
}

// The start's label costs nothing, and each of the others extends a settled one by its link.
spec fn is_tree(labels: [Label?], start: Int) -> Bool {
  0 <= start < labels.size
    and labels[start] is some(first)
    and first.total == 0
    and first.link is none
    and every at in 0..labels.size {
      if at != start and labels[at] is some(label) {
        first.is_settled
          and label.link is some(link)
          and link.previous < labels.size
          and labels[link.previous] is some(before)
          and before.is_settled
          and label.total == before.total + link.cost
          and label.step_count == before.step_count + 1
      }
    }
}

spec fn settled_count(labels: [Label?]) -> Int {
  labels.count(entry => entry is some(label) and label.is_settled)
}

// No path has more steps than there are settled colors, which is why no total overflows.
spec fn is_bounded(labels: [Label?]) -> Bool {
  every at in 0..labels.size {
    if labels[at] is some(label) {
      label.step_count <= settled_count(labels)
        and 0 <= label.total <= label.step_count * Int.max_value()
    }
  }
}

// The step that a color's link stands for.
spec fn step_into(at: Int, labels: [Label?], colors: [Color]) -> Step? {
  if at < 0 or at >= labels.size or at >= colors.size { return none }
  link = try labels[at]?.link
  Step { from: try colors.get(link.previous), to: colors[at], purge: link.purge, cost: link.cost }
}

spec fn is_linked(step: Step, labels: [Label?], colors: [Color]) -> Bool {
  any at in 0..labels.size { step_into(at, labels, colors) == step }
}

spec fn links_are_allowed(labels: [Label?], colors: [Color], booth: Booth) -> Bool {
  every at in 0..labels.size {
    if step_into(at, labels, colors) is some(step) {
      step.purge == :full or may_skip_full_purge(booth, step.from, step.to)
    }
  }
}
