// Dijkstra's algorithm, over the colors' positions in the palette. Any pair of colors may have a
// price, so it scans for the nearest color, and a heap wouldn't be faster.

part of purgepath

// The last step of a path. `previous` is the position of the color that it leaves.
type Link { previous: Size, purge: Purge, cost: Cost }

// The cheapest path to one color that's been found so far. Only the start's has no link. Once a
// label is settled, no path is cheaper, and it never changes.
type Label { total: i128, link: Link?, is_settled: Bool = false }

fn search<E>(
  colors: [Color],
  start: Size,
  goal: Size,
  booth: Booth,
  cost_of: readonly fn(Color, Color, Purge) -> Cost? fails E,
) -> PurgePath? fails E {
  var labels = List<Label?>.filled(colors.size, none)
  labels[start] = Label { total: 0, link: none }
  while nearest_unsettled(labels) is some((at, label)) {
    if at == goal {
      return PurgePath { steps: steps_to(goal, colors, labels), cost: label.total }
    }

    labels[at] = Label { ..label, is_settled: true }
    for next, color in colors {
      if labels[next] is some(known) and known.is_settled { continue }
      (purge, cost) = cheaper_purge(colors[at], color, booth, cost_of) else continue
      total = label.total + cost

      // A tie keeps the earlier path, so a flush color is only used if it saves something.
      if labels[next] is some(known) and known.total <= total { continue }
      labels[next] = Label { total, link: Link { previous: at, purge, cost } }
    }
  }

  none
}

fn nearest_unsettled(labels: [Label?]) -> (Size, Label)? {
  var nearest: (Size, Label)? = none
  for at, entry in labels {
    label = entry else continue
    if label.is_settled { continue }
    if nearest is some((_, best)) and best.total <= label.total { continue }
    nearest = (at, label)
  }

  nearest
}

// The cheaper of the direct purges that are allowed. At the same price, the full one is cleaner.
fn cheaper_purge<E>(
  from: Color,
  to: Color,
  booth: Booth,
  cost_of: readonly fn(Color, Color, Purge) -> Cost? fails E,
) -> (Purge, Cost)? fails E {
  full = cost_of(from, to, :full)
  partial = if may_skip_full_purge(booth, from, to) { cost_of(from, to, :partial) } else { none }
  match (full, partial) {
    (some(a), some(b)) => if a <= b { (:full, a) } else { (:partial, b) }
    (some(cost), none) => (:full, cost)
    (none, some(cost)) => (:partial, cost)
    (none, none) => none
  }
}

// Follows the links back to the start.
fn steps_to(goal: Size, colors: [Color], labels: [Label?]) -> List<Step> {
  var steps = List<Step>(), at = goal
  while labels[at] is some(label) and label.link is some(Link { previous, purge, cost }) {
    steps.push(Step { from: colors[previous], to: colors[at], purge, cost })
    at = previous
  }

  steps.reverse()
  steps
}
