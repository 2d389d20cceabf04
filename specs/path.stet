// The terms in which a path's claims are written.

part of purgepath

pub spec fn has_distinct_names(colors: [Color]) -> Bool {
  every i in 0..colors.size {
    every j in 0..i { colors[i].name != colors[j].name }
  }
}

// The steps go from one named color to the other through the given colors, and each starts where
// the one before it ended.
pub spec fn leads(steps: [Step], colors: [Color], from: Str, to: Str) -> Bool {
  if steps.size == 0 { return from == to }
  steps[0].from.name == from
    and steps[steps.size - 1].to.name == to
    and (every i in 1..steps.size { steps[i - 1].to == steps[i].from })
    and every step in steps { colors.has(step.from) and colors.has(step.to) }
}

// No step arrives at a color that it, or an earlier step, has left.
pub spec fn never_returns(steps: [Step]) -> Bool {
  every i in 0..steps.size {
    every j in 0..=i { steps[i].to.name != steps[j].from.name }
  }
}

pub spec fn total_cost(steps: [Step]) -> Int { steps.sum(step => step.cost) }

// The steps cost less than the other path, or cost the same and are no more in number.
pub spec fn is_no_worse(steps: [Step], other: [Step]) -> Bool {
  total_cost(steps) < total_cost(other)
    or (total_cost(steps) == total_cost(other) and steps.size <= other.size)
}

pub spec fn purges_dark_to_light_fully(steps: [Step]) -> Bool {
  every step in steps {
    if step.from.shade == :dark and step.to.shade == :light { step.purge == :full }
  }
}

spec fn are_relatives(a: Color, b: Color) -> Bool {
  a.family is some(ours) and b.family is some(theirs) and ours == theirs and not ours.is_blank()
}

spec fn is_purge_needless(booth: Booth, from: Color, to: Color) -> Bool {
  are_relatives(from, to)
    and not (booth == :production and from.shade == :dark and to.shade == :light)
}

// A step takes no purge exactly when it needs none, whatever a purge would have cost, and then it's
// free.
spec fn skips_needless_purges(steps: [Step], booth: Booth) -> Bool {
  every step in steps { skips_if_needless(step, booth) }
}

spec fn skips_if_needless(step: Step, booth: Booth) -> Bool {
  if is_purge_needless(booth, step.from, step.to) {
    step.purge == :no and step.cost == 0
  } else {
    step.purge != :no
  }
}

// Each step is a purge at the lookup's price, or a free change between relatives.
pub spec fn is_priced(steps: [Step], cost_of: fn(Color, Color, Purge) -> Cost?) -> Bool {
  every step in steps { is_step_priced(step, cost_of) }
}

spec fn is_step_priced(step: Step, cost_of: fn(Color, Color, Purge) -> Cost?) -> Bool {
  match purge_of(step) {
    some(purge) => cost_of(step.from, step.to, purge) == step.cost
    none => are_relatives(step.from, step.to) and step.cost == 0
  }
}

spec fn purge_of(step: Step) -> Purge? {
  match step.purge {
    :full => :full
    :partial => :partial
    :no => none
  }
}
