// How the claims speak of a lookup whose prices may change during a call. What it answers is a
// quote. A term has a twin for each of ask_for_path and ask_for_shift, since it has to name one.

part of purgepath

type Table = Map<(Color, Color, Purge), Cost>

// Whether a rule holds of the lookup that reads this table.
spec fn in_table(prices: Table, holds: fn(fn(Color, Color, Purge) -> Cost?) -> Bool) -> Bool {
  holds((from, to, purge) => prices.get((from, to, purge)))
}

spec fn is_listed(steps: [Step], prices: Table) -> Bool {
  in_table(prices, listed => is_priced(steps, listed))
}

// The lookup gave this answer during this call.

spec fn is_quote_for_path(from: Color, to: Color, purge: Purge, price: Cost?) -> Bool {
  any ask_for_path(a, b, kind) returned answer {
    a == from and b == to and kind == purge and answer == price
  }
}

spec fn is_quote_for_shift(from: Color, to: Color, purge: Purge, price: Cost?) -> Bool {
  any ask_for_shift(a, b, kind) returned answer {
    a == from and b == to and kind == purge and answer == price
  }
}

// The step costs what the lookup said, if it takes a purge.

spec fn is_quoted_for_path(step: Step) -> Bool {
  if purge_of(step) is some(purge) { is_quote_for_path(step.from, step.to, purge, step.cost) }
}

spec fn is_quoted_for_shift(step: Step) -> Bool {
  if purge_of(step) is some(purge) { is_quote_for_shift(step.from, step.to, purge, step.cost) }
}

spec fn are_quoted_for_path(steps: [Step]) -> Bool {
  every step in steps { is_quoted_for_path(step) }
}

spec fn are_quoted_for_shift(steps: [Step]) -> Bool {
  every step in steps { is_quoted_for_shift(step) }
}

spec fn is_plan_quoted(plan: ShiftPlan) -> Bool {
  (every planned in plan.jobs { are_quoted_for_shift(planned.changeover.steps) })
    and if plan.closing is some(path) { are_quoted_for_shift(path.steps) }
}

// The table agrees with each answer of the lookup during this call, and may say anything about the
// rest. There's always such a table, since no price is asked for twice.

spec fn fits_quotes_for_path(prices: Table) -> Bool {
  every ask_for_path(from, to, purge) returned answer { prices.get((from, to, purge)) == answer }
}

spec fn fits_quotes_for_shift(prices: Table) -> Bool {
  every ask_for_shift(from, to, purge) returned answer { prices.get((from, to, purge)) == answer }
}
