// Which prices a step needs, and the only two places where a lookup is called.

part of purgepath

// The least that a step has to do. It needs the price of that purge and of any more thorough one,
// or no price if it takes no purge. A trace of a dark color shows even in a light relative.
fn least_purge(booth: Booth, from: Color, to: Color) -> StepPurge {
  if not may_leave_a_trace(booth, from, to) { return :full }
  if from.family is some(family) and to.family == family and not family.is_blank() { return :no }
  :partial
}

// Whether a trace of one color may stay in the line for the next, as it does after a partial purge.
fn may_leave_a_trace(booth: Booth, from: Color, to: Color) -> Bool {
  booth == :sample_panels or from.shade == :light or to.shade == :dark
}

// A claim can't name a parameter's calls, so it names those of these twins. They can't be one
// function, since a shift uses both, and its claims must only count the questions to its caller.

// A search asks for each price through this. In a path call it's asking the caller's lookup, and in
// a shift it's reading the price sheet.
fn ask_for_path<E>(
  from: Color,
  to: Color,
  purge: Purge,
  cost_of: readonly fn(Color, Color, Purge) -> Cost? fails E,
) -> Cost? fails E {
  cost_of(from, to, purge)
}

// A shift asks the caller's lookup through this, to fill in its price sheet.
fn ask_for_shift<E>(
  from: Color,
  to: Color,
  purge: Purge,
  cost_of: readonly fn(Color, Color, Purge) -> Cost? fails E,
) -> Cost? fails E {
  cost_of(from, to, purge)
}
