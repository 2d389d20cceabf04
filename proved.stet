// A function that takes a lookup is only proved for the lookups that it's given. These give it one
// that reads any fixed table, one that may answer anything at any time, and one that also waits.
// The package's users can't call them.

import ./purgepath {
  Color, Cost, DuplicateJob, Palette, Purge, PurgePath, Shift, ShiftPlan, Step, TooManyColors,
  UnknownColor, every_changeover, is_acceptable, keeps_the_rules, has_over_16_colors,
  is_booked_twice, is_given, leads, never_returns, purges_dark_to_light_fully, total_cost,
}

pub type Table = Map<(Color, Color, Purge), Cost>

pub fn path_at_fixed_prices(palette: Palette, from: Str, to: Str, prices: Table) -> PurgePath? {
  claim never panics
  claim terminates
  claim succeeds == (has_color(palette, from) and has_color(palette, to))
  claim if succeeds and result is some(path) { leaves_no_dark_trace(path.steps) }
  claim if succeeds and result is some(path) { mixes_only_relatives(path.steps) }

  palette.cheapest_path(from, to, (a, b, purge) => prices.get((a, b, purge)))
}

pub fn test_booth_path_at_fixed_prices(
  palette: Palette,
  from: Str,
  to: Str,
  prices: Table,
) -> PurgePath? {
  claim never panics
  claim terminates
  claim succeeds == (has_color(palette, from) and has_color(palette, to))
  claim if succeeds and result is some(path) { mixes_only_relatives(path.steps) }

  palette.cheapest_path_for_test_booth(from, to, (a, b, purge) => prices.get((a, b, purge)))
}

pub data Offline {}

// Nothing provides this port, so the proofs hold whatever it answers. It may fail, and may give two
// answers to the same question.
pub port LivePrices {
  quote(from: Color, to: Color, purge: Purge) readonly -> Cost? fails Offline
}

pub fn path_at_live_prices(palette: Palette, from: Str, to: Str) -> PurgePath? {
  claim never panics
  claim terminates
  claim succeeds
    == (has_color(palette, from) and has_color(palette, to) and LivePrices.quote never failed)
  claim (fails UnknownColor { .. }) == not (has_color(palette, from) and has_color(palette, to))
  claim if fails UnknownColor { name } {
    name == if has_color(palette, from) { to } else { from }
  }

  claim if succeeds and result is some(path) { is_well_formed(path, palette, from, to) }
  claim if succeeds and result is some(path) { mixes_only_relatives(path.steps) }
  claim if succeeds and result is some(path) {
    purges_dark_to_light_fully(path.steps) and leaves_no_dark_trace(path.steps)
  }

  // No lookup goes round `ask_for_path`, whose calls are the ones that the package's claims count.
  claim LivePrices.quote.calls.size == purgepath.ask_for_path.calls.size

  // Nothing more is asked of a table that has failed.
  claim before LivePrices.quote { LivePrices.quote never failed }

  palette.cheapest_path(from, to, LivePrices.quote)
}

pub fn test_booth_path_at_live_prices(palette: Palette, from: Str, to: Str) -> PurgePath? {
  claim never panics
  claim terminates
  claim succeeds
    == (has_color(palette, from) and has_color(palette, to) and LivePrices.quote never failed)
  claim (fails UnknownColor { .. }) == not (has_color(palette, from) and has_color(palette, to))
  claim if fails UnknownColor { name } {
    name == if has_color(palette, from) { to } else { from }
  }

  claim if succeeds and result is some(path) { is_well_formed(path, palette, from, to) }
  claim if succeeds and result is some(path) { mixes_only_relatives(path.steps) }
  claim LivePrices.quote.calls.size == purgepath.ask_for_path.calls.size
  claim before LivePrices.quote { LivePrices.quote never failed }

  palette.cheapest_path_for_test_booth(from, to, LivePrices.quote)
}

// Like LivePrices, but each answer takes a wait, which may time out or be canceled. The functions
// that use it don't claim to terminate, since that would need a limit on their total wait.
pub port SlowPrices {
  quote(from: Color, to: Color, purge: Purge) readonly within 1s -> priced(Cost) | unlisted
}

fn wait_for_quote(from: Color, to: Color, purge: Purge) -> Cost? {
  match SlowPrices.quote(from, to, purge) {
    :priced(cost) => cost
    :unlisted => none
    else => fail Offline {}
  }
}

pub fn path_at_slow_prices(palette: Palette, from: Str, to: Str) -> PurgePath? {
  claim never panics
  claim succeeds
    == (has_color(palette, from) and has_color(palette, to) and wait_for_quote never failed)
  claim (fails UnknownColor { .. }) == not (has_color(palette, from) and has_color(palette, to))
  claim if fails UnknownColor { name } {
    name == if has_color(palette, from) { to } else { from }
  }

  claim if succeeds and result is some(path) { is_well_formed(path, palette, from, to) }
  claim if succeeds and result is some(path) { mixes_only_relatives(path.steps) }
  claim if succeeds and result is some(path) {
    purges_dark_to_light_fully(path.steps) and leaves_no_dark_trace(path.steps)
  }

  claim SlowPrices.quote.calls.size == purgepath.ask_for_path.calls.size
  claim before wait_for_quote { wait_for_quote never failed }

  palette.cheapest_path(from, to, wait_for_quote)
}

pub fn test_booth_path_at_slow_prices(palette: Palette, from: Str, to: Str) -> PurgePath? {
  claim never panics
  claim succeeds
    == (has_color(palette, from) and has_color(palette, to) and wait_for_quote never failed)
  claim (fails UnknownColor { .. }) == not (has_color(palette, from) and has_color(palette, to))
  claim if fails UnknownColor { name } {
    name == if has_color(palette, from) { to } else { from }
  }

  claim if succeeds and result is some(path) { is_well_formed(path, palette, from, to) }
  claim if succeeds and result is some(path) { mixes_only_relatives(path.steps) }
  claim SlowPrices.quote.calls.size == purgepath.ask_for_path.calls.size
  claim before wait_for_quote { wait_for_quote never failed }

  palette.cheapest_path_for_test_booth(from, to, wait_for_quote)
}

pub fn shift_at_fixed_prices(palette: Palette, shift: Shift, prices: Table) -> ShiftPlan? {
  claim terminates
  claim succeeds == is_acceptable(shift, palette.colors)
  claim if succeeds and result is some(plan) { every_changeover(plan, mixes_only_relatives) }
  claim if succeeds and result is some(plan) { is_safe(plan, shift) } by {
    if result is some(plan) { does_no_harm(plan, shift, palette.colors) }
  }

  palette.plan_shift(shift, (a, b, purge) => prices.get((a, b, purge)))
}

pub fn shift_at_live_prices(palette: Palette, shift: Shift) -> ShiftPlan? {
  claim terminates
  claim succeeds == (is_acceptable(shift, palette.colors) and LivePrices.quote never failed)
  claim before LivePrices.quote { is_acceptable(shift, palette.colors) }
  claim if fails UnknownColor { name } { is_given(name, shift) and not has_color(palette, name) }
  claim if fails DuplicateJob { name } { is_booked_twice(name, shift.jobs) }
  claim if fails TooManyColors { wave } { has_over_16_colors(wave, shift.jobs) }
  claim if succeeds and result is some(plan) { every_changeover(plan, mixes_only_relatives) }
  claim if succeeds and result is some(plan) { is_safe(plan, shift) } by {
    if result is some(plan) { does_no_harm(plan, shift, palette.colors) }
  }

  claim LivePrices.quote.calls.size == purgepath.ask_for_shift.calls.size
  claim before LivePrices.quote { LivePrices.quote never failed }

  palette.plan_shift(shift, LivePrices.quote)
}

pub fn shift_at_slow_prices(palette: Palette, shift: Shift) -> ShiftPlan? {
  claim succeeds == (is_acceptable(shift, palette.colors) and wait_for_quote never failed)
  claim before wait_for_quote { is_acceptable(shift, palette.colors) }
  claim if fails UnknownColor { name } { is_given(name, shift) and not has_color(palette, name) }
  claim if fails DuplicateJob { name } { is_booked_twice(name, shift.jobs) }
  claim if fails TooManyColors { wave } { has_over_16_colors(wave, shift.jobs) }
  claim if succeeds and result is some(plan) { every_changeover(plan, mixes_only_relatives) }
  claim if succeeds and result is some(plan) { is_safe(plan, shift) } by {
    if result is some(plan) { does_no_harm(plan, shift, palette.colors) }
  }

  claim SlowPrices.quote.calls.size == purgepath.ask_for_shift.calls.size
  claim before wait_for_quote { wait_for_quote never failed }

  palette.plan_shift(shift, wait_for_quote)
}

// The harms of a shift: a job that's lost, one that's painted with the wrong color in the line, a
// dark trace in a light color, and a reserved color that's loaded only to be flushed out.
spec fn is_safe(plan: ShiftPlan, shift: Shift) -> Bool {
  (every job in shift.jobs {
    any planned in plan.jobs { planned.job == job }
  })
    and (every planned in plan.jobs {
      if planned.changeover.steps.last() is some(step) { step.to.name == planned.job.color }
    })
    and every_changeover(
      plan,
      steps => leaves_no_dark_trace(steps) and wastes_none_of(shift.reserved, steps),
    )
}

proof fn does_no_harm(plan: ShiftPlan, shift: Shift, colors: [Color]) {
  require keeps_the_rules(plan, shift, colors)
  claim is_safe(plan, shift)

  prove every planned in plan.jobs { leaves_no_dark_trace(planned.changeover.steps) } by {
    purges_each_trace(planned.changeover.steps)
  }
}

proof fn purges_each_trace(steps: [Step]) {
  require purges_dark_to_light_fully(steps),
    every i in 1..steps.size { steps[i - 1].to == steps[i].from }
  claim leaves_no_dark_trace(steps)
}

spec fn wastes_none_of(reserved: [Text], steps: [Step]) -> Bool {
  every at, step in steps {
    if reserved.has(step.to.name) { at == steps.size - 1 }
  }
}

spec fn is_well_formed(path: PurgePath, palette: Palette, from: Str, to: Str) -> Bool {
  leads(path.steps, palette.colors, from, to)
    and never_returns(path.steps)
    and path.cost == total_cost(path.steps)
}

spec fn has_color(palette: Palette, name: Str) -> Bool {
  palette.colors.any(color => color.name == name)
}

// The harm that must never happen: a light color is loaded, and the line hasn't been fully purged
// since some dark one was in it, however many flush colors came between.
spec fn leaves_no_dark_trace(steps: [Step]) -> Bool {
  every last in 0..steps.size {
    every first in 0..=last {
      if steps[first].from.shade == :dark and steps[last].to.shade == :light {
        any between in first..=last { steps[between].purge == :full }
      }
    }
  }
}

// The harms of a skipped purge: paint that's loaded straight onto one that nobody named as its
// relative, and a charge for work that wasn't done.
spec fn mixes_only_relatives(steps: [Step]) -> Bool {
  every step in steps {
    if step.purge != :full and step.purge != :partial {
      step.from.family is some(family)
        and not family.is_blank()
        and step.to.family == family
        and step.cost == 0
    }
  }
}
