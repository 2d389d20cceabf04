// Plans a whole shift: the order of its jobs, and the changeover before each.

part of purgepath

// The color is a name in the palette. Every job of a lower wave runs before any of a higher one.
pub data Job { name: Text, color: Text, wave: Int }

pub data Shift {
  start: Text,                // The color that's in the line now.
  jobs: List<Job>,            // In booked order.
  closing: Text? = none,      // The color that the line must be left in.
  reserved: List<Text> = [],  // The colors that are never used as a flush.
}

// The changeover comes before the job.
pub data PlannedJob { job: Job, changeover: PurgePath }

// The jobs are in running order. There's a closing changeover if the shift has a closing color, and
// the cost is the sum of all the changeovers.
pub data ShiftPlan { jobs: List<PlannedJob>, closing: PurgePath?, cost: i128 }

// Returns the cheapest plan for the whole shift, or none if no order of its jobs can be run. Jobs
// of one color in one wave run back to back, in booked order. Of orders that cost the same, it
// takes the one whose first job was booked earliest, then whose second was, and so on.
//
// cost_of is as for cheapest_path, and is asked for each price at most once in the whole call. A
// deadline or a cancel doesn't stop the call, for as long as cost_of answers.
pub fn Palette.plan_shift<E>(
  self,
  shift: Shift,
  cost_of: readonly fn(from: Color, to: Color, purge: Purge) -> Cost? fails E,
) -> ShiftPlan? fails UnknownColor | DuplicateJob | TooManyColors | E {
  claim if succeeds { is_acceptable(shift, @colors) }
  claim if succeeds and result is some(plan) { keeps_the_rules(plan, shift, @colors) }
  claim if succeeds and result is some(plan) { plan.cost == total_of(plan) }
  claim if succeeds and result is some(plan) {
    every_changeover(plan, steps => skips_needless_purges(steps, :production))
  }

  claim if succeeds and result is some(plan) {
    every_changeover(plan, steps => is_priced(steps, cost_of))
  }

  claim every other: ShiftPlan {
    if keeps_the_rules(other, shift, @colors)
        and every_changeover(other, steps => is_priced(steps, cost_of)) {
      if succeeds { result is some(plan) and plan.cost <= total_of(other) }
    }
  }

  claim if succeeds and result is some(plan) {
    every_changeover(
      plan,
      steps => is_best_changeover(steps, shift, @colors, other => is_priced(other, cost_of)),
    )
  }

  // The same three rules for a table that's changing, in terms of the answers that it gave.
  claim if succeeds and result is some(plan) { is_plan_quoted(plan) }
  claim every prices: Table {
    every other: ShiftPlan {
      if succeeds
          and fits_quotes_for_shift(prices)
          and keeps_the_rules(other, shift, @colors)
          and every_changeover(other, steps => is_listed(steps, prices)) {
        result is some(plan) and plan.cost <= total_of(other)
      }
    }
  }

  claim every prices: Table {
    if succeeds and fits_quotes_for_shift(prices) and result is some(plan) {
      every_changeover(
        plan,
        steps => is_best_changeover(steps, shift, @colors, other => is_listed(other, prices)),
      )
    }
  }

  claim before ask_for_shift(a, b, purge) { a != b and ask_for_shift(a, b, purge) never called }
  claim before ask_for_shift(a, b, _) { not is_purge_needless(:production, a, b) }
  claim ask_for_shift.calls.size <= 2 * @colors.size * (@colors.size - 1)

  positions = positions_of(@colors)
  check_colors(shift, positions)
  proof knows_the_colors(shift, positions, @colors)
  check_names(shift.jobs)
  waves = waves_of(shift.jobs)
  sheet = PriceSheet.new(@colors, positions, cost_of)
  cheapest_plan(waves, shift, sheet)
}
