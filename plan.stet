// Builds a shift's plan, by putting a changeover before each job of its cheapest order.

part of purgepath

fn cheapest_plan(waves: [Wave], shift: Shift, take sheet: PriceSheet) -> ShiftPlan? {
  proved require are_waves_of(waves, shift.jobs)
  claim if result is some(plan) {
    keeps_the_rules(plan, shift, old sheet.colors)
      and every_changeover(plan, steps => is_on_sheet(steps, old sheet))
      and every_changeover(plan, steps => is_best_on_sheet(steps, shift, old sheet))
      and every_changeover(plan, steps => skips_needless_purges(steps, :production))
      and plan.cost == total_of(plan)
  }

  claim every other: ShiftPlan {
    if is_rival_plan(other, shift, old sheet) {
      result is some(plan) and plan.cost <= total_of(other)
    }
  }

  changeovers = Changeovers.new(sheet, shift)
  plan_in_order(try cheapest_order(waves, shift, changeovers), shift, changeovers)
}

// Returns none if one of the changeovers can't be made.
fn plan_in_order(order: [Job], shift: Shift, changeovers: Changeovers) -> ShiftPlan? {
  proved require is_for(changeovers, shift)
  claim result?.cost == cost_of_order(order, shift, changeovers)
  claim if result is some(plan) { running_order(plan) == order and plan.cost == total_of(plan) }
  claim if result is some(plan) { can_be_run(plan, shift, changeovers.sheet.colors) }
  claim if result is some(plan) {
    every_changeover(plan, steps => is_on_sheet(steps, changeovers.sheet))
      and every_changeover(plan, steps => is_best_on_sheet(steps, shift, changeovers.sheet))
      and every_changeover(plan, steps => skips_needless_purges(steps, :production))
  }

  var jobs = List<PlannedJob>(), cost: i128 = 0, in_line: Str = shift.start
  for at, job in order {
    invariant jobs.size == at and in_line == color_before(at, jobs, shift)
    invariant cost == cost_of_jobs(order[..at], shift, changeovers)
    invariant cost == jobs.sum(planned => total_cost(planned.changeover.steps))
    invariant every i, planned in jobs {
      planned.job == order[i]
        and is_changeover(
          planned.changeover,
          color_before(i, jobs, shift),
          planned.job.color,
          shift,
          changeovers.sheet.colors,
        )
        and is_on_sheet(planned.changeover.steps, changeovers.sheet)
        and is_best_on_sheet(planned.changeover.steps, shift, changeovers.sheet)
        and skips_needless_purges(planned.changeover.steps, :production)
    }

    proof is_stuck_for_good(order, at + 1, shift, changeovers)
    changeover = try changeovers.path(in_line, job.color)
    proof finds_the_best_changeover(changeover, in_line, job.color, shift, changeovers)
    cost += changeover.cost
    jobs.push(PlannedJob { job, changeover })
    in_line = job.color
  }

  closing_color = shift.closing else return ShiftPlan { jobs, closing: none, cost }
  closing = try changeovers.path(in_line, closing_color)
  proof finds_the_best_changeover(closing, in_line, closing_color, shift, changeovers)
  ShiftPlan { jobs, cost: cost + closing.cost, closing }
}
