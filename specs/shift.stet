// The terms in which a shift's claims are written.

part of purgepath

pub spec fn keeps_the_rules(plan: ShiftPlan, shift: Shift, colors: [Color]) -> Bool {
  is_allowed_order(running_order(plan), shift.jobs) and can_be_run(plan, shift, colors)
}

pub spec fn running_order(plan: ShiftPlan) -> [Job] { plan.jobs.map(planned => planned.job) }

// Each job runs once, in wave order, and those of one color in one wave run together, as booked.
spec fn is_allowed_order(order: [Job], booked: [Job]) -> Bool {
  is_permutation(order, booked)
    and is_in_wave_order(order)
    and keeps_batches_together(order)
    and every job in booked {
      batch_in(order, job.wave, job.color) == batch_in(booked, job.wave, job.color)
    }
}

spec fn is_in_wave_order(order: [Job]) -> Bool {
  every i in 0..order.size {
    every j in 0..i { order[j].wave <= order[i].wave }
  }
}

// If a job's batch has begun, the job just before it is of that batch.
spec fn keeps_batches_together(order: [Job]) -> Bool {
  every i in 0..order.size {
    every j in 0..i {
      if is_same_batch(order[j], order[i]) { is_same_batch(order[i - 1], order[i]) }
    }
  }
}

spec fn is_same_batch(a: Job, b: Job) -> Bool { a.wave == b.wave and a.color == b.color }

spec fn batch_in(jobs: [Job], wave: Int, color: Str) -> [Job] {
  jobs.filter(job => job.wave == wave and job.color == color)
}

// Each changeover leads from the color that's in the line to the one that's needed next.
spec fn can_be_run(plan: ShiftPlan, shift: Shift, colors: [Color]) -> Bool {
  (every at, planned in plan.jobs {
    is_changeover(
      planned.changeover,
      color_before(at, plan.jobs, shift),
      planned.job.color,
      shift,
      colors,
    )
  })
    and match (plan.closing, shift.closing) {
      (some(path), some(to)) =>
        is_changeover(path, color_before(plan.jobs.size, plan.jobs, shift), to, shift, colors)
      (none, none) => true
      else => false
    }
}

spec fn color_before(at: Int, jobs: [PlannedJob], shift: Shift) -> Str {
  if 0 < at <= jobs.size { jobs[at - 1].job.color } else { shift.start }
}

// It keeps the rules of a single path, and none of its flush colors is reserved.
spec fn is_changeover(path: PurgePath, from: Str, to: Str, shift: Shift, colors: [Color]) -> Bool {
  leads(path.steps, colors, from, to)
    and never_returns(path.steps)
    and purges_dark_to_light_fully(path.steps)
    and path.cost == total_cost(path.steps)
    and every at in 1..path.steps.size { not shift.reserved.has(path.steps[at].from.name) }
}

// No changeover between the same two colors that's on offer is cheaper, or costs the same in fewer
// steps.
spec fn is_best_changeover(
  steps: [Step],
  shift: Shift,
  colors: [Color],
  is_on_offer: fn([Step]) -> Bool,
) -> Bool {
  steps.size == 0 or every other: PurgePath {
    if is_changeover(other, steps[0].from.name, steps[steps.size - 1].to.name, shift, colors)
        and is_on_offer(other.steps) {
      is_no_worse(steps, other.steps)
    }
  }
}

pub spec fn total_of(plan: ShiftPlan) -> Int {
  plan.jobs.sum(planned => total_cost(planned.changeover.steps))
    + if plan.closing is some(path) { total_cost(path.steps) } else { 0 }
}

pub spec fn every_changeover(plan: ShiftPlan, holds: fn([Step]) -> Bool) -> Bool {
  (every planned in plan.jobs { holds(planned.changeover.steps) })
    and if plan.closing is some(path) { holds(path.steps) }
}

// The reasons to refuse a shift.

pub spec fn is_acceptable(shift: Shift, colors: [Color]) -> Bool {
  are_all_known(shift, name => colors.any(color => color.name == name))
    and shift.jobs.all_distinct(job => job.name)
    and every wave: Int { not has_over_16_colors(wave, shift.jobs) }
}

spec fn are_all_known(shift: Shift, is_known: fn(Str) -> Bool) -> Bool {
  is_known(shift.start)
    and (every job in shift.jobs { is_known(job.color) })
    and (if shift.closing is some(name) { is_known(name) })
    and every name in shift.reserved { is_known(name) }
}

pub spec fn is_given(name: Str, shift: Shift) -> Bool {
  shift.start == name
    or shift.jobs.any(job => job.color == name)
    or shift.closing == name
    or shift.reserved.any(reserved => reserved == name)
}

pub spec fn is_booked_twice(name: Str, jobs: [Job]) -> Bool {
  any i in 0..jobs.size {
    any j in 0..i { jobs[i].name == name and jobs[j].name == name }
  }
}

// This says 16, and not max_colors_per_wave, to pin the limit independently of the code. If that
// constant is changed, the proofs fail.
pub spec fn has_over_16_colors(wave: Int, jobs: [Job]) -> Bool {
  any names: List<Text> {
    names.size > 16 and are_colors_of(names, jobs.filter(job => job.wave == wave))
  }
}

spec fn are_colors_of(names: [Text], jobs: [Job]) -> Bool {
  names.all_distinct(name => name) and every name in names {
    any job in jobs { job.color == name }
  }
}
