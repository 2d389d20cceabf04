// What the tables hold, and why no plan costs less than they say.

part of purgepath

spec fn plus(a: Int?, b: Int?) -> Int? { (try a) + (try b) }

spec fn lesser(a: Int?, b: Int?) -> Int? {
  if a is some(x) and b is some(y) { min(x, y) } else { a else b }
}

spec fn is_at_most(cost: Int?, limit: Int) -> Bool { cost is some(known) and known <= limit }

// The cost of one order.

spec fn last_color(order: [Job], shift: Shift) -> Str {
  if order.size == 0 { shift.start } else { order[order.size - 1].color }
}

spec fn cost_of_jobs(order: [Job], shift: Shift, changeovers: Changeovers) -> Int? {
  last = order.last() else return 0
  earlier = order[..order.size - 1]
  plus(
    cost_of_jobs(earlier, shift, changeovers),
    changeover_cost(last_color(earlier, shift), last.color, changeovers),
  )
}

spec fn cost_to_close(from: Str, shift: Shift, changeovers: Changeovers) -> Int? {
  if shift.closing is some(to) { changeover_cost(from, to, changeovers) } else { 0 }
}

spec fn cost_of_order(order: [Job], shift: Shift, changeovers: Changeovers) -> Int? {
  plus(
    cost_of_jobs(order, shift, changeovers),
    cost_to_close(last_color(order, shift), shift, changeovers),
  )
}

proof fn is_stuck_for_good(order: [Job], count: Int, shift: Shift, changeovers: Changeovers) {
  require 0 <= count <= order.size
  claim if cost_of_jobs(order[..count], shift, changeovers) is none {
    cost_of_jobs(order, shift, changeovers) is none
  }

  decreases order.size - count

  if count < order.size { is_stuck_for_good(order, count + 1, shift, changeovers) }
}

// Only the first job of a batch has a changeover that costs anything.
proof fn adds_one_changeover(
  order: [Job],
  batch: [Job],
  color: Str,
  shift: Shift,
  changeovers: Changeovers,
) {
  require batch.size > 0, changeovers.labels.has(color), every job in batch { job.color == color }
  claim cost_of_jobs(order + batch, shift, changeovers) == plus(
    cost_of_jobs(order, shift, changeovers),
    changeover_cost(last_color(order, shift), color, changeovers),
  )
  decreases batch.size

  earlier = batch[..batch.size - 1]
  if batch.size > 1 {
    adds_one_changeover(order, earlier, color, shift, changeovers)
  }
}

proof fn pays_for_a_batch(
  order: [Job],
  wave: Wave,
  next: Int,
  shift: Shift,
  changeovers: Changeovers,
) {
  require is_wave_of(wave, shift.jobs), is_for(changeovers, shift), 0 <= next < wave.batches.size
  claim cost_of_jobs(order + wave.batches[next].jobs, shift, changeovers) == plus(
    cost_of_jobs(order, shift, changeovers),
    changeover_cost(last_color(order, shift), wave.batches[next].color, changeovers),
  )

  batch = wave.batches[next]

  // The batch holds a booked job, so there's a search from its color.
  prove shift.jobs.has(batch.jobs[0])
  adds_one_changeover(order, batch.jobs, batch.color, shift, changeovers)
}

// One wave's table.

// The least cost of finishing the shift from a color, if the next batch is among the first `count`.
spec fn least_next(
  from: Str,
  left: BatchSet,
  count: Int,
  wave: Wave,
  after: [i128?],
  changeovers: Changeovers,
) -> Int? {
  decreases (left, count)

  if count <= 0 or count > wave.batches.size { return none }
  next = count - 1
  otherwise = least_next(from, left, next, wave, after, changeovers)
  if not includes(left, next) { return otherwise }
  color = wave.batches[next].color
  rest = if excluding(left, next) == 0 {
    cost_at(after, next)
  } else {
    least_next(color, excluding(left, next), wave.batches.size, wave, after, changeovers)
  }

  lesser(otherwise, plus(changeover_cost(from, color, changeovers), rest))
}

spec fn cost_at(costs: [i128?], at: Int) -> Int? {
  if 0 <= at < costs.size and costs[at] is some(cost) { Int(cost) } else { none }
}

spec fn least_after(
  last: Int,
  left: BatchSet,
  wave: Wave,
  after: [i128?],
  changeovers: Changeovers,
) -> Int? {
  if left == 0 { return cost_at(after, last) }
  least_next((try wave.batches.get(last)).color, left, wave.batches.size, wave, after, changeovers)
}

spec fn is_table(
  to_finish: [List<i128?>],
  wave: Wave,
  after: [i128?],
  changeovers: Changeovers,
) -> Bool {
  to_finish.size <= 1 << max_colors_per_wave and every left in 0..to_finish.size {
    every last in 0..wave.batches.size {
      cost_at(to_finish[left], last) == least_after(last, left, wave, after, changeovers)
    }
  }
}

spec fn are_costs_into(costs: [i128?], wave: Wave, from: Str, changeovers: Changeovers) -> Bool {
  costs.size == wave.batches.size and every at in 0..costs.size {
    cost_at(costs, at) == changeover_cost(from, wave.batches[at].color, changeovers)
  }
}

spec fn cost_by_table(next: Int, costs: [i128?], left: BatchSet, to_finish: [List<i128?>]) -> Int? {
  if next < 0 or next >= max_colors_per_wave or not includes(left, next) { return none }
  plus(cost_at(costs, next), cost_at(try to_finish.get(excluding(left, next)), next))
}

spec fn least_by_table(
  count: Int,
  costs: [i128?],
  left: BatchSet,
  to_finish: [List<i128?>],
) -> Int? {
  if count <= 0 { return none }
  lesser(
    least_by_table(count - 1, costs, left, to_finish),
    cost_by_table(count - 1, costs, left, to_finish),
  )
}

proof fn reads_the_table(
  from: Str,
  left: BatchSet,
  count: Int,
  costs: [i128?],
  to_finish: [List<i128?>],
  wave: Wave,
  after: [i128?],
  changeovers: Changeovers,
) {
  require is_table(to_finish, wave, after, changeovers), left <= to_finish.size
  require are_costs_into(costs, wave, from, changeovers), 0 <= count <= costs.size
  claim least_by_table(count, costs, left, to_finish)
    == least_next(from, left, count, wave, after, changeovers)
  decreases count

  if count > 0 {
    reads_the_table(from, left, count - 1, costs, to_finish, wave, after, changeovers)
  }
}

proof fn no_batch_is_better(
  next: BatchPosition,
  from: Str,
  left: BatchSet,
  count: Int,
  wave: Wave,
  after: [i128?],
  changeovers: Changeovers,
) {
  require includes(left, next), next < count <= wave.batches.size
  claim if plus(
    changeover_cost(from, wave.batches[next].color, changeovers),
    least_after(next, excluding(left, next), wave, after, changeovers),
  ) is some(total) {
    is_at_most(least_next(from, left, count, wave, after, changeovers), total)
  }

  decreases count

  if next < count - 1 {
    no_batch_is_better(next, from, left, count - 1, wave, after, changeovers)
  }
}

// The whole shift.

spec data Outlook {
  waves: List<Wave>,
  after: List<List<i128?>>,
  shift: Shift,
  changeovers: Changeovers,
}

// The least cost of one wave and all that follows it.
spec fn least_from(from: Str, at: Int, outlook: Outlook) -> Int? {
  if at >= outlook.waves.size {
    return cost_to_close(from, outlook.shift, outlook.changeovers)
  }

  wave = try outlook.waves.get(at)
  least_next(
    from,
    wave.all_batches(),
    wave.batches.size,
    wave,
    try outlook.after.get(at),
    outlook.changeovers,
  )
}

// The same, partway through the wave.
spec fn least_left(from: Str, at: Int, left: BatchSet, outlook: Outlook) -> Int? {
  if left == 0 { return least_from(from, at + 1, outlook) }
  wave = try outlook.waves.get(at)
  least_next(from, left, wave.batches.size, wave, try outlook.after.get(at), outlook.changeovers)
}

spec fn looks_past(at: Int, outlook: Outlook) -> Bool {
  0 <= at < outlook.waves.size
    and at < outlook.after.size
    and every last, batch in outlook.waves[at].batches {
      cost_at(outlook.after[at], last) == least_from(batch.color, at + 1, outlook)
    }
}

// A plan that keeps the rules, at the sheet's prices.
spec fn is_rival_plan(plan: ShiftPlan, shift: Shift, sheet: PriceSheet) -> Bool {
  keeps_the_rules(plan, shift, sheet.colors)
    and every_changeover(plan, steps => is_on_sheet_where_needed(steps, sheet))
}

spec fn is_sound_outlook(outlook: Outlook) -> Bool {
  are_waves_of(outlook.waves, outlook.shift.jobs)
    and is_for(outlook.changeovers, outlook.shift)
    and every at in 0..outlook.waves.size { looks_past(at, outlook) }
}

proof fn no_plan_is_cheaper(outlook: Outlook) {
  require is_sound_outlook(outlook)
  claim every other: ShiftPlan {
    if is_rival_plan(other, outlook.shift, outlook.changeovers.sheet) {
      is_at_most(least_from(outlook.shift.start, 0, outlook), total_of(other))
    }
  } by {
    no_changeovers_are_cheaper(other, outlook.shift, outlook.changeovers)
    no_order_is_cheaper(running_order(other), outlook)
  }
}

proof fn no_changeovers_are_cheaper(plan: ShiftPlan, shift: Shift, changeovers: Changeovers) {
  require is_rival_plan(plan, shift, changeovers.sheet), is_for(changeovers, shift)
  claim is_at_most(cost_of_order(running_order(plan), shift, changeovers), total_of(plan))

  order = running_order(plan)
  prove every at in 0..order.size {
    is_at_most(
      changeover_cost(color_before(at, plan.jobs, shift), order[at].color, changeovers),
      total_cost(plan.jobs[at].changeover.steps),
    )
  } by {
    no_changeover_is_better(
      plan.jobs[at].changeover,
      color_before(at, plan.jobs, shift),
      order[at].color,
      shift,
      changeovers,
    )
  }

  adds_up_to_no_more(plan, order.size, shift, changeovers)

  // The closing changeover counts too.
  if plan.closing is some(path) and shift.closing is some(to) {
    no_changeover_is_better(
      path,
      color_before(order.size, plan.jobs, shift),
      to,
      shift,
      changeovers,
    )
  }
}

proof fn adds_up_to_no_more(plan: ShiftPlan, count: Int, shift: Shift, changeovers: Changeovers) {
  require 0 <= count <= plan.jobs.size
  require every at, planned in plan.jobs {
    is_at_most(
      changeover_cost(color_before(at, plan.jobs, shift), planned.job.color, changeovers),
      total_cost(planned.changeover.steps),
    )
  }

  claim is_at_most(
    cost_of_jobs(running_order(plan)[..count], shift, changeovers),
    plan.jobs[..count].sum(planned => total_cost(planned.changeover.steps)),
  )
  decreases count

  if count > 0 { adds_up_to_no_more(plan, count - 1, shift, changeovers) }
}

proof fn no_order_is_cheaper(order: [Job], outlook: Outlook) {
  require is_sound_outlook(outlook), is_allowed_order(order, outlook.shift.jobs)
  claim if cost_of_order(order, outlook.shift, outlook.changeovers) is some(total) {
    is_at_most(least_from(outlook.shift.start, 0, outlook), total)
  }

  no_rest_is_cheaper(order, 0, 0, outlook)
}

// All that the lower bound needs to know of a rival order.
spec fn is_order_of(order: [Job], waves: [Wave]) -> Bool {
  is_in_wave_order(order)
    and keeps_batches_together(order)
    and has_begun_waves(order, waves, waves.size)
    and every job in order {
      any wave in waves {
        wave.number == job.wave and any batch in wave.batches { batch.color == job.color }
      }
    }
}

// What's been spent on an order's first jobs, with the least that the rest could cost, is no more
// than the order's total.
spec fn is_no_dearer(order: [Job], count: Int, rest: Int?, outlook: Outlook) -> Bool {
  0 <= count <= order.size
    and if cost_of_order(order, outlook.shift, outlook.changeovers) is some(total) {
      is_at_most(
        plus(cost_of_jobs(order[..count], outlook.shift, outlook.changeovers), rest),
        total,
      )
    }
}

// The first `count` jobs are those of the waves before `at`.
proof fn no_rest_is_cheaper(order: [Job], count: Int, at: Int, outlook: Outlook) {
  require is_sound_outlook(outlook), is_order_of(order, outlook.waves)
  require 0 <= count <= order.size, 0 <= at <= outlook.waves.size
  require every i, job in order {
    (i < count) == (at > 0 and job.wave <= outlook.waves[at - 1].number)
  }

  claim is_no_dearer(
    order,
    count,
    least_from(last_color(order[..count], outlook.shift), at, outlook),
    outlook,
  )
  decreases outlook.waves.size - at

  if at < outlook.waves.size {
    wave = outlook.waves[at]
    end = order.find_where(job => job.wave > wave.number) else order.size
    no_rest_is_cheaper(order, end, at + 1, outlook)
    no_rest_of_wave_is_cheaper(order, count, end, at, wave.all_batches(), outlook)
  }
}

proof fn is_empty_set(set: BatchSet) {
  require every at in 0..max_colors_per_wave { not includes(set, at) }
  claim set == 0 by bits
}

// The jobs from `count` to `end` are what's left of one wave.
proof fn no_rest_of_wave_is_cheaper(
  order: [Job],
  count: Int,
  end: Int,
  at: Int,
  left: BatchSet,
  outlook: Outlook,
) {
  require 0 <= count <= end <= order.size, looks_past(at, outlook), keeps_batches_together(order)
  require has_distinct_colors(outlook.waves[at].batches)
  require every i in count..end {
    order[i].wave == outlook.waves[at].number
      and any batch in outlook.waves[at].batches { batch.color == order[i].color }
  }

  require every batch in outlook.waves[at].batches {
    has_begun(order[..end], outlook.waves[at].number, batch.color)
  }

  require are_left(left, outlook.waves[at], order[..count])
  require is_no_dearer(
    order,
    end,
    least_from(last_color(order[..end], outlook.shift), at + 1, outlook),
    outlook,
  )
  claim is_no_dearer(
    order,
    count,
    least_left(last_color(order[..count], outlook.shift), at, left, outlook),
    outlook,
  )
  decreases end - count

  wave = outlook.waves[at]
  if count == end {
    is_empty_set(left)
  } else if wave.batches.find_where(batch => batch.color == order[count].color) is some(next) {
    from = last_color(order[..count], outlook.shift)
    prove order[..count + 1] == order[..count] + [order[count]]
    prove are_left(excluding(left, next), wave, order[..count + 1])
    no_rest_of_wave_is_cheaper(order, count + 1, end, at, excluding(left, next), outlook)
    prove cost_of_jobs(order[..count + 1], outlook.shift, outlook.changeovers) == plus(
      cost_of_jobs(order[..count], outlook.shift, outlook.changeovers),
      changeover_cost(from, order[count].color, outlook.changeovers),
    )
    if includes(left, next) {
      no_batch_is_better(
        next,
        from,
        left,
        wave.batches.size,
        wave,
        outlook.after[at],
        outlook.changeovers,
      )
    } else {
      prove from == order[count].color and excluding(left, next) == left
      prove if changeover_cost(from, from, outlook.changeovers) is some(cost) { cost == 0 }
    }
  }
}
