// Plans a whole shift: the order of its jobs, and the changeover before each.

part of purgepath

// The color is a name in the palette. Every job of a lower wave runs before any of a higher one.
pub data Job { name: Text, color: Text, wave: Int }

pub data Shift {
  start: Text,                // The color that's in the line now.
  jobs: List<Job>,            // In booked order.
  closing: Text? = none,      // The color that the line must be left in.
  reserved: List<Text> = [],  // The colors that are never used as a flush.
}

// The changeover comes before the job.
pub data PlannedJob { job: Job, changeover: PurgePath }

// The jobs are in running order. There's a closing changeover if the shift has a closing color, and
// the cost is the sum of all the changeovers.
pub data ShiftPlan { jobs: List<PlannedJob>, closing: PurgePath?, cost: i128 }

pub data DuplicateJob { name: Text }

DuplicateJob is Shown {
  fn text(self) -> Text { "the shift has more than one job named \"{@name}\"" }
}

// The time that it takes to order a wave doubles with each color.
pub const max_colors_per_wave = 16

pub data TooManyColors { wave: Int }

TooManyColors is Shown {
  fn text(self) -> Text {
    "wave {@wave} has more than {max_colors_per_wave} different colors"
  }
}

// Returns the cheapest plan for the whole shift, or none if no order of its jobs can be run. Jobs
// of one color in one wave run back to back, in booked order. Of orders that cost the same, it
// takes the one whose first job was booked earliest, then whose second was, and so on.
//
// cost_of is as for cheapest_path, and is asked for each price at most once in the whole call. A
// deadline or a cancel doesn't stop the call, for as long as cost_of answers.
pub fn Palette.plan_shift<E>(
  self,
  shift: Shift,
  cost_of: readonly fn(from: Color, to: Color, purge: Purge) -> Cost? fails E,
) -> ShiftPlan? fails UnknownColor | DuplicateJob | TooManyColors | E {
  claim if succeeds { is_acceptable(shift, @colors) }
  claim if succeeds and result is some(plan) { keeps_the_rules(plan, shift, @colors) }
  claim if succeeds and result is some(plan) { plan.cost == total_of(plan) }
  claim if succeeds and result is some(plan) {
    every_changeover(plan, steps => skips_needless_purges(steps, :production))
  }

  claim if succeeds and result is some(plan) {
    every_changeover(plan, steps => is_priced(steps, cost_of))
  }

  claim every other: ShiftPlan {
    if keeps_the_rules(other, shift, @colors)
        and every_changeover(other, steps => is_priced(steps, cost_of)) {
      if succeeds { result is some(plan) and plan.cost <= total_of(other) }
    }
  }

  claim if succeeds and result is some(plan) {
    every_changeover(plan, steps => is_best_changeover(steps, shift, @colors, cost_of))
  }

  // The same three rules for a table that's changing, in terms of the answers that it gave.
  claim if succeeds and result is some(plan) { is_plan_as_quoted(plan) }
  claim every prices: Table {
    every other: ShiftPlan {
      if succeeds
          and fits_the_shift_answers(prices)
          and keeps_the_rules(other, shift, @colors)
          and every_changeover(other, steps => is_listed(steps, prices)) {
        result is some(plan) and plan.cost <= total_of(other)
      }
    }
  }

  claim every prices: Table {
    if succeeds and fits_the_shift_answers(prices) and result is some(plan) {
      every_changeover(
        plan,
        steps => is_best_changeover(
          steps,
          shift,
          @colors,
          (a, b, purge) => prices.get((a, b, purge)),
        ),
      )
    }
  }

  claim before ask_for_shift(a, b, purge) { a != b and ask_for_shift(a, b, purge) never called }
  claim before ask_for_shift(a, b, _) { not is_purge_needless(:production, a, b) }
  claim ask_for_shift.calls.size <= 2 * @colors.size * (@colors.size - 1)

  positions = positions_of(@colors)
  check_colors(shift, positions)
  proof knows_the_colors(shift, positions, @colors)
  check_names(shift.jobs)
  waves = waves_of(shift.jobs)
  sheet = PriceSheet { colors: @colors, positions, rows: ask_for_all(@colors, cost_of) }
  proof prices_plans_alike(sheet, shift, cost_of)
  prove every prices: Table {
    if fits_the_shift_answers(prices) {
      prices_alike(sheet, shift, (a, b, purge) => prices.get((a, b, purge)))
    }
  } by {
    prices_plans_alike(sheet, shift, (a, b, purge) => prices.get((a, b, purge)))
  }

  prove every step: Step {
    if is_step_priced(step, (from, to, purge) => sheet.price(from, to, purge))
        and @colors.has(step.from)
        and @colors.has(step.to) {
      was_step_answered(step)
    }
  }

  cheapest_plan(waves, shift, sheet)
}

fn cheapest_plan(waves: [Wave], shift: Shift, take sheet: PriceSheet) -> ShiftPlan? {
  proved require are_waves_of(waves, shift.jobs)
  claim if result is some(plan) {
    keeps_the_rules(plan, shift, old sheet.colors)
      and every_changeover(plan, steps => is_on_sheet(steps, old sheet))
      and every_changeover(plan, steps => is_best_on_sheet(steps, shift, old sheet))
      and every_changeover(plan, steps => skips_needless_purges(steps, :production))
      and plan.cost == total_of(plan)
  }

  claim every other: ShiftPlan {
    if is_rival_plan(other, shift, old sheet) {
      result is some(plan) and plan.cost <= total_of(other)
    }
  }

  changeovers = Changeovers.new(sheet, shift)
  plan_in_order(try cheapest_order(waves, shift, changeovers), shift, changeovers)
}

fn check_colors(shift: Shift, positions: Map<Text, Size>) fails UnknownColor {
  claim succeeds == are_all_known(shift, name => positions.has(name))
  claim if fails UnknownColor { name } { is_given(name, shift) and not positions.has(name) }

  check_color(shift.start, positions)
  for job in shift.jobs { check_color(job.color, positions) }
  if shift.closing is some(name) { check_color(name, positions) }
  for name in shift.reserved { check_color(name, positions) }
}

fn check_color(name: Str, positions: Map<Text, Size>) fails UnknownColor {
  if not positions.has(name) { fail UnknownColor { name } }
}

fn check_names(jobs: [Job]) fails DuplicateJob {
  claim succeeds == jobs.all_distinct(job => job.name)
  claim if fails DuplicateJob { name } { is_booked_twice(name, jobs) }

  var names = Set<Text>()
  for at, job in jobs {
    invariant every name in names {
      any i in 0..at { jobs[i].name == name }
    }

    if not names.add(job.name) { fail DuplicateJob { name: job.name } }
  }
}

// The jobs of one color in one wave, in booked order.
type Batch { color: Text, jobs: List<Job> }

// The batches are in the order in which their first jobs were booked.
type Wave { number: Int, batches: List<Batch> } where batches.size <= max_colors_per_wave

// Returns the waves from the lowest to the highest.
fn waves_of(jobs: [Job]) -> List<Wave> fails TooManyColors {
  claim if succeeds {
    every wave: Int { not has_over_16_colors(wave, jobs) }
  }

  claim if fails TooManyColors { wave } { has_over_16_colors(wave, jobs) }
  claim if succeeds { are_waves_of(result, jobs) }

  var waves = List<Wave>()
  by_wave = jobs.group_by(job => job.wave)
  for number, members in by_wave {
    invariant every wave in waves { is_wave_of(wave, jobs) and not _rest.has(wave.number) }
    invariant waves.all_distinct(wave => wave.number)
    invariant every job in jobs {
      _rest.has(job.wave) or any wave in waves { wave.number == job.wave }
    }

    wave = Wave.new(number, members)
    proof splits_into_batches(wave, jobs)
    waves.push(wave)
  }

  waves.sort_by(wave => wave.number)
  prove every wave: Int { not has_over_16_colors(wave, jobs) } by {
    fits_in_a_wave(wave, waves, jobs)
  }

  waves
}

fn Wave.new(number: Int, jobs: [Job]) -> Wave fails TooManyColors {
  claim if succeeds {
    result.number == number and are_batches_of(result.batches, jobs)
  }

  claim if fails TooManyColors { wave } {
    wave == number and any names: List<Text> { names.size > 16 and are_colors_of(names, jobs) }
  }

  by_color = jobs.group_by(job => job.color)
  prove are_colors_of(by_color.keys(), jobs)
  if by_color.size > max_colors_per_wave { fail TooManyColors { wave: number } }
  Wave { number, batches: by_color.map((color, members) => Batch { color, jobs: members }) }
}

// Returns none if one of the changeovers can't be made.
fn plan_in_order(order: [Job], shift: Shift, changeovers: Changeovers) -> ShiftPlan? {
  proved require is_for(changeovers, shift)
  claim result?.cost == cost_of_order(order, shift, changeovers)
  claim if result is some(plan) { running_order(plan) == order and plan.cost == total_of(plan) }
  claim if result is some(plan) { can_be_run(plan, shift, changeovers.sheet.colors) }
  claim if result is some(plan) {
    every_changeover(plan, steps => is_on_sheet(steps, changeovers.sheet))
      and every_changeover(plan, steps => is_best_on_sheet(steps, shift, changeovers.sheet))
      and every_changeover(plan, steps => skips_needless_purges(steps, :production))
  }

  var jobs = List<PlannedJob>(), cost: i128 = 0, in_line: Str = shift.start
  for at, job in order {
    invariant jobs.size == at and in_line == color_before(at, jobs, shift)
    invariant cost == cost_of_jobs(order[..at], shift, changeovers)
    invariant cost == jobs.sum(planned => total_cost(planned.changeover.steps))
    invariant every i, planned in jobs {
      planned.job == order[i]
        and is_changeover(
          planned.changeover,
          color_before(i, jobs, shift),
          planned.job.color,
          shift,
          changeovers.sheet.colors,
        )
        and is_on_sheet(planned.changeover.steps, changeovers.sheet)
        and is_best_on_sheet(planned.changeover.steps, shift, changeovers.sheet)
        and skips_needless_purges(planned.changeover.steps, :production)
    }

    proof is_stuck_for_good(order, at + 1, shift, changeovers)
    changeover = try changeovers.path(in_line, job.color)
    proof no_changeover_is_better(changeover, in_line, job.color, shift, changeovers)
    cost += changeover.cost
    jobs.push(PlannedJob { job, changeover })
    in_line = job.color
  }

  last_color = shift.closing else return ShiftPlan { jobs, closing: none, cost }
  closing = try changeovers.path(in_line, last_color)
  proof no_changeover_is_better(closing, in_line, last_color, shift, changeovers)
  ShiftPlan { jobs, cost: cost + closing.cost, closing }
}

// The claims above are written in these terms.

pub spec fn keeps_the_rules(plan: ShiftPlan, shift: Shift, colors: [Color]) -> Bool {
  is_allowed_order(running_order(plan), shift.jobs) and can_be_run(plan, shift, colors)
}

pub spec fn running_order(plan: ShiftPlan) -> [Job] { plan.jobs.map(planned => planned.job) }

// Each job runs once, in wave order, and those of one color in one wave run together, as booked.
spec fn is_allowed_order(order: [Job], booked: [Job]) -> Bool {
  is_permutation(order, booked)
    and is_in_wave_order(order)
    and keeps_batches_together(order)
    and every job in booked {
      batch_in(order, job.wave, job.color) == batch_in(booked, job.wave, job.color)
    }
}

spec fn is_in_wave_order(order: [Job]) -> Bool {
  every i in 0..order.size {
    every j in 0..i { order[j].wave <= order[i].wave }
  }
}

// If a job's batch has begun, the job just before it is of that batch.
spec fn keeps_batches_together(order: [Job]) -> Bool {
  every i in 0..order.size {
    every j in 0..i {
      if is_same_batch(order[j], order[i]) { is_same_batch(order[i - 1], order[i]) }
    }
  }
}

spec fn is_same_batch(a: Job, b: Job) -> Bool { a.wave == b.wave and a.color == b.color }

spec fn batch_in(jobs: [Job], wave: Int, color: Str) -> [Job] {
  jobs.filter(job => job.wave == wave and job.color == color)
}

// Each changeover leads from the color that's in the line to the one that's needed next.
spec fn can_be_run(plan: ShiftPlan, shift: Shift, colors: [Color]) -> Bool {
  (every at, planned in plan.jobs {
    is_changeover(
      planned.changeover,
      color_before(at, plan.jobs, shift),
      planned.job.color,
      shift,
      colors,
    )
  })
    and match (plan.closing, shift.closing) {
      (some(path), some(to)) =>
        is_changeover(path, color_before(plan.jobs.size, plan.jobs, shift), to, shift, colors)
      (none, none) => true
      else => false
    }
}

spec fn color_before(at: Int, jobs: [PlannedJob], shift: Shift) -> Str {
  if 0 < at <= jobs.size { jobs[at - 1].job.color } else { shift.start }
}

// It keeps the rules of a single path, and none of its flush colors is reserved.
spec fn is_changeover(path: PurgePath, from: Str, to: Str, shift: Shift, colors: [Color]) -> Bool {
  leads(path.steps, colors, from, to)
    and never_returns(path.steps)
    and purges_dark_to_light_fully(path.steps)
    and path.cost == total_cost(path.steps)
    and every at in 1..path.steps.size { not shift.reserved.has(path.steps[at].from.name) }
}

// No changeover between the same two colors is cheaper, or costs the same in fewer steps.
spec fn is_best_changeover(
  steps: [Step],
  shift: Shift,
  colors: [Color],
  cost_of: fn(Color, Color, Purge) -> Cost?,
) -> Bool {
  steps.size == 0 or every other: PurgePath {
    if is_changeover(other, steps[0].from.name, steps[steps.size - 1].to.name, shift, colors)
        and is_priced(other.steps, cost_of) {
      is_no_worse(steps, other.steps)
    }
  }
}

pub spec fn total_of(plan: ShiftPlan) -> Int {
  plan.jobs.sum(planned => total_cost(planned.changeover.steps))
    + if plan.closing is some(path) { total_cost(path.steps) } else { 0 }
}

pub spec fn every_changeover(plan: ShiftPlan, holds: fn([Step]) -> Bool) -> Bool {
  (every planned in plan.jobs { holds(planned.changeover.steps) })
    and if plan.closing is some(path) { holds(path.steps) }
}

// The lookup gave each purge's price during this call.
spec fn is_plan_as_quoted(plan: ShiftPlan) -> Bool {
  (every planned in plan.jobs { were_answered(planned.changeover.steps) })
    and if plan.closing is some(path) { were_answered(path.steps) }
}

spec fn were_answered(steps: [Step]) -> Bool {
  every step in steps { was_step_answered(step) }
}

spec fn was_step_answered(step: Step) -> Bool {
  if purge_of(step) is some(purge) { was_answered(step.from, step.to, purge, step.cost) }
}

spec fn was_answered(from: Color, to: Color, purge: Purge, price: Cost?) -> Bool {
  any ask_for_shift(a, b, kind) returned answer {
    a == from and b == to and kind == purge and answer == price
  }
}

// There's always such a table, since no price is asked for twice.
spec fn fits_the_shift_answers(prices: Table) -> Bool {
  every ask_for_shift(from, to, purge) returned answer { prices.get((from, to, purge)) == answer }
}

// The reasons to refuse a shift.

pub spec fn is_acceptable(shift: Shift, colors: [Color]) -> Bool {
  are_all_known(shift, name => colors.any(color => color.name == name))
    and shift.jobs.all_distinct(job => job.name)
    and every wave: Int { not has_over_16_colors(wave, shift.jobs) }
}

spec fn are_all_known(shift: Shift, is_known: fn(Str) -> Bool) -> Bool {
  is_known(shift.start)
    and (every job in shift.jobs { is_known(job.color) })
    and (if shift.closing is some(name) { is_known(name) })
    and every name in shift.reserved { is_known(name) }
}

pub spec fn is_given(name: Str, shift: Shift) -> Bool {
  shift.start == name
    or shift.jobs.any(job => job.color == name)
    or shift.closing == name
    or shift.reserved.any(reserved => reserved == name)
}

pub spec fn is_booked_twice(name: Str, jobs: [Job]) -> Bool {
  any i in 0..jobs.size {
    any j in 0..i { jobs[i].name == name and jobs[j].name == name }
  }
}

pub spec fn has_over_16_colors(wave: Int, jobs: [Job]) -> Bool {
  any names: List<Text> {
    names.size > 16 and are_colors_of(names, jobs.filter(job => job.wave == wave))
  }
}

spec fn are_colors_of(names: [Text], jobs: [Job]) -> Bool {
  names.all_distinct(name => name) and every name in names {
    any job in jobs { job.color == name }
  }
}
