// Compares plan_shift with a model that tries every order of the jobs. The model gets each
// changeover from cheapest_path, which path_model.tests checks, so their ties have to agree too.

import purgepath { Color, Job, PlannedJob, PurgePath, Shift, ShiftPlan }
import random
import ./helpers/random_shop { draw_shop, family_lists }
import ./helpers/shop { Shop }

type ShiftModel { shop: Shop, shift: Shift }

// A reserved color is taken out of the palette, unless the changeover starts or ends there.
fn ShiftModel.changeover(self, from: Str, to: Str) -> PurgePath? {
  usable = @shop.colors.filter(color => {
    color.name == from or color.name == to or not @shift.reserved.has(color.name)
  })

  Shop { ..@shop, colors: usable }.path(:path, from, to)
}

fn is_same_batch(a: Job, b: Job) -> Bool { a.wave == b.wave and a.color == b.color }

// Whether one of the waiting jobs, which are in booked order, may run after the ones that have.
fn may_run_next(at: Size, waiting: [Job], done: [Job]) -> Bool {
  job = waiting[at]
  if waiting.any(other => other.wave < job.wave) { return false }
  if waiting[..at].any(other => is_same_batch(other, job)) { return false }
  last = done.last() else return true
  is_same_batch(last, job) or not waiting.any(other => is_same_batch(other, last))
}

// Every order that keeps the rules, by which first job was booked earliest, then which second.
fn all_orders(waiting: [Job], done: List<Job>) -> List<List<Job>> {
  if waiting.is_empty() { return [done] }
  var orders = List<List<Job>>()
  for at, job in waiting {
    if may_run_next(at, waiting, done) {
      orders.append(all_orders(waiting[..at] + waiting[at + 1..], done + [job]))
    }
  }

  orders
}

fn ShiftModel.run(self, order: [Job]) -> ShiftPlan? {
  var plan = ShiftPlan { jobs: [], closing: none, cost: 0 }
  for at, job in order {
    from = if at == 0 { @shift.start } else { order[at - 1].color }
    plan.jobs.push(PlannedJob { job, changeover: try @changeover(from, job.color) })
  }

  if @shift.closing is some(to) {
    plan.closing = try @changeover(order.last()?.color else @shift.start, to)
  }

  plan.cost = plan.jobs.sum(planned => planned.changeover.cost) + (plan.closing?.cost else 0)
  plan
}

fn ShiftModel.expect_agreement(self) {
  var best: ShiftPlan? = none
  for order in all_orders(@shift.jobs, []) {
    plan = @run(order) else continue
    if best is some(earlier) and earlier.cost <= plan.cost { continue }
    best = plan
  }

  expect @shop.plan(@shift) == best
}

fn draw_shift(edit rng: random.Rng, colors: [Color]) -> Shift {
  wave_count = 1 + rng.below(3)
  jobs = List.filled_by(rng.below(8), i => Job {
    name: "job {i}",
    color: colors[rng.below(colors.size)].name,
    wave: [7, -2, 3][rng.below(wave_count)],
  })

  Shift {
    start: colors[rng.below(colors.size)].name,
    jobs,
    closing: colors.get(rng.below(2 * colors.size))?.name,
    reserved: List.filled_by(rng.below(4), _ => colors[rng.below(colors.size)].name),
  }
}

// A shift needs several changeovers, so its tables are fuller than a single path's.
test "a shift gets the plan that trying every order would find" (seed: u32) {
  var rng = random.new(seed)
  shop = draw_shop(edit rng, each(family_lists), most_colors: 6, least_percent_listed: 25)
  for _ in 0..10 {
    ShiftModel { shop, shift: draw_shift(edit rng, shop.colors) }.expect_agreement()
  }
}
