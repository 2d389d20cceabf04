// Shifts that are worked out by hand, most of them by the owner.

import purgepath {
  Color, Cost, DuplicateJob, Job, Palette, PlannedJob, Purge, PurgePath, Shift, ShiftPlan,
  TooManyColors, UnknownColor,
}
import sim
import tasks
import ./helpers/live_table { Market, Offline, Prices, quote, quote_slowly }
import ./helpers/shop { Shop, dark, describe, describe_plan, full, job, light, partial }

// Gold and blue are dead ends, since no purge leaves them.
fn six_colors() -> Shop {
  colors: List<Color> = [
    light("white"),
    light("gray"),
    light("gold"),
    dark("red"),
    dark("black"),
    dark("blue"),
  ]

  Shop.new(colors, [
    partial("white", "gray", 5),
    partial("white", "gold", 5),
    partial("white", "blue", 5),
    partial("white", "red", 10),
    partial("white", "black", 10),
    partial("gray", "white", 10),
    partial("gray", "red", 10),
    partial("gray", "black", 8),
    partial("red", "black", 5),
    full("red", "gray", 45),
    partial("black", "red", 5),
    partial("black", "white", 15),
    full("black", "gray", 40),
    full("black", "white", 90),
  ])
}

fn plan(shift: Shift) -> ShiftPlan? { six_colors().plan(shift) }

test "waves run from the lowest up, and a color's jobs in each run together as booked" {
  jobs: List<Job> = [
    job("A", "black", Int.max_value()),
    job("B", "white", 0),
    job("C", "gray", 0),
    job("D", "white", 0),
    job("E", "white", Int.min_value()),
  ]

  found = plan(Shift { start: "white", jobs })
  expect describe_plan(found) == "E 0, B 0, D 0, C 5, A 8 = 13"
  expect found?.jobs[2] == PlannedJob { job: jobs[3], changeover: PurgePath { steps: [], cost: 0 } }
}

fn five_jobs() -> Shift {
  Shift {
    start: "white",
    jobs: [
      job("A", "black"),
      job("B", "white"),
      job("C", "red"),
      job("D", "gray"),
      job("E", "white"),
    ],
  }
}

test "one wave runs in its cheapest order" {
  expect describe_plan(plan(five_jobs())) == "B 0, E 0, D 5, A 8, C 5 = 18"
}

test "a wave is made dearer if that saves more on a later one" {
  jobs: List<Job> = [job("B", "gray", 3), job("C", "black", 3)]
  expect describe_plan(plan(Shift { start: "white", jobs })) == "B 5, C 8 = 13"

  found = plan(Shift { start: "white", jobs: [job("A", "white", 7)] + jobs })
  expect describe_plan(found) == "C 10, B 40, A 10 = 60"
  expect describe(found?.jobs[1].changeover) == "black>gray full 40 = 40"
}

test "the closing changeover counts toward the order" {
  shift = Shift { start: "white", jobs: [job("B", "gray"), job("C", "black")], closing: "white" }
  expect describe_plan(plan(shift)) == "C 10, B 40, close 10 = 60"
}

test "a tie goes to the job that was booked first" {
  (first, second) = each(("red", "black"), ("black", "red"))
  shift = Shift { start: "white", jobs: [job("A", first), job("B", second)] }
  expect describe_plan(plan(shift)) == "A 10, B 5 = 15"
}

test "a dead end runs last, or there's no plan" {
  found = plan(Shift { start: "white", jobs: [job("A", "gold"), job("B", "red")] })
  expect describe_plan(found) == "B 10, A 60 = 70"
  expect describe(found?.jobs[1].changeover)
    == "red>gray full 45, gray>white partial 10, white>gold partial 5 = 60"

  expect plan(Shift { start: "white", jobs: [job("A", "gold"), job("B", "red", 2)] }) is none
  expect plan(Shift { start: "white", jobs: [job("A", "gold"), job("B", "blue")] }) is none
  expect plan(Shift { start: "white", jobs: [job("A", "gold")], closing: "white" }) is none
}

test "a shift with no jobs has only its closing changeover" {
  closed = plan(Shift { start: "black", jobs: [], closing: "white" })
  expect describe_plan(closed) == "close 50 = 50"
  expect describe(closed?.closing) == "black>gray full 40, gray>white partial 10 = 50"
  expect describe_plan(plan(Shift { start: "black", jobs: [], closing: "black" })) == "close 0 = 0"
  expect describe_plan(plan(Shift { start: "gold", jobs: [], closing: "white" })) == "no plan"
  expect plan(Shift { start: "black", jobs: [] }) == ShiftPlan { jobs: [], closing: none, cost: 0 }
}

test "a reserved color is never a flush" {
  shift = Shift { start: "black", jobs: [job("A", "white")] }
  expect describe_plan(plan(shift)) == "A 50 = 50"
  expect describe(plan(shift)?.jobs[0].changeover)
    == "black>gray full 40, gray>white partial 10 = 50"

  direct = plan(Shift { ..shift, reserved: ["gray"] })
  expect describe_plan(direct) == "A 90 = 90"
  expect describe(direct?.jobs[0].changeover) == "black>white full 90 = 90"
}

test "a reserved color may be the starting color, a job's color or the closing color" {
  reserved: List<Text> = ["black", "gray", "white", "gray"]
  shift = Shift { start: "black", jobs: [job("A", "gray")], closing: "white", reserved }
  expect describe_plan(plan(shift)) == "A 40, close 10 = 50"

  jobs: List<Job> = [job("A", "white"), job("B", "gray")]
  expect describe_plan(plan(Shift { start: "black", jobs, reserved: ["gray"] }))
    == "B 40, A 10 = 50"
}

// A, B, C, D would cost the same, and would win the tie.
test "a color's jobs aren't split up" {
  jobs: List<Job> = [job("A", "white"), job("B", "black"), job("C", "white"), job("D", "gold", 2)]
  shift = Shift { start: "white", jobs, reserved: ["white", "gray"] }
  expect describe_plan(plan(shift)) == "B 10, A 90, C 0, D 5 = 105"
}

// A price goes up by 1,000 once it has been asked for.
type RisingPrices { asked: Set<(Text, Text, Purge)> = Set() }

RisingPrices is Prices {
  fn quote(edit self, from: Text, to: Text, purge: Purge) -> Cost? fails Offline {
    is_first = @asked.add((from, to, purge))
    six_colors().prices
      .get((from, to, purge))
      .map(cost => if is_first { cost } else { cost + 1000 })
  }
}

test "an unknown color is refused wherever it's given, before any price is asked for"
    with Prices = RisingPrices {} {
  known = Shift { start: "white", jobs: [job("A", "gray")], closing: "red", reserved: ["gold"] }
  shift = each(
    Shift { ..known, start: "teal" },
    Shift { ..known, jobs: [job("A", "gray"), job("B", "teal", 2)] },
    Shift { ..known, closing: "teal" },
    Shift { ..known, reserved: ["gold", "teal"] },
  )

  expect six_colors().palette().plan_shift(shift, quote) fails UnknownColor { name: "teal" }
  expect Prices.quote never called
}

test "a wave may have 16 colors, and one with 17 is refused before any price is asked for"
    with Prices = RisingPrices {} {
  palette = Palette.new(List.filled_by(17, i => light("{i}")))
  var jobs = List.filled_by(17, i => job("job {i}", "{i}", 4))
  expect palette.plan_shift(Shift { start: "0", jobs }, quote) fails TooManyColors { wave: 4 }
  expect Prices.quote never called

  // It's the colors that count, and not the jobs.
  jobs[0].wave = 5
  jobs.push(job("again", "1", 4))
  found = palette.plan_shift(Shift { start: "0", jobs }, (_, _, _) => 1)
  expect found?.jobs.map(planned => planned.job) == [jobs[1], jobs[17]] + jobs[2..17] + [jobs[0]]
  expect found?.cost == 17
}

test "two jobs with one name are refused, even in different waves" with Prices = RisingPrices {} {
  again = each(job("A", "gray"), job("A", "red"), job("A", "gray", 2))
  shift = Shift { start: "white", jobs: [job("A", "gray"), job("a", "gray"), again] }
  expect six_colors().palette().plan_shift(shift, quote) fails DuplicateJob { name: "A" }
  expect Prices.quote never called
}

test "a refusal's message names the job or the wave" {
  expect "{DuplicateJob { name: "A" }}" == "the shift has more than one job named \"A\""
  expect "{TooManyColors { wave: 4 }}" == "wave 4 has more than 16 different colors"
}

test "a call asks for each price once, and the next one asks afresh" with Prices = RisingPrices {} {
  expect six_colors().palette().plan_shift(five_jobs(), quote) == plan(five_jobs())
  expect Prices.quote.calls.size == Prices.asked.size

  found = six_colors().palette().plan_shift(five_jobs(), quote)
  expect describe_plan(found) == "B 0, E 0, D 1005, A 1008, C 1005 = 3018"
  expect Prices.quote.calls.size == 2 * Prices.asked.size
}

type FailingPrices { answers_left: Size }

FailingPrices is Prices {
  fn quote(edit self, from: Text, to: Text, purge: Purge) -> Cost? fails Offline {
    if @answers_left == 0 { fail Offline {} }
    @answers_left -= 1
    six_colors().prices.get((from, to, purge))
  }
}

// There are two purges for each of the 30 pairs, less the 9 partial ones from dark to light.
test "a lookup that fails ends the call, at whichever price"
    with Prices = FailingPrices { answers_left: 0 } {
  answer_count = each(0..51)
  Prices.answers_left = answer_count
  expect six_colors().palette().plan_shift(five_jobs(), quote) fails Offline {}
  expect Prices.quote.calls.size == answer_count + 1
}

test "the highest prices add up exactly" {
  jobs: List<Job> = [job("A", "red"), job("B", "gray"), job("C", "red", 2)]
  found = six_colors()
    .palette()
    .plan_shift(Shift { start: "white", jobs, closing: "gold" }, (_, _, _) => Int.max_value())
  expect found?.jobs.map(planned => planned.job.name) == ["B", "A", "C"]
  expect found?.cost == 27_670_116_110_564_327_421
}

// The line goes from white to gray twice, so a plan that mixed the two prices would be seen.
test "planners that share a changing table each plan at one set of prices"
    with Prices = Market { shop: six_colors() } {
  jobs: List<Job> = [job("A", "gray"), job("B", "white", 2), job("C", "gray", 3)]
  sim.set_max_delay(100ms)
  (_, plans) = simulate(
    only: [],
    () => tasks.all(
      () => {
        _ = tasks.sleep(20s)
        Prices.shop.prices[("white", "gray", :partial)] = 7
      },
      // A plan takes over 50 s, so all four are under way when the price rises. It's the second
      // that each asks for.
      () => tasks.map([0s, 10s, 19s, 19s], delay => {
        _ = tasks.sleep(delay)
        six_colors().palette().plan_shift(Shift { start: "white", jobs }, quote_slowly)
      }),
    ),
  )

  (earlier, later) = ("A 5, B 10, C 5 = 20", "A 7, B 10, C 7 = 24")
  expect plans.map(describe_plan) == [earlier, earlier, later, later]
}

fn two_waves() -> Shift {
  jobs: List<Job> = [job("A", "white", 2), job("B", "gray"), job("C", "black")]
  Shift { start: "white", jobs, closing: "red", reserved: ["gray"] }
}

fn plan_slowly(shift: Shift) -> ShiftPlan? {
  six_colors().palette().plan_shift(shift, quote_slowly)
}

// The lookup is asked for 51 prices, so the deadline passes during each of them in turn.
test "a shift that runs out of time still gets its whole plan, if its lookup answers"
    with Prices = Market { shop: six_colors() } {
  shift = each(five_jobs(), two_waves())
  time_limit = 500ms + 1s * each(0..51)
  expect plan(shift) is not none
  expect tasks.within(time_limit, () => plan_slowly(shift)) == :cut_short(plan(shift))
}

test "a shift that's canceled still gets its whole plan, if its lookup answers"
    with Prices = Market { shop: six_colors() } {
  shift = each(five_jobs(), two_waves())
  delay = 500ms + 1s * each(0..51)
  (_, outcome) =
    tasks.race(() => tasks.sleep(delay), () => (plan_slowly(shift), tasks.is_canceled()))
  expect outcome == (plan(shift), true)
}

test "a lookup that gives up at the deadline fails the shift, and there's no part of a plan" {
  time_limit = 500ms + 1s * each(0..51)
  expect tasks.within(
    time_limit,
    () => six_colors().palette().plan_shift(two_waves(), (from, to, purge) => {
      if tasks.sleep(1s) is not :woke { fail Offline {} }
      six_colors().price(from, to, purge)
    }),
  ) fails Offline {}
}
