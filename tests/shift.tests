// Shifts that are worked out by hand, most of them by the owner.

import purgepath {
  Color, Cost, DuplicateJob, Job, Palette, PlannedJob, Purge, PurgePath, Shift, ShiftPlan,
  TooManyColors, UnknownColor,
}
import sim
import tasks

fn shop() -> Palette {
  Palette.new([
    Color { name: "white", shade: :light },
    Color { name: "gray", shade: :light },
    Color { name: "gold", shade: :light },
    Color { name: "red", shade: :dark },
    Color { name: "black", shade: :dark },
    Color { name: "blue", shade: :dark },
  ])
}

table listed(from: Str, to: Str, purge: Purge) -> Cost? {
  "white" | "gray"  | :partial => 5
  "white" | "gold"  | :partial => 5
  "white" | "blue"  | :partial => 5
  "white" | "red"   | :partial => 10
  "white" | "black" | :partial => 10
  "gray"  | "white" | :partial => 10
  "gray"  | "red"   | :partial => 10
  "gray"  | "black" | :partial => 8
  "red"   | "black" | :partial => 5
  "red"   | "gray"  | :full    => 45
  "black" | "red"   | :partial => 5
  "black" | "white" | :partial => 15
  "black" | "gray"  | :full    => 40
  "black" | "white" | :full    => 90
  _       | _       | _        => none
}

fn job(name: Str, color: Str, wave: Int = 1) -> Job { Job { name, color, wave } }

fn plan(shift: Shift) -> ShiftPlan? {
  shop().plan_shift(shift, (from, to, purge) => listed(from.name, to.name, purge))
}

// Each job's name and the cost of its changeover, and then the total.
fn describe(found: ShiftPlan?) -> Text {
  whole = found else return "no plan"
  var parts = whole.jobs.map(planned => "{planned.job.name} {planned.changeover.cost}")
  if whole.closing is some(path) { parts.push("close {path.cost}") }
  "{parts.join(", ")} = {whole.cost}"
}

fn route(found: PurgePath?) -> Text {
  path = found else return "none"
  path.steps.map(step => "{step.purge.name} to {step.to.name}").join(", ")
}

test "waves run from the lowest up, and a color's jobs in each run together as booked" {
  jobs: List<Job> = [
    job("A", "black", Int.max_value()),
    job("B", "white", 0),
    job("C", "gray", 0),
    job("D", "white", 0),
    job("E", "white", Int.min_value()),
  ]

  found = plan(Shift { start: "white", jobs })
  expect describe(found) == "E 0, B 0, D 0, C 5, A 8 = 13"
  expect found?.jobs[2] == PlannedJob { job: jobs[3], changeover: PurgePath { steps: [], cost: 0 } }
}

fn five_jobs() -> Shift {
  Shift {
    start: "white",
    jobs: [
      job("A", "black"),
      job("B", "white"),
      job("C", "red"),
      job("D", "gray"),
      job("E", "white"),
    ],
  }
}

test "one wave runs in its cheapest order" {
  expect describe(plan(five_jobs())) == "B 0, E 0, D 5, A 8, C 5 = 18"
}

test "a wave is made dearer if that saves more on a later one" {
  jobs: List<Job> = [job("B", "gray", 3), job("C", "black", 3)]
  expect describe(plan(Shift { start: "white", jobs })) == "B 5, C 8 = 13"

  found = plan(Shift { start: "white", jobs: [job("A", "white", 7)] + jobs })
  expect describe(found) == "C 10, B 40, A 10 = 60"
  expect route(found?.jobs[1].changeover) == "full to gray"
}

test "the closing changeover counts toward the order" {
  shift = Shift { start: "white", jobs: [job("B", "gray"), job("C", "black")], closing: "white" }
  expect describe(plan(shift)) == "C 10, B 40, close 10 = 60"
}

test "a tie goes to the job that was booked first" {
  (first, second) = each(("red", "black"), ("black", "red"))
  shift = Shift { start: "white", jobs: [job("A", first), job("B", second)] }
  expect describe(plan(shift)) == "A 10, B 5 = 15"
}

test "a dead end runs last, or there's no plan" {
  found = plan(Shift { start: "white", jobs: [job("A", "gold"), job("B", "red")] })
  expect describe(found) == "B 10, A 60 = 70"
  expect route(found?.jobs[1].changeover) == "full to gray, partial to white, partial to gold"

  expect plan(Shift { start: "white", jobs: [job("A", "gold"), job("B", "red", 2)] }) is none
  expect plan(Shift { start: "white", jobs: [job("A", "gold"), job("B", "blue")] }) is none
  expect plan(Shift { start: "white", jobs: [job("A", "gold")], closing: "white" }) is none
}

test "a shift with no jobs has only its closing changeover" {
  closed = plan(Shift { start: "black", jobs: [], closing: "white" })
  expect describe(closed) == "close 50 = 50"
  expect route(closed?.closing) == "full to gray, partial to white"
  expect describe(plan(Shift { start: "black", jobs: [], closing: "black" })) == "close 0 = 0"
  expect describe(plan(Shift { start: "gold", jobs: [], closing: "white" })) == "no plan"
  expect plan(Shift { start: "black", jobs: [] }) == ShiftPlan { jobs: [], closing: none, cost: 0 }
}

test "a reserved color is never a flush" {
  shift = Shift { start: "black", jobs: [job("A", "white")] }
  expect describe(plan(shift)) == "A 50 = 50"
  expect route(plan(shift)?.jobs[0].changeover) == "full to gray, partial to white"

  direct = plan(Shift { ..shift, reserved: ["gray"] })
  expect describe(direct) == "A 90 = 90"
  expect route(direct?.jobs[0].changeover) == "full to white"
}

test "a reserved color may be the starting color, a job's color or the closing color" {
  reserved: List<Text> = ["black", "gray", "white", "gray"]
  shift = Shift { start: "black", jobs: [job("A", "gray")], closing: "white", reserved }
  expect describe(plan(shift)) == "A 40, close 10 = 50"

  jobs: List<Job> = [job("A", "white"), job("B", "gray")]
  expect describe(plan(Shift { start: "black", jobs, reserved: ["gray"] })) == "B 40, A 10 = 50"
}

// A, B, C, D would cost the same, and would win the tie.
test "a color's jobs aren't split up" {
  jobs: List<Job> = [job("A", "white"), job("B", "black"), job("C", "white"), job("D", "gold", 2)]
  shift = Shift { start: "white", jobs, reserved: ["white", "gray"] }
  expect describe(plan(shift)) == "B 10, A 90, C 0, D 5 = 105"
}

data Offline {}

port Prices {
  quote(from: Text, to: Text, purge: Purge) readonly -> Cost? fails Offline
}

fn plan_live(palette: Palette, shift: Shift) -> ShiftPlan? {
  palette.plan_shift(shift, (from, to, purge) => Prices.quote(from.name, to.name, purge))
}

// A price goes up by 1,000 once it has been asked for.
type RisingPrices { asked: Set<(Text, Text, Purge)> = Set() }

RisingPrices is Prices {
  fn quote(edit self, from: Text, to: Text, purge: Purge) -> Cost? fails Offline {
    is_first = @asked.add((from, to, purge))
    listed(from, to, purge).map(cost => if is_first { cost } else { cost + 1000 })
  }
}

test "an unknown color is refused wherever it's given, before any price is asked for"
    with Prices = RisingPrices {} {
  known = Shift { start: "white", jobs: [job("A", "gray")], closing: "red", reserved: ["gold"] }
  shift = each(
    Shift { ..known, start: "teal" },
    Shift { ..known, jobs: [job("A", "gray"), job("B", "teal", 2)] },
    Shift { ..known, closing: "teal" },
    Shift { ..known, reserved: ["gold", "teal"] },
  )

  expect plan_live(shop(), shift) fails UnknownColor { name: "teal" }
  expect Prices.quote never called
}

test "a wave may have 16 colors, and one with 17 is refused before any price is asked for"
    with Prices = RisingPrices {} {
  palette = Palette.new(List.filled_by(17, i => Color { name: "{i}", shade: :light }))
  var jobs = List.filled_by(17, i => job("job {i}", "{i}", 4))
  expect plan_live(palette, Shift { start: "0", jobs }) fails TooManyColors { wave: 4 }
  expect Prices.quote never called

  // It's the colors that count, and not the jobs.
  jobs[0].wave = 5
  jobs.push(job("again", "1", 4))
  found = palette.plan_shift(Shift { start: "0", jobs }, (_, _, _) => 1)
  expect found?.jobs.map(planned => planned.job) == [jobs[1], jobs[17]] + jobs[2..17] + [jobs[0]]
  expect found?.cost == 17
}

test "two jobs with one name are refused, even in different waves" with Prices = RisingPrices {} {
  again = each(job("A", "gray"), job("A", "red"), job("A", "gray", 2))
  shift = Shift { start: "white", jobs: [job("A", "gray"), job("a", "gray"), again] }
  expect plan_live(shop(), shift) fails DuplicateJob { name: "A" }
  expect Prices.quote never called
}

test "a refusal's message names the job or the wave" {
  expect "{DuplicateJob { name: "A" }}" == "the shift has more than one job named \"A\""
  expect "{TooManyColors { wave: 4 }}" == "wave 4 has more than 16 different colors"
}

test "a call asks for each price once, and the next one asks afresh" with Prices = RisingPrices {} {
  expect plan_live(shop(), five_jobs()) == plan(five_jobs())
  expect Prices.quote.calls.size == Prices.asked.size

  found = plan_live(shop(), five_jobs())
  expect describe(found) == "B 0, E 0, D 1005, A 1008, C 1005 = 3018"
  expect Prices.quote.calls.size == 2 * Prices.asked.size
}

type FailingPrices { answers_left: Size }

FailingPrices is Prices {
  fn quote(edit self, from: Text, to: Text, purge: Purge) -> Cost? fails Offline {
    if @answers_left == 0 { fail Offline {} }
    @answers_left -= 1
    listed(from, to, purge)
  }
}

// There are two purges for each of the 30 pairs, less the 9 partial ones from dark to light.
test "a lookup that fails ends the call, at whichever price"
    with Prices = FailingPrices { answers_left: 0 } {
  answer_count = each(0..51)
  Prices.answers_left = answer_count
  expect plan_live(shop(), five_jobs()) fails Offline {}
  expect Prices.quote.calls.size == answer_count + 1
}

test "the highest prices add up exactly" {
  jobs: List<Job> = [job("A", "red"), job("B", "gray"), job("C", "red", 2)]
  found =
    shop().plan_shift(Shift { start: "white", jobs, closing: "gold" }, (_, _, _) => Int.max_value())
  expect found?.jobs.map(planned => planned.job.name) == ["B", "A", "C"]
  expect found?.cost == 27_670_116_110_564_327_421
}

// The listed prices, apart from one that changes.
shared type Market { white_to_gray: Cost }

Market is Prices {
  fn quote(self, from: Text, to: Text, purge: Purge) -> Cost? fails Offline {
    if from == "white" and to == "gray" and purge == :partial { return @white_to_gray }
    listed(from, to, purge)
  }
}

// The line goes from white to gray twice, so a plan that mixed the two prices would be seen.
test "planners that share a changing table each plan at one set of prices"
    with Prices = Market { white_to_gray: 5 } {
  jobs: List<Job> = [job("A", "gray"), job("B", "white", 2), job("C", "gray", 3)]
  sim.set_max_delay(100ms)
  (_, plans) = simulate(
    only: [],
    () => tasks.all(
      () => {
        _ = tasks.sleep(20s)
        Prices.white_to_gray = 7
      },
      // A plan takes over 50 s, so all four are under way when the price rises. It's the second
      // that each asks for.
      () => tasks.map([0s, 10s, 19s, 19s], delay => {
        _ = tasks.sleep(delay)
        shop().plan_shift(Shift { start: "white", jobs }, (from, to, purge) => {
          _ = tasks.sleep(1s)
          Prices.quote(from.name, to.name, purge)
        })
      }),
    ),
  )

  (earlier, later) = ("A 5, B 10, C 5 = 20", "A 7, B 10, C 7 = 24")
  expect plans.map(describe) == [earlier, earlier, later, later]
}

fn two_waves() -> Shift {
  jobs: List<Job> = [job("A", "white", 2), job("B", "gray"), job("C", "black")]
  Shift { start: "white", jobs, closing: "red", reserved: ["gray"] }
}

fn plan_slowly(shift: Shift) -> ShiftPlan? {
  shop().plan_shift(shift, (from, to, purge) => {
    _ = tasks.sleep(1s)
    listed(from.name, to.name, purge)
  })
}

// The lookup is asked for 51 prices, so the deadline passes during each of them in turn.
test "a shift that runs out of time still gets its whole plan, if its lookup answers" {
  shift = each(five_jobs(), two_waves())
  time_limit = 500ms + 1s * each(0..51)
  expect plan(shift) is not none
  expect tasks.within(time_limit, () => plan_slowly(shift)) == :cut_short(plan(shift))
}

test "a shift that's canceled still gets its whole plan, if its lookup answers" {
  shift = each(five_jobs(), two_waves())
  delay = 500ms + 1s * each(0..51)
  (_, outcome) =
    tasks.race(() => tasks.sleep(delay), () => (plan_slowly(shift), tasks.is_canceled()))
  expect outcome == (plan(shift), true)
}

test "a lookup that gives up at the deadline fails the shift, and there's no part of a plan" {
  time_limit = 500ms + 1s * each(0..51)
  expect tasks.within(time_limit, () => shop().plan_shift(two_waves(), (from, to, purge) => {
    if tasks.sleep(1s) is not :woke { fail Offline {} }
    listed(from.name, to.name, purge)
  })) fails Offline {}
}
