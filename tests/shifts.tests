// The order of a shift's jobs and what it costs, worked out by hand.

import purgepath { Job, PlannedJob, PurgePath, Shift, ShiftPlan }
import ./helpers/samples { five_jobs, six_colors }
import ./helpers/shop { describe, describe_plan, job }

test "waves run from the lowest up, and a color's jobs in each run together as booked" {
  jobs: List<Job> = [
    job("A", "black", Int.max_value()),
    job("B", "white", 0),
    job("C", "gray", 0),
    job("D", "white", 0),
    job("E", "white", Int.min_value()),
  ]

  found = six_colors().plan(Shift { start: "white", jobs })
  expect describe_plan(found) == "E 0, B 0, D 0, C 5, A 8 = 13"
  expect found?.jobs[2] == PlannedJob { job: jobs[3], changeover: PurgePath { steps: [], cost: 0 } }
}

test "one wave runs in its cheapest order" {
  expect describe_plan(six_colors().plan(five_jobs())) == "B 0, E 0, D 5, A 8, C 5 = 18"
}

test "a wave is made dearer if that saves more on a later one" {
  shop = six_colors()
  jobs: List<Job> = [job("B", "gray", 3), job("C", "black", 3)]
  expect describe_plan(shop.plan(Shift { start: "white", jobs })) == "B 5, C 8 = 13"

  found = shop.plan(Shift { start: "white", jobs: [job("A", "white", 7)] + jobs })
  expect describe_plan(found) == "C 10, B 40, A 10 = 60"
  expect describe(found?.jobs[1].changeover) == "black>gray full 40 = 40"
}

test "the closing changeover counts toward the order" {
  shift = Shift { start: "white", jobs: [job("B", "gray"), job("C", "black")], closing: "white" }
  expect describe_plan(six_colors().plan(shift)) == "C 10, B 40, close 10 = 60"
}

test "a tie goes to the job that was booked first" {
  (first, second) = each(("red", "black"), ("black", "red"))
  shift = Shift { start: "white", jobs: [job("A", first), job("B", second)] }
  expect describe_plan(six_colors().plan(shift)) == "A 10, B 5 = 15"
}

test "a dead end runs last, or there's no plan" {
  shop = six_colors()
  found = shop.plan(Shift { start: "white", jobs: [job("A", "gold"), job("B", "red")] })
  expect describe_plan(found) == "B 10, A 60 = 70"
  expect describe(found?.jobs[1].changeover)
    == "red>gray full 45, gray>white partial 10, white>gold partial 5 = 60"

  expect shop.plan(Shift { start: "white", jobs: [job("A", "gold"), job("B", "red", 2)] }) is none
  expect shop.plan(Shift { start: "white", jobs: [job("A", "gold"), job("B", "blue")] }) is none
  expect shop.plan(Shift { start: "white", jobs: [job("A", "gold")], closing: "white" }) is none
}

test "a shift with no jobs has only its closing changeover" {
  shop = six_colors()
  closed = shop.plan(Shift { start: "black", jobs: [], closing: "white" })
  expect describe_plan(closed) == "close 50 = 50"
  expect describe(closed?.closing) == "black>gray full 40, gray>white partial 10 = 50"
  expect describe_plan(shop.plan(Shift { start: "black", jobs: [], closing: "black" }))
    == "close 0 = 0"
  expect describe_plan(shop.plan(Shift { start: "gold", jobs: [], closing: "white" })) == "no plan"
  expect shop.plan(Shift { start: "black", jobs: [] })
    == ShiftPlan { jobs: [], closing: none, cost: 0 }
}

// A, B, C, D would cost the same, and would win the tie.
test "a color's jobs aren't split up" {
  jobs: List<Job> = [job("A", "white"), job("B", "black"), job("C", "white"), job("D", "gold", 2)]
  shift = Shift { start: "white", jobs, reserved: ["white", "gray"] }
  expect describe_plan(six_colors().plan(shift)) == "B 10, A 90, C 0, D 5 = 105"
}

test "the highest prices add up exactly" {
  jobs: List<Job> = [job("A", "red"), job("B", "gray"), job("C", "red", 2)]
  found = six_colors()
    .palette()
    .plan_shift(Shift { start: "white", jobs, closing: "gold" }, (_, _, _) => Int.max_value())
  expect found?.jobs.map(planned => planned.job.name) == ["B", "A", "C"]
  expect found?.cost == 27_670_116_110_564_327_421
}
