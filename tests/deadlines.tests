// A deadline or a cancel doesn't stop a call whose lookup goes on answering.
// test/real_deadline.stet tries that in real time, and test/page_deadlines.sh in a web page.

import purgepath { Job, Shift, ShiftPlan }
import tasks
import ./helpers/live_table { Market, Offline, Prices, quote_slowly }
import ./helpers/samples { five_jobs, four_colors, six_colors }
import ./helpers/shop { job, path_calls }

// The search finds the direct purge first, and would return that if it gave up early.
test "a search that runs out of time still gets the cheapest path, if its lookup answers"
    with Prices = Market { shop: four_colors() } {
  call = each(path_calls)
  palette = four_colors().palette()
  time_limit = 500ms + 1s * each(0..8)
  outcome =
    tasks.within(time_limit, () => call.path_in(palette, "black", "white", quote_slowly)?.cost)
  expect outcome == :cut_short(15)
}

test "a search that's canceled still gets the cheapest path, if its lookup answers"
    with Prices = Market { shop: four_colors() } {
  call = each(path_calls)
  palette = four_colors().palette()
  delay = 500ms + 1s * each(0..8)
  (_, outcome) = tasks.race(
    () => tasks.sleep(delay),
    () => (call.path_in(palette, "black", "white", quote_slowly)?.cost, tasks.is_canceled()),
  )

  expect outcome == (15, true)
}

fn two_waves() -> Shift {
  jobs: List<Job> = [job("A", "white", 2), job("B", "gray"), job("C", "black")]
  Shift { start: "white", jobs, closing: "red", reserved: ["gray"] }
}

fn plan_slowly(shift: Shift) -> ShiftPlan? {
  six_colors().palette().plan_shift(shift, quote_slowly)
}

// The lookup is asked for 51 prices, so the deadline passes during each of them in turn.
test "a shift that runs out of time still gets its whole plan, if its lookup answers"
    with Prices = Market { shop: six_colors() } {
  shift = each(five_jobs(), two_waves())
  time_limit = 500ms + 1s * each(0..51)
  expect six_colors().plan(shift) is not none
  expect tasks.within(time_limit, () => plan_slowly(shift)) == :cut_short(six_colors().plan(shift))
}

test "a shift that's canceled still gets its whole plan, if its lookup answers"
    with Prices = Market { shop: six_colors() } {
  shift = each(five_jobs(), two_waves())
  delay = 500ms + 1s * each(0..51)
  (_, outcome) =
    tasks.race(() => tasks.sleep(delay), () => (plan_slowly(shift), tasks.is_canceled()))
  expect outcome == (six_colors().plan(shift), true)
}

test "a lookup that gives up at the deadline fails the shift, and there's no part of a plan" {
  time_limit = 500ms + 1s * each(0..51)
  expect tasks.within(
    time_limit,
    () => six_colors().palette().plan_shift(two_waves(), (from, to, purge) => {
      if tasks.sleep(1s) is not :woke { fail Offline {} }
      six_colors().price(from, to, purge)
    }),
  ) fails Offline {}
}
