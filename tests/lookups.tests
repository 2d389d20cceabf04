// What a path or a shift asks of its lookup, whose table may change or fail during the call.

import purgepath { Color, Cost, Job, Purge, PurgePath, Shift, UnknownColor }
import sim
import tasks
import ./helpers/live_table { Market, Offline, Prices, quote, quote_slowly }
import ./helpers/samples { family_shop, five_jobs, four_colors, six_colors }
import ./helpers/shop { Call, Shop, dark, describe, describe_plan, job, light, path_calls }

// Which prices are asked for.

// Gives each of its answers once, whatever it's asked, and then goes offline.
type Ticker { answers: List<u8?>, given: Map<(Text, Text, Purge), Cost?> = Map() }

Ticker is Prices {
  fn quote(edit self, from: Text, to: Text, purge: Purge) -> Cost? fails Offline {
    expect from != to and not @given.has((from, to, purge))
    answer: Cost? = (@answers.pop() else fail Offline {}).map(n => Int(n))
    @given[(from, to, purge)] = answer
    answer
  }
}

// The ticker has enough answers for every price between two of the four colors.
test "each price is asked for once, and the path is the one for the prices that were given" (
  answers: [u8?; 24],
) with Prices = Ticker { answers: answers.list() } {
  call = each(path_calls)
  palette = four_colors().palette()
  live = call.path_in(palette, "black", "white", quote)
  given = copy Prices.given
  fixed = call.path_in(
    palette,
    "black",
    "white",
    (a, b, purge) => given.get((a.name, b.name, purge)) else panic("a new question"),
  )
  expect live == fixed
  expect given.size <= 4 * 3
}

// When every purge is free, the search settles each color in turn, and the last one is white.
test "the worst case takes n × (n − 1) lookups"
    with Prices = Ticker { answers: List<u8?>.filled(24, 0) } {
  expect Call.test_booth.path_in(four_colors().palette(), "black", "white", quote)?.cost == 0
  expect Prices.given.size == 4 * 3
}

test "staying on a color, or naming an unknown one, asks for no price"
    with Prices = Ticker { answers: [] } {
  call = each(path_calls)
  palette = four_colors().palette()
  expect call.path_in(palette, "navy", "navy", quote) == PurgePath { steps: [], cost: 0 }
  expect call.path_in(palette, "teal", "navy", quote) fails UnknownColor { name: "teal" }
  expect call.path_in(palette, "navy", "teal", quote) fails UnknownColor { name: "teal" }
  expect Prices.quote never called
}

// A price goes up by 1,000 once it has been asked for.
type RisingPrices { asked: Set<(Text, Text, Purge)> = Set() }

RisingPrices is Prices {
  fn quote(edit self, from: Text, to: Text, purge: Purge) -> Cost? fails Offline {
    is_first = @asked.add((from, to, purge))
    six_colors().prices
      .get((from, to, purge))
      .map(cost => if is_first { cost } else { cost + 1000 })
  }
}

test "a shift asks for each price once, and the next one asks afresh"
    with Prices = RisingPrices {} {
  expect six_colors().palette().plan_shift(five_jobs(), quote) == six_colors().plan(five_jobs())
  expect Prices.quote.calls.size == Prices.asked.size

  found = six_colors().palette().plan_shift(five_jobs(), quote)
  expect describe_plan(found) == "B 0, E 0, D 1005, A 1008, C 1005 = 3018"
  expect Prices.quote.calls.size == 2 * Prices.asked.size
}

test "a shift with no jobs still asks for each price that a changeover could use, and no other"
    with Prices = Market {
      shop: Shop.new([dark("black"), light("white", "whites"), light("ivory", "whites")], []),
    } {
  shift = Shift { start: each("black", "white", "ivory"), jobs: [] }
  expect describe_plan(Prices.shop.palette().plan_shift(shift, quote)) == " = 0"

  asked = Prices.quote.calls.map(call => "{call.args.from}>{call.args.to} {call.args.purge.name}")
  expect asked.sorted() == [
    "black>ivory full",
    "black>white full",
    "ivory>black full",
    "ivory>black partial",
    "white>black full",
    "white>black partial",
  ]
}

// It has no `else`, so it would stop compiling if Purge gained a case.
fn flat_rate(_from: Color, _to: Color, purge: Purge) -> Cost? {
  match purge {
    :full => 9
    :partial => 4
  }
}

test "a lookup only has to know of full and partial purges" {
  palette = family_shop().palette()
  expect describe(palette.cheapest_path("white", "ivory", flat_rate)) == "white>ivory no 0 = 0"
  expect describe(palette.cheapest_path("jet", "ivory", flat_rate)) == "jet>ivory full 9 = 9"
}

// A lookup that fails, waits or panics.

// Production makes fewer lookups, since it never asks for a partial purge from dark to light.
test "a lookup that fails is reported at once, and isn't taken for a missing price"
    with Prices = Ticker { answers: [] } {
  call = each(path_calls)
  palette = four_colors().palette()
  answer_count = each(0..if call == :path { 8 } else { 12 })
  Prices.answers = List<u8?>.filled(answer_count, 1)
  expect call.path_in(palette, "black", "white", quote) fails Offline {}
  expect Prices.quote.calls.size == answer_count + 1
}

type FailingPrices { answers_left: Size }

FailingPrices is Prices {
  fn quote(edit self, from: Text, to: Text, purge: Purge) -> Cost? fails Offline {
    if @answers_left == 0 { fail Offline {} }
    @answers_left -= 1
    six_colors().prices.get((from, to, purge))
  }
}

// There are two purges for each of the 30 pairs, less the 9 partial ones from dark to light.
test "a lookup that fails ends a shift, at whichever price"
    with Prices = FailingPrices { answers_left: 0 } {
  answer_count = each(0..51)
  Prices.answers_left = answer_count
  expect six_colors().palette().plan_shift(five_jobs(), quote) fails Offline {}
  expect Prices.quote.calls.size == answer_count + 1
}

port RemotePrices {
  fetch(from: Text, to: Text) readonly within 2s -> Cost
}

type FlatRate {}

FlatRate is RemotePrices {
  fn fetch(self, _from: Text, _to: Text) -> RemotePrices.fetch { :ok(7) }
}

fn fetch_price(from: Color, to: Color, _purge: Purge) -> Cost? {
  :ok(cost) = RemotePrices.fetch(from.name, to.name) else fail Offline {}
  cost
}

test "a lookup may wait for its table" with RemotePrices = FlatRate {} {
  call = each(path_calls)
  palette = four_colors().palette()
  expect call.path_in(palette, "black", "white", fetch_price)?.cost == 7

  RemotePrices.fetch.answer_next(:timed_out)
  expect call.path_in(palette, "black", "white", fetch_price) fails Offline {}
}

fn cost_at_flat_rate(call: Call, from: Str, to: Str, price: Int) -> i128? {
  palette = four_colors().palette()
  tasks.isolated(() => call.path_in(palette, from, to, (_, _, _) => price)?.cost)
}

test "a negative price panics, and never becomes the cost of a path or a shift" {
  call = each(Call.all)
  (from, to) = each(("black", "white"), ("white", "gray"))
  negative = each(-1, Int.min_value())
  sim.allow_panics(1)
  expect cost_at_flat_rate(call, from, to, 0) == 0
  expect cost_at_flat_rate(call, from, to, negative) fails tasks.StopReport { reason: :panic, .. }
}

// Several planners at once.

test "planners that share a table each get the cheapest path for the price that they saw"
    with Prices = Market { shop: four_colors() } {
  call = each(path_calls)
  palette = four_colors().palette()
  sim.set_max_delay(100ms)
  (_, paths) = simulate(
    only: [],
    () => tasks.all(
      () => {
        _ = tasks.sleep(20s)
        Prices.shop = four_colors(gray_to_white: 25)
      },
      // A search takes up to 10 s. The last two are under way when the price rises, and have yet to
      // ask for it.
      () => tasks.map([0s, 1s, 16s, 17s], delay => {
        _ = tasks.sleep(delay)
        call.path_in(palette, "black", "white", quote_slowly)
      }),
    ),
  )

  expect paths.map(path => path?.cost) == [15, 15, 30, 30]
  expect paths.map(path => path?.steps.size) == [2, 2, 1, 1]
}

// The line goes from white to gray twice, so a plan that mixed the two prices would be seen.
test "planners that share a changing table each plan at one set of prices"
    with Prices = Market { shop: six_colors() } {
  jobs: List<Job> = [job("A", "gray"), job("B", "white", 2), job("C", "gray", 3)]
  sim.set_max_delay(100ms)
  (_, plans) = simulate(
    only: [],
    () => tasks.all(
      () => {
        _ = tasks.sleep(20s)
        Prices.shop.prices[("white", "gray", :partial)] = 7
      },
      // A plan takes over 50 s, so all four are under way when the price rises. It's the second
      // that each asks for.
      () => tasks.map([0s, 10s, 19s, 19s], delay => {
        _ = tasks.sleep(delay)
        six_colors().palette().plan_shift(Shift { start: "white", jobs }, quote_slowly)
      }),
    ),
  )

  (earlier, later) = ("A 5, B 10, C 5 = 20", "A 7, B 10, C 7 = 24")
  expect plans.map(describe_plan) == [earlier, earlier, later, later]
}
