// The lookup may read a table that changes, or fails, while a path is being chosen.

import purgepath { Color, Cost, Purge, PurgePath, UnknownColor }
import sim
import tasks
import ./helpers/live_table { Market, Offline, Prices, quote, quote_slowly }
import ./helpers/shop { Call, Shop, dark, full, light, partial, path_calls }

// Gives each of its answers once, whatever it's asked, and then goes offline.
type Ticker { answers: List<u8?>, given: Map<(Text, Text, Purge), Cost?> = Map() }

Ticker is Prices {
  fn quote(edit self, from: Text, to: Text, purge: Purge) -> Cost? fails Offline {
    expect from != to and not @given.has((from, to, purge))
    answer: Cost? = (@answers.pop() else fail Offline {}).map(n => Int(n))
    @given[(from, to, purge)] = answer
    answer
  }
}

// Black to white costs 30, or through gray, 10 and then the given price. Both purges cost the same.
fn four_colors(gray_to_white: Cost = 5) -> Shop {
  Shop.new(
    [dark("black"), dark("navy"), light("gray"), light("white")],
    [
      full("black", "white", 30),
      partial("black", "white", 30),
      full("black", "gray", 10),
      partial("black", "gray", 10),
      full("gray", "white", gray_to_white),
      partial("gray", "white", gray_to_white),
    ],
  )
}

// The ticker has enough answers for every price between two of the four colors.
test "each price is asked for once, and the path is the one for the prices that were given" (
  answers: [u8?; 24],
) with Prices = Ticker { answers: answers.list() } {
  call = each(path_calls)
  palette = four_colors().palette()
  live = call.path_in(palette, "black", "white", quote)
  given = copy Prices.given
  fixed = call.path_in(
    palette,
    "black",
    "white",
    (a, b, purge) => given.get((a.name, b.name, purge)) else panic("a new question"),
  )
  expect live == fixed
  expect given.size <= 4 * 3
}

// When every purge is free, the search settles each color in turn, and the last one is white.
test "the worst case takes n × (n − 1) lookups"
    with Prices = Ticker { answers: List<u8?>.filled(24, 0) } {
  expect Call.test_booth.path_in(four_colors().palette(), "black", "white", quote)?.cost == 0
  expect Prices.given.size == 4 * 3
}

test "staying on a color, or naming an unknown one, asks for no price"
    with Prices = Ticker { answers: [] } {
  call = each(path_calls)
  palette = four_colors().palette()
  expect call.path_in(palette, "navy", "navy", quote) == PurgePath { steps: [], cost: 0 }
  expect call.path_in(palette, "teal", "navy", quote) fails UnknownColor { name: "teal" }
  expect call.path_in(palette, "navy", "teal", quote) fails UnknownColor { name: "teal" }
  expect Prices.quote never called
}

// Production makes fewer lookups, since it never asks for a partial purge from dark to light.
test "a lookup that fails is reported at once, and isn't taken for a missing price"
    with Prices = Ticker { answers: [] } {
  call = each(path_calls)
  palette = four_colors().palette()
  answer_count = each(0..if call == :path { 8 } else { 12 })
  Prices.answers = List<u8?>.filled(answer_count, 1)
  expect call.path_in(palette, "black", "white", quote) fails Offline {}
  expect Prices.quote.calls.size == answer_count + 1
}

port RemotePrices {
  fetch(from: Text, to: Text) readonly within 2s -> Cost
}

type FlatRate {}

FlatRate is RemotePrices {
  fn fetch(self, _from: Text, _to: Text) -> RemotePrices.fetch { :ok(7) }
}

fn fetch_price(from: Color, to: Color, _purge: Purge) -> Cost? {
  :ok(cost) = RemotePrices.fetch(from.name, to.name) else fail Offline {}
  cost
}

test "a lookup may wait for its table" with RemotePrices = FlatRate {} {
  call = each(path_calls)
  palette = four_colors().palette()
  expect call.path_in(palette, "black", "white", fetch_price)?.cost == 7

  RemotePrices.fetch.answer_next(:timed_out)
  expect call.path_in(palette, "black", "white", fetch_price) fails Offline {}
}

test "planners that share a table each get the cheapest path for the price that they saw"
    with Prices = Market { shop: four_colors() } {
  call = each(path_calls)
  palette = four_colors().palette()
  sim.set_max_delay(100ms)
  (_, paths) = simulate(
    only: [],
    () => tasks.all(
      () => {
        _ = tasks.sleep(20s)
        Prices.shop = four_colors(gray_to_white: 25)
      },
      // A search takes up to 10 s. The last two are under way when the price rises, and have yet to
      // ask for it.
      () => tasks.map([0s, 1s, 16s, 17s], delay => {
        _ = tasks.sleep(delay)
        call.path_in(palette, "black", "white", quote_slowly)
      }),
    ),
  )

  expect paths.map(path => path?.cost) == [15, 15, 30, 30]
  expect paths.map(path => path?.steps.size) == [2, 2, 1, 1]
}

// The search finds the direct purge first, and would return that if it gave up early.
test "a search that runs out of time still gets the cheapest path, if its lookup answers"
    with Prices = Market { shop: four_colors() } {
  call = each(path_calls)
  palette = four_colors().palette()
  time_limit = 500ms + 1s * each(0..8)
  outcome =
    tasks.within(time_limit, () => call.path_in(palette, "black", "white", quote_slowly)?.cost)
  expect outcome == :cut_short(15)
}

test "a search that's canceled still gets the cheapest path, if its lookup answers"
    with Prices = Market { shop: four_colors() } {
  call = each(path_calls)
  palette = four_colors().palette()
  delay = 500ms + 1s * each(0..8)
  (_, outcome) = tasks.race(
    () => tasks.sleep(delay),
    () => (call.path_in(palette, "black", "white", quote_slowly)?.cost, tasks.is_canceled()),
  )

  expect outcome == (15, true)
}

fn plan_at_flat_rate(call: Call, price: Int) -> i128? {
  tasks.isolated(
    () => call.path_in(four_colors().palette(), "black", "white", (_, _, _) => price)?.cost
  )
}

test "a negative price panics, and never becomes a path's cost" {
  call = each(path_calls)
  sim.allow_panics(1)
  expect plan_at_flat_rate(call, 0) == 0
  expect plan_at_flat_rate(call, each(-1, Int.min_value())) fails tasks.StopReport {
    reason: :panic,
    ..,
  }
}
