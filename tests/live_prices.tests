// The lookup may read a table that changes, or fails, while a path is being chosen.

import purgepath { Color, Cost, Palette, Purge }

data Offline {}

port Prices {
  quote(from: Text, to: Text, purge: Purge) readonly -> Cost? fails Offline
}

// Gives each of its answers once, whatever it's asked, and then goes offline.
type Ticker { answers: List<u8?>, given: Map<(Text, Text, Purge), Cost?> = Map() }

Ticker is Prices {
  fn quote(edit self, from: Text, to: Text, purge: Purge) -> Cost? fails Offline {
    expect not @given.has((from, to, purge))
    answer: Cost? = (@answers.pop() else fail Offline {}).map(n => Int(n))
    @given[(from, to, purge)] = answer
    answer
  }
}

fn shop() -> Palette {
  Palette.new([
    Color { name: "black", shade: :dark },
    Color { name: "navy", shade: :dark },
    Color { name: "gray", shade: :light },
    Color { name: "white", shade: :light },
  ])
}

test "each price is asked for once, and the path is the one for the prices that were given" (
  answers: [u8?; 24],
) with Prices = Ticker { answers: answers.list() } {
  live =
    shop().cheapest_path("black", "white", (a, b, purge) => Prices.quote(a.name, b.name, purge))
  given = copy Prices.given
  fixed = shop().cheapest_path(
    "black",
    "white",
    (a, b, purge) => given.get((a.name, b.name, purge)) else panic("a new question"),
  )
  expect live == fixed
}

test "a lookup that fails is reported, and isn't taken for a missing price"
    with Prices = Ticker { answers: [] } {
  Prices.answers = List<u8?>.filled(each(0..4), 1)
  expect shop().cheapest_path(
    "black",
    "white",
    (a, b, purge) => Prices.quote(a.name, b.name, purge),
  ) fails Offline {}
}

port RemotePrices {
  fetch(from: Text, to: Text) readonly within 2s -> Cost
}

type FlatRate {}

FlatRate is RemotePrices {
  fn fetch(self, _from: Text, _to: Text) -> RemotePrices.fetch { :ok(7) }
}

fn fetch_price(from: Color, to: Color, _purge: Purge) -> Cost? {
  :ok(cost) = RemotePrices.fetch(from.name, to.name) else fail Offline {}
  cost
}

test "a lookup may wait for its table" with RemotePrices = FlatRate {} {
  expect shop().cheapest_path("black", "white", fetch_price)?.cost == 7

  RemotePrices.fetch.answer_next(:timed_out)
  expect shop().cheapest_path("black", "white", fetch_price) fails Offline {}
}
