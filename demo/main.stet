// Prints the cheapest paths between a few colors, at prices that it reads through a port.

import purgepath { Color, Cost, Palette, Purge, PurgePath }

// The lookup can only call what's readonly, and a database query isn't. So a real planner would
// answer this from prices that it has loaded.
port Prices {
  cents(from: Str, to: Str, purge: Purge) readonly -> Cost?
}

type PriceList {}

PriceList is Prices {
  fn cents(self, from: Str, to: Str, purge: Purge) -> Cost? { listed_cents(from, to, purge) }
}

table listed_cents(from: Str, to: Str, purge: Purge) -> Cost? {
  "black" | "white" | :full    => 9000
  "black" | "white" | :partial => 1500
  "black" | "gray"  | :full    => 4000
  "gray"  | "white" | :partial => 1000
  "white" | "black" | :partial => 800
  _       | _       | _        => none
}

fn look_up(from: Color, to: Color, purge: Purge) -> Cost? {
  Prices.cents(from.name, to.name, purge)
}

fn print_path(title: Str, found: PurgePath?) {
  path = found else {
    Console.print("{title}: can't be reached")
    return
  }

  Console.print("{title}: {path.cost} cents")
  for step in path.steps {
    Console.print("  {step.purge.name} purge to {step.to.name}, {step.cost} cents")
  }
}

fn main() {
  palette = Palette.new([
    Color { name: "black", shade: :dark },
    Color { name: "red", shade: :dark },
    Color { name: "gray", shade: :light },
    Color { name: "white", shade: :light },
  ])

  with Prices = PriceList {} {
    for (from, to) in [("white", "black"), ("black", "white"), ("white", "red")] {
      print_path("{from} to {to}", palette.cheapest_path(from, to, look_up))
    }

    sample = palette.cheapest_path_for_test_booth("black", "white", look_up)
    print_path("black to white, for a sample panel", sample)
  }
}
