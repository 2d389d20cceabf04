#!/bin/sh
# What the compiler has to refuse in a user's command. Each misuse is one change away from a program
# that's accepted, so it can't be refused for some other reason.
set -eu
. test/user_project.sh

# write_planner METHOD LOOKUP [USES]: a program that passes a closure's body to one of the methods.
write_planner() {
  arguments='"black", "white"'
  if [ "$1" = plan_shift ]; then arguments='purgepath.Shift { start: "black", jobs: [] }'; fi
  cat >src/main.stet <<END
import paint/purgepath { Color, Cost, Palette }

port Prices {
  quote() readonly -> Cost
  discount() -> Cost
}

type PriceList { price: Cost }

PriceList is Prices {
  fn quote(self) -> Cost { @price }

  fn discount(edit self) -> Cost {
    @price /= 2
    @price
  }
}

fn plan(palette: Palette) -> Cost ${3:-} {
  var price: Cost = 1
  price += 1
  _ = palette.$1($arguments, (_, _, _) => { $2 }) catch _ { none }
  price
}

fn main() {
  palette = Palette.new([Color { name: "black", shade: :dark }])
  with Prices = PriceList { price: 8 } { _ = plan(palette) }
}
END
}

# A lookup may read a table or a variable, but can't change either.
for method in cheapest_path cheapest_path_for_test_booth plan_shift; do
  write_planner $method 'Prices.quote()'
  expect_accepted
  write_planner $method 'Prices.discount()'
  expect_refused effect-not-allowed

  write_planner $method 'price'
  expect_accepted
  write_planner $method 'price /= 2; price'
  expect_refused capture-edited
done

# A function that lists what it uses has to name the test-booth function.
write_planner cheapest_path 'price' 'uses nothing'
expect_accepted
write_planner cheapest_path_for_test_booth 'price' 'uses nothing'
expect_refused missing-uses

# A production program can ban the test-booth function, and still plan its jobs.
ban_opt_outs
write_planner cheapest_path 'price'
expect_accepted
write_planner plan_shift 'price'
expect_accepted
write_planner cheapest_path_for_test_booth 'price'
expect_refused over-limits
