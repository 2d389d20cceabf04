#!/bin/sh
# As README.md says, a lookup may edit the vars of a terminal program's model, as it may a page's.
# It still can't send a request there.
set -eu
. test/user_project.sh
program=src/model/prices.stet

# Drop the new program's limits, which allow no host.
grep -E '^(stet|package) ' package.stet >unlimited
echo 'ui src/model/' >>unlimited
mv unlimited package.stet
mkdir src/model

cat >src/main.stet <<'END'
import ui_model
import ./model/prices

fn main() { ui_model.run(() => Console.print("{prices.quote()} {prices.quote()}")) }
END

# write_model LOOKUP: a model that keeps one price.
write_model() {
  case $1 in *await*) await=await ;; *) await= ;; esac
  case $1 in *web.*) import='import web' ;; *) import= ;; esac
  cat >$program <<END
import paint/purgepath { Color, Cost, Palette }
$import

var price: Cost = 80

fn look_up() -> Cost? { $1 }

pub fn quote() -> i128 {
  palette = Palette.new([
    Color { name: "black", shade: :dark },
    Color { name: "white", shade: :light },
  ])

  found = $await palette.cheapest_path("black", "white", (_, _, _) => $await look_up())
  found?.cost else panic("no path")
}
END
}

expect_quotes() {
  stet run src/main.stet >"$scratch/report" || give_up "this program should run"
  test "$(cat "$scratch/report")" = "$1" || give_up "this program should print $1"
}

write_model '@price'
expect_quotes '80 80'
write_model '@price /= 2; @price'
expect_quotes '40 20'
expect_readme_to_say "The vars of a terminal program's model aren't protected either"

write_model '_ = await web.get_text("https://prices.example/cents"); @price'
expect_refused effect-not-allowed
