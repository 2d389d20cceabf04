#!/bin/sh
# What README.md says of a lookup in a web page, where the compiler checks less than it does elsewhere.
set -eu
starter=web
. test/user_project.sh
program=site/src/app.stet

# write_page LOOKUP: a page with one price, and a button that adds a quote to a list.
write_page() {
  cat >$program <<END
import paint/purgepath { Color, Cost, Palette }

var prices: Map<Text, Cost> = Map.of_pairs([("black>white", 80)])
var quotes: List<Text> = []

fn price(from: Color, to: Color) -> Cost? {
  key = "{from.name}>{to.name}"
  $1
}

fn palette() -> Palette {
  Palette.new([Color { name: "black", shade: :dark }, Color { name: "white", shade: :light }])
}

fn show(cost: i128?) { @quotes.push(if cost is some(known) { "{known}" } else { "unreachable" }) }

fn quote_path() { show(palette().cheapest_path("black", "white", (a, b, _) => price(a, b))?.cost) }

view Page() {
  <button on.click={quote_path()}>"Path"</button>
  <p>{@quotes.join(" ")}</p>
}
END
}

write_page '@prices.get(key)'
cat >site/src/app.tests <<'END'
import test_tabs { css, open_tab }

test "a lookup that only reads gives the same price twice" with test_tabs {
  tab = open_tab("/")
  tab.click("Path")
  tab.click("Path")
  expect tab.texts(css("p")) == ["80 80"]
}
END
stet test

write_page '@prices.swap_remove(key)'
expect_accepted
expect_readme_to_say "A web page isn't checked for this"
