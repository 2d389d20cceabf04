#!/bin/sh
# What README.md says of a lookup in a web page, where the compiler checks less than in a command.
set -eu
starter=web
. test/user_project.sh
program=site/src/app.stet

# write_page METHOD LOOKUP: a page that keeps one price, and adds a quote to a list at each click.
write_page() {
  arguments='"black", "white"'
  if [ "$1" = plan_shift ]; then
    arguments='purgepath.Shift { start: "black", jobs: [], closing: "white" }'
  fi

  case $2 in *await*) await=await ;; *) await= ;; esac
  case $2 in *web.*) import='import web' ;; *) import= ;; esac
  cat >$program <<END
import paint/purgepath { Color, Cost, Palette }
$import

port Site at "/" {
  price(key: Str) -> Cost at "GET /prices/{key}"
  take_price(key: Str) -> Cost at "POST /prices/{key}"
}

var prices: Map<Text, Cost> = Map.of_pairs([("black>white", 80)])
var quotes: List<Text> = []

fn price(key: Str) -> Cost? { $2 }

fn quote() {
  palette = Palette.new([
    Color { name: "black", shade: :dark },
    Color { name: "white", shade: :light },
  ])

  found = $await palette.$1($arguments, (a, b, _) => $await price("{a.name}>{b.name}"))
  @quotes.push(if found is some(answer) { "{answer.cost}" } else { "unreachable" })
}

view Page() {
  <button on.click={$await quote()}>"Quote"</button>
  <p>{@quotes.join(" ")}</p>
}
END
}

# expect_quotes TEXT: that's what the page shows after two clicks.
expect_quotes() {
  cat >site/src/app.tests <<END
import test_server { TestRequest, TestResponse, text_response }
import test_tabs { css, open_tab }

type PriceServer {}

PriceServer is Server {
  fn handle(edit self, _request: TestRequest) -> TestResponse? { text_response(200, "70") }
}

test "two quotes in a row" with test_tabs, Server = PriceServer {} {
  tab = open_tab("/")
  tab.click("Quote")
  tab.click("Quote")
  expect tab.texts(css("p")) == ["$1"]
}
END
  stet test >"$scratch/report" 2>&1 || give_up "this page should show $1"
}

for method in cheapest_path cheapest_path_for_test_booth plan_shift; do
  # A lookup that only reads works, whether its table is in the page or behind a web service.
  write_page $method '@prices.get(key)'
  expect_quotes '80 80'
  write_page $method 'await Site.price(key)'
  expect_quotes '70 70'
  write_page $method '_ = await web.get_text("/prices/{key}"); 70'
  expect_quotes '70 70'

  # The compiler refuses the changes that are declared as changes.
  write_page $method 'await Site.take_price(key)'
  expect_refused effect-not-allowed
  write_page $method '_ = Storage.get(:local, key); 70'
  expect_accepted
  write_page $method '_ = Storage.set(:local, key, none); 70'
  expect_refused effect-not-allowed

  # It lets the others through. If it ever refuses them, README.md can promise more.
  write_page $method '@prices.swap_remove(key)'
  expect_quotes '80 unreachable'
  write_page $method '_ = await web.send("/prices/{key}", web.Request { method: "DELETE" }); 70'
  expect_accepted
done

expect_readme_to_say "A web page isn't checked for this"
expect_readme_to_say "In a web page, the lookup may ask a web service"
