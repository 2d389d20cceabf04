#!/bin/sh
# What README.md says of deadlines. A page has its own, and they're tried here on all three calls.
set -eu
starter=web
. test/user_project.sh

cat >site/src/app.stet <<'END'
import calls
import paint/purgepath { Color, Cost, Palette, Shift }

port Site at "/" {
  price() -> Cost at "GET /price"
}

var call = "path"
var outcome = "none yet"

// It takes a second, and falls back on a list price if the service doesn't answer.
fn price() -> Cost? {
  await sleep(1s)
  await Site.price() catch _ { 80 }
}

fn quote() -> Text {
  palette = Palette.new([
    Color { name: "black", shade: :dark },
    Color { name: "white", shade: :light },
  ])

  cost = match @call[..] {
    "path" => (await palette.cheapest_path("black", "white", (_, _, _) => await price()))?.cost
    "test booth" => {
      path = await palette.cheapest_path_for_test_booth("black", "white", (_, _, _) => await price())
      path?.cost
    }
    else => {
      shift = Shift { start: "black", jobs: [], closing: "white" }
      (await palette.plan_shift(shift, (_, _, _) => await price()))?.cost
    }
  }

  if cost is some(known) { "{known}" } else { "unreachable" }
}

fn give_up() -> Text {
  await sleep(500ms)
  "too late"
}

view Page() {
  <label>"Call" <input value={edit @call}/></label>
  <button on.click={@outcome = await quote()}>"No limit"</button>
  <button on.click={@outcome = await calls.with_timeout(500ms, quote)}>"Timeout"</button>
  <button on.click={@outcome = await race(() => await quote(), () => await give_up())}>"Race"</button>
  <p>{@outcome}</p>
}
END

cat >site/src/app.tests <<'END'
import test_server { TestRequest, TestResponse, text_response }
import test_tabs { css, open_tab, wait }

type PriceServer { request_count: Int = 0 }

PriceServer is Server {
  fn handle(edit self, _request: TestRequest) -> TestResponse? {
    @request_count += 1
    text_response(200, "70")
  }
}

test "a timeout doesn't stop a call, and a race does" with test_tabs, Server = PriceServer {} {
  (button, shown) = each(("No limit", "70"), ("Timeout", "80"), ("Race", "too late"))
  tab = open_tab("/")
  tab.type("Call", each("path", "test booth", "shift"))
  tab.click(button)
  wait(10s)
  expect tab.texts(css("p")) == [shown]
  expect (Server.request_count > 0) == (button == "No limit")
}
END

stet test

expect_readme_to_say "A deadline or a cancel doesn't stop a path or a shift"
expect_readme_to_say 'A page that stops its own code does end the call'
