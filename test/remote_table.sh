#!/bin/sh
# As README.md says, a command's lookup can't query a database or a web service, but the planner can
# do that first and look up what it loaded.
set -eu
. test/user_project.sh

# Drop the new program's limits, which allow no host.
grep -E '^(stet|package) ' package.stet >unlimited
mv unlimited package.stet

# write_planner QUERY LOOKUP: a program that loads a price, and then plans with a closure's body.
write_planner() {
  cat >src/main.stet <<END
import web
import paint/purgepath { Color, Cost, Palette }
import server/db { Db }

pub fn from_database() -> Cost? { Cost.of(try db.one<Int>("select cents from prices")) }

pub fn from_web() -> Cost? {
  _ = web.get_text("https://prices.example/cents")
  1
}

fn main() {
  palette = Palette.new([Color { name: "black", shade: :dark }])
  with Db = db.open_from_settings(db.all_serializable()) {
    loaded = $1
    _ = palette.cheapest_path("black", "white", (_, _, _) => $2)
  }
}
END
}

for query in 'from_database()' 'from_web()'; do
  write_planner "$query" loaded
  expect_accepted
  write_planner "$query" "loaded else $query"
  expect_refused effect-not-allowed
done
