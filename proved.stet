// A function that takes a lookup is only proved for the lookups that it's given. These give it one
// that reads any table at all. The package's users can't import this file.

import ./purgepath { Color, Cost, Palette, Purge, PurgePath }

pub type Table = Map<(Color, Color, Purge), Cost>

pub fn plan_job(palette: Palette, from: Str, to: Str, prices: Table) -> PurgePath? {
  claim never panics
  claim terminates

  palette.cheapest_path(from, to, (a, b, purge) => prices.get((a, b, purge)))
}

pub fn plan_sample(palette: Palette, from: Str, to: Str, prices: Table) -> PurgePath? {
  claim never panics
  claim terminates

  palette.cheapest_path_for_test_booth(from, to, (a, b, purge) => prices.get((a, b, purge)))
}
