// A function that takes a lookup is only proved for the lookups that it's given. These give it one
// that reads any table at all. The package's users can't import this file.

import ./purgepath { Color, Cost, Palette, Purge, PurgePath, Step }

pub type Table = Map<(Color, Color, Purge), Cost>

pub fn plan_job(palette: Palette, from: Str, to: Str, prices: Table) -> PurgePath? {
  claim never panics
  claim terminates
  claim succeeds == (has_color(palette, from) and has_color(palette, to))
  claim if succeeds and result is some(path) { leaves_no_dark_trace(path.steps) }

  palette.cheapest_path(from, to, (a, b, purge) => prices.get((a, b, purge)))
}

pub fn plan_sample(palette: Palette, from: Str, to: Str, prices: Table) -> PurgePath? {
  claim never panics
  claim terminates
  claim succeeds == (has_color(palette, from) and has_color(palette, to))

  palette.cheapest_path_for_test_booth(from, to, (a, b, purge) => prices.get((a, b, purge)))
}

spec fn has_color(palette: Palette, name: Str) -> Bool {
  palette.colors.any(color => color.name == name)
}

// The harm that must never happen: a light color is loaded, and the line hasn't been fully purged
// since some dark one was in it, however many flush colors came between.
spec fn leaves_no_dark_trace(steps: [Step]) -> Bool {
  every last in 0..steps.size {
    every first in 0..=last {
      if steps[first].from.shade == :dark and steps[last].to.shade == :light {
        any between in first..=last { steps[between].purge == :full }
      }
    }
  }
}
