// Chooses the cheapest way to purge a paint line from one color to the next, or over a whole shift.

pub module

part lookup
part search
part shift
part refusals
part waves
part changeovers
part order
part plan
part specs/path
part specs/shift
part specs/lookup
part proofs/search
part proofs/changeovers
part proofs/batches
part proofs/order

pub type Shade = dark | light

// A color is known by its name. Colors that name one family are relatives, and one can follow the
// other with no purge. Both names are compared exactly. A family name that's empty, or only white
// space, names no family.
pub data Color { name: Text, shade: Shade, family: Text? = none }

// A full purge leaves no trace of the color before it, and a partial one may.
pub type Purge = full | partial

// The price of one purge, in any unit that the caller likes.
pub type Cost = Int where it >= 0

// What the operator runs at a step. Between relatives that's no purge, which costs 0. It isn't a
// case of Purge, since a lookup is never asked about it.
pub type StepPurge = full | partial | no

pub data Step { from: Color, to: Color, purge: StepPurge, cost: Cost }

// The cost is the sum of the steps' costs. It's wider than they are, so it can't overflow.
pub data PurgePath { steps: List<Step>, cost: i128 }

// The colors that a line can hold. Any of them may be a flush color, unless a shift reserves it.
pub type Palette { pub readonly colors: List<Color> }
  claim has_distinct_names(@colors)

pub data DuplicateColor { name: Text }

DuplicateColor is Shown {
  fn text(self) -> Text { "the palette has more than one color named \"{@name}\"" }
}

pub data UnknownColor { name: Text }

UnknownColor is Shown {
  fn text(self) -> Text { "the palette has no color named \"{@name}\"" }
}

// A name that's listed twice is refused, since it could be both dark and light, and a path could
// then slip from one to the other without a full purge.
pub fn Palette.new(take colors: List<Color>) -> Palette fails DuplicateColor {
  claim succeeds == has_distinct_names(old colors)
  claim if succeeds { result.colors == old colors }

  var names = Set<Text>()
  for at, color in colors {
    invariant every name in names {
      any i in 0..at { colors[i].name == name }
    }

    if names.has(color.name) { fail DuplicateColor { name: color.name } }
    names.add(color.name)
  }

  Palette { colors }
}

// Returns the cheapest path between two colors, or none if there's no path. Of paths that cost the
// same, it takes one with the fewest steps. Every step from a dark color to a light one is a full
// purge, even between relatives. Any other step between relatives takes no purge. The path from a
// color to itself has no steps.
//
// cost_of returns the price of one direct purge, or none if the line can't do it. It's asked for
// each price at most once in a call, so it may read a table that's changing. If it fails, so does
// this call. It must change nothing. README.md says where the compiler can't check that, as in a
// web page.
pub fn Palette.cheapest_path<E>(
  self,
  from: Str,
  to: Str,
  cost_of: readonly fn(from: Color, to: Color, purge: Purge) -> Cost? fails E,
) -> PurgePath? fails UnknownColor | E {
  claim if succeeds and result is some(path) {
    leads(path.steps, @colors, from, to) and never_returns(path.steps)
  }

  claim if succeeds and result is some(path) { path.cost == total_cost(path.steps) }
  claim if succeeds and result is some(path) { purges_dark_to_light_fully(path.steps) }
  claim if succeeds and result is some(path) { skips_needless_purges(path.steps, :production) }
  claim if succeeds and result is some(path) { is_priced(path.steps, cost_of) }
  claim every other: List<Step> {
    if leads(other, @colors, from, to)
        and is_priced(other, cost_of)
        and purges_dark_to_light_fully(other) {
      if succeeds { result is some(path) and is_no_worse(path.steps, other) }
    }
  }

  // The same two rules for a table that's changing, in terms of the answers that it gave.
  claim if succeeds and result is some(path) { are_quoted_for_path(path.steps) }
  claim every prices: Table {
    every other: List<Step> {
      if succeeds
          and fits_quotes_for_path(prices)
          and leads(other, @colors, from, to)
          and is_listed(other, prices)
          and purges_dark_to_light_fully(other) {
        result is some(path) and is_no_worse(path.steps, other)
      }
    }
  }

  // No price is asked for twice, none from a color to itself, and none where no purge is needed.
  claim before ask_for_path(a, b, purge) { a != b and ask_for_path(a, b, purge) never called }
  claim before ask_for_path(a, b, _) { not is_purge_needless(:production, a, b) }
  claim ask_for_path.calls.size <= @colors.size * (@colors.size - 1)

  search(@colors, @position_of(from), @position_of(to), :production, cost_of)
}

// Like cheapest_path, but a step from a dark color to a light one may be a partial purge, and takes
// none between relatives. It's only for a test booth that sprays sample panels.
pub restricted fn Palette.cheapest_path_for_test_booth<E>(
  self,
  from: Str,
  to: Str,
  cost_of: readonly fn(from: Color, to: Color, purge: Purge) -> Cost? fails E,
) -> PurgePath? fails UnknownColor | E {
  weakens "A dark-to-light change may skip the full purge, so the dark color can show in the paint."

  claim if succeeds and result is some(path) {
    leads(path.steps, @colors, from, to) and never_returns(path.steps)
  }

  claim if succeeds and result is some(path) { path.cost == total_cost(path.steps) }
  claim if succeeds and result is some(path) { skips_needless_purges(path.steps, :sample_panels) }
  claim if succeeds and result is some(path) { is_priced(path.steps, cost_of) }
  claim every other: List<Step> {
    if leads(other, @colors, from, to) and is_priced(other, cost_of) {
      if succeeds { result is some(path) and is_no_worse(path.steps, other) }
    }
  }

  claim if succeeds and result is some(path) { are_quoted_for_path(path.steps) }
  claim every prices: Table {
    every other: List<Step> {
      if succeeds
          and fits_quotes_for_path(prices)
          and leads(other, @colors, from, to)
          and is_listed(other, prices) {
        result is some(path) and is_no_worse(path.steps, other)
      }
    }
  }

  claim before ask_for_path(a, b, purge) { a != b and ask_for_path(a, b, purge) never called }
  claim before ask_for_path(a, b, _) { not is_purge_needless(:sample_panels, a, b) }
  claim ask_for_path.calls.size <= @colors.size * (@colors.size - 1)

  search(@colors, @position_of(from), @position_of(to), :sample_panels, cost_of)
}

fn Palette.position_of(self, name: Str) -> Size fails UnknownColor {
  @colors.find_where(color => color.name == name) else fail UnknownColor { name }
}

type Booth = production | sample_panels

// The marked function is the only way to choose sample_panels. Any other caller of these could skip
// the full purge, even in a program that bans opt-outs. A shift's searches are proved not to.
claim never uses search except [Palette.cheapest_path, Palette.cheapest_path_for_test_booth]
claim never uses label_colors except [search, PriceSheet.labels_from]
