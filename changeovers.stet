// The cheapest changeovers between a shift's colors, all at one set of prices.

part of purgepath

type Quote { full: Cost?, partial: Cost? }

// The lookup's answers. It can't keep them itself, since it's readonly, so they're all asked for
// before the first search. There's a row for each color, with a quote for each color.
type PriceSheet { colors: List<Color>, positions: Map<Text, Size>, rows: List<List<Quote>> }
  claim has_distinct_names(@colors) and is_index(@positions, @colors)
  claim @rows.size == @colors.size and every row in @rows { row.size == @colors.size }

fn positions_of(colors: [Color]) -> Map<Text, Size> {
  proved require has_distinct_names(colors)
  claim is_index(result, colors)

  var positions = Map<Text, Size>()
  for at, color in colors { positions[color.name] = at }

  positions
}

// Asks for every price that a changeover could use. Its claims let a proof about the sheet's prices
// stand for the lookup's, whether its table is fixed or changing.
fn PriceSheet.new<E>(
  colors: [Color],
  take positions: Map<Text, Size>,
  cost_of: readonly fn(Color, Color, Purge) -> Cost? fails E,
) -> PriceSheet fails E {
  proved require has_distinct_names(colors), is_index(positions, colors)
  claim if succeeds { result.colors == colors }
  claim every shift: Shift {
    if succeeds { prices_alike(result, shift, cost_of) }
  } by {
    prices_plans_alike(result, shift, cost_of)
  }

  claim if succeeds { is_sheet_quoted(result) }
  claim every prices: Table {
    every shift: Shift {
      if succeeds and fits_quotes_for_shift(prices) {
        in_table(prices, listed => prices_alike(result, shift, listed))
      }
    }
  } by {
    prices_plans_alike(result, shift, (a, b, purge) => prices.get((a, b, purge)))
  }

  PriceSheet { colors, positions, rows: ask_for_all(colors, cost_of) }
}

fn ask_for_all<E>(
  colors: [Color],
  cost_of: readonly fn(Color, Color, Purge) -> Cost? fails E,
) -> List<List<Quote>> fails E {
  proved require has_distinct_names(colors)
  claim if succeeds { are_rows_of(result, colors, cost_of) }
  claim if succeeds { are_rows_quoted(result, colors) }
  claim before ask_for_shift(a, b, purge) { a != b and ask_for_shift(a, b, purge) never called }
  claim before ask_for_shift(a, b, _) { not is_purge_needless(:production, a, b) }
  claim ask_for_shift.calls.size <= 2 * colors.size * (colors.size - 1)
  claim if succeeds {
    result.size == colors.size and every row in result { row.size == colors.size }
  }

  var rows = List<List<Quote>>()
  for i, from in colors {
    invariant rows.size == i and every row in rows { row.size == colors.size }
    invariant are_rows_of(rows, colors, cost_of)
    invariant are_rows_quoted(rows, colors)
    invariant every k in i..colors.size { ask_for_shift(colors[k]) never called }
    invariant ask_for_shift.calls.size <= 2 * i * (colors.size - 1)

    var row = List<Quote>()
    for j, to in colors {
      invariant row.size == j and is_row_of(row, from, colors, cost_of)
      invariant are_rows_quoted(rows, colors) and is_row_quoted(row, from, colors)
      invariant every k in i + 1..colors.size { ask_for_shift(colors[k]) never called }
      invariant every k in j..colors.size { ask_for_shift(from, colors[k]) never called }
      invariant ask_for_shift.calls.size
        <= 2 * i * (colors.size - 1) + 2 * if j > i { j - 1 } else { j }

      row.push(quote_for(from, to, cost_of))
    }

    rows.push(row)
  }

  rows
}

// Like a single path, a shift never asks about a purge that it couldn't use at any price.
fn quote_for<E>(
  from: Color,
  to: Color,
  cost_of: readonly fn(Color, Color, Purge) -> Cost? fails E,
) -> Quote fails E {
  least = least_purge(:production, from, to)
  if least == :no or from == to { return Quote { full: none, partial: none } }

  full = ask_for_shift(from, to, :full, cost_of)
  partial = if least == :partial { ask_for_shift(from, to, :partial, cost_of) } else { none }
  Quote { full, partial }
}

fn PriceSheet.price(self, from: Color, to: Color, purge: Purge) -> Cost? {
  quote = @rows[try @positions.get(from.name)][try @positions.get(to.name)]
  match purge {
    :full => quote.full
    :partial => quote.partial
  }
}

fn PriceSheet.labels_from(self, start: Str, reserved: Set<Text>) -> List<Label?> {
  claim are_labels_from(start, result, self, reserved)

  label_colors(
    @colors,
    @positions[start],
    none,
    :production,
    reserved,
    (from, to, purge) => @price(from, to, purge),
  )
}

// There's one search from the starting color, and one from each job's color.
type Changeovers { sheet: PriceSheet, reserved: Set<Text>, labels: Map<Text, List<Label?>> }
  claim every start, found in @labels { are_labels_from(start, found, @sheet, @reserved) }

fn Changeovers.new(take sheet: PriceSheet, shift: Shift) -> Changeovers {
  claim identical(result.sheet, old sheet) and is_for(result, shift)

  reserved = Set.of(shift.reserved)
  var labels = Map<Text, List<Label?>>()
  labels[shift.start] = sheet.labels_from(shift.start, reserved)
  for job in shift.jobs {
    if not labels.has(job.color) { labels[job.color] = sheet.labels_from(job.color, reserved) }
  }

  Changeovers { sheet, reserved, labels }
}

fn Changeovers.cost(self, from: Str, to: Str) -> i128? {
  claim result == changeover_cost(from, to, self)

  @labels[from][@sheet.positions[to]]?.total
}

fn Changeovers.path(self, from: Str, to: Str) -> PurgePath? {
  claim result?.cost == changeover_cost(from, to, self)
  claim if result is some(path) { path.steps.size == changeover_step_count(from, to, self) }
  claim if result is some(path) {
    leads(path.steps, @sheet.colors, from, to)
      and never_returns(path.steps)
      and purges_dark_to_light_fully(path.steps)
      and skips_needless_purges(path.steps, :production)
      and path.cost == total_cost(path.steps)
  }

  claim if result is some(path) {
    every step in path.steps { may_leave(step.from, from, @reserved) }
  }

  claim if result is some(path) { is_on_sheet(path.steps, @sheet) }

  path_between(@sheet.positions[from], @sheet.positions[to], @sheet.colors, @labels[from])
}
