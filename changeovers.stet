// The cheapest changeovers between a shift's colors, all at one set of prices.

part of purgepath

type Quote { full: Cost?, partial: Cost? }

// The lookup's answers. It can't keep them itself, since it's readonly, so they're all asked for
// before the first search. There's a row for each color, with a quote for each color.
type PriceSheet { colors: List<Color>, positions: Map<Text, Size>, rows: List<List<Quote>> }

fn positions_of(colors: [Color]) -> Map<Text, Size> {
  var positions = Map<Text, Size>()
  for at, color in colors { positions[color.name] = at }
  positions
}

fn ask_for_all<E>(
  colors: [Color],
  cost_of: readonly fn(Color, Color, Purge) -> Cost? fails E,
) -> List<List<Quote>> fails E {
  var rows = List<List<Quote>>()
  for from in colors {
    var row = List<Quote>()
    for to in colors { row.push(quote_for(from, to, cost_of)) }
    rows.push(row)
  }

  rows
}

// Like a single path, a shift never asks about a purge that it couldn't use at any price.
fn quote_for<E>(
  from: Color,
  to: Color,
  cost_of: readonly fn(Color, Color, Purge) -> Cost? fails E,
) -> Quote fails E {
  if from == to { return Quote { full: none, partial: none } }
  full = cost_of(from, to, :full)
  if not may_skip_full_purge(:production, from, to) { return Quote { full, partial: none } }
  Quote { full, partial: cost_of(from, to, :partial) }
}

fn PriceSheet.price(self, from: Color, to: Color, purge: Purge) -> Cost? {
  quote = @rows[try @positions.get(from.name)][try @positions.get(to.name)]
  match purge {
    :full => quote.full
    :partial => quote.partial
  }
}

// No purge leaves a reserved color, unless the changeover starts there, so it can't be a flush.
fn PriceSheet.labels_from(self, start: Str, reserved: Set<Text>) -> List<Label?> {
  label_colors(@colors, @positions[start], none, :production, (from, to, purge) => {
    if reserved.has(from.name) and from.name != start { none } else { @price(from, to, purge) }
  })
}

// There's one search from the starting color, and one from each job's color.
type Changeovers { sheet: PriceSheet, labels: Map<Text, List<Label?>> }

fn Changeovers.new(take sheet: PriceSheet, shift: Shift) -> Changeovers {
  reserved = Set.of(shift.reserved)
  var labels = Map<Text, List<Label?>>()
  labels[shift.start] = sheet.labels_from(shift.start, reserved)
  for job in shift.jobs {
    if not labels.has(job.color) { labels[job.color] = sheet.labels_from(job.color, reserved) }
  }

  Changeovers { sheet, labels }
}

fn Changeovers.cost(self, from: Str, to: Str) -> i128? {
  @labels[from][@sheet.positions[to]]?.total
}

fn Changeovers.path(self, from: Str, to: Str) -> PurgePath? {
  path_between(@sheet.positions[from], @sheet.positions[to], @sheet.colors, @labels[from])
}
