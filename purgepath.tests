fn dark(name: Str) -> Color { Color { name, shade: :dark } }
fn light(name: Str) -> Color { Color { name, shade: :light } }

test "a palette keeps its colors in order" {
  expect Palette.new([dark("black"), light("white")]).colors == [dark("black"), light("white")]
  expect Palette.new([]).colors.is_empty()
}

test "a palette refuses a name that's listed twice, whatever its shade" {
  again = each(dark("gray"), light("gray"))
  expect Palette.new([dark("gray"), light("white"), again]) fails DuplicateColor { name: "gray" }
}

test "a refusal's message names the color" {
  expect "{DuplicateColor { name: "gray" }}" == "the palette has more than one color named \"gray\""
  expect "{UnknownColor { name: "teal" }}" == "the palette has no color named \"teal\""
}

type Row = (Str, Str, Purge, Cost)

fn shop() -> Palette {
  Palette.new([dark("black"), dark("navy"), light("gray"), light("cream"), light("white")])
}

fn price_in(rows: [Row], from: Color, to: Color, purge: Purge) -> Cost? {
  rows.first_where(row => row.0 == from.name and row.1 == to.name and row.2 == purge)?.3
}

fn describe(found: PurgePath?) -> Text {
  path = found else return "unreachable"
  steps = path.steps.map(step => "{step.from.name}>{step.to.name} {step.purge.name} {step.cost}")
  "{steps.join(", ")} = {path.cost}"
}

fn plan(from: Str, to: Str, rows: [Row]) -> Text {
  describe(shop().cheapest_path(from, to, (a, b, purge) => price_in(rows, a, b, purge)))
}

test "a direct purge is the cheaper kind, and the full one at the same price" {
  for (partial, expected) in [(4, "partial 4 = 4"), (5, "full 5 = 5"), (6, "full 5 = 5")] {
    rows: List<Row> = [("white", "navy", :full, 5), ("white", "navy", :partial, partial)]
    expect plan("white", "navy", rows) == "white>navy {expected}"
  }
}

test "a flush color is used only when it costs less" {
  flush: List<Row> = [("black", "gray", :full, 30), ("gray", "white", :partial, 10)]
  expect plan("black", "white", flush + [("black", "white", :full, 41)])
    == "black>gray full 30, gray>white partial 10 = 40"
  expect plan("black", "white", flush + [("black", "white", :full, 40)])
    == "black>white full 40 = 40"
}

test "dark to light takes the full purge, however cheap the partial one is" {
  rows: List<Row> = [("black", "white", :partial, 0), ("black", "white", :full, 90)]
  expect plan("black", "white", rows) == "black>white full 90 = 90"
  expect plan("black", "white", rows[..1]) == "unreachable"
}

test "a dark flush color needs a full purge too" {
  rows: List<Row> = [
    ("cream", "navy", :partial, 1),
    ("navy", "black", :partial, 1),
    ("black", "white", :partial, 1),
    ("black", "white", :full, 20),
  ]

  expect plan("cream", "white", rows)
    == "cream>navy partial 1, navy>black partial 1, black>white full 20 = 22"
}

test "a price only applies in its own direction" {
  expect plan("gray", "white", [("white", "gray", :full, 1)]) == "unreachable"
}

test "staying on a color needs no purge" {
  expect plan("black", "black", [("black", "black", :full, 7)]) == " = 0"
}

test "free purges don't lead round in a circle" {
  rows: List<Row> = [
    ("gray", "cream", :partial, 0),
    ("cream", "gray", :partial, 0),
    ("cream", "cream", :partial, 0),
    ("cream", "white", :partial, 0),
  ]

  expect plan("gray", "white", rows) == "gray>cream partial 0, cream>white partial 0 = 0"
  expect plan("gray", "black", rows) == "unreachable"
}

test "the highest prices add up exactly" {
  path = shop().cheapest_path("gray", "white", (from, to, _) => {
    if from.name == "cream" or to.name == "cream" { Int.max_value() } else { none }
  })

  expect path?.cost == 18_446_744_073_709_551_614
}

test "a color that isn't in the palette is refused" {
  expect plan("White", "black", []) fails UnknownColor { name: "White" }
  expect plan("black", "teal", []) fails UnknownColor { name: "teal" }
  expect plan("teal", "teal", []) fails UnknownColor { name: "teal" }
}

test "a test booth may take either purge from dark to light, and nobody else may after it" {
  palette = shop()
  for (partial, expected) in [(5, "partial 5 = 5"), (90, "full 90 = 90"), (95, "full 90 = 90")] {
    rows: List<Row> = [("black", "white", :full, 90), ("black", "white", :partial, partial)]
    sample = palette.cheapest_path_for_test_booth(
      "black",
      "white",
      (a, b, purge) => price_in(rows, a, b, purge),
    )
    expect describe(sample) == "black>white {expected}"

    job = palette.cheapest_path("black", "white", (a, b, purge) => price_in(rows, a, b, purge))
    expect describe(job) == "black>white full 90 = 90"
  }
}
