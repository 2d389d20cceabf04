fn dark(name: Str) -> Color { Color { name, shade: :dark } }
fn light(name: Str) -> Color { Color { name, shade: :light } }

test "a palette keeps its colors in order" {
  expect Palette.new([dark("black"), light("white")]).colors == [dark("black"), light("white")]
  expect Palette.new([]).colors.is_empty()
}

test "a palette refuses a name that's listed twice, whatever its shade" {
  again = each(dark("gray"), light("gray"))
  expect Palette.new([dark("gray"), light("white"), again]) fails DuplicateColor { name: "gray" }
}
