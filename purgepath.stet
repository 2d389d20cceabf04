// Chooses the cheapest way to purge a paint line from one color to the next.

pub module

pub type Shade = dark | light

// A color is known by its name, which is compared exactly.
pub data Color { name: Text, shade: Shade }

// The colors that a line can hold. Any of them may be used as a flush color.
pub type Palette { pub readonly colors: List<Color> }
  claim has_distinct_names(@colors)

pub data DuplicateColor { name: Text }

DuplicateColor is Shown {
  fn text(self) -> Text { "the palette has more than one color named \"{@name}\"" }
}

// A name that's listed twice is refused, since it could be both dark and light, and a path could
// then slip from one to the other without a full purge.
pub fn Palette.new(take colors: List<Color>) -> Palette fails DuplicateColor {
  claim succeeds == has_distinct_names(old colors)
  claim if succeeds { result.colors == old colors }

  var names = Set<Text>()
  for at, color in colors {
    invariant every name in names { any i in 0..at { colors[i].name == name } }

    if names.has(color.name) { fail DuplicateColor { name: color.name } }
    names.add(color.name)
  }

  Palette { colors }
}

pub spec fn has_distinct_names(colors: [Color]) -> Bool {
  every i in 0..colors.size {
    every j in 0..i { colors[i].name != colors[j].name }
  }
}
