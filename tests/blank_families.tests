// A family name that's empty, or only white space, names no family. Most cases are the owner's.

import purgepath { Palette }
import ./helpers/shop { Call, Shop, dark, full, light, partial }

const blanks: List<Text> = ["", "  ", "\t", " \r\n", "\u{a0}", "\u{3000}", "\u{200b}", "\u{feff}"]

fn white_and_yellow(ours: Text, theirs: Text) -> Shop {
  Shop.new([light("white", ours), light("yellow", theirs)], [partial("white", "yellow", 20)])
}

test "two colors with a blank family need a purge" {
  (call, blank) = (each(Call.all), each(blanks))
  shop = white_and_yellow(blank, blank)
  expect shop.answers(call, "white", "yellow") == ["white>yellow partial 20 = 20"]
  expect shop.answers(call, "yellow", "white") == ["unreachable"]
}

test "any other family name is compared exactly, with its spaces" {
  call = each(Call.all)
  related = white_and_yellow(" whites", " whites")
  expect related.answers(call, "white", "yellow") == ["white>yellow no 0 = 0"]
  expect related.answers(call, "yellow", "white") == ["yellow>white no 0 = 0"]

  unrelated = white_and_yellow(" whites", "whites")
  expect unrelated.answers(call, "white", "yellow") == ["white>yellow partial 20 = 20"]
  expect unrelated.answers(call, "yellow", "white") == ["unreachable"]
}

test "a blank family doesn't spare a test booth its purge" {
  shop = Shop.new(
    [dark("black", ""), light("white", "")],
    [partial("black", "white", 15), full("black", "white", 90)],
  )

  expect shop.answers(:test_booth, "black", "white") == ["black>white partial 15 = 15"]
  expect shop.answers(each(Call.path, Call.shift), "black", "white") == ["black>white full 90 = 90"]
}

test "a color with a blank family is given back as it was given" {
  colors = white_and_yellow(each(blanks), "").colors
  palette = Palette.new(colors)
  expect palette.colors == colors

  path = palette.cheapest_path("white", "yellow", (_, _, _) => 20) else panic("no path")
  expect path.steps.map(step => (step.from, step.to)) == [(colors[0], colors[1])]
}
