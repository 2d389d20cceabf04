// The prices of the two large scripts. A color's name is its number, and a purge costs the square
// of the distance between the two. So the cheapest path goes through every color in between, and
// costs the distance.

import purgepath { Color, Cost, Purge }

pub fn squared_distance(from: Color, to: Color, _purge: Purge) -> Cost? {
  a = try u16.of(try from.name.to_int())
  b = try u16.of(try to.name.to_int())
  (Int(a) - b) * (Int(a) - b)
}
