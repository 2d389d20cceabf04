// A price table behind a port, so that a test can make it change, fail or take time.

import purgepath { Color, Cost, Purge }
import tasks
import ./shop { Shop }

pub data Offline {}

pub port Prices {
  quote(from: Text, to: Text, purge: Purge) readonly -> Cost? fails Offline
}

pub fn quote(from: Color, to: Color, purge: Purge) -> Cost? {
  Prices.quote(from.name, to.name, purge)
}

// It takes a second, and still answers if its wait is interrupted.
pub fn quote_slowly(from: Color, to: Color, purge: Purge) -> Cost? {
  _ = tasks.sleep(1s)
  quote(from, to, purge)
}

// Gives a shop's prices, which one task may change while others plan.
pub shared type Market { pub shop: Shop }

pub Market is Prices {
  fn quote(self, from: Text, to: Text, purge: Purge) -> Cost? fails Offline {
    @shop.prices.get((from, to, purge))
  }
}
