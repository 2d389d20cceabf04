// A color that a shift reserves is never used as a flush.

import purgepath { Job, Shift }
import ./helpers/samples { family_shop, six_colors }
import ./helpers/shop { Shop, dark, describe, describe_plan, full, job, light, partial }

test "a reserved color is never a flush" {
  shop = six_colors()
  shift = Shift { start: "black", jobs: [job("A", "white")] }
  expect describe_plan(shop.plan(shift)) == "A 50 = 50"
  expect describe(shop.plan(shift)?.jobs[0].changeover)
    == "black>gray full 40, gray>white partial 10 = 50"

  direct = shop.plan(Shift { ..shift, reserved: ["gray"] })
  expect describe_plan(direct) == "A 90 = 90"
  expect describe(direct?.jobs[0].changeover) == "black>white full 90 = 90"
}

test "a reserved color may be the starting color, a job's color or the closing color" {
  shop = six_colors()
  reserved: List<Text> = ["black", "gray", "white", "gray"]
  shift = Shift { start: "black", jobs: [job("A", "gray")], closing: "white", reserved }
  expect describe_plan(shop.plan(shift)) == "A 40, close 10 = 50"

  jobs: List<Job> = [job("A", "white"), job("B", "gray")]
  expect describe_plan(shop.plan(Shift { start: "black", jobs, reserved: ["gray"] }))
    == "B 40, A 10 = 50"
}

test "a reserved starting color isn't a flush later" {
  var shop = Shop.new(
    [dark("black"), light("gray"), light("white")],
    [
      partial("gray", "black", 8),
      partial("gray", "white", 10),
      full("black", "gray", 40),
      full("black", "white", 90),
    ],
  )

  shift = Shift { start: "gray", jobs: [job("A", "black"), job("B", "white", 2)] }
  through_gray = shop.plan(shift)
  expect describe_plan(through_gray) == "A 8, B 50 = 58"
  expect describe(through_gray?.jobs[1].changeover)
    == "black>gray full 40, gray>white partial 10 = 50"

  gray_reserved = Shift { ..shift, reserved: ["gray"] }
  direct = shop.plan(gray_reserved)
  expect describe_plan(direct) == "A 8, B 90 = 98"
  expect describe(direct?.jobs[1].changeover) == "black>white full 90 = 90"

  _ = shop.prices.swap_remove(("black", "white", :full))
  expect shop.plan(gray_reserved) is none
}

test "a reserved relative is never passed through" {
  expect family_shop().answer(:shift, "black", "white", reserved: ["jet"])
    == "black>gray full 40, gray>ivory partial 10, ivory>white no 0 = 50"
  expect family_shop().answer(:shift, "black", "white", reserved: ["jet", "ivory"])
    == "black>gray full 40, gray>white partial 12 = 52"
}

test "a reserved color may begin or end a step with no purge" {
  expect family_shop().answer(:shift, "jet", "black", reserved: ["jet", "black"])
    == "jet>black no 0 = 0"

  shift = Shift { start: "white", jobs: [], closing: "cream", reserved: ["white", "cream"] }
  expect describe(family_shop().plan(shift)?.closing) == "white>cream no 0 = 0"
}
