// Areas as people type and read them.
import ./course { plain_number }

const feet_per_acre = 43_560

type Acres = Decimal(4)

// Reads whole square feet, or acres if it says so. Acres are rounded up to a square foot, so that a
// lot that has the result has the acres too.
pub fn read(text: Str) -> Size? {
  lower = text.trim().lower_ascii()
  if (lower.strip_suffix("acres") else lower.strip_suffix("acre") else lower.strip_suffix("ac"))
      is some(number) {
    acres = try Acres.read(try plain_number(number.trim()))
    return Size.of(try acres.units.mul_div(feet_per_acre, 10_000, :ceiling))
  }

  digits = try plain_number(lower.trim_suffix("sq ft").trim_suffix("sf").trim())
  Size.of(try digits.to_int())
}

// Rounded down, so that a lot that's just under an acre isn't shown as one.
pub fn in_acres(square_feet: Size) -> Text {
  thousandths = square_feet % feet_per_acre * 1000 / feet_per_acre
  "{(square_feet / feet_per_acre).with_commas()}.{thousandths.zero_pad(3)} acres"
}

test "an area is square feet or acres" {
  expect read(each("65340", " 65,340 sq ft", "1.5 Acres", "1.5ac")) == 65_340
  expect read("0.333 acre") == 14_506
  expect read(each("", "1.5", "-1", "ac", "2 ha", "99999999999999999999", "900000000000000 ac"))
    is none
}

expect in_acres(43_559) == "0.999 acres" and in_acres(65_340) == "1.500 acres"
