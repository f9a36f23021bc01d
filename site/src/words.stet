// How numbers are written for the designer.
import ./rules/steps { one }

pub fn signed(number: Int) -> Text {
  if number > 0 { "+{number}" } else if number < 0 { "−{-number}" } else { "0" }
}

// One decimal place, with a sign unless it rounds to nothing.
pub fn signed_tenths(number: F64) -> Text {
  digits = number.abs().to_fixed(1)
  if digits == "0.0" { digits } else if number > 0.0 { "+{digits}" } else { "−{digits}" }
}

// A value in millionths, to about three figures.
pub fn figure(value: Int) -> Text {
  number = F64(value) / F64(one)
  if value % one == 0 or number >= 100.0 { return number.round().to_int_clamped().with_commas() }
  number.to_fixed(if number >= 10.0 { 1 } else if number >= 1.0 { 2 } else { 3 })
}

// A part in millionths, as a whole percentage.
pub fn percent(part: Int) -> Text { "{((part + one / 200) / (one / 100)).with_commas()}%" }

pub fn ordinal(number: Int) -> Text {
  ending = match number % 10 {
    _ if 11 <= number % 100 <= 13 => "th"
    1 => "st"
    2 => "nd"
    3 => "rd"
    else => "th"
  }

  "{number}{ending}"
}

expect [1, 2, 3, 4, 11, 12, 21, 113].map(ordinal).join(" ")
  == "1st 2nd 3rd 4th 11th 12th 21st 113th"

expect [0, 31_400, 1_250_000, 81_500_000, 1_234_500_000].map(figure).join(" ")
  == "0 0.031 1.25 81.5 1,235"

expect [-0.04, 0.06, -2.0].map(signed_tenths).join(" ") == "0.0 +0.1 −2.0"
