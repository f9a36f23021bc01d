// The last step, which leans a season's rating on last year's.
import ./curve { Rating, Scale }

// The minutes of this season that last year's rating counts for.
pub type Worth = Int where 90 <= it <= 3600

// The two ratings' average by minutes.
pub fn leaned(season: Rating, minutes: Int, last_year: Rating, worth: Worth) -> Rating {
  require minutes >= 0

  // It's the nearest whole number, with halves going up.
  spec sum = season * minutes + last_year * worth
  spec weight = minutes + worth
  claim (2 * result - 1) * weight <= 2 * sum < (2 * result + 1) * weight

  // It never carries a player past either rating.
  claim min(season, last_year) <= result <= max(season, last_year)

  nearest(season * minutes + last_year * worth, minutes + worth)
}

// Brings a rating within one scale, and moves it in proportion onto another.
pub fn rescaled(rating: Rating, from: Scale, to: Scale) -> Rating {
  spec span = from.highest - from.lowest
  spec exact =
    (min(max(rating, from.lowest), from.highest) - from.lowest) * (to.highest - to.lowest)
  claim (2 * (result - to.lowest) - 1) * span <= 2 * exact < (2 * (result - to.lowest) + 1) * span
  claim to.lowest <= result <= to.highest

  // A rating stays as it was if the scale does.
  claim if from == to and from.has(rating) { result == rating }

  above_lowest = rating.clamp(from.lowest, from.highest) - from.lowest
  to.lowest + nearest(above_lowest * to.span(), from.span())
}

// Divides, and rounds halves up.
pub fn nearest(sum: Int, over: Int) -> Int { (2 * sum + over) / (2 * over) }

expect leaned(78, 2700, 70, 900) == 76 and leaned(73, 0, 81, 90) == 81
expect leaned(65, 900, 60, 900) == 63 and leaned(60, 900, 65, 900) == 63
expect leaned(60, 901, 65, 900) == 62

test "a rating is moved in proportion, from within its own scale" {
  (narrow, usual) = (Scale { lowest: 65, highest: 85 }, Scale { lowest: 1, highest: 99 })
  expect [0, 65, 70, 81, 85, 1000].map(rating => Int(rescaled(rating, narrow, usual)))
    == [1, 1, 26, 79, 99, 99]
}
