// The last step, which leans a season's rating on last year's.
import ./curve { Rating, Scale }

// The minutes of this season that last year's rating counts for.
pub type Worth = Int where 90 <= it <= 3600

// The two ratings' average by minutes.
pub fn leaned(season: Rating, minutes: Int, last_year: Rating, worth: Worth) -> Rating {
  require minutes >= 0

  claim is_nearest(result, season * minutes + last_year * worth, minutes + worth)

  // It never carries a player past either rating.
  claim min(season, last_year) <= result <= max(season, last_year)

  nearest(season * minutes + last_year * worth, minutes + worth)
}

// Brings a rating within one scale, and moves it in proportion onto another.
pub fn rescaled(rating: Rating, from: Scale, to: Scale) -> Rating {
  spec exact =
    (min(max(rating, from.lowest), from.highest) - from.lowest) * (to.highest - to.lowest)
  claim is_nearest(result - to.lowest, exact, from.highest - from.lowest)
  claim to.lowest <= result <= to.highest

  // A rating stays as it was if the scale does.
  claim if from == to and from.has(rating) { result == rating }

  above_lowest = rating.clamp(from.lowest, from.highest) - from.lowest
  to.lowest + nearest(above_lowest * to.span(), from.span())
}

// Whether it's the nearest whole number to sum ÷ over, with halves going up.
pub spec fn is_nearest(whole: Int, sum: Int, over: Int) -> Bool {
  (2 * whole - 1) * over <= 2 * sum < (2 * whole + 1) * over
}

// A better rating last year is never a worse one on this year's scale.
pub proof fn rescaled_keeps_order(worse: Rating, better: Rating, from: Scale, to: Scale) {
  require worse <= better

  claim rescaled(worse, from, to) <= rescaled(better, from, to)
}

// Divides, and rounds halves up.
pub fn nearest(sum: Int, over: Int) -> Int { (2 * sum + over) / (2 * over) }

expect leaned(78, 2700, 70, 900) == 76 and leaned(73, 0, 81, 90) == 81
expect leaned(65, 900, 60, 900) == 63 and leaned(60, 900, 65, 900) == 63
expect leaned(60, 901, 65, 900) == 62

test "a rating is moved in proportion, from within its own scale" {
  (narrow, usual) = (Scale { lowest: 65, highest: 85 }, Scale { lowest: 1, highest: 99 })
  expect [0, 65, 70, 81, 85, 1000].map(rating => Int(rescaled(rating, narrow, usual)))
    == [1, 1, 26, 79, 99, 99]
}
