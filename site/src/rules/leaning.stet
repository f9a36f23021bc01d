// The last step, which leans a season's rating on last year's.
import ./curve { Rating }

// The minutes of this season that last year's rating counts for.
pub type Worth = Int where 90 <= it <= 3600

// The two ratings' average by minutes.
pub fn leaned(season: Rating, minutes: Int, last_year: Rating, worth: Worth) -> Rating {
  require minutes >= 0

  // It's the nearest whole number, with halves going up.
  spec sum = season * minutes + last_year * worth
  spec weight = minutes + worth
  claim (2 * result - 1) * weight <= 2 * sum < (2 * result + 1) * weight

  // It never carries a player past either rating.
  claim min(season, last_year) <= result <= max(season, last_year)

  nearest(season * minutes + last_year * worth, minutes + worth)
}

// Divides, and rounds halves up.
pub fn nearest(sum: Int, over: Int) -> Int { (2 * sum + over) / (2 * over) }

expect leaned(78, 2700, 70, 900) == 76 and leaned(73, 0, 81, 90) == 81
expect leaned(65, 900, 60, 900) == 63 and leaned(60, 900, 65, 900) == 63
expect leaned(60, 901, 65, 900) == 62
