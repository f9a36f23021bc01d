// The limit on how far a rating may move from last year's.
import ./curve { Rating }

pub type Limit = Int where 0 <= it <= 1000

// The page writes the largest with a comma, so it can be typed that way too.
pub fn read_limit(typed: Str) -> Limit? {
  if typed.trim() == "1,000" { 1000 } else { Limit.of(try typed.trim().to_int()) }
}

// Brings a rating to within the limit of last year's, which is on the same scale.
pub fn held(rating: Rating, last_year: Rating, limit: Limit) -> Rating {
  // One who moves by no more than the limit is left alone, and any other is held at that distance.
  spec at_limit = if rating > last_year { last_year + limit } else { last_year - limit }
  claim result == if (rating - last_year).abs() <= limit { rating } else { at_limit }

  // It only brings him nearer to last year's rating, and never past it.
  claim min(rating, last_year) <= result <= max(rating, last_year)

  rating.clamp(last_year - limit, last_year + limit)
}

expect ["0", " 7 ", "1000", "1,000"].map(typed => Int(read_limit(typed) else -1))
  == [0, 7, 1000, 1000]

expect ["2.5", "2,5", "-1", "ten", "1001", "1 0", "9".repeat(30)].all(
  typed => read_limit(typed) is none
)

expect [64, 65, 66, 75, 76].map(rating => Int(held(rating, 70, 5))) == [65, 65, 66, 75, 75]
expect held(99, 70, 0) == 70 and held(99, 1, 1000) == 99
