// What a season rating and last year's each count for in a calculated rating.
import ../rules/leaning
import ../rules/ratings { Rated }
import ../rules/recipe { Recipe }

// `percent` is the season's share. Last year has the rest, so the two add up however they round.
pub data Shares { season: Int, minutes: Int, last_year: Int?, worth: Int, percent: Int }

// The result is none while the step is off, or if he didn't play.
pub fn Shares.of(rated: Rated, recipe: Recipe) -> Shares? {
  if not recipe.leans { return none }
  (minutes, worth) = (rated.player.stints.minutes(), recipe.last_year_worth)
  Shares {
    season: try rated.season?.grade.rating,
    minutes,
    last_year: rated.last_year.map(rating => Int(rating)),
    worth,
    percent: if rated.last_year is none {
      100
    } else {
      leaning.nearest(100 * minutes, minutes + worth)
    },
  }
}

pub const headings: List<Text> = ["From", "Rating", "Minutes", "Share"]

pub fn Shares.rows(self) -> List<List<Text>> {
  [
    ["Season rating", "{@season}", @minutes.with_commas(), "{@percent}%"],
    match @last_year {
      some(rating) => ["Last year", "{rating}", @worth.with_commas(), "{100 - @percent}%"]
      none => ["Last year", "–", "–", "0%"]
    },
  ]
}
