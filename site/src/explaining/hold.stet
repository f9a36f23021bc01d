// What the limit did to a held player's rating.
import ../rules/ratings { Rated }
import ../rules/recipe { Recipe }

pub data Hold { unheld: Int, last_year: Int, limit: Int, held_at: Int }

// The result is none unless he's held.
pub fn Hold.of(rated: Rated, recipe: Recipe) -> Hold? {
  if not rated.is_held() { return none }
  Hold {
    unheld: rated.unheld,
    last_year: try rated.last_year,
    limit: try recipe.move_limit,
    held_at: rated.calculated,
  }
}

pub const headings: List<Text> = ["Would have had", "Last year", "Limit", "Held at"]

pub fn Hold.rows(self) -> List<List<Text>> {
  [["{@unheld}", "{@last_year}", "{@limit}", "{@held_at}"]]
}

pub fn Hold.sentence(self) -> Text {
  "Would have had {@unheld}, but was held at {@held_at}, since a rating may move at most {@limit} from last year's {@last_year}."
}
