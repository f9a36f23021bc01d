// How this season's ratings differ from last year's.
import ../reading/last_year { LastYear }
import ../rules/ratings { Rated, Ratings }
import ../rules/recipe { Recipe }

// The page and the report each list this many rises, and this many falls.
const most_listed = 10

// `up` and `down` have everyone who moved, with the largest change first.
pub data Changes { up: List<Rated>, down: List<Rated>, unchanged: Int, new: Int, gone: Int }

pub fn Changes.of(ratings: Ratings, last_year: LastYear) -> Changes {
  movers = ratings.movers()
  returning = ratings.players.count(rated => rated.last_year is not none)
  Changes {
    up: movers.filter(rated => (rated.change() else 0) > 0),
    down: movers.filter(rated => (rated.change() else 0) < 0),
    unchanged: returning - movers.size,
    new: ratings.players.size - returning,
    gone: last_year.ratings.size - returning,
  }
}

pub fn Changes.largest_rises(self) -> [Rated] { @up.first_items(most_listed) }
pub fn Changes.largest_falls(self) -> [Rated] { @down.first_items(most_listed) }

// While the last step is on or there's a limit, last year's ratings have been moved onto this
// scale.
pub fn scale_warning(last_year: LastYear, recipe: Recipe) -> Text? {
  scale = recipe.scale
  if recipe.uses_last_year() or last_year.ratings.all((_, rating) => scale.has(rating)) {
    return none
  }

  "Some of last year's ratings are outside {scale.lowest} to {scale.highest}, so the changes may only reflect a change of scale."
}
