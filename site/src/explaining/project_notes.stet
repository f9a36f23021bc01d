// What the page and the report say of the project as a whole.
import ../reading/doubts { Doubt }
import ../rules/project { Project }
import ../rules/ratings { Ratings }
import ../rules/recipe { Recipe }

pub fn doubt_note(doubts: [Doubt]) -> Text? {
  subjects = Set.of(doubts.map(doubt => doubt.subject)).keys()
  tables = subjects.count(subject => subject is :table(_))
  players = subjects.size - tables
  match (players, tables) {
    (0, 0) => none
    (_, 0) => "{players.with_noun("player is", "players are")} in doubt."
    (0, _) => "{tables.with_noun("table is", "tables are")} in doubt."
    else => "{players.with_noun("player", "players")} and {tables.with_noun("table", "tables")} are in doubt."
  }
}

pub fn waiting_note(ratings: Ratings) -> Text? {
  if ratings.waiting == 0 { return none }
  "{ratings.waiting.with_noun("override is", "overrides are")} waiting, and not used in these ratings."
}

pub fn kept_note(ratings: Ratings, project: Project) -> Text? {
  if not project.can_keep() { return none }
  if ratings.kept_count() == 0 { return "No players are kept from last year." }
  "{ratings.kept_count().with_noun("player who did not play is", "players who did not play are")} kept from last year."
}

// The result is none while there's no limit.
pub fn held_count_note(ratings: Ratings, recipe: Recipe) -> Text? {
  limit = try recipe.move_limit
  held: Text = match ratings.held_count() {
    0 => "No players are held."
    count => "{count.with_noun("player is", "players are")} held."
  }

  further = ratings.players.count(rated => (rated.change() else 0).abs() > limit)
  if further == 0 { return held }
  "{held} {further.with_noun("player moves", "players move")} further than the limit, by an override."
}
