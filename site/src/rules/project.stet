// A designer's whole piece of work. Ratings aren't part of it, since they're worked out afresh from
// it at each change, and so a rerun has nothing to overwrite.
import json { Json }
import ./curve { Rating }
import ./recipe { Recipe }

// A table is kept just as it was pasted.
pub data Table { key id: Int, title: Text, text: Text }

// It has the player's name, to show while he's in none of the tables.
pub data Override { name: Text, rating: Rating, reason: Text }

pub type Project {
  pub recipe: Recipe,
  pub last_year: Text,
  pub readonly tables: List<Table>,
  pub readonly overrides: Map<Text, Override>,
}
  // No change to the tables, the recipe or the season can touch an override.
  claim every method except [set_override, remove_override] {
    identical(@overrides, old @overrides)
  }

pub Project is Json

pub fn Project.new() -> Project {
  Project { recipe: Recipe {}, last_year: "", tables: [], overrides: Map() }
}

// Replaces the table that has this id. If there's none, the table is added at the end.
pub fn Project.save_table(edit self, id: Int?, title: Str, text: Str) {
  if edit @tables.first_where(table => table.id == id) is some(table) {
    @recipe.rename_league(table.title, title)
    (table.title, table.text) = (title, text)
  } else {
    newest = @tables.map(table => table.id).max() else 0
    @tables.push(Table { id: newest + 1, title, text })
  }
}

pub fn Project.remove_table(edit self, id: Int) { @tables.retain(table => table.id != id) }

// Makes these ratings last year's, and clears the tables for the new season's.
pub fn Project.start_next_season(edit self, ratings: Str) {
  @last_year = ratings
  @tables.clear()
}

pub fn Project.set_override(edit self, player: Str, override: Override) {
  claim @overrides.get(player) == override
  claim every other: Text {
    other == player or @overrides.get(other) == (old @overrides).get(other)
  }

  @overrides[player] = override
}

pub fn Project.remove_override(edit self, player: Str) {
  claim not @overrides.has(player)
  claim every other: Text {
    other == player or @overrides.get(other) == (old @overrides).get(other)
  }

  @overrides.swap_remove(player)
}

// The rating that goes into the game. An override that the scale has left behind is shown at the
// nearer end, and is back to itself once the scale has room for it.
pub fn Project.final_rating(self, player: Str, calculated: Rating) -> Rating {
  spec scale = @recipe.scale
  claim if scale.has(calculated) { scale.lowest <= result <= scale.highest }
  claim match @overrides.get(player) {
    none => result == calculated
    some(override) if override.rating > scale.highest => result == scale.highest
    some(override) if override.rating < scale.lowest => result == scale.lowest
    some(override) => result == override.rating
  }

  override = @overrides.get(player) else return calculated
  override.rating.clamp(@recipe.scale.lowest, @recipe.scale.highest)
}
