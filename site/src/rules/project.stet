// A designer's whole piece of work. Ratings aren't part of it, since they're worked out afresh from
// it at each change, and so a rerun has nothing to overwrite.
import json { Json }
import ../reading/last_year { LastYear, Past }
import ../reading/numbers { Mark }
import ../reading/sheet { Named, Sheet }
import ../reading/spelling { tidy }
import ./curve { Rating, Scale }
import ./leaning
import ./owners { Birth, Identity, Owner }
import ./recipe { Recipe }
import ./upgrades { ProjectV3 }

// A table is kept just as it was pasted. Its decimal mark is kept too, so that correcting one cell
// can't change the guess, and with it the other cells.
pub data Table { key id: Int, title: Text, text: Text, mark: Mark? = none }

pub fn Table.read(self) -> Sheet { Sheet.read(@title, @text, mark: @mark) }

// It has the player's name, to show while he's in none of the tables.
pub data Override { name: Text, rating: Rating, reason: Text }

pub type Project {
  pub recipe: Recipe,
  pub last_year: Text,
  pub last_year_scale: Scale,
  // Those in last year's list whose Keep box has been cleared.
  pub dropped: Set<Past> = Set(),
  pub readonly tables: List<Table>,
  pub readonly overrides: Map<Owner, Override>,
}
  // No change to the tables, the recipe or the season can touch an override.
  claim every method except [set_override, remove_override, clear_overrides] {
    identical(@overrides, old @overrides)
  }

pub Project is Json {
  is_saved = true
  version = 4
  fn upgrade(take old: ProjectV3) -> Project {
    Project {
      last_year_scale: old.recipe.scale,
      recipe: old.recipe,
      last_year: old.last_year,
      tables: old.tables,
      overrides: old.overrides,
    }
  }
}

pub fn Project.new() -> Project {
  recipe = Recipe {}
  Project { last_year_scale: recipe.scale, recipe, last_year: "", tables: [], overrides: Map() }
}

// Replaces the table that was opened for editing. If there's none, or another tab has changed or
// removed it since, the table is added at the end.
pub fn Project.save_table(edit self, opened: Table?, title: Str, text: Str, mark: Mark? = none) {
  // It's saved, and no table is lost but the one that the designer was looking at.
  claim @tables.any(table => table.title == title and table.text == text and table.mark == mark)
  claim every i, table in old @tables { table == opened or @tables.get(i) == table }

  if @tables.find_where(table => table == opened) is some(at) {
    // A league that has players keeps its strength, even if none has been saved for it.
    if @tables[at].title != title and not @has_players_in(title) {
      @recipe.rename_league(@tables[at].title, title)
    }

    @tables[at] = Table { id: @tables[at].id, title, text, mark }
  } else {
    newest = @tables.map(table => table.id).max() else 0
    @tables.push(Table { id: newest + 1, title, text, mark })
  }
}

fn Project.has_players_in(self, league: Str) -> Bool {
  key = Named(tidy(league)).key
  @tables.any(table => {
    sheet = table.read() catch _ { return false }
    sheet.entries.any(entry => entry.row.league_key == key)
  })
}

pub fn Project.remove_table(edit self, id: Int) { @tables.retain(table => table.id != id) }

// Makes these ratings last year's, and clears the tables for the new season's.
pub fn Project.start_next_season(edit self, ratings: Str) {
  (@last_year, @last_year_scale) = (ratings, @recipe.scale)
  @tables.clear()
  @dropped.clear()
}

// A corrected list from last year keeps its scale and its Keep boxes, and a new one starts afresh.
pub type ListChange = correction | new_list

// One rating that's left as it was makes a correction, so that changing the others can't move that
// player. So does any rating for a list's only player. `pasted` is none if the text has no list,
// and is then taken to be the saved one.
pub fn ListChange.between(saved: LastYear, pasted: LastYear?) -> ListChange {
  ratings = (pasted else saved).ratings
  is_alone = ratings.size == 1 and saved.ratings.size == 1
  is_correction =
    ratings.any((past, now) => saved.ratings.get(past) is some(was) and (was == now or is_alone))
  if is_correction { :correction } else { :new_list }
}

// The scale that last year's list has after this change, unless the designer gives another.
pub fn Project.scale_after(self, change: ListChange) -> Scale {
  if change == :correction { @last_year_scale } else { @recipe.scale }
}

// A blank text clears the list, and has no scale to record.
pub fn Project.save_last_year(edit self, text: Str, scale: Scale, change: ListChange) {
  @last_year = text
  if not text.is_blank() { @last_year_scale = scale }
  if change == :new_list { @dropped.clear() }
}

// A rating from last year's list, as it's shown, compared, leaned on and held to.
pub fn Project.last_rating(self, listed: Rating) -> Rating {
  if not @recipe.uses_last_year() { return listed }
  leaning.rescaled(listed, @last_year_scale, @recipe.scale)
}

// Whether anyone who didn't play can be kept from last year.
pub fn Project.can_keep(self) -> Bool { @recipe.leans and not @tables.is_empty() }

pub fn Project.keeps(self, absentee: Past) -> Bool {
  claim result == (@recipe.leans and @tables.size > 0 and not @dropped.has(absentee))

  @can_keep() and not @dropped.has(absentee)
}

pub fn Project.set_kept(edit self, absentees: [Past], is_kept: Bool) {
  for past in absentees {
    if is_kept { @dropped.swap_remove(past) } else { @dropped.add(past) }
  }
}

// Whose override a player has, or none if he's left to his calculated rating. One with a year comes
// first, unless there are several that could be his.
pub fn Project.owner_in_use(self, player: Identity) -> Owner? {
  // Nobody has an override that was set on another name, or on another year of birth.
  claim match result {
    some(:born(birth)) =>
      birth.name == player.name and (player.year is none or player.year == birth.year)
    some(:shown(key)) => key == player.shown
    none => not @overrides.has(:shown(player.shown))
  }

  claim if result is some(owner) { @overrides.has(owner) and owner.fits(player) }

  // One with a year never goes to a player who has none, if he has a namesake.
  claim if player.year is none and player.has_twin { result is not some(:born(_)) }

  // It stays with its name and year, however he's shown, unless there are twins.
  claim every birth: Birth {
    if is_only_one_for(@overrides, birth, player) and not birth.had_twin and not player.has_twin {
      result == some(Owner.born(birth))
    }
  }

  // If it has his id too, it's his whichever twins come or go.
  claim every birth: Birth {
    if @overrides.has(:born(birth)) and birth.has_id_of(player) and birth.saved_as is none {
      result is some(:born(found)) and found.has_id_of(player)
    }
  }

  claim if player.year is not none and @overrides.has(player.owner()) { result == player.owner() }

  // One that was saved beside another spelling of him is only used if no other with a year fits.
  claim if result is some(:born(found)) and found.saved_as is not none {
    every other: Birth {
      other == found or not (@overrides.has(:born(other)) and Owner.born(other).fits(player))
    }
  }

  if owners.surest(@fitting_with_a_year(player), player) is some(owner) { return owner }
  by_name = Owner.shown(player.shown)
  if @overrides.has(by_name) { by_name } else { none }
}

fn Project.fitting_with_a_year(self, player: Identity) -> List<Owner> {
  claim result == @overrides.keys().filter(owner => owner is :born(_) and owner.fits(player))

  @overrides.filter((owner, _) => owner is :born(_) and owner.fits(player)).keys()
}

// Whether just one override has the player's name and, if he has a year, his birth.
spec fn is_only_one_for(overrides: Map<Owner, Override>, birth: Birth, player: Identity) -> Bool {
  every other: Birth {
    (other == birth)
      == (overrides.has(:born(other))
        and other.name == player.name
        and (player.year is none or other.is_born_like(player)))
  }
}

// Takes the place of the override that he has. That keeps its year or its date while his tables
// give none, and doesn't forget a namesake who has left them.
pub fn Project.set_override(edit self, player: Identity, override: Override) {
  claim @owner_in_use(player) is some(owner) and @overrides.get(owner) == override
  claim if player.year is some(year) {
    @owner_in_use(player) is some(:born(birth)) and birth.name == player.name and birth.year == year
  }

  claim every other: Owner {
    other == @owner_in_use(player)
      or other == (old self).owner_in_use(player)
      or @overrides.get(other) == (old @overrides).get(other)
  }

  var owner = player.owner()
  if @owner_in_use(player) is some(replaced) {
    knows_his_twin = replaced is :born(birth) and birth.had_twin and birth.has_id_of(player)
    knows_his_date = replaced is :born(birth)
      and birth.date is not none
      and (birth.was_by_date or player.dates.is_empty())
      and not player.has_twin
    if player.year is none or knows_his_twin or knows_his_date {
      owner = replaced
    } else {
      @overrides.swap_remove(replaced)
    }
  }

  spec keys = @overrides.keys()
  @overrides[owner] = override
  prove if keys.has(owner) { @overrides.keys() == keys }
}

// Leaves a player to his calculated rating, so any that's waiting behind his override goes too.
pub fn Project.clear_overrides(edit self, player: Identity) {
  claim @owner_in_use(player) is none
  claim every other: Owner {
    other.fits(player) or @overrides.get(other) == (old @overrides).get(other)
  }

  while @owner_in_use(player) is some(owner) { @overrides.swap_remove(owner) }
}

pub fn Project.remove_override(edit self, owner: Owner) {
  claim not @overrides.has(owner)
  claim every other: Owner {
    other == owner or @overrides.get(other) == (old @overrides).get(other)
  }

  @overrides.swap_remove(owner)
}

pub fn Project.override_of(self, owner: Owner?) -> Override? {
  claim if owner is some(known) { result == @overrides.get(known) } else { result is none }

  @overrides.get(try owner)
}

// The rating that goes into the game. An override that the scale has left behind is shown at the
// nearer end, and is back to itself once the scale has room for it.
pub fn Project.final_rating(self, owner: Owner?, calculated: Rating) -> Rating {
  spec scale = @recipe.scale
  claim if scale.has(calculated) { scale.lowest <= result <= scale.highest }
  claim match @override_of(owner) {
    none => result == calculated
    some(override) if override.rating > scale.highest => result == scale.highest
    some(override) if override.rating < scale.lowest => result == scale.lowest
    some(override) => result == override.rating
  }

  override = @override_of(owner) else return calculated
  override.rating.clamp(@recipe.scale.lowest, @recipe.scale.highest)
}
