// The forms in which a project used to be saved, newest first, and how each is brought up to date.
import json { Json }
import unicode
import ../reading/spelling { date_in, tidy, year_in }
import ./owners { Birth, Owner }
import ./project { Override, Table }
import ./recipe { Recipe }

// A project from when last year had no scale of its own.
pub data ProjectV3 {
  recipe: Recipe,
  last_year: Text,
  tables: List<Table>,
  overrides: Map<Owner, Override>,
}

pub ProjectV3 is Json {
  version = 3
  fn upgrade(take old: ProjectV2) -> ProjectV3 {
    ProjectV3 {
      overrides: respelled_overrides(old.overrides, old.tables),
      recipe: respelled_recipe(old.recipe),
      last_year: old.last_year,
      tables: old.tables,
    }
  }
}

// A project from when keys kept their odd spaces, and an override's year was the whole Born cell.
data ProjectV2 {
  recipe: Recipe,
  last_year: Text,
  tables: List<Table>,
  overrides: Map<Owner, Override>,
}

pub ProjectV2 is Json {
  version = 2
  fn upgrade(take old: ProjectV1) -> ProjectV2 {
    ProjectV2 {
      recipe: old.recipe,
      last_year: old.last_year,
      tables: old.tables,
      overrides: Map.of_pairs(old.overrides.map((key, override) => (Owner.shown(key), override))),
    }
  }
}

// A project from when every override went by the name as shown.
data ProjectV1 {
  recipe: Recipe,
  last_year: Text,
  tables: List<Table>,
  overrides: Map<Text, Override>,
}

pub ProjectV1 is Json

fn respelled_recipe(take recipe: Recipe) -> Recipe {
  recipe.strengths = with_tidy_keys(recipe.strengths)
  recipe.senses = with_tidy_keys(recipe.senses)
  recipe.weights = with_tidy_keys(recipe.weights)
  for _, edit weights in recipe.weights { weights = with_tidy_keys(weights) }

  recipe
}

// Where two spellings each had a setting, the plain one's is kept, or else the first.
fn with_tidy_keys<T: Copy>(saved: Map<Text, T>) -> Map<Text, T> {
  var settings = Map<Text, T>()
  for key, setting in saved {
    plain = tidy(key)
    if key == plain or not settings.has(plain) { settings[plain] = setting }
  }

  settings
}

// None is lost. One whose new key is taken keeps its old one, and waits.
fn respelled_overrides(saved: Map<Owner, Override>, tables: [Table]) -> Map<Owner, Override> {
  births = saved.keys().filter_map(owner => if owner is :born(birth) { some(birth) } else { none })
  var overrides = Map<Owner, Override>()
  for owner, override in saved {
    respelled = match owner {
      :born(birth) => Owner.born(respelled_birth(birth, births))
      :shown(key) => shown_with_a_date(override.name, births, tables) else Owner.shown(tidy(key))
    }

    is_taken = overrides.has(respelled) or (owner is :shown(_) and saved.has(respelled))
    overrides[if is_taken { owner } else { respelled }] = override
  }

  overrides
}

fn respelled_birth(birth: Birth, all: [Birth]) -> Birth {
  plain = tidy_birth(birth)
  has_rival = all.any(other => {
    (other.name, other.year) != (birth.name, birth.year) and is_born_with(tidy_birth(other), plain)
  })

  Birth { ..plain, saved_as: if has_rival { "{birth.name} {birth.year}" } else { none } }
}

fn tidy_birth(birth: Birth) -> Birth {
  born = tidy(birth.year)
  Birth { ..birth, name: tidy(birth.name), year: year_in(born), date: date_in(born) }
}

fn is_born_with(a: Birth, b: Birth) -> Bool { a.name == b.name and a.year == b.year }

// The page no longer shows "Danilo (1991-05-03)", so an override that went by such a name is tied
// to that birth. It isn't if the name was typed so, or if he has a newer override. This reads
// names as they were shown then, so it mustn't follow reading/shown_name.stet.
fn shown_with_a_date(shown: Str, births: [Birth], tables: [Table]) -> Owner? {
  (name, tags) = shown.cut_text(" (")
  (born, id) = (try (try tags).strip_suffix(")")).cut_text(") (")
  if not is_a_full_date(born) or tables.any(table => table.text.contains(shown)) { return none }
  birth = tidy_birth(Birth {
    name: unicode.name_key(name),
    year: born,
    id: id.map(given => Text(given)),
    had_twin: id is not none,
  })

  if births.any(other => is_born_with(tidy_birth(other), birth)) { return none }
  :born(birth)
}

// An id such as "2024-17" is shown in the same place.
fn is_a_full_date(tag: Str) -> Bool {
  parts = unicode.split_where(tag, c => not unicode.is_word_char(c)).filter(part => part != "")
  date_in(tag) is not none and parts.size >= 3 and parts.count(part => part.size > 2) <= 2
}
