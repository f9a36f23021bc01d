import ../helpers { called, roster_of }
import ./curve { Scale }
import ./steps { Strength }

fn with_override() -> Project {
  var project = Project()
  project.set_override(called("ada"), Override { name: "Ada", rating: 85, reason: "Cover star" })
  project
}

test "an override is held inside a smaller scale, and comes back with a larger one" {
  var project = with_override()
  expect project.final_rating(Owner.shown("ada"), 60) == 85
    and project.final_rating(Owner.shown("bo"), 60) == 60
  project.recipe.scale = Scale { lowest: 1, highest: 20 }
  expect project.final_rating(Owner.shown("ada"), 12) == 20
  project.recipe.scale = Scale { lowest: 1, highest: 99 }
  expect project.final_rating(Owner.shown("ada"), 60) == 85
}

test "a table is replaced in its place, and one that has gone meanwhile is added" {
  var project = Project()
  project.save_table(none, "Coast", "a")
  project.save_table(none, "Isles", "b")
  (coast, isles) = (project.tables[0], project.tables[1])
  project.save_table(coast, "Coast", "c")
  project.remove_table(isles.id)
  project.save_table(isles, "Isles", "d")
  expect project.tables.map(table => "{table.title} {table.text}") == ["Coast c", "Isles d"]
}

test "a project reads back as it was saved" (recipe: Recipe) {
  var project = with_override()
  project.recipe = recipe
  expect json.try_decode<Project>(json.encode(project)) == project
}

table League | key: Str | typed: Str {
  top        | "top"    | " TOP"
  low        | "low"    | "Low"
  cup        | "a cup"  | "A\u{a0}Cup"
}

// Each row may name a league of its own.
type Rows = List<League?> where 1 <= it.size <= 2
data Save { opened: u8?, title: League, rows: Rows }

fn leagues_with_players(project: Project) -> List<Text> {
  roster_of(project).leagues.map(league => league.key)
}

test "saving a table never changes the strength of a league that has players" (
  strengths: Map<League, Strength>,
  saves: List<Save>,
) {
  var project = Project(), titles = List<League>()
  for league, strength in strengths { project.recipe.strengths[league.key] = strength }

  for number, save in saves.first_items(8) {
    (before, had_players) = (copy project.recipe, leagues_with_players(project))
    lines = List.filled_by(save.rows.size, i => "P{number} {i},{save.rows[i]?.typed else ""},90,1")
    at = save.opened.map(drawn => drawn % (titles.size + 1)) else titles.size
    was_called = titles.get(at)
    if was_called is none { titles.push(save.title) } else { titles[at] = save.title }
    text = "Player,League,Min,Goals\n{lines.join("\n")}"
    project.save_table(copy project.tables.get(at), save.title.typed, text)

    for league in League.all {
      // Only a name that has neither players nor a strength gets the old name's.
      is_new = not had_players.has(league.key) and not before.strengths.has(league.key)
      source = if league == save.title and is_new { was_called else league } else { league }
      expect project.recipe.strength(league.key) == before.strength(source.key)
    }
  }
}

test "a corrected list keeps its scale and its Keep boxes, and a new one starts afresh" {
  (rows, is_correction) = each(("Ada,15\nEve,1", true), ("Ada,14\nEve,1", false), ("Bo,15", false))
  (text, own_scale) = ("Player,Rating\nAda,15\nEve,16", Scale { lowest: 1, highest: 20 })
  var project = Project()
  project.save_last_year(text, own_scale, :new_list)
  saved = LastYear.read(text)
  project.set_kept(saved.ratings.keys(), false)

  pasted = "Player,Rating\n{rows}"
  change = ListChange.between(saved, LastYear.read(pasted))
  project.save_last_year(pasted, project.scale_after(change), change)
  expect (project.last_year_scale, project.dropped.size)
    == if is_correction { (own_scale, 2) } else { (project.recipe.scale, 0) }
}
