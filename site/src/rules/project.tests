import ../helpers { called }
import ./curve { Scale }

fn with_override() -> Project {
  var project = Project()
  project.set_override(called("ada"), Override { name: "Ada", rating: 85, reason: "Cover star" })
  project
}

test "an override is held inside a smaller scale, and comes back with a larger one" {
  var project = with_override()
  expect project.final_rating(Owner.shown("ada"), 60) == 85
    and project.final_rating(Owner.shown("bo"), 60) == 60
  project.recipe.scale = Scale { lowest: 1, highest: 20 }
  expect project.final_rating(Owner.shown("ada"), 12) == 20
  project.recipe.scale = Scale { lowest: 1, highest: 99 }
  expect project.final_rating(Owner.shown("ada"), 60) == 85
}

test "a table is replaced in its place, and one that has gone meanwhile is added" {
  var project = Project()
  project.save_table(none, "Coast", "a")
  project.save_table(none, "Isles", "b")
  (coast, isles) = (project.tables[0], project.tables[1])
  project.save_table(coast, "Coast", "c")
  project.remove_table(isles.id)
  project.save_table(isles, "Isles", "d")
  expect project.tables.map(table => "{table.title} {table.text}") == ["Coast c", "Isles d"]
}

test "a project reads back as it was saved" (recipe: Recipe) {
  var project = with_override()
  project.recipe = recipe
  expect json.try_decode<Project>(json.encode(project)) == project
}
