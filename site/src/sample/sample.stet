// An invented football season to start from. Its three leagues name their columns differently, one
// of them records fewer statistics, and each lists its transferred players' totals in its own way.
import ../rules/project { Project, Table }

const meridian: Str = embed "meridian.csv"
const costera: Str = embed "costera.csv"
const isles: Str = embed "isles.csv"
const last_year: Str = embed "last_year.csv"

table Stat      | key: Str        | gk: Int | df: Int | mf: Int | fw: Int {
  goals         | "goals"         | 0       | 1       | 3       | 8
  assists       | "assists"       | 0       | 1       | 4       | 3
  key_passes    | "key passes"    | 0       | 1       | 5       | 3
  passing       | "pass %"        | 2       | 4       | 6       | 1
  tackles       | "tackles"       | 0       | 7       | 3       | 1
  interceptions | "interceptions" | 0       | 7       | 2       | 0
  errors        | "errors"        | 1       | 1       | 0       | 0
  saves         | "save %"        | 9       | 0       | 0       | 0
  conceded      | "conceded"      | 4       | 0       | 0       | 0
}

pub fn season() -> Project {
  var sample = Project()
  sample.save_table(none, "Meridian Premier", meridian)
  sample.save_table(none, "Liga Costera", costera)
  sample.save_table(none, "Northern Isles", isles)
  sample.last_year = last_year
  sample.recipe.strengths["liga costera"] = 88
  sample.recipe.strengths["northern isles"] = 72
  for stat in Stat.all {
    for (position, weight) in [("gk", stat.gk), ("df", stat.df), ("mf", stat.mf), ("fw", stat.fw)] {
      sample.recipe.set_weight(position, stat.key, weight)
    }
  }

  sample
}

pub fn is_invented(table: Table) -> Bool { [meridian, costera, isles].has(table.text[..]) }

// Removes whatever is still just as it was invented.
pub fn remove_from(edit project: Project) {
  for table in project.tables.filter(is_invented) { project.remove_table(table.id) }
  if project.last_year == last_year { project.last_year = "" }
}
