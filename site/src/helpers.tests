// What the tests share: seasons, the way from a project to its ratings, and steps on the page. A
// plain model belongs beside its test, and never here.
import csv
import json
import test_tabs { BrowserTab, css, open_blank_tab, role }
import ./reading/absentees { Absentee }
import ./reading/last_year { LastYear }
import ./reading/roster { Player, Roster }
import ./rules/curve { Scale, Spread }
import ./rules/owners { Identity }
import ./rules/project { Override, Project }
import ./rules/ratings { Rated, Ratings, Season }
import ./rules/steps { one }

// Per 90, the forwards score 0.5, 0.6, 1, 0.8 and 0.1. Di's is 0.4 after her league, and the
// average is then 0.37. The pull makes them 127%, 132%, 116%, 107% and 45% of that.
const top = """
  Player,Pos,Club,Min,Goals
  Ada,FW,Ash,1800,9
  Ada,FW,Elm,900,6
  Ada,FW,TOT,2700,15
  Bo,FW,Ash,900,6
  Cy,FW,Elm,90,1
  Ed,FW,Elm,2700,3
  Gus,GK,Ash,2700,0
  """

const low = "Player,Pos,Club,Min,Goals\nDi,FW,Oak,2700,24"

// A season that's small enough to work out by hand. A rating is 20 + 60 × the standing, so five
// forwards get 74, 62, 50, 38 and 26.
pub fn small_season() -> Project {
  var project = Project()
  project.save_table(none, "Top", top)
  project.save_table(none, "Low", low)
  project.last_year = "Player,Rating\nAda,60\nBo,74\nDi,50\nEd,31\nGus,41\nRetired,80"
  project.recipe.scale = Scale { lowest: 0, highest: 100 }
  project.recipe.spread = Spread { shape: :even, middle: 500_000, width: 20 }
  project.recipe.strengths["low"] = 50
  project
}

// By themselves they're rated Ada 78, Cy 71, Bo 65 and Di 58.
pub const the_four = """
  Player,Club,Min,Goals
  Ada,Ash,2700,18
  Bo,Ash,900,3
  Cy,Elm,90,0
  Di,Elm,1800,2
  """

pub const four_forwards = """
  Player,Pos,Club,Min,Goals
  Ada,FW,Ash,2700,18
  Bo,FW,Ash,900,3
  Cy,FW,Elm,90,0
  Di,FW,Elm,1800,2
  """

pub const danilo_and_bo =
  "Player,Born,Pos,Club,Min,Goals\nDanilo,1991,DF,Ash,2700,1\nBo,1995,DF,Ash,2700,3"

pub const younger_danilo = "Player,Born,Pos,Club,Min,Goals\nDanilo,2001,FW,Oak,900,2"

// The season ratings are Ada 78, Cy 71, Bo 65 and Di 58. Di is new, and Eve didn't play.
pub fn leaning_season() -> Project {
  var project = Project()
  project.save_table(none, "Top", four_forwards)
  project.last_year = "Player,Rating\nAda,70\nBo,60\nCy,88\nEve,81"
  project.recipe.leans = true
  project
}

// The same season with that step off and a limit of 5, which holds Ada at 75 and Cy at 83.
pub fn limited_season() -> Project {
  var project = leaning_season()
  project.recipe.leans = false
  project.recipe.move_limit = 5
  project
}

// A project with no overrides, as the page saved it before it could lean on last year.
pub fn saved_without_leaning(project: Project) -> Text {
  saved = json.encode(project)
  [
    `{"stet_version":3,"recipe":` + between(saved, `"recipe":`, `,"leans"`) + "}",
    `"last_year":` + json.encode(project.last_year),
    `"tables":` + between(saved, `"tables":`, `,"overrides"`),
    `"overrides":[]}`,
  ].join(",")
}

fn between(text: Str, start: Str, end: Str) -> Str {
  (text.cut_text(start).1 else panic("it's saved")).cut_text(end).0
}

// Saves each table under its League.
pub fn with_tables(take project: Project, tables: [(Str, Str)]) -> Project {
  for (title, text) in tables { project.save_table(none, title, text) }

  project
}

pub fn project_of(tables: [(Str, Str)]) -> Project { with_tables(Project(), tables) }

pub fn roster_of(project: Project) -> Roster {
  Roster.of(project.tables.map(table => table.read()))
}

// Tables in which every row is Ada's, and has one goal. Each is its League, a colon, and its rows'
// cells under `columns`, as in "Top: Ash,600; Elm,900".
pub fn roster_of_adas(columns: Str, tables: [Str]) -> Roster {
  var project = Project()
  for table in tables {
    (title, rows) = table.cut(':')
    lines = (rows else "").split(';').list().map(row => "Ada,1,{row.trim()}")
    project.save_table(none, title, "Player,Goals,{columns}\n{lines.join("\n")}")
  }

  roster_of(project)
}

// What counts for the only player in these tables.
pub fn minutes_and_goals(tables: [(Str, Str)]) -> (Int, Int) {
  [player] = roster_of(project_of(tables)).players else panic("there's one player")
  goals = player.stints.counted.sum(row => Int(row.cells.get("goals") else 0))
  (player.stints.minutes(), goals / one)
}

pub fn is_in_doubt(roster: Roster, player: Player) -> Bool {
  roster.doubts.any(doubt => doubt.subject == :player(player.key, player.name))
}

fn last_year_of(project: Project) -> LastYear {
  LastYear.read(project.last_year) catch _ { LastYear {} }
}

pub fn absent_from(project: Project) -> List<Absentee> {
  absentees.find(last_year_of(project), roster_of(project))
}

// Rates a project as the page does.
pub fn rate(project: Project, with_absent: Bool = true) -> Ratings {
  roster = roster_of(project)
  found = last_year_of(project).by_player(roster.players.map(player => player.identity))
  absent = if with_absent and project.can_keep() { absent_from(project) } else { [] }
  Ratings.of(roster, project, found, absent: absent)
}

pub fn rated_as(ratings: Ratings, name: Str) -> Rated {
  ratings.players.first_where(rated => rated.player.name == name) else panic("he's listed")
}

pub fn season_of(rated: Rated) -> Season { rated.season else panic("he played") }

// A player who has no year of birth and no namesake.
pub fn called(key: Str) -> Identity {
  Identity { shown: key, name: key, year: none, id: none, has_twin: false }
}

pub fn give_override(edit project: Project, player: Player, rating: Int) {
  project.set_override(player.identity, Override { name: player.name, rating, reason: "" })
}

pub fn override_named(edit project: Project, name: Str, rating: Int) {
  player = rated_as(rate(project), name).player
  give_override(edit project, player, rating)
}

pub fn open_desk(project: Project = small_season()) -> BrowserTab {
  open_saved(json.encode(project))
}

pub fn open_tables(tables: [(Str, Str)]) -> BrowserTab { open_desk(project_of(tables)) }

pub fn open_saved(saved: Str) -> BrowserTab {
  tab = open_blank_tab()
  tab.visit("/")
  tab.store(:local, "project", saved)
  tab.reload()
  tab
}

// The table of ratings, as in "Bo 74, Ada 62".
pub fn listed(tab: BrowserTab) -> Text {
  (names, ratings) = (tab.texts(css(".players .name")), tab.texts(css(".players .rating")))
  List.filled_by(names.size, i => "{names[i]} {ratings[i]}").join(", ")
}

pub const usual_list = "Bo 74, Ada 62, Cy 50, Gus 50, Di 38, Ed 26"

// Clicks a player's name in the table of ratings.
pub fn open_player(tab: BrowserTab, name: Str) { tab.click(css(".players .name", text: name)) }

pub fn show(tab: BrowserTab, screen: Str) { tab.click(role(:tab, screen)) }

// Goes to the Ratings screen, and reads its table.
pub fn ratings_listed(tab: BrowserTab) -> Text {
  show(tab, "Ratings")
  listed(tab)
}

// What the Ratings screen says is waiting, up to the comma.
pub fn waiting(tab: BrowserTab) -> Text { tab.texts(css(".waiting")).join("").cut(',').0 }

// Fills in the dialog for a new table, and leaves it open.
pub fn type_table(tab: BrowserTab, league: Str, text: Str) {
  tab.click("Paste a table")
  tab.type(role(:field, "League"), league)
  tab.type("Table", text)
}

pub fn paste_table(tab: BrowserTab, league: Str, text: Str) {
  type_table(tab, league, text)
  tab.click("Save")
}

// Edits a table's text or its League, and goes back to the ratings.
pub fn correct(tab: BrowserTab, title: Str, text: Str, field: Str = "Table") {
  show(tab, "Tables")
  tab.click("Edit {title}")
  tab.type(role(:field, field), text)
  tab.click("Save")
  show(tab, "Ratings")
}

pub fn open_last_year(tab: BrowserTab) {
  show(tab, "Tables")
  tab.click("Edit last year's ratings")
}

pub fn paste_last_year(tab: BrowserTab, text: Str) {
  open_last_year(tab)
  tab.type("Table", text)
  tab.click("Save")
  show(tab, "Ratings")
}

// Types the scale's "Lowest" or "Highest" rating.
pub fn set_end(tab: BrowserTab, end: Str, typed: Str) {
  tab.type("{end} rating", typed)
  tab.press("enter")
}

// Overrides a rating from the player's sheet, and closes that.
pub fn set_by_hand(tab: BrowserTab, name: Str, rating: Str, reason: Str = "") {
  open_player(tab, name)
  tab.type(role(:field, "Set by hand"), rating)
  tab.type("Reason", reason)
  tab.click("Override")
  tab.click("Close")
}

// Chooses from the Project menu.
pub fn choose(tab: BrowserTab, choice: Str) {
  tab.click("Project")
  tab.click(css("[role=menuitem] b", text: choice))
}

pub fn start_next_season(tab: BrowserTab) {
  choose(tab, "Start next season")
  tab.click("Start")
}

pub fn export(tab: BrowserTab, choice: Str) -> Text {
  tab.click("Export")
  tab.click(css("[role=menuitem] b", text: choice))
  (tab.downloads().last() else panic("nothing was downloaded")).text()
}

pub fn exported_rows(tab: BrowserTab) -> List<List<Text>> {
  csv.rows(export(tab, "Ratings spreadsheet"), ',')[1..].list()
}

pub fn number(cell: Str) -> Int { cell.to_int() else panic("it's a number") }

pub fn override_cells(tab: BrowserTab) -> Text {
  show(tab, "Overrides")
  tab.texts(css(".override-list td")).filter(cell => not cell.is_empty()).join("|")
}

pub fn switch_leaning(tab: BrowserTab) { tab.click(role(:switch, "Lean on last year")) }

pub const limit_label = "Most a rating may move"

// Enters a limit, and stays on the Changes screen.
pub fn set_limit(tab: BrowserTab, typed: Str) {
  show(tab, "Changes")
  tab.type(limit_label, typed)
  tab.press("enter")
}

// The count of held players and then their ratings, as in "1 player is held. Cy 80, Ada 78".
pub fn held_and_listed(tab: BrowserTab) -> Text {
  show(tab, "Changes")
  note = tab.texts(css(".held-note")).join("")
  show(tab, "Ratings")
  Text("{note} {listed(tab)}".trim())
}

// The players' minutes, in the order of the table of ratings.
pub fn minutes_listed(tab: BrowserTab) -> Text { tab.texts(css(".players .minutes")).join(" ") }

// The lines of the Tables screen's list of doubts.
pub fn doubted(tab: BrowserTab) -> List<Text> {
  show(tab, "Tables")
  lines = tab.texts(css(".doubts td")).chunks(3).map(cells => cells.join("|"))
  show(tab, "Ratings")
  lines
}

// What the Ratings screen says is in doubt, which the report has to say too.
pub fn doubt_count(tab: BrowserTab) -> Text {
  note = tab.texts(css(".in-doubt")).join("").replace(" See the Tables screen.", "")
  report = export(tab, "Report")
  expect if note.is_empty() {
    not report.contains("in doubt")
  } else {
    report.contains("<b>{note}</b>")
  }

  note
}
