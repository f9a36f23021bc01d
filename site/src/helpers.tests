import csv
import json
import test_tabs { BrowserTab, css, open_blank_tab, role }
import ./rules/curve { Scale, Spread }
import ./rules/owners { Identity }
import ./rules/project { Project }
import ./rules/ratings { Rated, Season }

// Per 90, the forwards score 0.5, 0.6, 1, 0.8 and 0.1. Di's is 0.4 after her league, and the
// average is then 0.37. The pull makes them 127%, 132%, 116%, 107% and 45% of that.
const top = """
  Player,Pos,Club,Min,Goals
  Ada,FW,Ash,1800,9
  Ada,FW,Elm,900,6
  Ada,FW,TOT,2700,15
  Bo,FW,Ash,900,6
  Cy,FW,Elm,90,1
  Ed,FW,Elm,2700,3
  Gus,GK,Ash,2700,0
  """

const low = "Player,Pos,Club,Min,Goals\nDi,FW,Oak,2700,24"

// A season that's small enough to work out by hand. A rating is 20 + 60 × the standing, so five
// forwards get 74, 62, 50, 38 and 26.
pub fn small_season() -> Project {
  var project = Project()
  project.save_table(none, "Top", top)
  project.save_table(none, "Low", low)
  project.last_year = "Player,Rating\nAda,60\nBo,74\nDi,50\nEd,31\nGus,41\nRetired,80"
  project.recipe.scale = Scale { lowest: 0, highest: 100 }
  project.recipe.spread = Spread { shape: :even, middle: 500_000, width: 20 }
  project.recipe.strengths["low"] = 50
  project
}

pub fn open_desk(project: Project = small_season()) -> BrowserTab {
  open_saved(json.encode(project))
}

// An empty project in which these tables have been saved, each under its League.
pub fn project_of(tables: [(Str, Str)]) -> Project {
  var project = Project()
  for (title, text) in tables { project.save_table(none, title, text) }

  project
}

pub fn open_tables(tables: [(Str, Str)]) -> BrowserTab { open_desk(project_of(tables)) }

pub fn open_saved(saved: Str) -> BrowserTab {
  tab = open_blank_tab()
  tab.visit("/")
  tab.store(:local, "project", saved)
  tab.reload()
  tab
}

// The table of ratings, as in "Bo 74, Ada 62".
pub fn listed(tab: BrowserTab) -> Text {
  (names, ratings) = (tab.texts(css(".players .name")), tab.texts(css(".players .rating")))
  List.filled_by(names.size, i => "{names[i]} {ratings[i]}").join(", ")
}

pub const usual_list = "Bo 74, Ada 62, Cy 50, Gus 50, Di 38, Ed 26"

// Clicks a player's name in the table of ratings.
pub fn open_player(tab: BrowserTab, name: Str) { tab.click(css(".players .name", text: name)) }

pub fn show(tab: BrowserTab, screen: Str) { tab.click(role(:tab, screen)) }

pub fn paste_table(tab: BrowserTab, league: Str, text: Str) {
  tab.click("Paste a table")
  tab.type(role(:field, "League"), league)
  tab.type("Table", text)
  tab.click("Save")
}

// Overrides a rating from the player's sheet, and closes that.
pub fn set_by_hand(tab: BrowserTab, name: Str, rating: Str, reason: Str = "") {
  open_player(tab, name)
  tab.type(role(:field, "Set by hand"), rating)
  tab.type("Reason", reason)
  tab.click("Override")
  tab.click("Close")
}

// Chooses from the Project menu.
pub fn choose(tab: BrowserTab, choice: Str) {
  tab.click("Project")
  tab.click(css("[role=menuitem] b", text: choice))
}

pub fn export(tab: BrowserTab, choice: Str) -> Text {
  tab.click("Export")
  tab.click(css("[role=menuitem] b", text: choice))
  (tab.downloads().last() else panic("nothing was downloaded")).text()
}

pub fn exported_rows(tab: BrowserTab) -> List<List<Text>> {
  csv.rows(export(tab, "Ratings spreadsheet"), ',')[1..].list()
}

pub fn number(cell: Str) -> Int { cell.to_int() else panic("it's a number") }

// A player who has no year of birth and no namesake.
pub fn called(key: Str) -> Identity {
  Identity { shown: key, name: key, year: none, id: none, has_twin: false }
}

pub fn override_cells(tab: BrowserTab) -> Text {
  show(tab, "Overrides")
  tab.texts(css(".override-list td")).filter(cell => not cell.is_empty()).join("|")
}

pub fn switch_leaning(tab: BrowserTab) { tab.click(role(:switch, "Lean on last year")) }

// By themselves they're rated Ada 78, Cy 71, Bo 65 and Di 58.
pub const the_four = """
  Player,Club,Min,Goals
  Ada,Ash,2700,18
  Bo,Ash,900,3
  Cy,Elm,90,0
  Di,Elm,1800,2
  """

pub const four_forwards = """
  Player,Pos,Club,Min,Goals
  Ada,FW,Ash,2700,18
  Bo,FW,Ash,900,3
  Cy,FW,Elm,90,0
  Di,FW,Elm,1800,2
  """

// The season ratings are Ada 78, Cy 71, Bo 65 and Di 58. Di is new, and Eve didn't play.
pub fn leaning_season() -> Project {
  var project = Project()
  project.save_table(none, "Top", four_forwards)
  project.last_year = "Player,Rating\nAda,70\nBo,60\nCy,88\nEve,81"
  project.recipe.leans = true
  project
}

// The same season with that step off and a limit of 5, which holds Ada at 75 and Cy at 83.
pub fn limited_season() -> Project {
  var project = leaning_season()
  project.recipe.leans = false
  project.recipe.move_limit = 5
  project
}

pub const limit_label = "Most a rating may move"

// Enters a limit, and stays on the Changes screen.
pub fn set_limit(tab: BrowserTab, typed: Str) {
  show(tab, "Changes")
  tab.type(limit_label, typed)
  tab.press("enter")
}

// The count of held players and then their ratings, as in "1 player is held. Cy 80, Ada 78".
pub fn held_and_listed(tab: BrowserTab) -> Text {
  show(tab, "Changes")
  note = tab.texts(css(".held-note")).join("")
  show(tab, "Ratings")
  Text("{note} {listed(tab)}".trim())
}

// Edits the table called "Top", and goes back to the ratings.
pub fn edit_top(tab: BrowserTab, text: Str) {
  show(tab, "Tables")
  tab.click("Edit Top")
  tab.type("Table", text)
  tab.click("Save")
  show(tab, "Ratings")
}

pub fn paste_last_year(tab: BrowserTab, text: Str) {
  show(tab, "Tables")
  tab.click("Edit last year's ratings")
  tab.type("Table", text)
  tab.click("Save")
  show(tab, "Ratings")
}

// A project with no overrides, as the page saved it before it could lean on last year.
pub fn saved_without_leaning(project: Project) -> Text {
  saved = json.encode(project)
  [
    `{"stet_version":3,"recipe":` + between(saved, `"recipe":`, `,"leans"`) + "}",
    `"last_year":` + json.encode(project.last_year),
    `"tables":` + between(saved, `"tables":`, `,"overrides"`),
    `"overrides":[]}`,
  ].join(",")
}

fn between(text: Str, start: Str, end: Str) -> Str {
  (text.cut_text(start).1 else panic("it's saved")).cut_text(end).0
}

pub fn season_of(rated: Rated) -> Season { rated.season else panic("he played") }

// The players' minutes, in the order of the table of ratings.
pub fn minutes_listed(tab: BrowserTab) -> Text { tab.texts(css(".players .minutes")).join(" ") }
