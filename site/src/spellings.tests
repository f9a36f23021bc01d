// One player, whose name has odd spaces or whose birth is given as a date.
import json
import test_tabs { css }
import ./helpers { choose, listed, open_desk, open_saved, paste_table, set_by_hand }
import ./reading/last_year { LastYear }
import ./reading/roster { Roster }
import ./rules/project { Project }
import ./rules/ratings { Ratings }

const header = "Player,Born,Pos,Club,Min,Goals"
const top = "{header}\nAda Roe,1999,FW,Ash,1800,9\nBo,1995,FW,Ash,2700,8"
const low = "{header}\nAda Roe,1999-05-03,FW,Oak,900,3"
const twin = "\nAda Roe,1999-11-20,DF,Yew,900,0"

// The first table is "Top", and the second "Low".
fn with_tables(take project: Project, texts: [Str]) -> Project {
  project.start_next_season(copy project.last_year)
  for at, text in texts { project.save_table(none, ["Top", "Low"][at], text) }

  project
}

fn rate(project: Project) -> Ratings {
  roster = Roster.of(project.tables.map(table => table.read()))
  last_year = LastYear.read(project.last_year) catch _ { LastYear {} }
  Ratings.of(roster, project, last_year.by_player(roster.players.map(player => player.identity)))
}

fn summary(project: Project) -> Text {
  rate(project).players
    .map(rated => "{rated.player.name} {rated.player.stints.minutes()} {rated.rating}")
    .join(", ")
}

// A project as the page saved it while spaces and dates still made a difference.
fn saved_before(project: Project, overrides: [Text]) -> Text {
  after_version = json.encode(project).cut(',').1 else panic("it has several fields")
  `{"stet_version":2,`
    + after_version.replace(`"overrides":[]`, `"overrides":[` + overrides.join(",") + "]")
}

// One of its overrides. With no `born`, it goes by the name as shown.
fn override_before(name: Str, born: Str?, rating: Int, id: Str? = none) -> Text {
  key = name.lower_ascii()
  owner = match born {
    none => `{"shown":"` + key + `"}`
    some(year) => {
      id_field = id.map(given => `"id":"` + given + `",`) else ""
      `{"born":{"name":"` + key + `","year":"` + year + `",` + id_field + `"had_twin":false}}`
    }
  }

  "[" + owner + `,{"name":"` + name + `","rating":` + "{rating}" + `,"reason":""}]`
}

test "a date beside its year, or an odd space, doesn't make two players" {
  (name, born) = each(
    ("Ada Roe", "1999-05-03"),
    ("Ada Roe", "03/05/1999"),
    ("Ada Roe", "\"May 3, 1999 (27)\""),
    ("Ada\u{a0}Roe", "1999"),
    ("Ada  Roe", "1999-05-03"),
  )
  text = low.replace("Ada Roe,1999-05-03", "{name},{born}")
  expect summary(with_tables(Project(), [top, text])) == "Ada Roe 2700 74, Bo 2700 62"
}

test "two dates in one year and one table are two players, and the bare year a third" {
  expect summary(with_tables(Project(), [top, low + twin]))
    == "Ada Roe (1999) 1800 77, Ada Roe (1999-05-03) 900 68, Ada Roe (1999-11-20) 900 68, Bo 2700 59"
}

test "an override set on a year goes to next season's date" with test_tabs {
  set_time_limit(120s)
  tab = open_desk(with_tables(Project(), [top]))
  set_by_hand(tab, "Ada Roe", "90")
  choose(tab, "Start next season")
  tab.click("Start")
  expect tab.is_visible(css(".waiting"))
  paste_table(tab, "Low", low)
  expect listed(tab) == "Ada Roe 90" and not tab.is_visible(css(".waiting"))
  expect tab.texts(css(".players .change")) == ["0"]
}

test "an override that was saved with a date stays when her year is pasted too" with test_tabs {
  set_time_limit(120s)
  var project = Project()
  project.save_table(none, "Low", low)
  tab = open_saved(saved_before(project, [override_before("Ada Roe", "1999-05-03", 90)]))
  expect listed(tab) == "Ada Roe 90"
  paste_table(tab, "Top", top)
  expect listed(tab) == "Ada Roe 90, Bo 62"
  tab.reload()
  expect listed(tab) == "Ada Roe 90, Bo 62"
}
