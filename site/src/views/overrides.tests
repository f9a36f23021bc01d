import csv
import test_tabs { BrowserTab, css, role, wait }
import ../helpers {
  called, choose, danilo_and_bo, export, listed, open_desk, open_player, open_saved, override_cells,
  paste_table, set_by_hand, set_end, show, small_season, start_next_season, usual_list, waiting,
  younger_danilo,
}
import ../rules/project { Project }

with test_tabs

test "an override outlasts new steps, a new spread and a reload" {
  tab = open_desk()
  set_by_hand(tab, "Ed", "90", "Cover star")
  expect listed(tab) == "Ed 90, Bo 74, Ada 62, Cy 50, Gus 50, Di 38"
  tab.click(role(:switch, "Pull to average"))
  tab.type("Middle rating", "60")
  tab.reload()
  expect listed(tab) == "Ed 90, Cy 84, Bo 72, Ada 60, Gus 60, Di 48" and tab.count(css(".pin")) == 1
  expect override_cells(tab) == "Ed|Cover star|In use|36|90"
}

test "the override, and not the calculated rating, is shown everywhere" {
  tab = open_desk()
  set_by_hand(tab, "Ed", "90")
  expect tab.attribute(css(".spread rect:last-of-type"), "data-tip") == "1 player rated 90 to 92"
  show(tab, "Weights")
  expect tab.texts(css(".leaders li > *")).join(" ") == "Ed 90 Bo 74 Ada 62 Gus 50"
  tab.click("Ed")
  expect tab.texts(css(".shield b")) == ["90"] and tab.is_visible("Why 90?")
}

test "an override has to be a whole number on the scale" {
  tab = open_desk()
  open_player(tab, "Ed")
  for typed in ["", "101", "-1", "80.5", "high"] {
    tab.type("Set by hand", typed)
    tab.click("Override")
    expect tab.is_visible("Give a whole number from 0 to 100.")
  }

  tab.press("escape")
  expect listed(tab) == usual_list
}

test "a half-typed override isn't saved, or carried to the next player" {
  tab = open_desk()
  open_player(tab, "Ed")
  tab.type("Set by hand", "90")
  tab.press("escape")
  open_player(tab, "Bo")
  expect tab.value("Set by hand") == "" and listed(tab) == usual_list
}

test "a smaller scale holds an override at its end, and says so" {
  tab = open_desk()
  set_by_hand(tab, "Ed", "90")
  set_end(tab, "Highest", "20")
  expect listed(tab) == "Ed 20, Bo 15, Ada 12, Cy 10, Gus 10, Di 8"
  expect override_cells(tab) == "Ed|Held at 20 by the scale|5|90"
}

test "an override can be taken back from the sheet or from the list" {
  var project = small_season()
  project.set_override(called("zed"), Override { name: "Zed", rating: 70, reason: "" })
  tab = open_desk(project)
  set_by_hand(tab, "Ed", "90")
  open_player(tab, "Ed")
  expect tab.texts(css(".stops b")) == ["38", "26", "26", "26", "26", "90"]
  tab.click("Go back to 26")
  expect tab.value("Set by hand") == "" and listed(tab) == usual_list
  tab.click("Close")
  expect override_cells(tab) == "Zed|Waiting: not in the tables|–|70"
  tab.click("Remove the override for Zed")
  expect tab.is_visible("There are none yet. Open a player under Ratings to set one.")
}

const without_years = "Player,Pos,Club,Min,Goals\nDanilo,DF,Ash,2700,1\nBo,DF,Ash,2700,3"

fn remove_table(tab: BrowserTab, title: Str) {
  show(tab, "Tables")
  tab.click("Remove {title}")
  show(tab, "Ratings")
}

test "an override stays with its player when a namesake comes, and waits when he goes" {
  set_time_limit(120s)
  tab = open_desk(Project())
  paste_table(tab, "Top", danilo_and_bo)
  set_by_hand(tab, "Danilo", "88")
  paste_table(tab, "Low", younger_danilo)
  for _ in 0..2 {
    expect listed(tab) == "Danilo (1991) 88, Bo 74, Danilo (2001) 68" and waiting(tab) == ""
    rows = csv.rows(export(tab, "Ratings spreadsheet"), ',')
    expect rows[1..].map(row => "{row[0]} {row[5]}").join(", ") == listed(tab)
    tab.reload()
  }

  expect not export(tab, "Report").contains("waiting")
  remove_table(tab, "Top")
  expect listed(tab) == "Danilo 68" and waiting(tab) == "1 override is waiting"
  expect export(tab, "Report").contains("1 override is waiting")
  expect override_cells(tab) == "Danilo (1991)|Waiting: not in the tables|–|88"
  tab.click("Remove the override for Danilo (1991)")
  show(tab, "Ratings")
  expect waiting(tab) == ""
}

test "an override stays when a namesake goes, and next season, in a table with no years" {
  set_time_limit(120s)
  tab = open_desk(Project())
  paste_table(tab, "Top", danilo_and_bo)
  paste_table(tab, "Low", younger_danilo)
  set_by_hand(tab, "Danilo (1991)", "88")
  remove_table(tab, "Low")
  expect listed(tab) == "Danilo 88, Bo 74"
  start_next_season(tab)
  expect waiting(tab) == "1 override is waiting"

  // The three toasts so far would cover Save, since the test's clock has stood still.
  wait(30s)
  paste_table(tab, "Top", without_years)
  expect listed(tab) == "Danilo 88, Bo 74" and waiting(tab) == ""
}

// The page saved this when overrides had no years.
const first_version = [
  `{"recipe":{"order":["rate","league","pull","cap"],"skipped":[],"rate_minutes":90,`,
  `"pull_minutes":900,"cap_percent":250,"strengths":{},"senses":{},"weights":{},`,
  `"scale":{"lowest":1,"highest":99},"spread":{"shape":"bell","middle":683673,"width":9}},`,
  `"last_year":"","tables":[{"id":1,"title":"Top","text":"Player,Born,Pos,Club,Min,Goals\n`,
  `Danilo,1991,DF,Ash,2700,1\nBo,1995,DF,Ash,2700,3"}],`,
  `"overrides":{"danilo":{"name":"Danilo","rating":88,"reason":""}}}`,
].join("")

test "an override that was saved with no year goes by the name as shown" {
  set_time_limit(120s)
  tab = open_saved(first_version)
  expect listed(tab) == "Danilo 88, Bo 74"
  paste_table(tab, "Low", younger_danilo)
  expect listed(tab) == "Bo 74, Danilo (2001) 68, Danilo (1991) 62"
  expect waiting(tab) == "1 override is waiting"

  tab.add_file("old.json", "application/json", first_version.bytes)
  choose(tab, "Open a file")
  tab.drop_files(css(".drop-zone"), ["old.json"])
  expect listed(tab) == "Danilo 88, Bo 74" and waiting(tab) == ""
}

test "an override with no year waits behind one with a year, and going back removes both" {
  set_time_limit(120s)
  tab = open_saved(first_version)
  paste_table(tab, "Low", younger_danilo)
  set_by_hand(tab, "Danilo (1991)", "90")
  set_by_hand(tab, "Danilo (2001)", "50")
  remove_table(tab, "Low")
  expect listed(tab) == "Danilo 90, Bo 74" and waiting(tab) == "2 overrides are waiting"
  expect override_cells(tab)
    == [
      "Danilo|Waiting: another override fits him too|–|88",
      "Danilo|In use|62|90",
      "Danilo (2001)|Waiting: not in the tables|–|50",
    ].join("|")
  show(tab, "Ratings")
  open_player(tab, "Danilo")
  tab.click("Go back to 62")
  tab.click("Close")
  expect listed(tab) == "Bo 74, Danilo 62" and waiting(tab) == "1 override is waiting"
}

test "twins beside a third namesake are listed apart, and a waiting override names its twin" {
  set_time_limit(120s)
  tab = open_desk(Project())
  paste_table(
    tab,
    "Top",
    "Player,Born,ID,Pos,Min,Goals\nDanilo,1991,7,DF,900,1\nDanilo,1991,8,DF,900,3",
  )
  paste_table(tab, "Low", younger_danilo)
  set_by_hand(tab, "Danilo (1991) (7)", "88")
  expect listed(tab) == "Danilo (1991) (7) 88, Danilo (1991) (8) 74, Danilo (2001) 68"
  remove_table(tab, "Top")
  expect waiting(tab) == "1 override is waiting"
  expect override_cells(tab) == "Danilo (1991) (7)|Waiting: not in the tables|–|88"
}
