// Overrides among players who share a name.
import csv
import test_tabs { BrowserTab, css, wait }
import ./helpers {
  choose, export, listed, open_desk, open_player, open_saved, override_cells, paste_table,
  set_by_hand, show, start_next_season, waiting,
}
import ./rules/project { Project }

with test_tabs

const top = "Player,Born,Pos,Club,Min,Goals\nDanilo,1991,DF,Ash,2700,1\nBo,1995,DF,Ash,2700,3"
const low = "Player,Born,Pos,Club,Min,Goals\nDanilo,2001,FW,Oak,900,2"
const top_without_years = "Player,Pos,Club,Min,Goals\nDanilo,DF,Ash,2700,1\nBo,DF,Ash,2700,3"

fn remove_table(tab: BrowserTab, title: Str) {
  show(tab, "Tables")
  tab.click("Remove {title}")
  show(tab, "Ratings")
}

test "an override stays with its player when a namesake comes, and waits when he goes" {
  set_time_limit(120s)
  tab = open_desk(Project())
  paste_table(tab, "Top", top)
  set_by_hand(tab, "Danilo", "88")
  paste_table(tab, "Low", low)
  for _ in 0..2 {
    expect listed(tab) == "Danilo (1991) 88, Bo 74, Danilo (2001) 68" and waiting(tab) == ""
    rows = csv.rows(export(tab, "Ratings spreadsheet"), ',')
    expect rows[1..].map(row => "{row[0]} {row[5]}").join(", ") == listed(tab)
    tab.reload()
  }

  expect not export(tab, "Report").contains("waiting")
  remove_table(tab, "Top")
  expect listed(tab) == "Danilo 68" and waiting(tab) == "1 override is waiting"
  expect export(tab, "Report").contains("1 override is waiting")
  expect override_cells(tab) == "Danilo (1991)|Waiting: not in the tables|–|88"
  tab.click("Remove the override for Danilo (1991)")
  show(tab, "Ratings")
  expect waiting(tab) == ""
}

test "an override stays when a namesake goes, and next season, in a table with no years" {
  set_time_limit(120s)
  tab = open_desk(Project())
  paste_table(tab, "Top", top)
  paste_table(tab, "Low", low)
  set_by_hand(tab, "Danilo (1991)", "88")
  remove_table(tab, "Low")
  expect listed(tab) == "Danilo 88, Bo 74"
  start_next_season(tab)
  expect waiting(tab) == "1 override is waiting"

  // The three toasts so far would cover Save, since the test's clock has stood still.
  wait(30s)
  paste_table(tab, "Top", top_without_years)
  expect listed(tab) == "Danilo 88, Bo 74" and waiting(tab) == ""
}

// The page saved this when overrides had no years.
const first_version = [
  `{"recipe":{"order":["rate","league","pull","cap"],"skipped":[],"rate_minutes":90,`,
  `"pull_minutes":900,"cap_percent":250,"strengths":{},"senses":{},"weights":{},`,
  `"scale":{"lowest":1,"highest":99},"spread":{"shape":"bell","middle":683673,"width":9}},`,
  `"last_year":"","tables":[{"id":1,"title":"Top","text":"Player,Born,Pos,Club,Min,Goals\n`,
  `Danilo,1991,DF,Ash,2700,1\nBo,1995,DF,Ash,2700,3"}],`,
  `"overrides":{"danilo":{"name":"Danilo","rating":88,"reason":""}}}`,
].join("")

test "an override that was saved with no year goes by the name as shown" {
  set_time_limit(120s)
  tab = open_saved(first_version)
  expect listed(tab) == "Danilo 88, Bo 74"
  paste_table(tab, "Low", low)
  expect listed(tab) == "Bo 74, Danilo (2001) 68, Danilo (1991) 62"
  expect waiting(tab) == "1 override is waiting"

  tab.add_file("old.json", "application/json", first_version.bytes)
  choose(tab, "Open a file")
  tab.drop_files(css(".drop-zone"), ["old.json"])
  expect listed(tab) == "Danilo 88, Bo 74" and waiting(tab) == ""
}

test "an override with no year waits behind one with a year, and going back removes both" {
  set_time_limit(120s)
  tab = open_saved(first_version)
  paste_table(tab, "Low", low)
  set_by_hand(tab, "Danilo (1991)", "90")
  set_by_hand(tab, "Danilo (2001)", "50")
  remove_table(tab, "Low")
  expect listed(tab) == "Danilo 90, Bo 74" and waiting(tab) == "2 overrides are waiting"
  expect override_cells(tab)
    == [
      "Danilo|Waiting: another override fits him too|–|88",
      "Danilo|In use|62|90",
      "Danilo (2001)|Waiting: not in the tables|–|50",
    ].join("|")
  show(tab, "Ratings")
  open_player(tab, "Danilo")
  tab.click("Go back to 62")
  tab.click("Close")
  expect listed(tab) == "Bo 74, Danilo 62" and waiting(tab) == "1 override is waiting"
}

test "twins beside a third namesake are listed apart, and a waiting override names its twin" {
  set_time_limit(120s)
  tab = open_desk(Project())
  paste_table(
    tab,
    "Top",
    "Player,Born,ID,Pos,Min,Goals\nDanilo,1991,7,DF,900,1\nDanilo,1991,8,DF,900,3",
  )
  paste_table(tab, "Low", low)
  set_by_hand(tab, "Danilo (1991) (7)", "88")
  expect listed(tab) == "Danilo (1991) (7) 88, Danilo (1991) (8) 74, Danilo (2001) 68"
  remove_table(tab, "Top")
  expect waiting(tab) == "1 override is waiting"
  expect override_cells(tab) == "Danilo (1991) (7)|Waiting: not in the tables|–|88"
}

test "last year's rating stays with its player when a namesake comes, or takes his place" {
  set_time_limit(120s)
  tab = open_desk(Project())
  paste_table(tab, "Top", top)
  set_by_hand(tab, "Danilo", "88")
  start_next_season(tab)
  paste_table(tab, "Low", low)
  expect listed(tab) == "Danilo 68" and tab.texts(css(".players .change")) == ["new"]
  paste_table(tab, "Top", top)
  expect listed(tab) == "Danilo (1991) 88, Bo 74, Danilo (2001) 68"
  expect tab.texts(css(".players .change")) == ["0", "0", "new"]
}
