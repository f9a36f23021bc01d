// Players who didn't play, and are kept from last year.
import csv
import test_tabs { BrowserTab, css, role }
import ./helpers {
  correct, export, leaning_season, listed, open_desk, open_player, override_cells, paste_table,
  set_by_hand, show, start_next_season, switch_leaning, waiting,
}
import ./rules/project { Project }

with test_tabs

const with_eve = "Cy 86, Eve 81, Ada 76, Bo 63, Di 58"

fn counts(tab: BrowserTab) -> Text {
  show(tab, "Changes")
  found = tab.texts(css(".stats div > *")).join(" ")
  show(tab, "Ratings")
  found
}

test "someone who did not play is listed with last year's rating, while the step is on" {
  tab = open_desk(leaning_season())
  expect listed(tab) == with_eve
  expect tab.texts(css(".players .clubs")) == ["Elm", "Did not play", "Ash", "Ash", "Elm"]
  expect tab.texts(css(".players .minutes"))[1] == "0"
  expect tab.texts(css(".kept-note")) == ["1 player who did not play is kept from last year."]
  expect counts(tab) == "Up 2 Down 1 Unchanged 1 New 1 Gone 0"
  open_player(tab, "Eve")
  expect tab.texts(css(".who p")) == ["Did not play"]
  expect tab.texts(css(".story li"))
    == ["Did not play, so there's no season rating, and last year's 81 counts for 100%."]
  tab.click("Close")
  switch_leaning(tab)
  expect counts(tab) == "Up 2 Down 1 Unchanged 0 New 1 Gone 1" and tab.count(css(".kept-note")) == 0
}

test "he's exported, with no season rating" {
  tab = open_desk(leaning_season())
  eve = csv.rows(export(tab, "Ratings spreadsheet"), ',')[2]
  expect eve[..9].join("|") == "Eve||||0|81|81|81|0" and eve[10..] == ["", ""]
  expect eve[9].starts_with("Did not play")
  set_by_hand(tab, "Eve", "90")
  expect csv.rows(export(tab, "Changes spreadsheet"), ',')[1][..9].join("|")
    == "Eve||||0|90|81|81|9"
  report = export(tab, "Report")
  expect report.contains("Ratings for 5 players") and report.contains("1 player who did not play")
  expect report.contains("<b>90</b> Eve <small>Did not play · 0 minutes</small>")
  expect report.contains(`href="#kept-657665"`) and report.contains(`id="kept-657665"`)
}

test "he's in no chart or ranking, even at a position that others play" {
  var project = leaning_season()
  project.last_year = "Player,Pos,Rating\nAda,FW,70\nEve,FW,99"
  tab = open_desk(project)
  expect listed(tab) == "Eve 99, Ada 76, Cy 71, Bo 65, Di 58"
  expect tab.count(css(".journeys svg > path")) == 4 and tab.count(css(".spread rect")) == 4
  show(tab, "Weights")
  expect tab.texts(css(".leaders :is(header p, .name)")) == ["4 players", "Ada", "Cy", "Bo"]
  show(tab, "Tables")
  expect tab.is_visible("Found by name for 1 of this season's 4 players")
  tab.click("Remove Top")
  show(tab, "Ratings")
  expect tab.is_visible("There's nobody to rate yet")
}

test "he can be overridden, and his override waits while he isn't listed" {
  set_time_limit(120s)
  tab = open_desk(leaning_season())
  set_by_hand(tab, "Cy", "60")
  set_by_hand(tab, "Eve", "84")
  expect listed(tab) == "Eve 84, Ada 76, Bo 63, Cy 60, Di 58" and waiting(tab) == ""
  expect override_cells(tab) == "Cy|In use|86|60|Eve|In use|81|84"
  show(tab, "Ratings")
  switch_leaning(tab)
  expect listed(tab) == "Ada 78, Bo 65, Cy 60, Di 58" and waiting(tab) == "1 override is waiting"
  switch_leaning(tab)
  tab.reload()
  expect listed(tab) == "Eve 84, Ada 76, Bo 63, Cy 60, Di 58" and waiting(tab) == ""
}

test "a namesake is kept only while their years differ, and shares no override" {
  set_time_limit(120s)
  top = "Player,Born,Pos,Club,Min,Goals\nDanilo,2001,FW,Oak,900,2"
  var project = Project()
  project.save_table(none, "Top", top)
  project.last_year = "Player,Born,Rating\nDanilo,1991,80\nDanilo,2001,60"
  tab = open_desk(project)
  switch_leaning(tab)
  expect listed(tab) == "Danilo (1991) 80, Danilo 64"
  tab.click(css(".players tbody tr:last-child .name"))
  tab.type(role(:field, "Set by hand"), "90")
  tab.click("Override")
  tab.click("Close")
  expect listed(tab) == "Danilo 90, Danilo (1991) 80"
  show(tab, "Overrides")
  tab.click("Remove the override for Danilo")
  correct(tab, "Top", top.replace("2001", ""))
  expect listed(tab) == "Danilo 68" and tab.texts(css(".players .change")) == ["new"]
  expect tab.texts(css(".kept-note")) == ["No players are kept from last year."]
}

test "next season has a kept player's rating if he returns, and doesn't keep him again" {
  set_time_limit(120s)
  tab = open_desk(leaning_season())
  start_next_season(tab)
  expect tab.is_checked(role(:switch, "Lean on last year"))
  expect tab.is_visible("There's nobody to rate yet")
  top = "Player,Pos,Club,Min,Goals\nAda,FW,Ash,2700,3\nBo,FW,Ash,900,9"
  paste_table(tab, "Top", top)
  rows = csv.rows(export(tab, "Ratings spreadsheet"), ',')
  expect rows[1..].map(row => "{row[0]} {row[1]} {row[4]} {row[5]}")
    == ["Cy FW 0 86", "Bo FW 900 69", "Ada FW 2700 66", "Di FW 0 58"]
  expect counts(tab) == "Up 1 Down 1 Unchanged 2 New 0 Gone 1"
  correct(tab, "Top", "{top}\nEve,FW,Ash,900,4")
  expect listed(tab) == "Cy 86, Eve 75, Bo 70, Ada 63, Di 58"
}
