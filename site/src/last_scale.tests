// Last year's own scale.
import csv
import test_tabs { BrowserTab, css }
import ./helpers {
  export, exported_rows, four_forwards, held_and_listed, leaning_season, listed, open_desk,
  open_last_year, open_player, open_saved, open_tables, paste_last_year, paste_table,
  saved_without_leaning, set_end, set_limit, show, small_season, start_next_season, switch_leaning,
  the_four,
}
import ./rules/curve { Scale }

with test_tabs

fn own_scale(tab: BrowserTab) -> Text {
  "{tab.value("Last year's lowest rating")} to {tab.value("Last year's highest rating")}"
}

// Last year's ratings as they're exported, in order of name.
fn last_ratings(tab: BrowserTab) -> Text {
  rows = exported_rows(tab).filter(row => row[7] != "")
  rows.map(row => "{row[0]} {row[7]}").sorted().join(", ")
}

fn warns_of_the_scale(tab: BrowserTab) -> Bool {
  show(tab, "Changes")
  is_shown = tab.has_text(css(".screen"), "are outside 1 to")
  expect export(tab, "Report").contains("are outside 1 to") == is_shown
  show(tab, "Ratings")
  is_shown
}

test "while the step is on, last year's ratings are moved onto this year's scale" {
  set_time_limit(120s)
  tab = open_desk(leaning_season())
  set_end(tab, "Highest", "20")
  expect last_ratings(tab) == "Ada 14, Bo 12, Cy 18, Eve 17" and not warns_of_the_scale(tab)
  expect listed(tab) == "Cy 18, Eve 17, Ada 16, Bo 13, Di 12"
  expect export(tab, "Report").contains("from their own scale, 1 to 99.")
  open_player(tab, "Ada")
  expect tab.texts(css(".since")) == ["Last year 14 +2"]
  tab.click("Close")
  switch_leaning(tab)
  expect last_ratings(tab) == "Ada 70, Bo 60, Cy 88" and warns_of_the_scale(tab)
  switch_leaning(tab)
  set_end(tab, "Highest", "99")
  expect listed(tab) == "Cy 86, Eve 81, Ada 76, Bo 63, Di 58"
}

test "the dialog changes last year's scale, and a rating outside it counts as the nearer end" {
  set_time_limit(120s)
  tab = open_desk(leaning_season())
  open_last_year(tab)
  tab.type("Last year's highest rating", "1")
  expect tab.is_disabled("Save")
  tab.type("Last year's lowest rating", "65")
  tab.type("Last year's highest rating", "85")
  expect tab.has_text(css(".scale-note"), "2 are outside it")
  tab.press("escape")
  tab.click("Save")
  tab.reload()
  expect last_ratings(tab) == "Ada 26, Bo 1, Cy 99, Eve 79"
  expect listed(tab) == "Cy 96, Eve 79, Ada 65, Di 58, Bo 33"
}

test "a corrected list keeps its scale, and a new one starts with the project's" {
  set_time_limit(120s)
  tab = open_desk(leaning_season())
  set_end(tab, "Highest", "20")
  paste_last_year(tab, leaning_season().last_year.replace("Bo,60", "Bo,99"))
  expect last_ratings(tab) == "Ada 14, Bo 20, Cy 18, Eve 17"
  if each(true, false) { paste_last_year(tab, "") }
  paste_last_year(tab, "Player,Rating\nAda,15\nBo,10\nCy,20")
  expect last_ratings(tab) == "Ada 15, Bo 10, Cy 20"
  set_end(tab, "Highest", "99")
  expect last_ratings(tab) == "Ada 73, Bo 47, Cy 99"
}

test "correcting everyone else's rating, or the only one, leaves the list's scale alone" {
  set_time_limit(120s)
  (was, now) =
    each(("Ada,70\nBo,60\nCy,88\nEve,81", "Ada,70\nBo,1\nCy,2\nEve,3"), ("Ada,69", "Ada,70"))
  var project = leaning_season()
  project.last_year = "Player,Rating\n{was}"
  project.last_year_scale = Scale { lowest: 65, highest: 85 }
  tab = open_desk(project)
  paste_last_year(tab, "Player,Rating\n{now}")
  expect last_ratings(tab).starts_with("Ada 26")
}

test "Start next season records the scale" {
  set_time_limit(120s)
  tab = open_desk(leaning_season())
  set_end(tab, "Highest", "20")
  start_next_season(tab)
  paste_table(tab, "Top", four_forwards)
  set_end(tab, "Highest", "99")
  expect last_ratings(tab) == "Ada 78, Bo 63, Cy 89, Di 58"
}

test "while there's a limit, last year's ratings are moved onto this year's scale too" {
  set_time_limit(120s)
  tab = open_tables([("Top", the_four)])
  set_end(tab, "Highest", "20")
  expect listed(tab) == "Ada 16, Cy 15, Bo 13, Di 12"
  set_limit(tab, "5")
  start_next_season(tab)
  paste_table(tab, "Top", the_four)
  show(tab, "Ratings")
  set_end(tab, "Highest", "99")
  expect held_and_listed(tab) == "No players are held. Ada 78, Cy 71, Bo 65, Di 58"
  expect last_ratings(tab) == "Ada 78, Bo 63, Cy 73, Di 58"
  expect tab.texts(css(".players .change")) == ["0", "−2", "+2", "0"]
  changes = csv.rows(export(tab, "Changes spreadsheet"), ',')[1..].list()
  expect changes.map(row => "{row[0]} {row[7]}") == ["Cy 73", "Bo 63"]
  expect export(tab, "Report").contains("from their own scale, 1 to 20.")
  set_limit(tab, "1")
  expect held_and_listed(tab) == "2 players are held. Ada 78, Cy 72, Bo 64, Di 58"
  set_limit(tab, "0")
  expect held_and_listed(tab) == "2 players are held. Ada 78, Cy 73, Bo 63, Di 58"
  set_limit(tab, "")
  expect held_and_listed(tab) == "Ada 78, Cy 71, Bo 65, Di 58"
  expect last_ratings(tab) == "Ada 16, Bo 13, Cy 15, Di 12"
}

test "on a scale of 20, a limit of 3 holds four invented players, and keeps nobody" {
  set_time_limit(120s)
  tab = test_tabs.open_tab("/")
  set_end(tab, "Highest", "20")
  set_limit(tab, "3")
  expect tab.texts(css(".held-note")) == ["4 players are held."] and not warns_of_the_scale(tab)
  rows = exported_rows(tab)
  expect rows.size == 231
  expect rows.filter(row => row[9].contains("was held")).map(row => "{row[0]} {row[5]}").sorted()
    == ["Anton Dray 17", "Leandro Almonte 13", "Yago Pardal 13", "Óscar Figueral 12"]
}

test "a list that was already saved has the scale that its project had" {
  tab = open_saved(saved_without_leaning(small_season()))
  set_end(tab, "Highest", "20")
  tab.reload()
  open_last_year(tab)
  expect own_scale(tab) == "0 to 100"
}
