// The limit on how far a rating moves in one year.
import csv
import json
import test_tabs { BrowserTab, css, open_tab }
import ./helpers {
  correct, export, exported_rows, four_forwards, held_and_listed, limit_label, limited_season,
  number, open_desk, open_player, open_saved, paste_table, set_by_hand, set_limit, show,
  start_next_season, switch_leaning,
}
import ./rules/curve { Scale }
import ./rules/project { Project }
import ./sample/sample

with test_tabs

// The sentences of a player's explanation that have this word.
fn told(tab: BrowserTab, name: Str, word: Str) -> Text {
  open_player(tab, name)
  found = tab.texts(css(".story li")).filter(sentence => sentence.contains(word)).join(" ")
  tab.click("Close")
  found
}

test "a held player follows his figures, up to the limit" {
  set_time_limit(120s)
  tab = open_desk(limited_season())
  expect held_and_listed(tab) == "2 players are held. Cy 83, Ada 75, Bo 65, Di 58"
  correct(tab, "Top", four_forwards.replace("2700,18", "2700,1"))

  // Equal ratings are listed by season rating, and Bo's is now 78 to Ada's 58.
  expect held_and_listed(tab) == "3 players are held. Cy 83, Di 71, Bo 65, Ada 65"
}

test "the limit comes after leaning, which still says what it moves" {
  tab = open_desk(limited_season())
  switch_leaning(tab)
  expect held_and_listed(tab) == "1 player is held. Cy 86, Eve 81, Ada 75, Bo 63, Di 58"
  expect tab.texts(css(".step-lean .effect")) == ["Moves 3, led by Cy +15"]
}

test "a held player's sheet says what he would have had, and nobody else's speaks of it" {
  set_time_limit(120s)
  tab = open_desk(limited_season())
  expect told(tab, "Cy", "held")
    == "Would have had 71, but was held at 83, since a rating may move at most 5 from last year's 88."
  open_player(tab, "Cy")
  expect tab.texts(css(".hold td")) == ["71", "88", "5", "83"]
  expect tab.texts(css(".stops li > *"))[8..] == ["Cap", "71", "Held", "83"]
  tab.click("Close")
  for name in ["Bo", "Di"] {
    open_player(tab, name)
    expect tab.count(css(".hold")) == 0 and tab.count(css(".stops li")) == 5
    expect not tab.has_text(css(".story"), "held") and not tab.has_text(css(".story"), "limit")
    tab.click("Close")
  }
}

test "a held player's shares still come to what leaning gave" {
  tab = open_desk(limited_season())
  switch_leaning(tab)
  expect told(tab, "Ada", "76")
    == "The season rating of 78 counts for 75%, and last year's 70 for 25%, which gives 76. Would have had 76, but was held at 75, since a rating may move at most 5 from last year's 70."
  open_player(tab, "Ada")
  expect tab.texts(css(".shares td")).join("|") == "Season rating|78|2,700|75%|Last year|70|900|25%"
  expect tab.is_visible("Leaning on last year gives 76")
  expect tab.texts(css(".stops b"))[4..] == ["78", "76", "75"]
}

test "the spreadsheets have the held rating, and no new column" {
  tab = open_desk(limited_season())
  rows = csv.rows(export(tab, "Ratings spreadsheet"), ',')
  expect rows[0].join("|")
    == "Player|Position|Club|League|Minutes|Rating|Calculated|Last year|Change|Explanation|Born|Season rating"
  expect (rows[2][..9].list() + rows[2][10..]).join("|") == "Ada|FW|Ash|Top|2700|75|75|70|5||78"
  expect rows[1][9].contains("Would have had 71, but was held at 83")
  changes = csv.rows(export(tab, "Changes spreadsheet"), ',')
  expect changes[0] == rows[0][..11] and changes[1..].map(row => row[8]) == ["-5", "5", "5"]
}

test "the report gives the limit and who's held, and says nothing of one that's been emptied" {
  set_time_limit(120s)
  tab = open_desk(limited_season())
  report = export(tab, "Report")
  expect report.contains("</ol><p>There's then a limit of 5 on how far a rating may move")
  expect report.contains("<b>2 players are held.</b>")
  expect report.contains("<tr><td>71</td><td>88</td><td>5</td><td>83</td></tr>")
  expect report.split_text("<th>Would have had</th>").list().size == 3
  set_limit(tab, "17")
  expect export(tab, "Report").contains("<b>No players are held.</b>")
  set_limit(tab, "")
  without = export(tab, "Report").lower_ascii()
  expect not without.contains("limit") and not without.contains("held")
}

test "the limit outlasts Start next season, which records the held ratings" {
  set_time_limit(120s)
  tab = open_desk(limited_season())
  start_next_season(tab)
  show(tab, "Changes")
  expect tab.value(limit_label) == "5"
  paste_table(tab, "Top", four_forwards)
  expect held_and_listed(tab) == "1 player is held. Ada 78, Cy 78, Bo 65, Di 58"
  expect told(tab, "Cy", "held").starts_with("Would have had 71, but was held at 78")
  expect tab.texts(css(".players .change")) == ["+3", "−5", "0", "0"]
}

test "an override wins over the limit" {
  set_time_limit(120s)
  tab = open_desk(limited_season())
  set_by_hand(tab, "Ada", "90")
  expect held_and_listed(tab)
    == "1 player is held. 1 player moves further than the limit, by an override. Ada 90, Cy 83, Bo 65, Di 58"
  expect told(tab, "Ada", "78 into")
    == "The limit would turn 78 into 75, but doesn't apply to an override."
  open_player(tab, "Ada")
  expect tab.count(css(".hold")) == 0 and not tab.has_text(css(".stops"), "Held")
  tab.click("Go back to 75")
  tab.click("Close")
  expect held_and_listed(tab) == "2 players are held. Cy 83, Ada 75, Bo 65, Di 58"
}

test "on a smaller scale, a player is held to what last year's rating comes to there" {
  set_time_limit(120s)
  var project = limited_season()
  project.recipe.scale = Scale { lowest: 1, highest: 20 }
  tab = open_desk(project)
  expect held_and_listed(tab) == "No players are held. Ada 16, Cy 15, Bo 13, Di 12"
  set_limit(tab, "2")
  expect held_and_listed(tab) == "1 player is held. Ada 16, Cy 16, Bo 13, Di 12"
  expect told(tab, "Cy", "held")
    == "Would have had 15, but was held at 16, since a rating may move at most 2 from last year's 18."
  switch_leaning(tab)
  expect held_and_listed(tab) == "No players are held. Cy 18, Eve 17, Ada 16, Bo 13, Di 12"
}

test "a listed rating that's outside its own scale holds nobody off this one" {
  var project = limited_season()
  project.last_year = "Player,Rating\nAda,1000\nBo,0"
  project.recipe.move_limit = 0
  expect held_and_listed(open_desk(project)) == "2 players are held. Ada 99, Cy 71, Di 58, Bo 1"
}

test "the limit leaves the steps' list and their chart alone, even where two players tie" {
  set_time_limit(120s)

  // Rates swap these two, so each moves as far as the other. A limit of 0 swaps them in the table.
  var project = Project()
  project.save_table(none, "Top", "Player,Min,Goals\nAda,900,8\nBo,2700,9")
  project.last_year = "Player,Rating\nAda,50\nBo,90"
  tab = open_desk(project)
  steps = css(".pipeline, .journeys")
  before = tab.texts(steps)
  expect tab.texts(css(".effect"))[0] == "Moves 2, led by Ada +12"
  set_limit(tab, "0")
  expect held_and_listed(tab) == "2 players are held. Bo 90, Ada 50"
  expect tab.texts(steps) == before
}

// Some players' exported ratings, and then the count on the Changes screen.
fn spot_check(tab: BrowserTab, names: [Str]) -> Text {
  rows = exported_rows(tab)
  ratings = names.flat_map(name => rows.filter(row => row[0] == name).map(row => row[5]))
  "{ratings.join(" ")} {tab.texts(css(".held-note")).join("")}"
}

test "the invented season is rated as it was, until it's given a limit" {
  set_time_limit(120s)

  // A project that was saved before there were limits lacks just that field.
  saved = json.encode(sample.season()).replace(`,"move_limit":null`, "")
  expect saved.starts_with(`{"stet_version":4,`) and not saved.contains("move_limit")
  tab = if each(true, false) { open_tab("/") } else { open_saved(saved) }
  before = exported_rows(tab)
  steps = tab.texts(css(".pipeline, .journeys"))
  show(tab, "Changes")
  expect tab.value(limit_label) == ""

  // The page gave this sum of each rating times its place before it had a limit.
  expect List.filled_by(before.size, i => (i + 1) * number(before[i][5])).sum() == 1_690_134
  expect spot_check(tab, ["Yago Pardal", "Anton Dray", "Tico Maravel"]) == "57 86 74 "
  set_limit(tab, "10")
  expect spot_check(tab, ["Yago Pardal", "Anton Dray", "Tico Maravel"])
    == "67 79 74 33 players are held."

  // Every other row is just as it was, with its explanation.
  after = exported_rows(tab)
  expect after.count(row => not before.has(row)) == 33
  expect after.all(row => row[8] == "" or number(row[8]).abs() <= 10)
  show(tab, "Ratings")
  expect tab.texts(css(".pipeline, .journeys")) == steps

  show(tab, "Changes")
  switch_leaning(tab)
  expect spot_check(tab, ["Anton Dray", "Gunnar Nordahl"]) == "79 51 9 players are held."
  held = exported_rows(tab).filter(row => row[9].contains("was held"))
  expect held.any(row => row[0] == "Anton Dray" and row[9].contains("Would have had 82"))
  expect held.size == 9 and held.all(row => row[0] != "Gunnar Nordahl")
}
