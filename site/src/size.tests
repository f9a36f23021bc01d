// The page at the size of a real game's database.
import csv
import test_tabs { css }
import ./helpers { exported_rows, number, open_desk, open_tables, show }
import ./rules/project { Project }

with test_tabs

fn season(players: Int) -> Project {
  lines = List.filled_by(players, i => {
    figures = List.filled_by(12, stat => "{i * (7 + 6 * stat) % (23 + stat)}")
    "Player {i},P{i % 4},Club {i % 90},League {i % 5},{90 + i * 37 % 3000},{figures.join(",")}"
  })

  var project = Project()
  project.save_table(
    none,
    "All",
    "Player,Pos,Club,League,Min,A,B,C,D,E,F,H,I,J,K,L,M\n{lines.join("\n")}",
  )
  project
}

test "a thousand players are fitted to the spread, and all exported" {
  set_time_limit(120s)
  tab = open_desk(season(1000))
  tab.click("Export")
  tab.click(css("[role=menuitem] b", text: "Ratings spreadsheet"))
  rows = csv.rows(tab.downloads()[0].text(), ',')[1..].list()
  expect rows.size == 1000

  // On a bell around 68 ± 8.82, 16.8% are 77 or more, which is 42 of each position's 250.
  for position in ["P0", "P1", "P2", "P3"] {
    expect rows.count(row => row[1] == position and (row[5].to_int() else 0) >= 77) == 42
  }
}

test "a thousand players who didn't play are all exported, and all cleared at once" {
  set_time_limit(120s)
  var project = season(200)
  project.last_year =
    "Player,Rating\n" + List.filled_by(1200, i => "Player {i},{1 + i % 99}").join("\n")
  project.recipe.leans = true
  tab = open_desk(project)
  rows = exported_rows(tab)
  expect rows.size == 1200 and rows.count(row => row[11] == "" and row[5] == row[7]) == 1000
  show(tab, "Changes")
  tab.click("Keep none")
  expect tab.texts(css(".stats dd")).last() == "1000"
}

test "a limit of 0 leaves each of a thousand players at last year's rating" {
  set_time_limit(120s)
  var project = season(1000)
  project.last_year =
    "Player,Rating\n" + List.filled_by(1000, i => "Player {i},{1 + i % 99}").join("\n")
  project.recipe.move_limit = 0
  tab = open_desk(project)
  rows = exported_rows(tab)
  expect rows.size == 1000 and rows.all(row => row[5] == row[7])
  show(tab, "Changes")
  expect tab.is_visible("{rows.count(row => row[11] != row[7])} players are held.")
}

test "past the limit on rows, the page says how many are left out" {
  set_time_limit(120s)
  tab = open_desk(season(5002))
  expect tab.is_visible("Only the first 5,000 rows are rated, which leaves out 2.")
}

test "five thousand rows of namesakes go to their players, and the totals are left out" {
  set_time_limit(120s)
  var goals = "Player,Born,Club,Min,Goals", tackles = "Player,Club,Min,Tackles"
  for i in 0..1250 {
    (name, born) = ("Player {i / 10}", 1990 + i % 10)
    goals.add("\n{name},{born},Ash {born},600,{i % 7}\n{name},{born},Elm {born},{born},{i % 5}")
    tackles.add("\n{name},Ash {born},600,{i % 11}\n{name},Gesamt,{600 + born},{i % 13}")
  }

  tab = open_tables([("Top", goals), ("Top", tackles)])
  expect tab.has_text(css(".in-doubt"), "125 players are in doubt.")
  rows = exported_rows(tab)
  expect rows.size == 1250
  expect rows.all(row => number(row[4]) == 600 + number(row[10]))
}
