// The page at the size of a real game's database.
import csv
import test_tabs { css }
import ./helpers { open_desk }
import ./rules/project { Project }

with test_tabs

fn season(players: Int) -> Project {
  lines = List.filled_by(players, i => {
    figures = List.filled_by(12, stat => "{i * (7 + 6 * stat) % (23 + stat)}")
    "Player {i},P{i % 4},Club {i % 90},League {i % 5},{90 + i * 37 % 3000},{figures.join(",")}"
  })

  var project = Project()
  project.save_table(
    none,
    "All",
    "Player,Pos,Club,League,Min,A,B,C,D,E,F,H,I,J,K,L,M\n{lines.join("\n")}",
  )
  project
}

test "a thousand players are fitted to the spread, and all exported" {
  set_time_limit(120s)
  tab = open_desk(season(1000))
  tab.click("Export")
  tab.click(css("[role=menuitem] b", text: "Ratings spreadsheet"))
  rows = csv.rows(tab.downloads()[0].text(), ',')[1..].list()
  expect rows.size == 1000

  // On a bell around 68 ± 8.82, 16.8% are 77 or more, which is 42 of each position's 250.
  for position in ["P0", "P1", "P2", "P3"] {
    expect rows.count(row => row[1] == position and (row[5].to_int() else 0) >= 77) == 42
  }
}

test "past the limit on rows, the page says how many are left out" {
  set_time_limit(120s)
  tab = open_desk(season(5002))
  expect tab.is_visible("Only the first 5,000 rows are rated, which leaves out 2.")
}
