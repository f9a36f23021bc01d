// The step that leans each rating on last year's.
import csv
import test_tabs { css, open_tab, role }
import ./helpers {
  correct, export, exported_rows, four_forwards, leaning_season, listed, number, open_desk,
  open_player, open_saved, paste_last_year, paste_table, saved_without_leaning, switch_leaning,
}
import ./rules/project { Project }
import ./sample/sample

with test_tabs

test "the step starts off, and leans each rating on last year's by his minutes" {
  set_time_limit(120s)
  tab = open_desk(Project())
  paste_table(tab, "Top", four_forwards)
  paste_last_year(tab, leaning_season().last_year)
  expect listed(tab) == "Ada 78, Cy 71, Bo 65, Di 58"
  switch_leaning(tab)
  expect listed(tab) == "Cy 86, Eve 81, Ada 76, Bo 63, Di 58"
    and tab.value("Last year is worth") == "900"
  tab.type("Last year is worth", "2700")
  tab.reload()
  expect listed(tab) == "Cy 87, Eve 81, Ada 74, Bo 61, Di 58"
  switch_leaning(tab)
  expect listed(tab) == "Ada 78, Cy 71, Bo 65, Di 58"
}

test "a season total adds no minutes to lean against" {
  set_time_limit(120s)
  tab = open_desk(leaning_season())
  moved = four_forwards.replace(
    "Ada,FW,Ash,2700,18",
    "Ada,FW,Ash,1800,12\nAda,FW,Elm,900,6\nAda,FW,TOT,2700,18",
  )
  correct(tab, "Top", moved)
  expect listed(tab) == "Cy 86, Eve 81, Ada 76, Bo 63, Di 58"
  correct(tab, "Top", moved.replace("90,0", "90,2"))
  expect listed(tab) == "Cy 87, Eve 81, Ada 71, Bo 63, Di 58"
}

test "the step says whom it moves, and is the last stop on the chart and on a player's sheet" {
  tab = open_desk(leaning_season())
  expect tab.texts(css(".step-lean .effect")) == ["Moves 3, led by Cy +15"]
  tab.click(role(:switch, "League strength"))
  expect tab.texts(css(".step-lean .effect")) == ["Moves 3, led by Cy +15"]
  expect tab.texts(css(".journeys .stop")) == ["Totals", "Rates", "Pull", "Cap", "Lean"]
  expect tab.texts(css(".picked text")) == ["58", "58", "71", "71", "86"]
  open_player(tab, "Ada")
  expect tab.texts(css(".stops b")) == ["78", "78", "78", "78", "76"]
}

test "a player's sheet gives both ratings, and the share of each" {
  tab = open_desk(leaning_season())
  for (name, cells, sentence) in [
    (
      "Ada",
      "Season rating|78|2,700|75%|Last year|70|900|25%",
      "The season rating of 78 counts for 75%, and last year's 70 for 25%, which gives 76.",
    ),
    (
      "Cy",
      "Season rating|71|90|9%|Last year|88|900|91%",
      "The season rating of 71 counts for 9%, and last year's 88 for 91%, which gives 86.",
    ),
    (
      "Di",
      "Season rating|58|1,800|100%|Last year|–|–|0%",
      "The season rating of 58 counts for 100%, since there's none from last year.",
    ),
  ] {
    open_player(tab, name)
    expect tab.texts(css(".shares td")).join("|") == cells
    expect tab.texts(css(".story li")).last() == sentence
    tab.click("Close")
  }

  switch_leaning(tab)
  open_player(tab, "Ada")
  expect tab.count(css(".shares")) == 0 and not tab.has_text(css(".story"), "last year")
}

test "the exports give the season rating, and the report has the step in its method" {
  tab = open_desk(leaning_season())
  rows = csv.rows(export(tab, "Ratings spreadsheet"), ',')
  expect rows
      .filter(row => row[0] is "Player" | "Ada")
      .map(row => (row[5..9].list() + row[10..]).join("|"))
    == ["Rating|Calculated|Last year|Change|Born|Season rating", "76|76|70|6||78"]
  expect rows.any(row => row[9].contains("78 counts for 75%, and last year's 70 for 25%"))
  expect csv.rows(export(tab, "Changes spreadsheet"), ',')[0].last() == "Born"

  report = export(tab, "Report")
  expect report.contains("<li>Lean on last year: ") and report.contains("against 900 for last year")
  expect report.contains("<td>Season rating</td><td>78</td><td>2,700</td><td>75%</td>")
  expect report.contains("<td>Last year</td><td>70</td><td>900</td><td>25%</td>")
  switch_leaning(tab)
  expect not export(tab, "Report").contains("Lean on last year")
}

test "the invented season is rated as it was, until the step is switched on" {
  set_time_limit(120s)
  tab = if each(true, false) {
    open_tab("/")
  } else {
    open_saved(saved_without_leaning(sample.season()))
  }

  expect not tab.is_checked(role(:switch, "Lean on last year"))
  before = exported_rows(tab)

  // The page gave this sum of each rating times its place before it had the step.
  expect List.filled_by(before.size, i => (i + 1) * number(before[i][5])).sum() == 1_690_134
  switch_leaning(tab)
  expect tab.texts(css(".step-lean .effect")) == ["Moves 172, led by Gunnar Nordahl −14"]
  expect tab.texts(css(".kept-note")) == ["No players are kept from last year."]
  after = exported_rows(tab)
  for (name, ratings) in [
    ("Gunnar Nordahl", "65 to 51"),
    ("Anton Dray", "86 to 82"),
    ("Thiago Barragón", "63 to 74"),
    ("Tico Maravel", "74 to 74"),
  ] {
    expect (before + after).filter(row => row[0] == name).map(row => row[5]).join(" to ") == ratings
  }

  expect after.size == 231 and after.count(row => row[8] != "" and number(row[8]).abs() >= 10) == 13
}
