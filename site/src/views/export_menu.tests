import csv
import test_tabs { css }
import ../helpers { export, open_desk, open_last_year, paste_table, set_by_hand, show }

with test_tabs

fn expect_in_order(text: Str, parts: [Str]) {
  var rest = text
  for part in parts {
    expect rest.contains(part)
    rest = rest.cut_text(part).1 else ""
  }
}

test "the spreadsheet has each player's rating, and explains it" {
  tab = open_desk()
  set_by_hand(tab, "Ed", "30", "Injured")
  rows = csv.rows(export(tab, "Ratings spreadsheet"), ',')
  expect rows.map(row => row[..9].join("|")) == [
    "Player|Position|Club|League|Minutes|Rating|Calculated|Last year|Change",
    "Bo|FW|Ash|Top|900|74|74|74|0",
    "Ada|FW|Ash, Elm|Top|2700|62|62|60|2",
    "Cy|FW|Elm|Top|90|50|50||",
    "Gus|GK|Ash|Top|2700|50|50|41|9",
    "Di|FW|Oak|Low|2700|38|38|50|-12",
    "Ed|FW|Elm|Top|2700|30|26|31|-1",
  ]
  expect_in_order(rows[6][9], [
    "A score of 45.5",
    "5th of 5 at FW",
    "into 26",
    "by hand to 30 (“Injured”)",
  ])
}

test "the changes spreadsheet has those who moved, largest first" {
  rows = csv.rows(export(open_desk(), "Changes spreadsheet"), ',')
  expect rows[1..].map(row => "{row[0]} {row[8]}") == ["Di -12", "Gus 9", "Ed -5", "Ada 2"]
}

test "the report has the largest changes, the method and everyone's workings" {
  html = export(open_desk(), "Report")
  expect_in_order(html, [
    "Ratings for 6 players",
    "2 up, 2 down, 1 unchanged, 1 new and 1 gone.",
    "Rises",
    "Gus</a><td>41<td>50<td>+9",
    "Ada</a><td>60<td>62<td>+2",
    "Falls",
    "\"#player-0-4\">Di</a><td>50<td>38<td>−12",
    "Ed</a><td>31<td>26<td>−5",
    "per 90 minutes",
    "Top 100%, Low 50%",
    "900 minutes of average play",
    "250% of the average",
    "“Even” spread around 50 ± 20.0, on a scale from 0 to 100",
    "<b>74</b> Bo",
    "<b>62</b> Ada",
    "<b>50</b> Cy",
    "<b>50</b> Gus",
    "id=\"player-0-4\"",
    "<b>38</b> Di",
    "ranks 4th of 5",
    "<td>24</td><td>0.800</td><td>0.400</td>",
    "<b>26</b> Ed",
  ])
}

test "the report gives an override as the rating, with its reason" {
  tab = open_desk()
  set_by_hand(tab, "Ed", "90", "Cover star")
  expect_in_order(export(tab, "Report"), [
    "Ed</a><td>31<td>90<td>+59", "<b>90</b> Ed", "into 26", "Cover star",
  ])
}

test "a name can't run as a script or a formula, and the export reads back as last year's" {
  tab = open_desk()
  paste_table(tab, "Odd", "Player,Min,Goals\n=1+1,90,1\n<script>x</script>,90,0")
  expect not export(tab, "Report").contains("<script")
  sheet = export(tab, "Ratings spreadsheet")
  expect sheet.contains("'=1+1")
  open_last_year(tab)
  tab.type("Table", "")
  tab.paste("Table", sheet)
  tab.click("Save")
  show(tab, "Changes")
  expect tab.texts(css(".stats dd")) == ["0", "0", "8", "0", "0"]
}
