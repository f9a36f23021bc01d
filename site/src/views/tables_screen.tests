import test_tabs { css, role }
import ../helpers {
  choose, correct, listed, open_desk, open_last_year, open_tables, paste_table, ratings_listed,
  set_by_hand, show, the_four, usual_list,
}

with test_tabs

test "the cards count each table's rows, and a transfer shows what was counted" {
  tab = open_desk()
  show(tab, "Tables")
  expect tab.texts(css(".card header p")) == ["7 rows", "1 row", "6 ratings"]
  expect tab.is_visible("Found by name for 5 of this season's 6 players")
  expect tab.texts(css(".transfers td")) == ["Ada", "Ash 1,800 + Elm 900", "TOT 2,700", "2,700"]
  expect not tab.is_visible(css(".screen > .alert"))
}

test "repeated rows, missing statistics and a missing club are pointed out" {
  tab = open_desk()
  paste_table(tab, "Top", "Player,Club,Min,Tkl\nBo,Ash,900,4\nCy,2 Clubs,500,1")
  show(tab, "Tables")
  expect tab.has_text(css(".screen > .alert"), "1 row repeats a player's spell")
  expect tab.texts(css(".card > .hint"))
    == ["Not recorded here: Tackles", "Not recorded here: Tackles", "Not recorded here: Goals"]
  expect tab.texts(css(".transfers td"))[4..]
    == ["Cy", "Elm 90", "2 Clubs 500 A club row may be missing", "90"]
}

test "a corrected table is rated again, and a renamed league keeps its strength" {
  tab = open_desk()
  show(tab, "Tables")
  tab.click("Edit Low")
  tab.type("League", "Lower")
  tab.type("Table", tab.value("Table").replace("2700,24", "2700,48"))
  tab.click("Save")
  expect tab.value("Lower") == "50" and tab.count(css(".card")) == 3
  expect ratings_listed(tab) == "Di 74, Bo 62, Cy 50, Gus 50, Ada 38, Ed 26"
}

test "a table that's moved into a league takes that league's strength, and into a new one its own" {
  set_time_limit(120s)
  header = "Player,Club,Min,Goals"
  tab = open_tables([
    ("Top", the_four),
    ("Low", "{header}\nEd,Oak,2700,20\nFay,Oak,1800,8"),
    ("Second", "{header}\nGus,Yew,900,2"),
  ])
  tab.type(role(:field, "Low"), "70")
  tab.type(role(:field, "Second"), "50")
  (league, strength, middle) = each(("Top", "100", "Cy 71, Bo 68"), ("Third", "50", "Bo 71, Cy 68"))
  show(tab, "Tables")
  tab.click("Edit Second")
  tab.type("League", league)
  tab.click("Save")
  for _ in 0..2 {
    expect ratings_listed(tab) == "Ada 81, Ed 75, {middle}, Fay 65, Gus 61, Di 55"
    expect tab.value(role(:field, league)) == strength and tab.value(role(:field, "Top")) == "100"
    tab.reload()
  }
}

test "an override waits while its player's table is gone" {
  tab = open_desk()
  set_by_hand(tab, "Di", "99")
  show(tab, "Tables")
  tab.click("Remove Low")
  tab.click("Remove Top")
  expect ratings_listed(tab) == "" and tab.is_visible("There's nobody to rate yet")
  paste_table(tab, "New", "Player,Min,Goals\nDI,90,0")
  expect listed(tab) == "DI 99"
}

test "last year's ratings can be replaced or cleared, but not with nonsense" {
  tab = open_desk()
  for (text, changes) in [
    ("Name;OVR\nbo;70", "+4 new new new new new"),
    ("", "new new new new new new"),
  ] {
    open_last_year(tab)
    tab.type("Table", "Player,Goals\nBo,3")
    expect tab.is_disabled("Save")
    tab.type("Table", text)
    tab.click("Save")
    expect ratings_listed(tab) == usual_list
      and tab.texts(css(".players .change")).join(" ") == changes
  }
}

test "an opened table that can't be read says why, and its League has no players" {
  set_time_limit(120s)
  tab = open_tables([("Top", the_four), ("Low", "Player,Club,Mins,Goals\nEd,Oak,2700,20")])
  tab.type(role(:field, "Top"), "50")
  choose(tab, "Save to a file")
  tab.add_file(
    "bad.json",
    "application/json",
    tab.downloads()[0].text().replace("Mins", "Mn").bytes,
  )
  choose(tab, "Open a file")
  tab.drop_files(css(".drop-zone"), ["bad.json"])
  expect listed(tab) == "Ada 78, Cy 71, Bo 65, Di 58"
  show(tab, "Tables")
  expect tab.texts(css(".sources .card:nth-child(2) :is(header > *, .notes li)"))
    == ["Low", "0 rows", "The header row needs a column called “Minutes”."]
  correct(tab, "Top", "Low", field: "League")
  expect tab.value(role(:field, "Low")) == "50" and not tab.is_visible(role(:field, "Top"))
}
