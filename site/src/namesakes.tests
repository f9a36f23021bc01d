// Players who share a name: whose a row is, and whose a rating last year.
import test_tabs { css }
import ./helpers {
  danilo_and_bo, doubt_count, doubted, listed, minutes_listed, open_desk, open_tables, paste_table,
  set_by_hand, show, start_next_season, switch_leaning, waiting, younger_danilo,
}
import ./rules/project { Project }

with test_tabs

const defenders = """
  Player,Born,Pos,Club,Min,Goals
  Ada,1999,DF,Ash,1800,2
  Ada,1999,DF,Elm,900,1
  Bo,1995,DF,Ash,2700,3
  Cy,1997,DF,Elm,2700,3
  """

const tackles = """
  Player,Pos,Club,Min,Tackles
  Ada,DF,2 Clubs,2700,90
  Bo,DF,Ash,2700,60
  Cy,DF,Elm,2700,30
  """

const namesake = "Player,Born,Pos,Club,Min,Goals\nAda,2004,GK,Yew,900,0"

test "a namesake in another league leaves a player her total, in whatever order they're pasted" {
  set_time_limit(120s)
  var tables: List<(Str, Str)> = [("Top", defenders), ("Top", tackles)]
  if each(false, true) { tables.reverse() }
  tables.insert(each(0..=2), ("Low", namesake))
  tab = open_tables(tables)
  expect listed(tab) == "Ada (1999) 77, Ada (2004) 68, Bo 68, Cy 59"
  expect minutes_listed(tab) == "2,700 900 2,700 2,700" and not tab.is_visible(css(".in-doubt"))
}

test "a total that could be either namesake's is left out and in doubt, until it has a Born" {
  set_time_limit(120s)
  tab = open_tables([("Top", defenders), ("Top", tackles), ("Top", namesake)])
  expect listed(tab) == "Bo 77, Ada (1999) 68, Ada (2004) 68, Cy 59"
  expect doubted(tab) == [
    "Ada|“2 Clubs 2,700” in Top is left out, since it's a total, and neither club nor league says whose.|Give each such row the Born or ID that tells its player from his namesakes.",
  ]
  expect doubt_count(tab) == "1 player is in doubt."
  show(tab, "Tables")
  expect tab.has_text(css(".screen > .alert"), "2 rows repeat")
  tab.click(css(".sources .card:nth-child(2) button", text: "Edit"))
  tab.type("Table", tackles.replace("Tackles", "Tackles,Born").replace(",90", ",90,1999"))
  tab.click("Save")
  expect doubted(tab).is_empty() and doubt_count(tab) == ""
  expect listed(tab) == "Ada (1999) 77, Ada (2004) 68, Bo 68, Cy 59"
}

test "namesakes' rows go by their clubs, and one that's at neither's is a player in doubt" {
  set_time_limit(120s)
  tab = open_tables([
    (
      "Top",
      "Player,Born,Pos,Club,Min,Goals\nBo,1998,DF,Ash,2700,3\nBo,2001,DF,Elm,900,3\nCy,1997,DF,Elm,2700,3",
    ),
    ("Top", "Player,Pos,Club,Min,Tackles\nBo,DF,Ash,2700,90\nBo,DF,Elm,900,10\nCy,DF,Elm,2700,30"),
  ])
  expect listed(tab) == "Bo (2001) 77, Bo (1998) 68, Cy 59"
  expect minutes_listed(tab) == "900 2,700 2,700" and doubt_count(tab) == ""
  paste_table(tab, "Low", "Player,Pos,Club,Min,Goals\nBo,FW,Oak,900,2")
  expect listed(tab) == "Bo (2001) 77, Bo 68, Bo (1998) 68, Cy 59"
  expect minutes_listed(tab) == "900 900 2,700 2,700"
    and doubt_count(tab) == "1 player is in doubt."
  expect doubted(tab) == [
    "Bo|“Oak 900” in Low is rated apart from his namesakes, since neither club nor league says whose it is.|Give each such row the Born or ID that tells its player from his namesakes.",
  ]
}

test "last year's rating stays with its player when a namesake comes, or takes his place" {
  set_time_limit(120s)
  tab = open_desk(Project())
  paste_table(tab, "Top", danilo_and_bo)
  set_by_hand(tab, "Danilo", "88")
  start_next_season(tab)
  paste_table(tab, "Low", younger_danilo)
  expect listed(tab) == "Danilo 68" and tab.texts(css(".players .change")) == ["new"]
  paste_table(tab, "Top", danilo_and_bo)
  expect listed(tab) == "Danilo (1991) 88, Bo 74, Danilo (2001) 68"
  expect tab.texts(css(".players .change")) == ["0", "0", "new"]
}

test "twins keep their years and ids when they're kept, and the one who played loses his" {
  set_time_limit(120s)
  header = "Player,Born,ID,Club,Min,Goals"
  twins = "Danilo,1991,7,Ash,2700,18\nDanilo,1991,8,Elm,900,3"
  tab = open_tables([
    ("Top", "{header}\n{twins}\nDanilo,2001,9,Oak,1800,2\nBo,1995,5,Yew,90,0"),
    ("Top", "Player,Club,Min,Tackles\nDanilo,Ash,2700,30\nDanilo,Elm,900,40\nBo,Yew,90,1"),
  ])
  expect listed(tab) == "Danilo (1991) (8) 78, Danilo (1991) (7) 71, Bo 65, Danilo (2001) 58"
  expect doubt_count(tab) == ""
  set_by_hand(tab, "Danilo (1991) (8)", "90")
  switch_leaning(tab)
  start_next_season(tab)
  paste_table(tab, "Top", "{header}\nDanilo,2001,9,Oak,900,2\nBo,1995,5,Yew,900,5")
  expect listed(tab) == "Danilo (1991) (8) 90, Danilo (1991) (7) 71, Bo 70, Danilo 60"
  expect tab.texts(css(".players .clubs")) == ["Did not play", "Did not play", "Yew", "Oak"]
  expect tab.texts(css(".players .change"))[2..] == ["+5", "+2"] and waiting(tab) == ""
}
