import test_tabs { BrowserTab, css, open_tab }
import ../helpers { correct, export, listed, minutes_listed, open_tables, paste_table, show }

with test_tabs

const header = "Player,Pos,Club,Min,Goals"
const forwards = "{header}\nAda,FW,Ash,2700,12\nBo,FW,Ash,2700,8\nCy,FW,Elm,2700,2"

// The lines of the Tables screen's list.
fn doubted(tab: BrowserTab) -> List<Text> {
  show(tab, "Tables")
  lines = tab.texts(css(".doubts td")).chunks(3).map(cells => cells.join("|"))
  show(tab, "Ratings")
  lines
}

// What the Ratings screen says is in doubt, which the report has to say too.
fn counted(tab: BrowserTab) -> Text {
  note = tab.texts(css(".in-doubt")).join("").replace(" See the Tables screen.", "")
  report = export(tab, "Report")
  expect if note.is_empty() {
    not report.contains("in doubt")
  } else {
    report.contains("<b>{note}</b>")
  }

  note
}

test "a table that's pasted under two leagues puts its players in doubt" {
  set_time_limit(120s)
  tab = open_tables([("Top", forwards), ("Top defence", forwards)])
  expect listed(tab) == "Ada 77, Bo 68, Cy 59"
  expect tab.texts(css(".players .minutes")) == ["5,400", "5,400", "5,400"]
  expect doubted(tab) == [("Ada", "Ash"), ("Bo", "Ash"), ("Cy", "Elm")].map(((name, club)) => {
    "{name}|“{club} 2,700” is counted under both Top and Top defence.|If that's one spell, give both rows the same League."
  })

  expect counted(tab) == "3 players are in doubt."
  correct(tab, "Top defence", "Top", field: "League")
  expect doubted(tab).is_empty() and counted(tab) == ""
}

test "TOT beside another club is in doubt, until it's spelled out" {
  set_time_limit(120s)
  text = "{header}\nAda,FW,TOT,900,6\nAda,FW,CHE,1200,2"
  tab = open_tables([("Top", text)])
  expect tab.texts(css(".players .minutes")) == ["1,200"]
    and counted(tab) == "1 player is in doubt."
  [line] = doubted(tab) else panic("there's one doubt")
  expect line.starts_with(
    "Ada|“TOT 900” in Top is set aside as a total, but isn't the sum of his club rows.|If it's a club, spell out"
  )
  correct(tab, "Top", text.replace("TOT", "Tottenham"))
  expect tab.texts(css(".players .minutes")) == ["2,100"] and doubted(tab).is_empty()
}

test "a keeper and a striker of one name are in doubt, until they have years" {
  set_time_limit(120s)
  (keeper, striker) =
    ("{header},Born\nDanilo,GK,Ash,3400,0", "{header},Born\nDanilo,FW,Oak,3000,20")
  tab = open_tables([("Top", keeper), ("Low", striker)])
  expect listed(tab) == "Danilo 68" and counted(tab) == "1 player is in doubt."
  [line] = doubted(tab) else panic("there's one doubt")
  expect line.starts_with(
    "Danilo|He's counted as GK in Top and as FW in Low, and a row has no Born.|Give both rows a Born year"
  )
  correct(tab, "Top", "{keeper},1991")
  for (year, players) in [(2001, "Danilo (1991) 68, Danilo (2001) 68"), (1991, "Danilo 68")] {
    correct(tab, "Low", "{striker},{year}")
    expect listed(tab) == players and doubted(tab).is_empty()
  }
}

test "a table of fractions is in doubt beside one of percentages" {
  set_time_limit(120s)
  low = "Player,Min,Pass %\nCy,900,0.9"
  tab = open_tables([("Top", "Player,Min,Pass %\nAda,900,50\nBo,900,60"), ("Low", low)])
  expect listed(tab) == "Bo 77, Ada 68, Cy 59" and counted(tab) == "1 table is in doubt."
  expect doubted(tab) == [
    "Low|Its figures for Pass % are all 1 or less, but “Top” has one above 1.|If they're fractions, write them as percentages, such as 90 for 0.9.",
  ]
  correct(tab, "Low", low.replace("0.9", "90"))
  expect doubted(tab).is_empty() and counted(tab) == ""
}

test "a table from before marks were kept is in doubt, until it's saved with either" {
  set_time_limit(120s)
  tab = open_tables([("Top", "Player,Min,Passes\nAda,900,1.234\nBo,900,980\nCy,900,500")])
  expect listed(tab) == "Bo 77, Cy 68, Ada 59" and counted(tab) == "1 table is in doubt."
  expect doubted(tab) == [
    "Top|“1.234” can be read two ways, and no decimal mark has been saved.|Edit the table, choose how such numbers are read, and save it.",
  ]
  show(tab, "Tables")
  tab.click(css(".doubts .name"))
  if each(false, true) { tab.type(css(".mark-choice select"), "thousands") }
  tab.click("Save")
  expect doubted(tab).is_empty()
  tab.reload()
  expect counted(tab) == ""
}

test "a player or a table with several doubts is counted once" {
  tab = open_tables([
    ("Top", "Player,Pos,Club,Min,Pass %\nAda,GK,Ash,900,50\nAda,GK,TOT,1000,50"),
    ("Low", "Player,Pos,Club,Min,Pass %,Shots\nAda,FW,Ash,900,0.5,1.234"),
  ])
  expect doubted(tab).map(line => Text(line.cut('|').0)) == ["Low", "Low", "Ada", "Ada", "Ada"]
  expect counted(tab) == "1 player and 1 table are in doubt."
}

const defenders = """
  Player,Born,Pos,Club,Min,Goals
  Ada,1999,DF,Ash,1800,2
  Ada,1999,DF,Elm,900,1
  Bo,1995,DF,Ash,2700,3
  Cy,1997,DF,Elm,2700,3
  """

const tackles = """
  Player,Pos,Club,Min,Tackles
  Ada,DF,2 Clubs,2700,90
  Bo,DF,Ash,2700,60
  Cy,DF,Elm,2700,30
  """

const namesake = "Player,Born,Pos,Club,Min,Goals\nAda,2004,GK,Yew,900,0"

test "a namesake in another league leaves a player her total, in whatever order they're pasted" {
  set_time_limit(120s)
  var tables: List<(Str, Str)> = [("Top", defenders), ("Top", tackles)]
  if each(false, true) { tables.reverse() }
  tables.insert(each(0..=2), ("Low", namesake))
  tab = open_tables(tables)
  expect listed(tab) == "Ada (1999) 77, Ada (2004) 68, Bo 68, Cy 59"
  expect minutes_listed(tab) == "2,700 900 2,700 2,700" and not tab.is_visible(css(".in-doubt"))
}

test "a total that could be either namesake's is left out and in doubt, until it has a Born" {
  set_time_limit(120s)
  tab = open_tables([("Top", defenders), ("Top", tackles), ("Top", namesake)])
  expect listed(tab) == "Bo 77, Ada (1999) 68, Ada (2004) 68, Cy 59"
  expect doubted(tab) == [
    "Ada|“2 Clubs 2,700” in Top is left out, since it's a total, and neither club nor league says whose.|Give each such row the Born or ID that tells its player from his namesakes.",
  ]
  expect counted(tab) == "1 player is in doubt."
  show(tab, "Tables")
  expect tab.has_text(css(".screen > .alert"), "2 rows repeat")
  tab.click(css(".sources .card:nth-child(2) button", text: "Edit"))
  tab.type("Table", tackles.replace("Tackles", "Tackles,Born").replace(",90", ",90,1999"))
  tab.click("Save")
  expect doubted(tab).is_empty() and counted(tab) == ""
  expect listed(tab) == "Ada (1999) 77, Ada (2004) 68, Bo 68, Cy 59"
}

test "namesakes' rows go by their clubs, and one that's at neither's is a player in doubt" {
  set_time_limit(120s)
  tab = open_tables([
    (
      "Top",
      "Player,Born,Pos,Club,Min,Goals\nBo,1998,DF,Ash,2700,3\nBo,2001,DF,Elm,900,3\nCy,1997,DF,Elm,2700,3",
    ),
    ("Top", "Player,Pos,Club,Min,Tackles\nBo,DF,Ash,2700,90\nBo,DF,Elm,900,10\nCy,DF,Elm,2700,30"),
  ])
  expect listed(tab) == "Bo (2001) 77, Bo (1998) 68, Cy 59"
  expect minutes_listed(tab) == "900 2,700 2,700" and counted(tab) == ""
  paste_table(tab, "Low", "{header}\nBo,FW,Oak,900,2")
  expect listed(tab) == "Bo (2001) 77, Bo 68, Bo (1998) 68, Cy 59"
  expect minutes_listed(tab) == "900 900 2,700 2,700" and counted(tab) == "1 player is in doubt."
  expect doubted(tab) == [
    "Bo|“Oak 900” in Low is rated apart from his namesakes, since neither club nor league says whose it is.|Give each such row the Born or ID that tells its player from his namesakes.",
  ]
}

test "the invented season has no doubts" {
  tab = open_tab("/")
  expect not tab.is_visible(css(".in-doubt")) and doubted(tab).is_empty()
}
