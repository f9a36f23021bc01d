import test_tabs { css, open_tab }
import ../helpers { correct, doubt_count, doubted, listed, open_tables, show }

with test_tabs

const header = "Player,Pos,Club,Min,Goals"
const forwards = "{header}\nAda,FW,Ash,2700,12\nBo,FW,Ash,2700,8\nCy,FW,Elm,2700,2"

test "a table that's pasted under two leagues puts its players in doubt" {
  set_time_limit(120s)
  tab = open_tables([("Top", forwards), ("Top defence", forwards)])
  expect listed(tab) == "Ada 77, Bo 68, Cy 59"
  expect tab.texts(css(".players .minutes")) == ["5,400", "5,400", "5,400"]
  expect doubted(tab) == [("Ada", "Ash"), ("Bo", "Ash"), ("Cy", "Elm")].map(((name, club)) => {
    "{name}|“{club} 2,700” is counted under both Top and Top defence.|If that's one spell, give both rows the same League."
  })

  expect doubt_count(tab) == "3 players are in doubt."
  correct(tab, "Top defence", "Top", field: "League")
  expect doubted(tab).is_empty() and doubt_count(tab) == ""
}

test "TOT beside another club is in doubt, until it's spelled out" {
  set_time_limit(120s)
  text = "{header}\nAda,FW,TOT,900,6\nAda,FW,CHE,1200,2"
  tab = open_tables([("Top", text)])
  expect tab.texts(css(".players .minutes")) == ["1,200"]
    and doubt_count(tab) == "1 player is in doubt."
  [line] = doubted(tab) else panic("there's one doubt")
  expect line.starts_with(
    "Ada|“TOT 900” in Top is set aside as a total, but isn't the sum of his club rows.|If it's a club, spell out"
  )
  correct(tab, "Top", text.replace("TOT", "Tottenham"))
  expect tab.texts(css(".players .minutes")) == ["2,100"] and doubted(tab).is_empty()
}

test "a keeper and a striker of one name are in doubt, until they have years" {
  set_time_limit(120s)
  (keeper, striker) =
    ("{header},Born\nDanilo,GK,Ash,3400,0", "{header},Born\nDanilo,FW,Oak,3000,20")
  tab = open_tables([("Top", keeper), ("Low", striker)])
  expect listed(tab) == "Danilo 68" and doubt_count(tab) == "1 player is in doubt."
  [line] = doubted(tab) else panic("there's one doubt")
  expect line.starts_with(
    "Danilo|He's counted as GK in Top and as FW in Low, and a row has no Born.|Give both rows a Born year"
  )
  correct(tab, "Top", "{keeper},1991")
  for (year, players) in [(2001, "Danilo (1991) 68, Danilo (2001) 68"), (1991, "Danilo 68")] {
    correct(tab, "Low", "{striker},{year}")
    expect listed(tab) == players and doubted(tab).is_empty()
  }
}

test "a table of fractions is in doubt beside one of percentages" {
  set_time_limit(120s)
  low = "Player,Min,Pass %\nCy,900,0.9"
  tab = open_tables([("Top", "Player,Min,Pass %\nAda,900,50\nBo,900,60"), ("Low", low)])
  expect listed(tab) == "Bo 77, Ada 68, Cy 59" and doubt_count(tab) == "1 table is in doubt."
  expect doubted(tab) == [
    "Low|Its figures for Pass % are all 1 or less, but “Top” has one above 1.|If they're fractions, write them as percentages, such as 90 for 0.9.",
  ]
  correct(tab, "Low", low.replace("0.9", "90"))
  expect doubted(tab).is_empty() and doubt_count(tab) == ""
}

test "a table from before marks were kept is in doubt, until it's saved with either" {
  set_time_limit(120s)
  tab = open_tables([("Top", "Player,Min,Passes\nAda,900,1.234\nBo,900,980\nCy,900,500")])
  expect listed(tab) == "Bo 77, Cy 68, Ada 59" and doubt_count(tab) == "1 table is in doubt."
  expect doubted(tab) == [
    "Top|“1.234” can be read two ways, and no decimal mark has been saved.|Edit the table, choose how such numbers are read, and save it.",
  ]
  show(tab, "Tables")
  tab.click(css(".doubts .name"))
  if each(false, true) { tab.type(css(".mark-choice select"), "thousands") }
  tab.click("Save")
  expect doubted(tab).is_empty()
  tab.reload()
  expect doubt_count(tab) == ""
}

test "a player or a table with several doubts is counted once" {
  tab = open_tables([
    ("Top", "Player,Pos,Club,Min,Pass %\nAda,GK,Ash,900,50\nAda,GK,TOT,1000,50"),
    ("Low", "Player,Pos,Club,Min,Pass %,Shots\nAda,FW,Ash,900,0.5,1.234"),
  ])
  expect doubted(tab).map(line => Text(line.cut('|').0)) == ["Low", "Low", "Ada", "Ada", "Ada"]
  expect doubt_count(tab) == "1 player and 1 table are in doubt."
}

test "the invented season has no doubts" {
  tab = open_tab("/")
  expect not tab.is_visible(css(".in-doubt")) and doubted(tab).is_empty()
}

test "totals that are left out are listed last, and their name counts as one player" {
  adas =
    "Ada,1999,DF,Ash,1800,2\nAda,1999,DF,Elm,900,1\nAda,2004,DF,Yew,500,0\nAda,2004,DF,Oak,200,1"
  totals = "Ada,DF,2 Clubs,2700,90\nAda,DF,2 Clubs,700,10\nBo,DF,TOT,900,20"
  tab = open_tables([
    ("Top", "Player,Born,Pos,Club,Min,Goals\n{adas}\nBo,1995,DF,Ash,600,3"),
    ("Top", "Player,Pos,Club,Min,Tackles\n{totals}"),
  ])
  expect listed(tab) == "Bo 77, Ada (2004) 68, Ada (1999) 59"
  expect doubt_count(tab) == "2 players are in doubt."
  expect doubted(tab).map(line => Text(line.cut_text(", but").0.cut_text(", since").0)) == [
    "Bo|“TOT 900” in Top is set aside as a total",
    "Ada|“2 Clubs 2,700” in Top is left out",
    "Ada|“2 Clubs 700” in Top is left out",
  ]
}
