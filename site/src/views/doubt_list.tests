import test_tabs { BrowserTab, css, role }
import ../helpers { listed, open_desk, show }
import ../rules/project { Project }

with test_tabs

const header = "Player,Pos,Club,Min,Goals"
const forwards = "{header}\nAda,FW,Ash,2700,12\nBo,FW,Ash,2700,8\nCy,FW,Elm,2700,2"

fn open_tables(tables: [(Str, Str)]) -> BrowserTab {
  var project = Project()
  for (title, text) in tables { project.save_table(none, title, text) }

  open_desk(project)
}

// The lines of the Tables screen's list.
fn doubted(tab: BrowserTab) -> List<Text> {
  show(tab, "Tables")
  lines = tab.texts(css(".doubts td")).chunks(3).map(cells => cells.join("|"))
  show(tab, "Ratings")
  lines
}

fn correct(tab: BrowserTab, title: Str, field: Str, text: Str) {
  show(tab, "Tables")
  tab.click("Edit {title}")
  tab.type(role(:field, field), text)
  tab.click("Save")
  show(tab, "Ratings")
}

test "a table that's pasted under two leagues puts its players in doubt" {
  set_time_limit(120s)
  tab = open_tables([("Top", forwards), ("Top defence", forwards)])
  expect listed(tab) == "Ada 77, Bo 68, Cy 59"
  expect tab.texts(css(".players .minutes")) == ["5,400", "5,400", "5,400"]
  expect doubted(tab) == [("Ada", "Ash"), ("Bo", "Ash"), ("Cy", "Elm")].map(((name, club)) => {
    "{name}|“{club} 2,700” is counted under both Top and Top defence.|If that's one spell, give both rows the same League."
  })

  correct(tab, "Top defence", "League", "Top")
  expect doubted(tab).is_empty()
}

test "TOT beside another club is in doubt, until it's spelled out" {
  set_time_limit(120s)
  text = "{header}\nAda,FW,TOT,900,6\nAda,FW,CHE,1200,2"
  tab = open_tables([("Top", text)])
  expect tab.texts(css(".players .minutes")) == ["1,200"]
  [line] = doubted(tab) else panic("there's one doubt")
  expect line.starts_with(
    "Ada|“TOT 900” in Top is set aside as a total, but isn't the sum of his club rows.|If it's a club, spell out"
  )
  correct(tab, "Top", "Table", text.replace("TOT", "Tottenham"))
  expect tab.texts(css(".players .minutes")) == ["2,100"] and doubted(tab).is_empty()
}

test "a keeper and a striker of one name are in doubt, until they have years" {
  set_time_limit(120s)
  (keeper, striker) =
    ("{header},Born\nDanilo,GK,Ash,3400,0", "{header},Born\nDanilo,FW,Oak,3000,20")
  tab = open_tables([("Top", keeper), ("Low", striker)])
  expect listed(tab) == "Danilo 68"
  [line] = doubted(tab) else panic("there's one doubt")
  expect line.starts_with(
    "Danilo|He's counted as GK in Top and as FW in Low, and a row has no Born.|Give both rows a Born year"
  )
  correct(tab, "Top", "Table", "{keeper},1991")
  for (year, players) in [(2001, "Danilo (1991) 68, Danilo (2001) 68"), (1991, "Danilo 68")] {
    correct(tab, "Low", "Table", "{striker},{year}")
    expect listed(tab) == players and doubted(tab).is_empty()
  }
}
