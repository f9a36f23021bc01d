// A statistic that only a player's total has.
import test_tabs { BrowserTab, css }
import ./helpers { listed, open_desk, open_player }
import ./rules/project { Project }

const goals = """
  Player,Pos,Club,Min,Goals
  Ada,DF,Ash,1800,2
  Ada,DF,Elm,900,1
  Bo,DF,Ash,2700,3
  Cy,DF,Elm,2700,3
  """

const tackles = """
  Player,Pos,Club,Min,Tackles
  Ada,DF,2 Clubs,2700,90
  Bo,DF,Ash,2700,60
  Cy,DF,Elm,2700,30
  """

fn open_tables(first: Str, second: Str) -> BrowserTab {
  var project = Project()
  project.save_table(none, "Top", first)
  project.save_table(none, "Top", second)
  open_desk(project)
}

// Each statistic in Ada's workings, with her season's figure and that per 90 minutes.
fn workings(tab: BrowserTab) -> List<Text> {
  open_player(tab, "Ada")
  tab.texts(css(".workings td")).chunks(10).map(cells => cells[..3].join("|"))
}

test "a transferred player is rated on the tackles that only her total has" with test_tabs {
  set_time_limit(120s)
  tab = open_tables(goals, tackles.replace("2 Clubs", each("2 Clubs", "Elm")))
  expect listed(tab) == "Ada 77, Bo 68, Cy 59"
  expect tab.texts(css(".players .minutes")) == ["2,700", "2,700", "2,700"]
  expect workings(tab) == ["Goals|3|0.100", "Tackles (from a total)|90|3.00"]
}

test "once a club row has tackles, she's rated on none of her total's" with test_tabs {
  tab = open_tables(goals.replace("Goals", "Goals,Tackles").replace("900,1", "900,1,5"), tackles)
  expect listed(tab) == "Bo 77, Cy 68, Ada 59"
  expect workings(tab) == ["Goals|3|0.100", "Tackles|5|0.500"]
}
