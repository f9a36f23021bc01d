import test_tabs { BrowserTab, css }
import ../helpers { listed, open_desk, paste_table, show, small_season }
import ../rules/project { Project }

with test_tabs

// Each is twice as good as the other at one thing, and Al played twice as long.
fn open_weights() -> BrowserTab {
  var project = small_season()
  project.remove_table(2)
  project.save_table(
    project.tables[0],
    "Top",
    "Player,Pos,Min,Goals,Slips\nAl,FW,1800,8,2\nBen,FW,900,2,2\nCal,DF,90,0,0",
  )
  project.recipe.skipped = [:pull]
  tab = open_desk(project)
  show(tab, "Weights")
  tab
}

fn leaders(tab: BrowserTab) -> Text { tab.texts(css(".leaders li > *")).join(" ") }

test "a weight only changes its own position" {
  // Against the average, Al has 120% of the goals and 75% of the slips, and Ben 60% and 150%.
  tab = open_weights()
  expect leaders(tab) == "Ben 65 Al 35 Cal 50"
  expect tab.texts(css(".leaders header p")) == ["2 players", "1 player"]
  tab.type("Goals at FW", "2")
  expect leaders(tab) == "Al 65 Ben 35 Cal 50" and tab.value("Goals at DF") == "1"
}

test "a statistic can be marked as better when it's lower" {
  tab = open_weights()
  tab.click("Slips: less is better")
  expect leaders(tab) == "Al 65 Ben 35 Cal 50"
}

test "a statistic that's a rate already isn't divided by minutes" {
  tab = open_weights()
  tab.type("Goals at FW", "0")
  tab.click("Slips: already a rate")
  expect leaders(tab) == "Al 50 Ben 50 Cal 50"
}

test "centre-backs are ranked and weighted apart from centre-forwards" {
  var project = Project()
  project.recipe.set_weight("centre", "goals", 0)
  tab = open_desk(project)
  paste_table(
    tab,
    "Top",
    """
      Player,Pos,Club,Min,Goals
      Ada,Centre-Forward,Ash,2700,20
      Bo,Centre-Forward,Elm,2700,8
      Cy,Centre-Back,Ash,2700,4
      Di,Centre-Back,Elm,2700,1
      """,
  )
  expect listed(tab) == "Ada 74, Cy 74, Bo 62, Di 62"
  show(tab, "Weights")
  expect tab.texts(css(".weights th")).join("|")
    == "Statistic|Centre-Forward|Centre-Back|Less is better|Already a rate"
  expect tab.value("Goals at Centre-Forward") == "1" and tab.value("Goals at Centre-Back") == "1"
}
