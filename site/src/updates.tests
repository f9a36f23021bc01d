// A spell that's in several of a league's tables, which may be from different days.
import test_tabs { css }
import ./helpers { listed, open_desk, open_player, paste_table }
import ./rules/project { Project }

test "assists from October aren't spread over May's minutes" with test_tabs {
  set_time_limit(120s)
  tab = open_desk(Project())
  paste_table(tab, "Top", "Player,Club,Min,Assists\nAda,Ash,900,9\nBo,Ash,900,5\nCy,Ash,900,4")
  paste_table(tab, "Top", "Player,Club,Min,Goals\nAda,Ash,2700,9\nBo,Ash,900,3\nCy,Ash,900,3")
  expect listed(tab) == "Ada 77, Bo 68, Cy 59"
  open_player(tab, "Ada")
  expect tab.texts(css(".rows td")) == ["Ash", "Top", "Yes", "2,700", "9 in 900 minutes", "9"]
}
