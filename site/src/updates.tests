// A spell that's in several of a league's tables, which may be from different days.
import test_tabs { css }
import ./helpers { listed, open_desk, open_player, paste_table, rate, rated_as, season_of }
import ./rules/project { Project }
import ./rules/steps { Sense, one }

test "assists from October aren't spread over May's minutes" with test_tabs {
  set_time_limit(120s)
  tab = open_desk(Project())
  paste_table(tab, "Top", "Player,Club,Min,Assists\nAda,Ash,900,9\nBo,Ash,900,5\nCy,Ash,900,4")
  paste_table(tab, "Top", "Player,Club,Min,Goals\nAda,Ash,2700,9\nBo,Ash,900,3\nCy,Ash,900,3")
  expect listed(tab) == "Ada 77, Bo 68, Cy 59"
  open_player(tab, "Ada")
  expect tab.texts(css(".rows td")) == ["Ash", "Top", "Yes", "2,700", "9 in 900 minutes", "9"]
}

type Cell = no_column | empty | dash | number
type Matches = Int where 1 <= it <= 4
data Paste { matches: Matches, cell: Cell }
type Pastes = List<Paste> where 1 <= it.size <= 4

// Ada's figure is the number of the paste, counting from 1. Bo keeps the column a statistic.
fn text_of(paste: Paste, number: Int) -> Text {
  figure: Text = match paste.cell {
    :no_column | :empty => ""
    :dash => "-"
    :number => "{number}"
  }

  header = if paste.cell == :no_column { "Tackles" } else { "Shots" }
  "Player,Club,Min,{header}\nAda,Ash,{paste.matches * 900},{figure}\nBo,Ash,90,1"
}

test "a figure is rated over the minutes that stood beside it" (pastes: Pastes, is_rate: Bool) {
  var project = Project()
  project.recipe.senses["shots"] = Sense { is_rate }
  project.save_table(none, "Top", "Player,Club,Min,Shots\nBo,Ash,90,1")
  var given = List<(Int, Int)>()
  for i, paste in pastes {
    project.save_table(none, "Top", text_of(paste, i + 1))
    if paste.cell == :number { given.push((i + 1, paste.matches * 900)) }
    if paste.cell == :dash and not is_rate { given.push((0, paste.matches * 900)) }
  }

  ratings = rate(project)
  ada = rated_as(ratings, "Ada")
  sample = ratings.groups[0].field.columns[0].samples[season_of(ada).place]
  expect sample.map(found => (found.amount / one, Int(found.played.minutes))) == given.last()
  expect ada.player.stints.minutes() == pastes[pastes.size - 1].matches * 900
}
