// A spell that's in several of a league's tables, which may be from different days.
import test_tabs { css }
import ../helpers {
  listed, minutes_and_goals, open_desk, open_player, paste_table, project_of, rate, rated_as,
  roster_of, season_of,
}
import ../rules/project { Project }
import ../rules/steps { Sense, one }

test "assists from October aren't spread over May's minutes" with test_tabs {
  set_time_limit(120s)
  tab = open_desk(Project())
  paste_table(tab, "Top", "Player,Club,Min,Assists\nAda,Ash,900,9\nBo,Ash,900,5\nCy,Ash,900,4")
  paste_table(tab, "Top", "Player,Club,Min,Goals\nAda,Ash,2700,9\nBo,Ash,900,3\nCy,Ash,900,3")
  expect listed(tab) == "Ada 77, Bo 68, Cy 59"
  open_player(tab, "Ada")
  expect tab.texts(css(".rows td")) == ["Ash", "Top", "Yes", "2,700", "9 in 900 minutes", "9"]
}

type Cell = no_column | empty | dash | number
type Matches = Int where 1 <= it <= 4
data Paste { matches: Matches, cell: Cell }
type Pastes = List<Paste> where 1 <= it.size <= 4

// Ada's figure is the number of the paste, counting from 1. Bo keeps the column a statistic.
fn text_of(paste: Paste, number: Int) -> Text {
  figure: Text = match paste.cell {
    :no_column | :empty => ""
    :dash => "-"
    :number => "{number}"
  }

  stat = if paste.cell == :no_column { "Tackles" } else { "Shots" }
  "Player,Club,Min,{stat}\nAda,Ash,{paste.matches * 900},{figure}\nBo,Ash,90,1"
}

test "a figure is rated over the minutes that stood beside it" (pastes: Pastes, is_rate: Bool) {
  var project = Project()
  project.recipe.senses["shots"] = Sense { is_rate }
  project.save_table(none, "Top", "Player,Club,Min,Shots\nBo,Ash,90,1")
  var given = List<(Int, Int)>()
  for i, paste in pastes {
    project.save_table(none, "Top", text_of(paste, i + 1))
    if paste.cell == :number { given.push((i + 1, paste.matches * 900)) }
    if paste.cell == :dash and not is_rate { given.push((0, paste.matches * 900)) }
  }

  ratings = rate(project)
  ada = rated_as(ratings, "Ada")
  sample = ratings.groups[0].field.columns[0].samples[season_of(ada).place]
  expect sample.map(found => (found.amount / one, Int(found.played.minutes))) == given.last()
  expect ada.player.stints.minutes() == pastes[pastes.size - 1].matches * 900
}

const header = "Player,Pos,Club,Min,Goals"

test "two spells at one club both count, but a later table's figures replace an earlier one's" {
  expect minutes_and_goals([("Coast", "{header}\nAda,FW,Ash,600,2\nAda,FW,Ash,300,1")]) == (900, 3)
  expect minutes_and_goals([
    ("Coast", "{header}\nAda,FW,Ash,600,2"),
    ("coast", "{header}\nAda,FW,Ash,900,3"),
  ]) == (900, 3)
}

test "a second table for a league adds its columns, and not its minutes" {
  found = roster_of(project_of([
    ("Coast", "{header}\nAda,FW,Ash,600,2"),
    ("Coast", "Player,Min,Tkl\nAda,600,9"),
  ]))
  [row] = found.players[0].stints.counted else panic("there's one row")
  expect (row.club, row.minutes, row.cells.keys()) == ("Ash", 600, ["goals", "tackles"])
  expect found.stats.map(stat => stat.name) == ["Goals", "Tackles"]
}

test "a later table's dash replaces a count but not a rate, and a later number replaces a dash" {
  for (earlier, later, count, rate) in [("2", "-", 0, 2), ("-", "3", 3, 3)] {
    tables = [earlier, later].map(cell => "{header}\nAda,FW,Ash,600,{cell}\nBo,FW,Ash,90,1")
    [row] = roster_of(project_of([
      ("Coast", tables[0]),
      ("Coast", tables[1]),
    ])).players[0].stints.counted else panic("there's one row")
    expect row.amount("goals", Sense {}) == count * one
    expect row.amount("goals", Sense { is_rate: true }) == rate * one
  }
}
