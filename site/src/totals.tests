// What a total does to a player's rating: it adds no minutes, and supplies only the statistics that
// his club rows lack. reading/totals.tests has the signs by which it's known.
import test_tabs { BrowserTab, css, role }
import ./helpers {
  doubted, export, listed, minutes_listed, open_player, open_tables, paste_table, rate, rated_as,
  season_of, show, the_four,
}
import ./rules/project { Project }
import ./rules/steps { Sense, one }

const header = "Player,Club,Min,Goals"

test "a table whose League field says it's a total isn't added to the club rows" with test_tabs {
  set_time_limit(120s)
  tab = open_tables([("Top", the_four)])
  paste_table(tab, each("Total", "All competitions"), "{header}\nBo,Ash,2700,18")
  expect listed(tab) == "Ada 78, Cy 71, Bo 65, Di 58"
    and minutes_listed(tab) == "2,700 90 900 1,800"
  expect tab.has_text(css(".in-doubt"), "1 player is in doubt.")
  show(tab, "Tables")
  expect tab.has_text(css(".doubts"), "is set aside as a total, but isn't the sum of his club rows")
}

test "a season that's all under such a League is rated on all its rows" with test_tabs {
  tab = open_tables([("All competitions", "{the_four}\nBo,Oak,1800,15")])
  expect listed(tab) == "Ada 74, Bo 74, Cy 65, Di 58"
  expect minutes_listed(tab) == "2,700 2,700 90 1,800" and not tab.is_visible(css(".in-doubt"))
}

test "a club in another league isn't taken for the sum of two spells and their total"
    with test_tabs {
  tab = open_tables([
    ("South", "{header}\nAda,Ash,200,1\nAda,Elm,700,4\nAda,Whole year,900,5\nBo,Ash,2000,5"),
    ("East", "{header}\nAda,Oak,1800,2\nCy,Oak,2000,6"),
  ])
  expect listed(tab) == "Cy 77, Ada 68, Bo 59"
  show(tab, "Tables")
  expect tab.texts(css(".transfers td"))
    == ["Ada", "Ash 200 + Elm 700 + Oak 1,800", "Whole year 900", "2,700"]
}

test "a total is in doubt past half a minute a club, and a club may be missing past a whole one"
    with test_tabs {
  set_time_limit(120s)
  (total, doubts, set_aside) = each(
    (1501, 0, "TOT 1,501"),
    (1502, 1, "TOT 1,502"),
    (1503, 1, "TOT 1,503 A club row may be missing"),
  )
  tab = open_tables([
    ("Top", "{header}\nAda,Ash,600,2\nAda,Elm,900,5\nAda,TOT,{total},7\nBo,Ash,900,3"),
  ])
  expect listed(tab) == "Ada 74, Bo 62" and minutes_listed(tab) == "1,500 900"
  expect doubted(tab).map(line => Text(line.cut('|').0)) == List.filled(doubts, Text("Ada"))
  show(tab, "Tables")
  expect tab.texts(css(".transfers td"))[2] == set_aside
}

test "a table whose League field says it's a total supplies what the club rows lack"
    with test_tabs {
  set_time_limit(120s)
  tab = open_tables([("Top", the_four)])
  paste_table(tab, "All competitions", "Player,Club,Min,Tackles\nBo,Ash,900,40\nDi,Elm,1800,20")
  expect listed(tab) == "Ada 78, Bo 71, Cy 65, Di 58"
  expect minutes_listed(tab) == "2,700 900 90 1,800" and not tab.is_visible(css(".in-doubt"))
  expect tab.value(role(:field, "All competitions")) == "100"
  open_player(tab, "Bo")
  expect tab.texts(css(".rows td")).chunks(6).map(cells => "{cells[1]}: {cells[2]}")
    == ["Top: Yes", "All competitions: Only for Tackles"]
}

const goals = """
  Player,Pos,Club,Min,Goals
  Ada,DF,Ash,1800,2
  Ada,DF,Elm,900,1
  Bo,DF,Ash,2700,3
  Cy,DF,Elm,2700,3
  """

const tackles = """
  Player,Pos,Club,Min,Tackles
  Ada,DF,2 Clubs,2700,90
  Bo,DF,Ash,2700,60
  Cy,DF,Elm,2700,30
  """

// Each statistic in Ada's workings, with her season's figure and that per 90 minutes.
fn workings(tab: BrowserTab) -> List<Text> {
  open_player(tab, "Ada")
  tab.texts(css(".workings td")).chunks(10).map(cells => cells[..3].join("|"))
}

test "a transferred player is rated on the tackles that only her total has" with test_tabs {
  set_time_limit(120s)
  tab = open_tables([("Top", goals), ("Top", tackles.replace("2 Clubs", each("2 Clubs", "Elm")))])
  expect listed(tab) == "Ada 77, Bo 68, Cy 59"
  expect tab.texts(css(".players .minutes")) == ["2,700", "2,700", "2,700"]
  expect workings(tab) == ["Goals|3|0.100", "Tackles (from a total)|90|3"]
  expect tab.texts(css(".rows td")).chunks(6).map(cells => cells[2])
    == ["Yes", "Yes", "Only for Tackles"]
  expect tab.texts(css(".story li")).last()
    == "A season total of 2,700 minutes is set aside. Tackles came from a total, for lack of any figure on a club row."
  tab.click("Close")
  expect export(tab, "Report").contains("<td>Tackles (from a total)</td><td>90</td>")
}

test "once a club row has tackles, she's rated on none of her total's" with test_tabs {
  tab = open_tables([
    ("Top", goals.replace("Goals", "Goals,Tackles").replace("900,1", "900,1,5")),
    ("Top", tackles),
  ])
  expect listed(tab) == "Bo 77, Cy 68, Ada 59"
  expect workings(tab) == ["Goals|3|0.100", "Tackles|5|0.500"]
}

test "a league that only has a total gets a slider, if that total supplies a figure"
    with test_tabs {
  (stat, leagues) = each(("Tackles", ["Top", "All"].list()), ("Goals", ["Top"].list()))
  tab = open_tables([("Top", goals), ("All", "Player,Club,Min,{stat}\nAda,TOT,2700,90")])
  expect ["Top", "All"].filter(league => tab.is_visible(role(:field, league))) == leagues
}

type Cell = empty | dash | number
type Label = tot | clubs | unlabeled
type Length = Int where 1 <= it <= 4
data Total { label: Label, is_low: Bool, length: Length, cell: Cell }
type Totals = List<Total> where 1 <= it.size <= 5

// A row in a table of its own. `number` is what it has under Tackles, if that's a number.
data Line { club: Text, is_low: Bool, minutes: Int, cell: Cell, number: Int }

fn Line.amount(self) -> Int {
  if @cell == :dash { 0 } else { @number }
}

// One with no label is known by being the sum of her two club rows.
fn total_line(total: Total, number: Int) -> Line {
  (club, minutes) = match total.label {
    :tot => ("TOT", 500 * total.length)
    :clubs => ("2 Clubs", 500 * total.length)
    :unlabeled => ("Gesamt", 1500)
  }

  Line { club, is_low: total.is_low, minutes, cell: total.cell, number }
}

// What she's rated on: an amount, its minutes and its league's strength.
fn expected(clubs: [Line], totals: [Line], is_rate: Bool) -> (Int, Int, Int)? {
  strength = [100, 50]
  var best: Line? = none
  recorded =
    (clubs + totals).filter(line => line.cell == :number or (line.cell == :dash and not is_rate))
  own = recorded.filter(line => clubs.has(line))
  if not own.is_empty() {
    minutes = own.sum(line => line.minutes)
    amount = if is_rate {
      own.sum(line => line.amount() * line.minutes) / minutes
    } else {
      own.sum(line => line.amount())
    }

    return (amount, minutes, own.sum(line => strength[Int(line.is_low)] * line.minutes) / minutes)
  }

  // The same total in a later table has its newer figures.
  for at, line in recorded {
    if recorded[at + 1..].any(later => later.club == line.club and later.is_low == line.is_low) {
      continue
    }

    if line.minutes >= (best?.minutes else 0) { best = line }
  }

  best.map(line => (line.amount(), line.minutes, strength[Int(line.is_low)]))
}

test "a statistic comes from his club rows, or else from the longest and latest total that has it" (
  club_cells: (Cell, Cell)?,
  drawn: Totals,
  is_rate: Bool,
) {
  var clubs = List<Line>(), totals = List<Line>()
  if club_cells is some((ash, elm)) {
    clubs.push(Line { club: "Ash", is_low: false, minutes: 600, cell: ash, number: 10 })
    clubs.push(Line { club: "Elm", is_low: true, minutes: 900, cell: elm, number: 20 })
  }

  for at, total in drawn {
    label = if clubs.is_empty() and total.label == :unlabeled { Label.tot } else { total.label }
    totals.push(total_line(Total { ..total, label }, 101 + at))
  }

  var project = Project()
  project.recipe.senses["tackles"] = Sense { is_rate }
  project.recipe.strengths["low"] = 50
  for line in clubs + totals {
    cell: Text = match line.cell {
      :empty => ""
      :dash => "-"
      :number => "{line.number}"
    }

    text = "Player,Club,Min,Tackles\nAda,{line.club},{line.minutes},{cell}\nBo,Oak,90,1"
    project.save_table(none, if line.is_low { "Low" } else { "Top" }, text)
  }

  ratings = rate(project)
  ada = rated_as(ratings, "Ada")
  sample = ratings.groups[0].field.columns[0].samples[season_of(ada).place]
  expect sample.map(found => {
    (found.amount / one, Int(found.played.minutes), Int(found.played.strength))
  }) == expected(clubs, totals, is_rate)

  if not clubs.is_empty() { expect ada.player.stints.minutes() == 1500 }
}
