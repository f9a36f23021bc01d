import unicode
import ../helpers { called, rate, rated_as, season_of, with_tables }
import ./curve { Scale, Spread }
import ./recipe { Stage }
import ./steps { Sense, one }

fn rate_table(text: Str, project: Project) -> Ratings {
  rate(with_tables(project, [("Top", text)]))
}

// A rating is 20 + 60 × the standing, so five players get 26, 38, 50, 62 and 74.
fn even_project() -> Project {
  var project = Project()
  project.recipe.scale = Scale { lowest: 0, highest: 100 }
  project.recipe.spread = Spread { shape: :even, middle: one / 2, width: 20 }
  project.recipe.strengths["low"] = 50
  project
}

// Per 90, these are 0.5, 0.6, 1, 0.8 and 0.1. Di's is 0.4 after her league, and the average is
// 0.39. The pull then makes them 121%, 127%, 114%, 102% and 44%.
const forwards = """
  Player,Pos,League,Min,Goals
  Ada,FW,Top,2700,15
  Bo,FW,Top,900,6
  Cy,FW,Top,90,1
  Di,FW,Low,2700,24
  Ed,FW,Top,2700,3
  """

test "each step changes the order as it should" {
  ratings = rate_table(forwards, even_project())
  expect ratings.players.map(
    rated => "{season_of(rated).rank} {rated.player.name} {season_of(rated).journey.map(rating => "{rating}").join(" ")}"
  )
    == [
      "1 Bo 50 50 62 74 74",
      "2 Ada 62 38 50 62 62",
      "3 Cy 26 74 74 50 50",
      "4 Di 74 62 38 38 38",
      "5 Ed 38 26 26 26 26",
    ]
}

test "each position gets the whole spread, from its own weights" {
  var project = even_project()
  project.recipe.set_weight("df", "goals", 0)
  text = "Player,Pos,Min,Goals,Tackles\nA,FW,900,9,1\nB,FW,900,5,1\nC,DF,900,0,50\nD,DF,900,2,40"
  expect rate_table(text, project).players.map(rated => "{rated.player.name} {rated.rating}")
    == ["A 65", "C 65", "B 35", "D 35"]
}

test "an override moves nobody else, and counts as a change from last year" {
  var project = even_project()
  project.set_override(called("ed"), Override { name: "Ed", rating: 90, reason: "" })
  project.last_year = "Player,Rating\nEd,30\nBo,74\nAda,60\nDi,50"
  ratings = rate_table(forwards, project)
  expect ratings.players.map(rated => Int(rated.rating)) == [90, 74, 62, 50, 38]
  expect ratings.movers().map(rated => "{rated.player.name} {rated.change() else 0}")
    == ["Ed 60", "Di -12", "Ada 2"]
}

test "going from 99 to 100 doesn't turn the others' decimals into thousands" {
  (stat, best) = (each("Pass %", "Distance"), each("99", "100"))
  text = "Player,Pos,Min,{stat}\nAda,MF,900,71.429\nBo,MF,900,66.667\nCy,MF,900,{best}"
  expect rate_table(text, Project()).players.map(rated => "{rated.player.name} {rated.rating}")
    == ["Cy 77", "Ada 68", "Bo 59"]
}

type Name = ada | bo | cy | di
type Club = ash | elm | oak | total
type Few = Int where 0 <= it <= 30

data Drawn {
  name: Name,
  club: Club,
  is_back: Bool,
  matches: Few,
  goals: Few?,
  errors: Few,
  passing: Few,
}

fn table_of(rows: [Drawn]) -> Text {
  lines = rows.map(row => {
    league = if row.club == :oak { "Low" } else { "Top" }
    goals = row.goals.map(goals => "{goals}") else ""
    "{row.name.name},{row.is_back},{row.club.name},{league},{row.matches * 90},{goals},{row.errors},{row.passing}"
  })

  "Player,Pos,Club,League,Min,Goals,Errors,Pass %\n{lines.join("\n")}"
}

fn drawn_project(take recipe: Recipe, first: [Stage]) -> Project {
  var project = Project()
  project.recipe = recipe
  project.recipe.strengths["low"] = 55
  project.recipe.order = Stage.all.sorted_by(stage => first.find(stage) else first.size)
  project
}

// The proofs start from a position's samples. This covers the way there from the pasted text.
test "improving any cell of a pasted table never lowers that player's rating" (
  row: Drawn,
  others: List<Drawn>,
  recipe: Recipe,
  first: List<Stage>,
  by: Few,
) {
  project = drawn_project(recipe, first)
  was = rated_as(rate_table(table_of([row] + others), project), row.name.name).rating
  expect recipe.scale.has(was)
  for better in [
    Drawn { ..row, goals: row.goals.map(goals => min(goals + by, 30)) },
    Drawn { ..row, errors: max(row.errors - by, 0) },
    Drawn { ..row, passing: min(row.passing + by, 30) },
  ] {
    expect rated_as(rate_table(table_of([better] + others), project), row.name.name).rating >= was
  }
}

// Whether some of his club rows come to so many matches.
fn may_add_up(rows: [Drawn], name: Name, matches: Int) -> Bool {
  var sums = Set.of([0])
  for row in rows.filter(row => row.name == name and row.club != :total) {
    for sum in sums.keys() { sums.add(sum + row.matches) }
  }

  sums.has(matches)
}

test "a total row beside club rows that record its statistics changes nobody's rating" (
  row: Drawn,
  others: List<Drawn>,
  total: Drawn,
) {
  rows = [Drawn { ..row, club: :ash }] + others
  was = rate_table(table_of(rows), even_project())
  has_goals =
    rated_as(was, row.name.name).player.stints.counted.any(club => club.cells.has("goals"))
  added = Drawn {
    ..total,
    name: row.name,
    club: :total,
    goals: if has_goals { total.goals } else { none },
  }

  now = rate_table(table_of([added] + rows), even_project())
  expect rated_as(now, row.name.name).player.stints.counted.all(counted => counted.club != "total")

  // It may show that a club row which looked like a sum or a copy is neither.
  club_rows = rows.count(other => other.name == row.name and other.club != :total)
  had_doubts = rated_as(was, row.name.name).player.stints.counted.size < club_rows
  if had_doubts and may_add_up(rows, row.name, total.matches) { return }
  expect now.players.map(rated => (rated.player.key, season_of(rated).grade))
    == was.players.map(rated => (rated.player.key, season_of(rated).grade))
}

// Many of these begin or end alike, and `cell` lists a second position for some.
table Post       | position: Str    | cell: Str {
  centre_back    | "Centre-Back"    | "Centre-Back"
  centre_forward | "Centre-Forward" | "Centre-Forward/Left-Wing"
  centre         | "Centre"         | "Centre, Left-Back"
  left_back      | "Left-Back"      | "Left-Back / Left Winger"
  left_wing_back | "Left-Wing-Back" | "Left-Wing-Back"
  left_winger    | "Left Winger"    | "Left Winger"
  fly_half       | "Fly-half"       | "Fly-half"
  fly            | "Fly"            | "Fly-SH"
  guard          | "SG"             | "SG-PG"
  point_guard    | "PG"             | "PG-SG/Fly-half"
}

data Posted { post: Post, matches: Few, goals: Few }

test "a player is rated just as if the other positions weren't there" (players: List<Posted>) {
  header = "Player;Pos;Min;Goals\n"
  lines = List.filled_by(players.size, i => {
    player = players[i]
    (player.post, "{i};{player.post.cell};{player.matches * 90};{player.goals}\n")
  })

  for post in Post.all {
    own = lines.filter(line => line.0 == post)
    if own.is_empty() { continue }
    together = rate_table(header + lines.map(line => line.1).join(""), even_project())
    for alone in rate_table(header + own.map(line => line.1).join(""), even_project()).players {
      rated = rated_as(together, alone.player.name)
      expect season_of(rated).grade == season_of(alone).grade
        and rated.player.position.name == post.position
    }
  }
}

type Cell = number(Few) | zero | empty | unreadable

table Dash | text: Str {
  hyphen   | "-"
  en       | "–"
  em       | "—"
}

data Dashed { name: Name, club: Club, is_later: Bool, matches: Few, cell: Cell, dash: Dash }

// Two tables for one league, so that rows repeat and update each other, with transfers and totals.
// `zero` writes a row's cell, if that's a zero. Ed's cell may be the column's only number.
fn rate_dashed(
  rows: [Dashed],
  eds: [Str],
  stat: Str,
  is_rate: Bool,
  zero: fn(Dashed) -> Text,
) -> List<Text> {
  var project = even_project()
  project.recipe.senses[unicode.name_key(stat)] = Sense { is_rate }
  for is_later in [false, true] {
    var text = "Player,Club,Min,Tackles,{stat}\nEd,Ash,900,1,{eds[Int(is_later)]}"
    for row in rows.filter(row => row.is_later == is_later) {
      cell: Text = match row.cell {
        :number(number) => "{number}"
        :zero => zero(row)
        :empty => ""
        :unreadable => "x"
      }

      text.add("\n{row.name.name},{row.club.name},{row.matches * 90},1,{cell}")
    }

    project.save_table(none, "Top", text)
  }

  rate(project).players
    .map(rated => "{rated.player.name} {season_of(rated).grade.points} {rated.rating}")
}

test "in a counted statistic, writing dashes for zeros changes nobody's rating" (
  rows: List<Dashed>,
) {
  for (stat, eds) in [
    ("Goals", ["3", "3"]),
    ("Shots/blocks", ["3", "3"]),
    ("Goals", ["3", ""]),
    ("Goals", ["", ""]),
  ] {
    expect rate_dashed(rows, eds, stat, false, row => row.dash.text)
      == rate_dashed(rows, eds, stat, false, _ => "0")
  }
}

// Unreadable cells are left out, since there a dash can decide whether the column is a statistic.
test "in a rate, a dash is the same as an empty cell" (drawn: List<Dashed>) {
  rows = drawn.filter(row => row.cell is not :unreadable)
  for stat in ["Goals", "Pass %"] {
    for eds in [["3", "3"], ["3", ""], ["", ""]] {
      expect rate_dashed(rows, eds, stat, true, row => row.dash.text)
        == rate_dashed(rows, eds, stat, true, _ => "")
    }
  }
}
