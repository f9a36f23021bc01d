// Draws the seasons of several players of one name. One table tells them apart, and another, which
// has their tackles, doesn't.
import ../explaining/project_notes { doubt_note }
import ../helpers { is_in_doubt, project_of, roster_of, roster_of_adas }
import ../rules/steps { one }
import ./roster { Player, Roster }
import ./sheet { Sheet }

type Club = ash | elm | oak
type League = top | low | cup
data Spell { club: Club, league: League }

// What a total has in its club cell.
type Sign = label | listing | no_club | foreign_word

// `total` is only given if he has a second spell, and then it's in that spell's league.
data Career { first: Spell, second: Spell?, total: Sign?, has_club_tackles: Bool }
type Careers = List<Career> where 2 <= it.size <= 3

// With `both`, the first two share a year, and only their IDs part them.
type Tag = born | id | both

// `club` is none for a total, and `tackles` is different for every line.
data Drawn { person: Size, club: Club?, cell: Text, league: League, minutes: Int, tackles: Int }

// None of these happens to be a sum of the others.
const lengths = [613, 907, 149, 2311, 1201, 71]

fn Career.spells(self) -> List<Spell> { [some(@first), @second].filter_map(spell => spell) }

fn lines_of(careers: [Career], person: Size) -> List<Drawn> {
  spells = careers[person].spells()
  var lines = List.filled_by(spells.size, i => Drawn {
    person,
    club: spells[i].club,
    cell: spells[i].club.name,
    league: spells[i].league,
    minutes: lengths[2 * person + i],
    tackles: 10 * person + i,
  })

  (some(sign), some(last)) = (careers[person].total, careers[person].second) else return lines
  lines.push(Drawn {
    person,
    club: none,
    cell: match sign {
      :label => "2 Clubs"
      :listing => lines.map(line => line.cell).join(" / ")
      :no_club => ""
      :foreign_word => "Gesamt"
    },
    league: last.league,
    minutes: lines.sum(line => line.minutes),
    tackles: 10 * person + 2,
  })

  lines
}

// Their goals say who they are.
fn told_apart(lines: [Drawn], tag: Tag) -> Sheet {
  rows = lines.map(line => {
    cells: Text = match tag {
      :born => "{1990 + line.person},"
      :id => ",{line.person}"
      :both => "{1990 + line.person / 2},{line.person}"
    }

    "Ada,{cells},{line.cell},{line.league.name},{line.minutes},{line.person}"
  })

  Sheet.read("", "Player,Born,ID,Club,League,Min,Goals\n{rows.join("\n")}")
}

fn not_told_apart(lines: [Drawn]) -> Sheet {
  rows = lines.map(line => "Ada,{line.cell},{line.league.name},{line.minutes},{line.tackles}")
  Sheet.read("", "Player,Club,League,Min,Tackles\nBo,Ash,top,90,99\n{rows.join("\n")}")
}

fn who_has(roster: Roster, stat: Str, figure: Int) -> Player? {
  roster.players.first_where(player => {
    (player.stints.counted + player.stints.set_aside).any(
      row => row.cells.get(stat) == figure * one
    )
  })
}

fn is_settled(line: Drawn, careers: [Career]) -> Bool {
  careers.count(career => career.spells().any(spell => spell.club == line.club)) == 1
    or careers.count(career => career.spells().any(spell => spell.league == line.league)) == 1
}

test "a row goes to its own player or is in doubt, and no total ever adds minutes or a player" (
  careers: Careers,
  tag: Tag,
  totals_told_apart: Set<Bool>,
  is_reversed: Bool,
) {
  all = List.filled_by(careers.size, person => lines_of(careers, person)).flat_map(lines => lines)
  tagged = all.filter(line => line.club is not none or totals_told_apart.has(line.person == 0))
  bare = all.filter(line => line.club is none or careers[line.person].has_club_tackles)
  var sheets: List<Sheet> = [told_apart(tagged, tag), not_told_apart(bare)]
  if is_reversed { sheets.reverse() }
  roster = Roster.of(sheets)

  people = List.filled_by(careers.size, i => who_has(roster, "goals", i) else panic("he's listed"))
  for i, player in people {
    spells = all.filter(line => line.person == i and line.club is not none)
    expect player.stints.minutes() == spells.sum(line => line.minutes)
  }

  for line in bare {
    found = who_has(roster, "tackles", line.tackles)?.name
    if is_settled(line, careers) {
      expect found == people[line.person].name
    } else {
      expect found is none or found == "Ada"
    }
  }

  unsettled = bare.filter(line => not is_settled(line, careers))
  spells = unsettled.filter(line => line.club is not none)
  extra = roster.players.filter(player => player.name != "Bo" and not people.has(player))
  expect extra.map(
    player => (player.name[..], player.stints.minutes(), is_in_doubt(roster, player))
  ) == if spells.is_empty() { [] } else { [("Ada", spells.sum(line => line.minutes), true)] }
  if not unsettled.is_empty() { expect doubt_note(roster.doubts) is not none }
}

const columns = "Born,ID,Club,Min"

// The players and their minutes, with a question mark for a doubt, and then what's left out.
fn gathered(tables: [Str]) -> Text {
  roster = roster_of_adas(columns, tables)
  players = roster.players.map(player => {
    "{player.name} {player.stints.minutes()}{if is_in_doubt(roster, player) { "?" } else { "" }}"
  })

  left_out = roster.doubts.filter_map(doubt => {
    if doubt.subject is :name(name) { some("no {name}") } else { none }
  })

  (players + left_out).join(", ")
}

const two = "Top: 1999,,Ash,1800; 1999,,Elm,900; 2004,,Yew,500"
const two_listed = "Ada (1999) 2700, Ada (2004) 500"

test "a total that could be either's is left out, whatever gives it away" {
  total = each("TOT", "Gesamt", "Ash / Elm", "")
  expect gathered(["{two}; ,,{total},2700"]) == "{two_listed}, no Ada"
  expect gathered([two, "Top: ,,Ash,1800; ,,Elm,900; ,,{total},2700"]) == "{two_listed}, no Ada"
  expect gathered([two, "Top: ,,Oak,100; ,,{total},2700"]) == "{two_listed}, Ada 100?"
}

test "a total is left out if it repeats the minutes of one who never played for his other club" {
  idle = "Top: 1999,,Ash,0; 1999,,Elm,900; 2004,,Yew,500"
  expect gathered(["{idle}; ,,Gesamt,900"]) == "Ada (1999) 900, Ada (2004) 500, no Ada"
}

test "a League field marks an unsettled row as a total, unless it marks all of the name's rows" {
  expect gathered([two, "Total: ,,Oak,100"]) == "{two_listed}, no Ada"
  expect gathered([two, "Total: ,,Ash,2700"]) == two_listed
  expect gathered([two.replace("Top", "Total"), "Total: ,,Oak,100"]) == "{two_listed}, Ada 100?"
}

test "a row with no club that only repeats a spell isn't taken for a total" {
  expect gathered([two, "Top: ,,,500"]) == "{two_listed}, Ada 500?"
}

test "a total's label isn't a club that two rows can share" {
  label = each("TOT", "Gesamt")
  expect gathered([
    "Top: 1999,,Ash,1800; 1999,,Elm,900; 1999,,{label},2700",
    "Low: 2004,,Yew,500; 2004,,Oak,200; ,,{label},700",
  ]) == "Ada (1999) 2700, Ada (2004) 700"
}

test "the club comes before the league" {
  expect gathered(["Top: 1999,,Ash,900", "Cup: 2004,,Yew,500; ,,Ash,90"])
    == "Ada (1999) 990, Ada (2004) 500"
}

test "a row with a year and no id goes to one of that year" {
  twins = "Top: 1999,7,Ash,900; 1999,8,Elm,800; 2004,9,Oak,500"
  listed = "Ada (1999) (7) 900, Ada (1999) (8) 800, Ada (2004) 500"
  expect gathered([twins, "Top: 1999,,Elm,800"]) == listed
  expect gathered([twins, "Top: 1999,,Oak,100"]) == "{listed}, Ada (1999) 100?"
}

test "an id in the same table says whose a row with no year is, or that it's neither's" {
  both = "Top: 1999,7,Ash,900; 2004,8,Yew,500"
  expect gathered(["{both}; ,7,Yew,100"]) == "Ada (1999) 1000, Ada (2004) 500"
  expect gathered(["{both}; ,9,Ash,100"]) == "Ada (1999) 900, Ada (2004) 500, Ada 100"
  expect gathered(["{both}; ,9,Oak,100", "Top: ,,Oak,200"])
    == "Ada (1999) 900, Ada (2004) 500, Ada 200"
  expect gathered([two, "Top: ,7,Ash,1800; ,7,TOT,2700"]) == two_listed
}

test "two ids in one table never go to one player" {
  apart = ["Top: 1999,,Ash,900", "Low: 2004,,Yew,500"].list()
  listed = "Ada (1999) 900, Ada (2004) 500"
  expect gathered(apart + ["Top: ,7,Ash,900; ,8,Oak,100"]) == "{listed}, Ada (8) 100?"
  expect gathered(apart + ["Top: ,7,Ash,900; ,8,Ash,100"]) == "{listed}, Ada (7) 900?, Ada (8) 100?"
}

test "a row's id from another table doesn't replace the one that an override goes by" {
  roster = roster_of_adas(columns, [
    "Top: ,x,Ash,900",
    "Top: 1999,7,Ash,900; 1999,8,Elm,800; 2004,9,Oak,500",
  ])
  expect roster.players.map(player => player.identity.id else "") == ["7", "8", "9"]
}

test "namesakes are told apart by their years of birth" {
  text =
    "Player,Born,Club,Min,Goals\nDanilo,1991,Ash,900,1\nDanilo,2001,Elm,800,4\nAda,1999,Ash,90,0"
  expect roster_of(project_of([("Coast", text)])).players.map(player => player.name)
    == ["Danilo (1991)", "Danilo (2001)", "Ada"]
}

test "a year of birth separates namesakes in two leagues, but each league's own id doesn't" {
  for (column, names) in [("Born", "Danilo (1991), Danilo (2001)"), ("ID", "Danilo")] {
    top = "Player,{column},Club,Min,Goals"
    found = roster_of(project_of([
      ("Coast", "{top}\nDanilo,1991,Ash,900,1"),
      ("Isles", "{top}\nDanilo,2001,Elm,800,4"),
    ]))
    expect found.players.map(player => player.name).join(", ") == names
  }

  text = "Player,ID,Club,Min,Goals\nDanilo,7,Ash,900,1\nDanilo,8,Elm,800,4"
  expect roster_of(project_of([("Coast", text)])).players.map(player => player.name)
    == ["Danilo (7)", "Danilo (8)"]
}
