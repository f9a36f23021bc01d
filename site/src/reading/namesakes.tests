// Draws the seasons of several players of one name. One table tells them apart, and another, which
// has their tackles, doesn't.
import ../explaining/story { doubt_note }
import ../rules/steps { one }
import ./roster { Player, Roster }
import ./sheet { Sheet }

type Club = ash | elm | oak
type League = top | low | cup
data Spell { club: Club, league: League }

// What a total has in its club cell.
type Sign = label | listing | no_club | foreign_word

// `total` is only given if he has a second spell, and then it's in that spell's league.
data Career { first: Spell, second: Spell?, total: Sign?, has_club_tackles: Bool }
type Careers = List<Career> where 2 <= it.size <= 3

// With `both`, the first two share a year, and only their IDs part them.
type Tag = born | id | both

// `club` is none for a total, and `tackles` is different for every line.
data Drawn { person: Size, club: Club?, cell: Text, league: League, minutes: Int, tackles: Int }

// None of these happens to be a sum of the others.
const lengths = [613, 907, 149, 2311, 1201, 71]

fn Career.spells(self) -> List<Spell> { [some(@first), @second].filter_map(spell => spell) }

fn lines_of(careers: [Career], person: Size) -> List<Drawn> {
  spells = careers[person].spells()
  var lines = List.filled_by(spells.size, i => Drawn {
    person,
    club: spells[i].club,
    cell: spells[i].club.name,
    league: spells[i].league,
    minutes: lengths[2 * person + i],
    tackles: 10 * person + i,
  })

  (some(sign), some(last)) = (careers[person].total, careers[person].second) else return lines
  lines.push(Drawn {
    person,
    club: none,
    cell: match sign {
      :label => "2 Clubs"
      :listing => lines.map(line => line.cell).join(" / ")
      :no_club => ""
      :foreign_word => "Gesamt"
    },
    league: last.league,
    minutes: lines.sum(line => line.minutes),
    tackles: 10 * person + 2,
  })

  lines
}

// Their goals say who they are.
fn told_apart(lines: [Drawn], tag: Tag) -> Sheet {
  rows = lines.map(line => {
    cells: Text = match tag {
      :born => "{1990 + line.person},"
      :id => ",{line.person}"
      :both => "{1990 + line.person / 2},{line.person}"
    }

    "Ada,{cells},{line.cell},{line.league.name},{line.minutes},{line.person}"
  })

  Sheet.read("", "Player,Born,ID,Club,League,Min,Goals\n{rows.join("\n")}")
}

fn not_told_apart(lines: [Drawn]) -> Sheet {
  rows = lines.map(line => "Ada,{line.cell},{line.league.name},{line.minutes},{line.tackles}")
  Sheet.read("", "Player,Club,League,Min,Tackles\nBo,Ash,top,90,99\n{rows.join("\n")}")
}

fn who_has(roster: Roster, stat: Str, figure: Int) -> Player? {
  roster.players.first_where(player => {
    (player.stints.counted + player.stints.set_aside).any(
      row => row.cells.get(stat) == figure * one
    )
  })
}

fn is_settled(line: Drawn, careers: [Career]) -> Bool {
  careers.count(career => career.spells().any(spell => spell.club == line.club)) == 1
    or careers.count(career => career.spells().any(spell => spell.league == line.league)) == 1
}

test "a row goes to its own player or is in doubt, and no total ever adds minutes or a player" (
  careers: Careers,
  tag: Tag,
  totals_told_apart: Set<Bool>,
  is_reversed: Bool,
) {
  all = List.filled_by(careers.size, person => lines_of(careers, person)).flat_map(lines => lines)
  tagged = all.filter(line => line.club is not none or totals_told_apart.has(line.person == 0))
  bare = all.filter(line => line.club is none or careers[line.person].has_club_tackles)
  var sheets: List<Sheet> = [told_apart(tagged, tag), not_told_apart(bare)]
  if is_reversed { sheets.reverse() }
  roster = Roster.of(sheets)

  people = List.filled_by(careers.size, i => who_has(roster, "goals", i) else panic("he's listed"))
  for i, player in people {
    spells = all.filter(line => line.person == i and line.club is not none)
    expect player.stints.minutes() == spells.sum(line => line.minutes)
  }

  for line in bare {
    found = who_has(roster, "tackles", line.tackles)?.name
    if is_settled(line, careers) {
      expect found == people[line.person].name
    } else {
      expect found is none or found == "Ada"
    }
  }

  unsettled = bare.filter(line => not is_settled(line, careers))
  spells = unsettled.filter(line => line.club is not none)
  extra = roster.players.filter(player => player.name != "Bo" and not people.has(player))
  expect extra.map(player => (player.name[..], player.stints.minutes(), player.doubts.is_empty()))
    == if spells.is_empty() { [] } else { [("Ada", spells.sum(line => line.minutes), false)] }
  if not unsettled.is_empty() { expect doubt_note(roster, []) is not none }
}
