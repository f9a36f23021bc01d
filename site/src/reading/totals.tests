// The signs of a total. The first test draws a transferred player's season, writes it out with
// totals in the ways that tables do, and expects to get that season back.
import ../helpers { minutes_and_goals, roster_of_adas }
import ../rules/steps { one }
import ./roster { Roster }
import ./sheet { Sheet }

type League = top | low
type Goals = Int where 0 <= it <= 9
type Spells = List<(League, Goals)> where 2 <= it.size <= 4

// What a total has in its club cell, or for `league_label`, in its league cell.
type Sign = label | league_label | listing | no_club | foreign_word | last_club

// A season's total may be in one league's table, in all of them, or in a table of its own.
type Place = beside | in_each | apart

data Total { sign: Sign, place: Place, is_first: Bool, is_rounded: Bool }

// The same tables may have been pasted before, as they are or while his last spell was shorter.
type Earlier = nothing | same | shorter

data Season {
  spells: Spells,
  turn: u8,
  // He was listed at his first club, and never played.
  began_idle: Bool,
  is_one_table: Bool,
  league_total: Total?,
  season_total: Total?,
  earlier: Earlier,
}

data Line { club: Text, league: Text, minutes: Int, goals: Int }

// None of these happens to be a sum of the others.
const lengths = [613, 907, 149, 2311]

fn club_lines(season: Season, is_shorter: Bool) -> List<Line> {
  List.filled_by(season.spells.size, i => {
    (league, goals) = season.spells[i]
    is_idle = i == 0 and season.began_idle
    cut = if is_shorter and i == season.spells.size - 1 { 53 } else { 0 }
    Line {
      club: ["Ash", "Elm", "Oak", "Yew"][i],
      league: league.name,
      minutes: if is_idle { 0 } else { lengths[(i + season.turn) % 4] - cut },
      goals: if is_idle or cut > 0 { 0 } else { goals },
    }
  })
}

// `league` is empty for a whole season's total. Rounding may leave it a minute off.
fn total_line(parts: [Line], total: Total, league: Str) -> Line {
  is_off = total.is_rounded
    and (total.sign is :label | :league_label | :listing
      or parts.count(part => part.minutes > 0) >= 2)
  Line {
    club: match total.sign {
      :label => "{parts.size} Clubs"
      :listing => parts.map(part => part.club).join(" / ")
      :no_club => ""
      :foreign_word => "Gesamt"
      :last_club | :league_label => parts[parts.size - 1].club
    },
    league: if total.sign == :league_label { "Total" } else { league },
    minutes: parts.sum(part => part.minutes) + Int(is_off),
    goals: parts.sum(part => part.goals),
  }
}

fn put(edit tables: Map<Text, List<Line>>, name: Str, line: Line, is_first: Bool = false) {
  edit lines = tables.get_or_insert(name, [])
  lines.insert(if is_first { 0 } else { lines.size }, line)
}

// A table's title is its name up to any comma.
fn sheets_of(season: Season, is_shorter: Bool) -> List<Sheet> {
  clubs = club_lines(season, is_shorter)
  homes = clubs.map(club => Text(if season.is_one_table { "top" } else { club.league[..] }))
  var tables = Map<Text, List<Line>>()
  for i, club in clubs { put(edit tables, homes[i], club) }

  for league in League.all {
    parts = clubs.filter(club => club.league == league.name)
    if parts.size >= 2 and season.league_total is some(total) {
      home = if season.is_one_table { "top" } else { league.name }
      name: Text = if total.place == :apart { "{league.name}, totals" } else { home }
      put(edit tables, name, total_line(parts, total, league.name), is_first: total.is_first)
    }
  }

  if season.season_total is some(total) {
    names: List<Text> = match total.place {
      :beside => [homes[homes.size - 1]]
      :in_each => Set.of(homes).keys()
      :apart => ["everywhere"]
    }

    for name in names {
      put(edit tables, name, total_line(clubs, total, ""), is_first: total.is_first)
    }
  }

  tables.map((name, lines) => {
    rows = lines.map(line => "Ada,{line.club},{line.league},{line.minutes},{line.goals}")
    Sheet.read(name.cut(',').0, "Player,Club,League,Min,Goals\n{rows.join("\n")}")
  })
}

test "whatever totals stand beside his club rows, and wherever, just those rows count" (
  season: Season,
) {
  earlier = match season.earlier {
    :nothing => List<Sheet>()
    :same => sheets_of(season, false)
    :shorter => sheets_of(season, true)
  }

  [player] = Roster.of(earlier + sheets_of(season, false)).players else panic("there's one player")
  counted = player.stints.counted.map(row => Line {
    club: row.club,
    league: row.league,
    minutes: row.minutes,
    goals: (row.cells.get("goals") else 0) / one,
  })

  clubs = club_lines(season, false)
  expect counted.sum(line => line.minutes) == clubs.sum(line => line.minutes)
  expect counted.sum(line => line.goals) == clubs.sum(line => line.goals)

  // Beside an idle spell, a total and a club row can have the same figures, and either will do.
  if not season.began_idle { expect counted.sorted_by(line => line.club[..]) == clubs }
}

type Matches = Int where 1 <= it <= 4
type ShortSpells = List<(League, Matches)> where 2 <= it.size <= 4

// With so few matches, one club's minutes are often the sum of the others'.
test "no club row is taken for a total, if they all add up to one" (
  spells: ShortSpells,
  is_labeled: Bool,
) {
  var text = "Player,Club,League,Min,Goals"
  for i, (league, matches) in spells { text.add("\nAda,Club {i},{league.name},{matches * 90},1") }

  minutes = spells.sum(spell => spell.1 * 90)
  text.add("\nAda,{if is_labeled { "TOT" } else { "Gesamt" }},,{minutes},{spells.size}")
  stints = Roster.of([Sheet.read("Top", text)]).players[0].stints

  // If one of Low's rows is the sum of the rest there, that's the total, and "Gesamt" is a club.
  low = spells.filter(spell => spell.0 == :low).map(spell => spell.1 * 90)
  lost = low.max() else 0
  if not is_labeled and low.size >= 3 and low.sum() == 2 * lost {
    expect stints.set_aside.map(row => (row.league[..], Int(row.minutes))) == [("low", lost)]
  } else {
    expect stints.counted.size == spells.size and stints.minutes() == minutes
  }
}

type HomeSpells = List<Matches> where 2 <= it.size <= 3

test "a league's total is never counted, however long he played in another league" (
  home: HomeSpells,
  cameo: Matches?,
  is_home_first: Bool,
) {
  minutes = home.sum(matches => matches * 90)
  spells = List.filled_by(home.size, i => "Club {i},,{home[i] * 90}").join(";")
  for away in 90..=3000 by 90 {
    var tables: List<Text> = ["Top: {spells}; Gesamt,,{minutes}", "Low: Oak,,{away}"]
    if cameo is some(matches) { tables.push("Cup: Yew,,{matches * 90}") }
    if not is_home_first { tables.reverse() }
    found = counted_minutes(tables.map(table => table[..]))
    labeled = tables.map(table => table.replace("Gesamt", "TOT"))
    expect found == counted_minutes(labeled.map(table => table[..]))

    // A real spell may still happen to be the sum of the others, but not one that's longer than
    // that.
    rest = minutes + (cameo else 0) * 90
    if away > rest { expect found == rest + away }
  }
}

// Where a row is pasted: under a league, or under a total's label, with or without a league of its
// own.
type Heading = league | label | label_and_own_league
type Headings = List<Heading> where 1 <= it.size <= 4

test "rows under a total's label add no minutes, unless they're all that he has" (
  headings: Headings,
  is_one_table: Bool,
) {
  label = each("Total", "All competitions", "2 Leagues")
  var tables = Map<(Text, Int), List<Text>>(), marked = 0, unmarked = 0
  for i, heading in headings {
    title = if heading == :league { "Top" } else { label }
    own = if heading == :label_and_own_league { "Low" } else { "" }
    tables.get_or_insert((title, if is_one_table { 0 } else { i }), [])
      .push("Club {i},{own},{lengths[i]}")
    if heading == :label { marked += lengths[i] } else { unmarked += lengths[i] }
  }

  pasted = tables.map(((title, _), rows) => "{title}: {rows.join(";")}")
  expect counted_minutes(pasted.map(table => table[..]))
    == if unmarked > 0 { unmarked } else { marked }
}

type Club = ash | elm | oak
type Visits = List<(Club, Matches)> where 2 <= it.size <= 4

test "spells of any length add up to their total, with or without clubs to tell them apart" (
  visits: Visits,
  has_clubs: Bool,
  is_labeled: Bool,
  is_rounded: Bool,
  is_pasted_twice: Bool,
  total_at: u8,
) {
  minutes = visits.sum(visit => visit.1 * 90)
  var rows =
    visits.map(((club, matches)) => "{if has_clubs { club.name } else { "" }},,{matches * 90}")
  label = if is_labeled { "TOT" } else if has_clubs { "Gesamt" } else { "" }
  rows.insert(total_at % (rows.size + 1), "{label},,{minutes + Int(is_rounded)}")
  table = "Top: {rows.join(";")}"
  expect counted_minutes(List.filled(1 + Int(is_pasted_twice), table[..])) == minutes
}

type Pastes = List<Matches> where 1 <= it.size <= 5

test "of one club's row in several pastes, the latest counts, even if it's the sum of the others" (
  pastes: Pastes,
) {
  tables = pastes.map(matches => "Top: Ash,,{matches * 900}")
  expect counted_minutes(tables.map(table => table[..])) == pastes[pastes.size - 1] * 900
}

fn counted_minutes(tables: [Str]) -> Int {
  roster_of_adas("Club,League,Min", tables).players[0].stints.minutes()
}

test "a league's total is known in a table that has several leagues, and beside the season's" {
  rows = "Top: Ash,Top,600; Elm,Top,900; Gesamt,Top,1500; Oak,Low,100"
  expect counted_minutes([rows]) == 1600 and counted_minutes(["{rows}; Gesamt,,1600"]) == 1600
}

test "where minutes can be read in two ways, a league's sum is the total, unless a label says otherwise" {
  south = "South: Ash,,200; Elm,,700; Yew,,900"
  expect counted_minutes([south, "East: Gesamt,,1800"]) == 2700
  expect counted_minutes([south, each("East: Total,,1800", "Total: Gesamt,,1800")]) == 1800
}

// Low gives away the 1,400. Unless Top is then tried again, Yew passes for its table's sum.
test "a league's total is known once another league has given away the one that hid it" {
  top = "Ash,Top,200; Elm,Top,300; Gesamt,Top,500; Insgesamt,Top,1400"
  low = "Oak,Low,200; Yew,Low,1200; Insgesamt,Low,1400"
  expect counted_minutes(["Home: {top}; {low}", "Cup: Fir,,2000"]) == 3900
}

test "a season's total is known when each league's table has it" {
  expect counted_minutes(["Top: Ash,,600; Gesamt,,1500", "Low: Elm,,900; Gesamt,,1500"]) == 1500
}

test "a total is known after its table has been pasted again with newer figures" {
  club = each("Gesamt", "Elm")
  expect counted_minutes([
    "Top: Ash,,600; Elm,,250; {club},,850",
    "Top: Ash,,600; Elm,,900; {club},,1500",
  ]) == 1500
  expect counted_minutes([
    "Top: Ash,,600; Elm,,250",
    "Top: {club},,850",
    "Top: Ash,,600; Elm,,900",
    "Top: {club},,1500",
  ]) == 1500
}

test "a total isn't taken for newer figures when his first club's table comes last" {
  expect counted_minutes(["Low: Elm,,900", "Low: Elm,,1500", "Top: Ash,,600"]) == 1500
}

test "a total is known when he never played for one of his clubs" {
  expect counted_minutes(["Top: Ash,,0; Elm,,900; {each("Ash / Elm", "Gesamt")},,900"]) == 900
}

test "two spells at a club stay apart when a later table repeats one of them" {
  expect counted_minutes(["Top: Ash,,600; Ash,,250", "Top: Ash,,600"]) == 850
}

test "one club's rows for several competitions aren't taken for totals" {
  expect counted_minutes(["Top: Ash,League,0; Ash,Cup,90; Ash,Shield,90"]) == 180
  expect counted_minutes(["Top: Ash,Cup,90; Ash,Shield,90; Ash,Europe,180; Ash,League,2700"])
    == 3060
}

test "a total may add up just one table's leagues" {
  expect counted_minutes(["Home: Ash,Top,600; Elm,Low,900; Gesamt,,1500", "Away: Oak,,100"]) == 1600
}

test "a league's total vouches for its club rows, though he has another league" {
  expect counted_minutes(["Top: Ash,,90; Elm,,90; Oak,,180; TOT,,360", "Low: Yew,,100"]) == 460
}

// These minutes add up to nothing, so only the club cell can decide.
test "a row with no club is a total beside a club's row in its table or league, and nowhere else" {
  expect counted_minutes(["Top: Ash,Top,600; ,Low,1000"]) == 600
  expect counted_minutes(["Top: Ash,,600", "Top: ,,1000"]) == 600
  expect counted_minutes(["Top: Ash,,600", "Low: ,,1000"]) == 1600
}

test "a club cell that names only one of his other clubs isn't a total's" {
  expect counted_minutes(["Top: Ash,,600; Ash / Glimt,,1000"]) == 1600
}

test "club rows that have no minutes don't set aside the one row that has them" {
  expect counted_minutes(["Top: Ash,,0; Elm,,0; {each("", "Ash / Elm")},,1000"]) == 1000
}

test "a total is known when rounding has left it a minute off" {
  expect counted_minutes(["Top: Ash,,600; Elm,,900; Gesamt,,{each(1499, 1501)}"]) == 1500
  expect counted_minutes(["Top: Ash,,90; Elm,,90; Oak,,180; TOT,,361"]) == 360
}

test "a total is known beside two spells of one length, with no clubs to tell them apart" {
  expect counted_minutes(["Top: ,,900; ,,900; ,,1800"]) == 1800
  expect counted_minutes(["Top: Ash,,90; Elm,,300; Ash,,90; {each("Gesamt", "TOT")},,480"]) == 480
}

test "a label is known with a colon after it, in a club cell or as a footer" {
  expect counted_minutes(["Top: Ash,,600; Total:,,1500"]) == 600
  sheet = Sheet.read("Top", "Player,Min,Goals\nAda,90,1\n{each("Total:", "League Average")},900,9")
  expect sheet.entries.map(entry => entry.name) == ["Ada"]
}

test "a club row isn't a total if it's further off than rounding, or no longer than another" {
  expect counted_minutes(["Top: Ash,,600; Elm,,900; Oak,,1502"]) == 3002
  expect counted_minutes(["Top: Ash,,900; Elm,,900; Oak,,1"]) == 1801
}

test "a row that's twice in one table still counts once, unless his total needs both" {
  expect counted_minutes(["Top: Ash,,600; Ash,,600"]) == 600
  expect counted_minutes(["Top: Ash,,600; Ash,,600; Elm,,900; Gesamt,,1500"]) == 1500
}

test "a labeled total that adds up nothing doesn't hide those with no label" {
  rows = "Top: Ash,Top,600; Elm,Top,900; Gesamt,Top,1500; Oak,Low,100; Gesamt,,1600"
  expect counted_minutes([rows, "Later: TOT,,1700"]) == 1600
  expect counted_minutes(["Top: ,,900; ,,900; ,,1800; TOT,,1900"]) == 1800
  cameos = "Ash,Top,180; Elm,Top,180; Elm,Top,90; Oak,Low,90"
  expect counted_minutes(["Top: TOT,Top,180; {cameos}"]) == counted_minutes(["Top: {cameos}"])
}

const header = "Player,Pos,Club,Min,Goals"

test "a total isn't added to the club rows, whatever it's called and wherever it stands" {
  label = each("TOT", "2 Clubs", "", "-", "Gesamt", "Ash / Elm", "Elm")
  var rows: List<Text> = ["Ada,FW,Ash,600,2", "Ada,FW,Elm,900,5"]
  rows.insert(each(0..=2), "Ada,FW,{label},1500,7")
  text = "{header}\n{rows.join("\n")}"
  expect minutes_and_goals([("Coast", text)]) == (1500, 7)
  expect minutes_and_goals([("Coast", text), ("Coast", text)]) == (1500, 7)
}

test "a total is known even if its minutes are a little off" {
  label = each("TOT", "", "Ash / Elm")
  text = "{header}\nAda,FW,Ash,600,2\nAda,FW,Elm,900,5\nAda,FW,{label},1501,7"
  expect minutes_and_goals([("Coast", text)]) == (1500, 7)
}

test "a total may be in another table than the club rows" {
  total = "{header}\nADA,FW,{each("Total", "Elm", "")},1500,7"
  expect minutes_and_goals([
    ("Coast", "{header}\nAda,FW,Ash,600,2"),
    ("Isles", "{header}\nAda,FW,Elm,900,5"),
    (each("Isles", "Everywhere"), total),
  ]) == (1500, 7)
}

test "one league's total is set aside, and his club in another league still counts" {
  coast = "{header}\nAda,FW,Ash,600,2\nAda,FW,Elm,900,5\nAda,FW,{each("2TM", "Gesamt")},1500,7"
  expect minutes_and_goals([("Coast", coast), ("Isles", "{header}\nAda,FW,Oak,100,1")]) == (1600, 8)
}

test "a total with no club rows is his season" {
  expect minutes_and_goals([("Coast", "{header}\nAda,FW,TOT,1500,7")]) == (1500, 7)
}
