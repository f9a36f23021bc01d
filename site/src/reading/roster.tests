import ../rules/steps { Sense, one }

const header = "Player,Pos,Club,Min,Goals"

fn roster(tables: [(Str, Str)]) -> Roster {
  Roster.of(tables.map(((title, text)) => Sheet.read(title, text)))
}

// The minutes and the goals that count for the only player.
fn season(tables: [(Str, Str)]) -> (Int, Int) {
  [player] = roster(tables).players else panic("there's one player")
  goals = player.stints.counted.sum(row => Int(row.cells.get("goals") else 0))
  (player.stints.minutes(), goals / one)
}

test "a total isn't added to the club rows, whatever it's called and wherever it stands" {
  label = each("TOT", "2 Clubs", "", "-", "Gesamt", "Ash / Elm", "Elm")
  var rows: List<Text> = ["Ada,FW,Ash,600,2", "Ada,FW,Elm,900,5"]
  rows.insert(each(0..=2), "Ada,FW,{label},1500,7")
  text = "{header}\n{rows.join("\n")}"
  expect season([("Coast", text)]) == (1500, 7)
  expect season([("Coast", text), ("Coast", text)]) == (1500, 7)
}

test "a total is known even if its minutes are a little off" {
  label = each("TOT", "", "Ash / Elm")
  text = "{header}\nAda,FW,Ash,600,2\nAda,FW,Elm,900,5\nAda,FW,{label},1501,7"
  expect season([("Coast", text)]) == (1500, 7)
}

test "a total may be in another table than the club rows" {
  total = "{header}\nADA,FW,{each("Total", "Elm", "")},1500,7"
  expect season([
    ("Coast", "{header}\nAda,FW,Ash,600,2"),
    ("Isles", "{header}\nAda,FW,Elm,900,5"),
    (each("Isles", "Everywhere"), total),
  ]) == (1500, 7)
}

test "one league's total is set aside, and his club in another league still counts" {
  coast = "{header}\nAda,FW,Ash,600,2\nAda,FW,Elm,900,5\nAda,FW,{each("2TM", "Gesamt")},1500,7"
  expect season([("Coast", coast), ("Isles", "{header}\nAda,FW,Oak,100,1")]) == (1600, 8)
}

test "a total with no club rows is his season" {
  expect season([("Coast", "{header}\nAda,FW,TOT,1500,7")]) == (1500, 7)
}

test "two spells at one club both count, but a later table's figures replace an earlier one's" {
  expect season([("Coast", "{header}\nAda,FW,Ash,600,2\nAda,FW,Ash,300,1")]) == (900, 3)
  expect season([("Coast", "{header}\nAda,FW,Ash,600,2"), ("coast", "{header}\nAda,FW,Ash,900,3")])
    == (900, 3)
}

test "a second table for a league adds its columns, and not its minutes" {
  found = roster([("Coast", "{header}\nAda,FW,Ash,600,2"), ("Coast", "Player,Min,Tkl\nAda,600,9")])
  [row] = found.players[0].stints.counted else panic("there's one row")
  expect (row.club, row.minutes, row.cells.keys()) == ("Ash", 600, ["goals", "tackles"])
  expect found.stats.map(stat => stat.name) == ["Goals", "Tackles"]
}

test "namesakes are told apart by their years of birth" {
  text =
    "Player,Born,Club,Min,Goals\nDanilo,1991,Ash,900,1\nDanilo,2001,Elm,800,4\nAda,1999,Ash,90,0"
  expect roster([("Coast", text)]).players.map(player => player.name)
    == ["Danilo (1991)", "Danilo (2001)", "Ada"]
}

test "a year of birth separates namesakes in two leagues, but each league's own id doesn't" {
  for (column, names) in [("Born", "Danilo (1991), Danilo (2001)"), ("ID", "Danilo")] {
    top = "Player,{column},Club,Min,Goals"
    found =
      roster([("Coast", "{top}\nDanilo,1991,Ash,900,1"), ("Isles", "{top}\nDanilo,2001,Elm,800,4")])
    expect found.players.map(player => player.name).join(", ") == names
  }

  text = "Player,ID,Club,Min,Goals\nDanilo,7,Ash,900,1\nDanilo,8,Elm,800,4"
  expect roster([("Coast", text)]).players.map(player => player.name)
    == ["Danilo (7)", "Danilo (8)"]
}

test "a player's position is that of his longest row" {
  found =
    roster([("Coast", "{header}\nBo,FW,Ash,90,0\nAda,MF,Ash,600,2\nAda,fw,Elm,900,5\nCy,,Ash,9,0")])
  expect found.players.map(player => player.position.name) == ["FW", "FW", "Any"]
  expect found.players[1].clubs() == "Ash, Elm" and found.players[1].leagues() == "Coast"
}

test "rows past the limit are left out, and counted" {
  text = "{header}\n" + List.filled_by(5003, i => "Player {i},FW,Ash,90,1").join("\n")
  found = roster([("Coast", text)])
  expect (found.players.size, found.left_out.size) == (5000, 3)
}

test "a hyphenated position is one position, in capitals or not" {
  found = roster([("Coast", "{header}\nAda,Centre-Back,Ash,90,0\nBo,CENTRE-BACK,Ash,90,0")])
  expect found.positions.map(position => position.name) == ["Centre-Back"]
}

test "a later table's dash replaces a count but not a rate, and a later number replaces a dash" {
  for (earlier, later, count, rate) in [("2", "-", 0, 2), ("-", "3", 3, 3)] {
    tables = [earlier, later].map(cell => "{header}\nAda,FW,Ash,600,{cell}\nBo,FW,Ash,90,1")
    [row] = roster([("Coast", tables[0]), ("Coast", tables[1])]).players[0].stints.counted
      else panic("there's one row")
    expect row.amount("goals", Sense {}) == count * one
    expect row.amount("goals", Sense { is_rate: true }) == rate * one
  }
}
