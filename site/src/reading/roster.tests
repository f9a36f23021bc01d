import ../helpers { project_of, roster_of }

const header = "Player,Pos,Club,Min,Goals"

test "a player's position is that of his longest row" {
  found = roster_of(project_of([
    ("Coast", "{header}\nBo,FW,Ash,90,0\nAda,MF,Ash,600,2\nAda,fw,Elm,900,5\nCy,,Ash,9,0"),
  ]))
  expect found.players.map(player => player.position.name) == ["FW", "FW", "Any"]
  expect found.players[1].clubs() == "Ash, Elm" and found.players[1].leagues() == "Coast"
}

test "rows past the limit are left out, and counted" {
  text = "{header}\n" + List.filled_by(5003, i => "Player {i},FW,Ash,90,1").join("\n")
  found = roster_of(project_of([("Coast", text)]))
  expect (found.players.size, found.left_out.size) == (5000, 3)
}

test "a hyphenated position is one position, in capitals or not" {
  found = roster_of(project_of([
    ("Coast", "{header}\nAda,Centre-Back,Ash,90,0\nBo,CENTRE-BACK,Ash,90,0"),
  ]))
  expect found.positions.map(position => position.name) == ["Centre-Back"]
}
