import ../rules/columns { max_players }
import ./sheet { Sheet }

// `playing` has this season's players, as "Player,Born,ID".
fn absent(list: Str, playing: [Str]) -> List<Player> {
  rows = playing.map(player => "900,1,FW,{player}").join("\n")
  roster = Roster.of([Sheet.read("Top", "Min,Goals,Pos,Player,Born,ID\n{rows}")])
  find(LastYear.read(list), roster).map(absentee => absentee.player)
}

fn names(list: Str, playing: [Str]) -> Text {
  absent(list, playing).map(player => player.name).join(", ")
}

test "someone who could be one of this season's players isn't absent" {
  list = "Player,Born,Rating\nDanilo,1991-05-03,80\nDanilo (2001),2001,60\nEve,,81"
  expect names(list, ["Bo"]) == "Danilo (1991), Danilo (2001), Eve"
  expect names(list, ["DANILO,2001", "eve,1999"]) == "Danilo (1991)"
  expect names(list, ["Danilo,3.6.1991", "Eve,1999", "Eve,2000"]) == "Danilo (2001)"
  expect names(list, ["Danilo"]) == "Eve"
}

test "he has his year after his name only if he has a namesake" {
  list = each(
    "Player,Born,Rating\nDanilo,1991,80",
    "Player,Born,Rating\nDanilo (1991),1991,80",
    "Player,Rating\nDanilo (1991),80",
  )
  expect names(list, ["Bo"]) == "Danilo" and absent(list, ["Bo"])[0].identity.year == "1991"
  expect names(list, ["Danilo,2001"]) == "Danilo (1991)"
  expect names(list, ["Danilo"]) == ""
}

test "namesakes of one year keep their dates or their ids, and either could be one who plays" {
  (list, shown) = each(
    ("Ada (1999-05-03),1999-05-03,80\nAda,1999-11-20,50", "Ada (1999-05-03), Ada (1999-11-20)"),
    ("Ada (7),1999,80\nAda (1999) (8),1999,50", "Ada (1999) (7), Ada (1999) (8)"),
    ("Ada (a),,80\nAda (b),,50", "Ada (a), Ada (b)"),
  )
  text = "Player,Born,Rating\n{list}"
  expect names(text, ["Bo"]) == shown
  expect names(text, [each("Ada", "Ada,1999,7", "Ada,1999-05-03")]) == ""
}

test "a bracket that was typed to tell two apart is part of the name" {
  list = "Player,Born,Rating\nDanilo,,80\nDanilo (Porto),,70\nBo (GK),,60\nBo (FW),,50"
  expect names(list, ["Danilo", "Bo (GK)"]) == "Danilo (Porto), Bo (FW)"
}

test "an ID column says which bracket is an id, and gives one to a twin who was alone" {
  list = "Player,Born,ID,Rating\nAda (7),,7,80\nBo (GK),,1,60\nBo (FW),,2,50\nDanilo,1991,8,70"
  expect absent(list, ["Cy"]).map(one => "{one.name}|{one.identity.name}|{one.identity.id else ""}")
    == ["Ada (7)|ada|7", "Bo (GK)|bo (gk)|1", "Bo (FW)|bo (fw)|2", "Danilo|danilo|8"]
}

test "0 minutes or a dash rule him out, and an empty cell doesn't" {
  list = "Player;Min;Rating\nA;0;1\nB;-;1\nC;0,0;1\nD;;1\nE;1;1\nF;n/a;1\nG;2.430;1"
  expect names(list, ["Bo"]) == "D, E, F, G"
}

test "his position is the first that the list gives, spelled as in the tables, or else blank" {
  list = "Player;Pos;Rating\nA;fw/MF;1\nB;Centre-Back;1\nC;;1"
  expect absent(list, ["Bo"]).map(player => player.position.name) == ["FW", "Centre-Back", ""]
}

test "someone whose row is past the limit isn't absent" {
  playing = List.filled_by(max_players + 1, i => "Player {i}")
  expect names("Player,Rating\nPlayer {max_players},70\nEve,81", playing) == "Eve"
}
