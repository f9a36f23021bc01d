import ../helpers { is_in_doubt, roster_of_adas }
import ../rules/project { Project }
import ./numbers { Mark }
import ./roster { Roster }
import ./sheet { Sheet }

fn kinds(tables: [Str]) -> List<Kind> {
  roster_of_adas("Club,Min,Pos,Born,League", tables).doubts.map(doubt => doubt.kind)
}

test "the same club and minutes under two leagues are in doubt, if he played" {
  expect kinds(["Top: Ash,900", "Low: {each("Ash", "ASH", "")},900"]) == [:counted_twice]
  expect kinds(["Top: Ash,900,,,Cup; Ash,900"]) == [:counted_twice]
  expect kinds(["Top: Ash,900", each("Low: Elm,900", "Low: Ash,901", "top: Ash,900")]).is_empty()
  expect kinds(["Top: Ash,0", "Low: Ash,0"]).is_empty()
}

test "a total that's set aside is in doubt if it's longer or shorter than his club rows" {
  total = each("TOT,1502", "TOT,1498", ",700", "Ash / Elm,2000")
  expect kinds(["Top: Ash,600; Elm,900; {total}"]) == [:odd_total]
  expect kinds(["Top: Ash,900; TOT,901"]) == [:odd_total]
  expect kinds(["Top: TOT,900", "Low: TOT,1200"]) == [:odd_total]
}

test "a total isn't in doubt if it adds up his league, its table or the season, or is all he has" {
  expect kinds(["Top: Ash,600; Elm,900; TOT,{each(1499, 1500, 1501)}", "Low: Oak,100"]).is_empty()
  expect kinds(["Top: Ash,600", "Top: Elm,900", "Top: TOT,1500", "Low: Oak,100"]).is_empty()
  expect kinds(["Home: Ash,600,,,Top; Elm,900,,,Low; TOT,1500", "Away: Oak,100"]).is_empty()
  expect kinds(["Top: Ash,600", "Low: Elm,900", "All: TOT,1500"]).is_empty()
  expect kinds(["Top: Ash,600; Elm,250; TOT,850", "Top: Ash,600; Elm,900"]).is_empty()
  expect kinds(["Top: Ash,900; Elm,1; TOT,900"]).is_empty()
  expect kinds(["Top: Ash,900; TOT,900"]).is_empty() and kinds(["Top: TOT,900"]).is_empty()
}

test "two positions in two leagues are in doubt, unless both rows have a Born" {
  expect kinds(["Top: Ash,900,GK,{each("", "-", "1991")}", "Low: Oak,800,FW"]) == [:two_positions]
  expect kinds(["Top: Ash,900,GK,1991", "Low: Oak,800,FW,{each(1991, 2001)}"]).is_empty()
  expect kinds(["Top: Ash,900,GK,1991", "Top: Ash,900,GK", "Low: Oak,800,FW,1991"]).is_empty()
  expect kinds(["Top: Ash,900,GK", each("Top: Oak,800,FW", "Low: Oak,800,gk", "Low: Oak,800")])
    .is_empty()
  expect kinds(["Top: Ash,900,GK", "Low: TOT,900,FW"]).is_empty()
}

type Club = ash | elm | tot
type Matches = Int where 0 <= it <= 4
type Spells = List<(Club, Matches)> where 1 <= it.size <= 3

// These are the harms, worded without the rules.
test "a table that's pasted under two leagues never adds minutes in silence" (spells: Spells) {
  rows = spells.map(((club, matches)) => "Ada,{club.name},{matches * 90},1").join("\n")
  sheets = ["Top", "Top defence"].map(title => Sheet.read(title, "Player,Club,Min,Goals\n{rows}"))
  (once, twice) = (Roster.of(sheets[..1]), Roster.of(sheets))
  ada = twice.players[0]
  expect ada.stints.minutes() <= once.players[0].stints.minutes() or is_in_doubt(twice, ada)
}

test "a spell at Tottenham, of another length than the others together, is never lost in silence" (
  tottenham: Matches,
  others: List<Matches>,
) {
  spells = others.first_items(3)
  rows = List.filled_by(spells.size, at => "Club {at},{spells[at] * 90 + at + 1}")
  if rows.is_empty() { return }
  expect kinds(["Top: TOT,{tottenham * 90 + 45}; {rows.join(";")}"]).has(:odd_total)
}

// The doubts of two tables that have these cells, as in "fractions|".
fn table_kinds(stat: Str, first: Str, second: Str, mark: Mark? = none) -> Text {
  var project = Project()
  for cells in [first, second] {
    lines = cells.split(' ').list().map(cell => "Ada;90;1;{cell}")
    project.save_table(none, "Top", "Player;Min;Goals;{stat}\n{lines.join("\n")}", mark: mark)
  }

  found = about_tables(project.tables, project.tables.map(table => table.read()))
  List
    .filled_by(2, at => {
      found
        .filter(doubt => doubt.subject == :table(at))
        .map(doubt => Text(doubt.kind.name))
        .join(" ")
    })
    .join("|")
}

test "percentages are in doubt if they're all 1 or less, and another table's aren't" {
  expect table_kinds(each("Pass %", "FG Pct"), "0.9 1 -", "0.5 1.01") == "fractions|"
  expect table_kinds("Pass %", "50", "0") == "|fractions"
  expect table_kinds("Pass %", each("0.9 2", "-", ""), "50") == "|"
  expect table_kinds("Pass %", "0.9", "1") == "|" and table_kinds("xG", "0.9", "50") == "|"
}

test "a number that can be read two ways is in doubt if its table has no mark" {
  expect table_kinds("Passes", "1.234 980", "1.25") == "no_mark|"
  expect table_kinds("Passes", "1,234 0.5", "1234") == "no_mark|"
  expect table_kinds("Passes", "1.234", "1,234", mark: each(Mark.all)) == "|"
  expect table_kinds("Pass %", "71.429", "50") == "|"
}
