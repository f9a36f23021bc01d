test "Min is taken for the minutes before MP is" {
  expect find(["Player", "MP", "MIN"], :minutes) == 2
  expect find(["Player", "MP"], :minutes) == 1
  expect find(["Player", "Goals"], :minutes) is none
}

test "the usual labels for a season total are known" {
  expect is_total_label(
    each("TOT", "Total", "2TM", "3 Clubs", "2 teams", "(2 Squads)", "Season total")
  )
  expect not is_total_label(each("", "Tottenham", "1860 Munich", "76ers", "Totnes", "2"))
}

test "a statistic's sense is guessed from its name" {
  expect guess_sense("goals") == Sense {}
  expect guess_sense("pass %") == Sense { is_rate: true }
  expect guess_sense("goals conceded") == Sense { is_lower_better: true }
}

table Noun  | words: Str         | is_fault: Bool {
  saves     | "saves"            | false
  keeping   | "goalkeeper saves" | false
  sweeping  | "sweeper actions"  | false
  passes    | "accurate passes"  | false
  drawn     | "fouls drawn"      | false
  fouled    | "times fouled"     | false
  forced    | "turnovers forced" | false
  fouls     | "fouls"            | true
  own_goals | "own goals"        | true
  cards     | "yellow cards"     | true
  duels     | "duels lost"       | true
}

// Each has a place for the noun.
const totals = ["*", "total *", "* (season)"]

const rates = [
  "* %", "*%", "* pct", "* percent", "* percentage", "percentage of *", "* accuracy", "* rate",
  "* ratio", "*/90", "* per 90", "* per90", "* p90", "* (per match)", "avg *", "average *",
]

test "a name's sense comes from its words, however they're put together" (
  noun: Noun,
  form: u8,
  is_rate: Bool,
  has_underscores: Bool,
) {
  pattern = if is_rate { rates[form % rates.size] } else { totals[form % totals.size] }
  name = pattern.replace("*", noun.words).replace(" ", if has_underscores { "_" } else { " " })
  expect guess_sense(name) == Sense { is_rate, is_lower_better: noun.is_fault }
}

test "neither the marks around a label nor the kind of space in it change what it is" {
  (cell, is_total) =
    each(("TOT", true), ("2 Clubs", true), ("All competitions", true), ("1860 Munich", false))
  pattern = each("_", "_:", "_ :", "_*", "[_]", "- _ -")
  spaced = cell.replace(" ", each(" ", "  ", "\u{a0}"))
  expect is_total_label(pattern.replace("_", spaced)) == is_total
}

fn spelled(name: Str) -> Text {
  "{name.replace(" ", each(" ", "_", "\u{a0}"))}{each("", ".", ":")}"
}

test "a column keeps its role however its name is punctuated" {
  role = each(Role.all)
  name = each(role.names.split('|').list())
  expect find(["Goals", spelled(name.upper_ascii()), "MP"], role) == 1
}

test "how often he played is never a statistic, and what he did in those matches is" {
  how_often = each("Matches played", "Games played", "Games started", "Appearances", "Pld", "No")
  expect is_about_the_player(spelled(how_often))
  expect not is_about_the_player(each("Goals per game", "Passes played", "Games won", "+/-", "%"))
}
