test "Min is taken for the minutes before MP is" {
  expect find(["Player", "MP", "MIN"], :minutes) == 2
  expect find(["Player", "MP"], :minutes) == 1
  expect find(["Player", "Goals"], :minutes) is none
}

test "the usual labels for a season total are known" {
  expect is_total_label(
    each("TOT", "Total", "2TM", "3 Clubs", "2 teams", "(2 Squads)", "Season total")
  )
  expect not is_total_label(each("", "Tottenham", "1860 Munich", "76ers", "Totnes", "2"))
}

test "a statistic's sense is guessed from its name" {
  expect guess_sense("goals") == Sense {}
  expect guess_sense("pass %") == Sense { is_rate: true }
  expect guess_sense("goals conceded") == Sense { is_lower_better: true }
}
