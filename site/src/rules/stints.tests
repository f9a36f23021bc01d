import ./steps { one }

fn row(club: Str, minutes: Int, is_total: Bool = false) -> Row {
  Row { club, league: "", league_key: "", position: "FW", minutes, cells: Map(), is_total }
}

fn clubs(rows: [Row]) -> List<Text> { rows.map(row => row.club) }

test "a total is set aside beside club rows, wherever it stands" {
  stints = Stints.of([row("Ash", 600), row("TOT", 1500, is_total: true), row("Elm", 900)])
  expect clubs(stints.counted) == ["Ash", "Elm"] and clubs(stints.set_aside) == ["TOT"]
  expect stints.minutes() == 1500
}

test "a total is set aside even if a club row is missing" {
  expect Stints.of([row("TOT", 1500, is_total: true), row("Ash", 600)]).minutes() == 600
}

test "with only totals, the fullest one counts" {
  stints = Stints.of([row("2TM", 900, is_total: true), row("3TM", 1500, is_total: true)])
  expect clubs(stints.counted) == ["3TM"] and clubs(stints.set_aside) == ["2TM"]
}

const two_clubs = [
  Spell { amount: 80 * one, minutes: 300, strength: 60 },
  Spell { amount: 40 * one, minutes: 900, strength: 100 },
]

test "counts add up, and the leagues are blended by minutes" {
  played = Played { minutes: 1200, strength: 90 }
  expect combined(two_clubs, Sense {}) == Sample { amount: 120 * one, played }
}

test "a rate is averaged by minutes" {
  expect combined(two_clubs, Sense { is_rate: true })?.amount == 50 * one
}

test "with no minutes there's no sample" {
  expect combined([Spell { amount: one, minutes: 0, strength: 100 }], Sense {}) is none
}
