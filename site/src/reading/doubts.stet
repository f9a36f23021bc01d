// What the tables leave in doubt. The input can't settle it, so it changes no rating, and the
// designer is told.
import ../rules/stints { Row, Stints }
import ./repeats { Listed, is_same }
import ./totals

pub table Kind  | remedy: Str {
  counted_twice | "If that's one spell, give both rows the same League."
  odd_total     | "If it's a club, spell out its name. If it's a total, add the missing club row, or correct the minutes."
  two_positions | "Give both rows a Born year: the same one if he's one player, or each his own if they're two."
}

pub data Doubt { kind: Kind, sentence: Text }

// `settled` is what his rows `as_read` came to, and `stints` says which of those count.
pub fn about_a_player(settled: [Listed], as_read: [Listed], stints: Stints) -> List<Doubt> {
  if settled.size < 2 { return [] }
  clubs = settled.filter(one => not one.row.is_total)
  odd_totals = settled.filter(one => {
    one.row.is_total
      and stints.set_aside.any(row => row.place == one.places[0])
      and not totals.is_accounted_for(one, clubs, as_read)
  })

  [counted_twice(clubs), two_positions(clubs)].filter_map(doubt => doubt)
    + odd_totals.map(one => odd_total(one.row))
}

// The first two of his rows, in different leagues, that are alike in this way.
fn in_two_leagues(clubs: [Listed], are_alike: fn(Listed, Listed) -> Bool) -> (Row, Row)? {
  for at, a in clubs {
    for b in clubs[at + 1..] {
      if a.row.league_key != b.row.league_key and are_alike(a, b) { return (a.row, b.row) }
    }
  }

  none
}

fn counted_twice(clubs: [Listed]) -> Doubt? {
  (a, b) = try in_two_leagues(clubs, (one, other) => {
    one.row.minutes > 0 and repeats.is_same_spell(one.row, other.row)
  })

  sentence = "“{a.label()}” is counted under both {a.league} and {b.league}."
  Doubt { kind: :counted_twice, sentence }
}

fn two_positions(clubs: [Listed]) -> Doubt? {
  (a, b) = try in_two_leagues(
    clubs.filter(one => not one.row.position.is_empty()),
    (one, other) => {
      not (one.has_born and other.has_born) and not is_same(one.row.position, other.row.position)
    },
  )

  sentence = "He's counted as {a.position} in {a.league} and as {b.position} in {b.league}, and a row has no Born."
  Doubt { kind: :two_positions, sentence }
}

fn odd_total(total: Row) -> Doubt {
  sentence = "“{total.label()}” in {total.league} is set aside as a total, but isn't the sum of his club rows."
  Doubt { kind: :odd_total, sentence }
}
