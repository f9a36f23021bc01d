// What the tables leave in doubt. The input can't settle it, so the designer is told.
import ../rules/project { Table }
import ../rules/steps { Value }
import ../rules/stints { Row, Stints }
import ./headers
import ./repeats { Listed, is_same }
import ./sheet { Sheet }
import ./sums { add_up, club_rows, scopes }

pub table Kind  | remedy: Str {
  counted_twice | "If that's one spell, give both rows the same League."
  odd_total     | "If it's a club, spell out its name. If it's a total, add the missing club row, or correct the minutes."
  two_positions | "Give both rows a Born year: the same one if he's one player, or each his own if they're two."
  whose_row     | "Give each such row the Born or ID that tells its player from his namesakes."
  fractions     | "If they're fractions, write them as percentages, such as 90 for 0.9."
  no_mark       | "Edit the table, choose how such numbers are read, and save it."
}

// What's in doubt. A name stands for a player where it isn't known which of that name is meant.
pub type Subject = table(at: Size) | player(key: Text, name: Text) | name(Text)

pub data Doubt { subject: Subject, kind: Kind, sentence: Text }

// `marked` is what his rows `as_read` came to, and `stints` says which of those count.
pub fn about_a_player(
  subject: Subject,
  marked: [Listed],
  as_read: [Listed],
  stints: Stints,
) -> List<Doubt> {
  if marked.size < 2 { return [] }
  clubs = marked.filter(one => not one.row.is_total)
  odd_totals = marked.filter(one => {
    one.row.is_total
      and stints.set_aside.any(row => row.place == one.places[0])
      and is_odd(one, clubs, as_read)
  })

  [counted_twice(subject, clubs), two_positions(subject, clubs)].filter_map(doubt => doubt)
    + odd_totals.map(one => odd_total(subject, one.row))
}

// The first two of his rows, in different leagues, that are alike in this way.
fn in_two_leagues(clubs: [Listed], are_alike: fn(Listed, Listed) -> Bool) -> (Row, Row)? {
  for at, a in clubs {
    for b in clubs[at + 1..] {
      if a.row.league_key != b.row.league_key and are_alike(a, b) { return (a.row, b.row) }
    }
  }

  none
}

fn counted_twice(subject: Subject, clubs: [Listed]) -> Doubt? {
  (a, b) = try in_two_leagues(clubs, (one, other) => {
    one.row.minutes > 0 and repeats.is_same_spell(one.row, other.row)
  })

  sentence = "“{a.label()}” is counted under both {a.league} and {b.league}."
  Doubt { subject, kind: :counted_twice, sentence }
}

fn two_positions(subject: Subject, clubs: [Listed]) -> Doubt? {
  (a, b) = try in_two_leagues(
    clubs.filter(one => not one.row.position.is_empty()),
    (one, other) => {
      not (one.has_born and other.has_born) and not is_same(one.row.position, other.row.position)
    },
  )

  sentence = "He's counted as {a.position} in {a.league} and as {b.position} in {b.league}, and a row has no Born."
  Doubt { subject, kind: :two_positions, sentence }
}

// Whether a total is off the sum of his club rows in its league, its table and the season. Its own
// table may give them as they were before a later one updated them.
fn is_odd(total: Listed, clubs: [Listed], as_read: [Listed]) -> Bool {
  minutes = total.row.minutes
  if scopes([total]).any(scope => add_up(club_rows(clubs, scope), minutes, :to_clear_a_doubt)) {
    return false
  }

  not total.tables.any(table => {
    as_given =
      clubs.filter_map(club => club.places.first_where(at => as_read[at].tables.has(table)))
    add_up(as_given.map(at => as_read[at]), minutes, :to_clear_a_doubt)
  })
}

fn odd_total(subject: Subject, total: Row) -> Doubt {
  sentence = "“{total.label()}” in {total.league} is set aside as a total, but isn't the sum of his club rows."
  Doubt { subject, kind: :odd_total, sentence }
}

// The rows that could be any of several namesakes', and are rated as a player of their own.
pub fn about_unsettled(subject: Subject, rows: [Row]) -> List<Doubt> {
  rows.map(row => Doubt {
    subject,
    kind: :whose_row,
    sentence: "“{row.label()}” in {row.league} is rated apart from his namesakes, since neither club nor league says whose it is.",
  })
}

// A total that could be any of several namesakes'.
pub fn about_left_out(name: Str, total: Row) -> Doubt {
  sentence = "“{total.label()}” in {total.league} is left out, since it's a total, and neither club nor league says whose."
  Doubt { subject: :name(name), kind: :whose_row, sentence }
}

// `sheets` has what was read from each table.
pub fn about_tables(tables: [Table], sheets: [Sheet]) -> List<Doubt> {
  highest = sheets.map(highest_percentages)
  var found = List<Doubt>()
  for at, table in tables {
    for stat in sheets[at].stats {
      if (highest[at].get(stat.key) else continue) > steps.one { continue }
      other = highest.find_where(theirs => (theirs.get(stat.key) else 0) > steps.one) else continue
      sentence = "Its figures for {stat.name} are all 1 or less, but “{tables[other].title}” has one above 1."
      found.push(Doubt { subject: :table(at), kind: :fractions, sentence })
    }

    if table.mark is none and sheets[at].ambiguous is some(cell) {
      sentence = "“{cell}” can be read two ways, and no decimal mark has been saved."
      found.push(Doubt { subject: :table(at), kind: :no_mark, sentence })
    }
  }

  found
}

// The highest figure of each statistic that's named as a percentage, and has any.
fn highest_percentages(sheet: Sheet) -> Map<Text, Value> {
  var highest = Map<Text, Value>()
  for stat in sheet.stats.filter(stat => headers.is_percentage(stat.key)) {
    highest[stat.key] =
      sheet.entries.filter_map(entry => entry.row.cells.get(stat.key)).max() else continue
  }

  highest
}
