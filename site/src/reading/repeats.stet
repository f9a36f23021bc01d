// A player's rows that give the same spell more than once.
import unicode
import ../rules/stints { Origin, Row }

// A row, the positions of the tables that have it, and where it is among the player's rows as they
// were read. If it's there more than once, `joined` gives its figures.
pub data Listed { tables: List<Size>, places: List<Size>, row: Row, has_born: Bool }

pub fn Listed.shares_a_table(self, other: Listed) -> Bool {
  @tables.any(table => other.tables.has(table))
}

fn Listed.latest_table(self) -> Size { @tables.max() else panic("a row is in a table") }

pub fn is_same(a: Str, b: Str) -> Bool { unicode.name_key(a) == unicode.name_key(b) }

// The same spell again, as when a league's attacking and defending tables are both pasted.
pub fn is_copy(a: Row, b: Row) -> Bool {
  a.is_total == b.is_total and a.league_key == b.league_key and is_same_spell(a, b)
}

// The same minutes at the same club, as far as the rows name one.
pub fn is_same_spell(a: Row, b: Row) -> Bool {
  a.minutes == b.minutes and (is_same(a.club, b.club) or a.club.is_empty() or b.club.is_empty())
}

// Within one table, two rows for a club are two spells there. In a later table, it's newer figures.
pub fn is_update(a: Listed, b: Listed) -> Bool {
  not a.shares_a_table(b)
    and a.row.is_total == b.row.is_total
    and a.row.league_key == b.row.league_key
    and is_same(a.row.club, b.row.club)
}

// Adds a row, or folds it into the one that it repeats.
pub fn add_row(edit kept: List<Listed>, added: Listed, is_repeat: fn(Listed) -> Bool) {
  at = kept.find_where(is_repeat) else {
    kept.push(added)
    return
  }

  if kept[at].latest_table() > added.latest_table() {
    later = replace(edit kept[at], added)
    kept[at].fold_in(later)
  } else {
    kept[at].fold_in(added)
  }
}

fn Listed.fold_in(edit self, later: Listed) {
  @tables = Set.of(@tables + later.tables).keys()
  @places.extend(later.places)
  @has_born = @has_born or later.has_born
  @row.minutes = later.row.minutes
  if not later.row.club.is_empty() { @row.club = later.row.club }
  if not later.row.position.is_empty() { @row.position = later.row.position }
}

// The row with the latest figure for each statistic, and where that stood.
pub fn Listed.joined(self, as_read: [Listed]) -> Row {
  var row = Row { ..@row, place: @places[0] }
  if @places.size == 1 { return row }
  for place in @places.sorted() {
    source = as_read[place].row
    origin = Origin { minutes: source.minutes, place }
    for stat, amount in source.cells {
      (row.cells[stat], row.cell_origins[stat]) = (amount, origin)
      row.dashes.swap_remove(stat)
    }

    for stat in source.dashes {
      row.dashes.add(stat)
      row.dash_origins[stat] = origin
    }
  }

  row
}
