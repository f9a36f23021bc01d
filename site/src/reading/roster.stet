// Gathers every table's rows into one list of players.
import unicode
import ../rules/columns { max_players }
import ../rules/stints { Stints }
import ./sheet { Entry, Named, Sheet }
import ./transfers { Listed }

// `key` comes from the name, so it's the same in every season's tables.
pub data Player { key key: Text, name: Text, position: Named, stints: Stints }

pub fn Player.clubs(self) -> Text { once_each(@stints.counted.map(row => row.club)).join(", ") }
pub fn Player.league_names(self) -> List<Text> { once_each(@stints.counted.map(row => row.league)) }
pub fn Player.leagues(self) -> Text { @league_names().join(", ") }

fn once_each(names: [Text]) -> List<Text> {
  given = names.filter(name => not name.is_empty())
  distinct(given.map(name => Named(name))).map(named => named.name)
}

// Each list is in the order of first appearance.
pub data Roster {
  players: List<Player>,
  stats: List<Named>,
  leagues: List<Named>,
  positions: List<Named>,
  repeats: Int,
  rows_left_out: Size,
}

pub fn Roster.of(sheets: [Sheet]) -> Roster {
  var entries = List<(Size, Entry)>()
  for table, sheet in sheets {
    for entry in sheet.entries { entries.push((table, entry)) }
  }

  rows_left_out = max(entries.size - max_players, 0)
  entries.truncate(max_players)

  var players = gather(entries)
  positions = distinct(players.map(player => player.position))
  for edit player in players {
    player.position = positions.first_where(first => first.key == player.position.key)
      else panic("every player's position is listed")
  }

  leagues =
    distinct(players.flat_map(player => player.stints.counted.map(row => Named(row.league))))
  Roster {
    players,
    stats: distinct(sheets.flat_map(sheet => sheet.stats)),
    leagues,
    positions,
    repeats: entries.size - players.sum(player => player.stints.row_count()),
    rows_left_out,
  }
}

fn gather(entries: [(Size, Entry)]) -> List<Player> {
  shared = shared_names(entries)
  var found = Map<Text, (Text, List<Listed>)>()
  for (table, entry) in entries {
    is_shared = shared.has(unicode.name_key(entry.name)) and not entry.tag.is_empty()
    name = if is_shared { "{entry.name} ({entry.tag})" } else { copy entry.name }
    found.get_or_insert(unicode.name_key(name), (name, [])).1.push(Listed { table, row: entry.row })
  }

  var players = List<Player>()
  for key, (name, rows) in found {
    stints = transfers.stints_of(rows)
    players.push(Player { key, name, position: main_position(stints), stints })
  }

  players
}

// The names that one table gives to two ids. Tables aren't compared, since each league may have
// ids of its own.
fn shared_names(entries: [(Size, Entry)]) -> Set<Text> {
  var tags = Map<(Size, Text), Text>(), shared = Set<Text>()
  for (table, entry) in entries {
    if entry.tag.is_empty() { continue }
    key = unicode.name_key(entry.name)
    if tags.get_or_insert((table, key), entry.tag) != entry.tag { shared.add(key) }
  }

  shared
}

// The position on his longest row.
fn main_position(stints: Stints) -> Named {
  rows = (stints.counted + stints.set_aside).filter(row => not row.position.is_empty())
  Named(rows.max_by(row => (not row.is_total, row.minutes))?.position else "Any")
}

fn distinct(all: [Named]) -> List<Named> {
  var seen = Set<Text>()
  all.filter(named => seen.add(named.key))
}
