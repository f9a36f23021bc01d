// Gathers every table's rows into one list of players.
import unicode
import ../rules/columns { max_players }
import ../rules/owners { Identity, Known }
import ../rules/steps { Sense }
import ../rules/stints { Row, Stints }
import ./doubts { Doubt, Subject }
import ./namesakes { Claimed }
import ./numbers
import ./repeats { Listed }
import ./sheet { Entry, Named, Sheet }
import ./shown_name
import ./spelling { date_in, tidy, year_in }
import ./totals

// `key` comes from the name as shown, and finds last year's rating. `identity` finds an override.
pub data Player { key key: Text, name: Text, identity: Identity, position: Named, stints: Stints }

pub fn Player.clubs(self) -> Text { once_each(@stints.counted.map(row => row.club)).join(", ") }
pub fn Player.league_names(self) -> List<Text> { once_each(@stints.counted.map(row => row.league)) }
pub fn Player.leagues(self) -> Text { @league_names().join(", ") }

fn once_each(names: [Text]) -> List<Text> {
  given = names.filter(name => not name.is_empty())
  distinct(given.map(name => Named(name))).map(named => named.name)
}

// Each list is in the order of first appearance.
pub type Roster {
  pub readonly players: List<Player>,
  pub readonly stats: List<Named>,
  pub readonly leagues: List<Named>,
  pub readonly positions: List<Named>,
  pub readonly repeats: Int,
  // The rows that are past the limit, and so aren't rated.
  pub readonly left_out: List<Entry>,
  // The players' doubts, and then those about the totals that are left out.
  pub readonly doubts: List<Doubt>,
}
  // Each player's position is listed, and none is listed twice.
  claim every player in @players {
    @positions.any(position => position.key == player.position.key)
  }
  claim @positions.all_distinct(position => position.key)
  claim are_all_told_apart(@players)

pub spec fn are_all_told_apart(players: [Player]) -> Bool {
  every i, a in players {
    every j, b in players { i == j or owners.are_told_apart(a.identity, b.identity) }
  }
}

pub fn Roster.of(sheets: [Sheet]) -> Roster {
  var entries = List<(Size, Entry)>()
  for table, sheet in sheets {
    for entry in sheet.entries { entries.push((table, entry)) }
  }

  left_out = entries[min(max_players, entries.size)..].map(((_, entry)) => entry)
  entries.truncate(max_players)

  by_date = namesakes.names_told_by_date(
    entries.map(((table, entry)) => (table, entry.name[..], entry.born[..]))
  )
  var rows = with_full_names(entries, by_date)
  namesakes.settle(edit rows)
  about_left_out = leave_out_totals(edit rows)
  var found_doubts = List<Doubt>()
  var players = gather(rows, by_date, edit found_doubts)
  positions = distinct(players.map(player => player.position))
  for edit player in players {
    player.position = positions.first_where(first => first.key == player.position.key)
      else panic("every player's position is listed")
  }

  stats = distinct(sheets.flat_map(sheet => sheet.stats))
  leagues = distinct(players.flat_map(player => leagues_rated_in(player.stints, stats)))
  Roster {
    players,
    stats,
    leagues,
    positions,
    repeats: rows.size - players.sum(player => player.stints.row_count()),
    left_out,
    doubts: found_doubts + about_left_out,
  }
}

// The unsettled rows of a name are a player of their own, unless they're all totals.
fn leave_out_totals(edit rows: List<Claimed>) -> List<Doubt> {
  spells = rows.filter(one => one.is_unsettled and not one.entry.row.is_total)
  players = Set.of(spells.map(one => unicode.name_key(one.name)))
  var found = Map<Text, (Text, List<Row>)>()
  rows.retain(one => {
    if not one.is_unsettled { return true }
    key = unicode.name_key(one.name)
    if players.has(key) { return true }
    found.get_or_insert(key, (one.name, [])).1.push(one.entry.row)
    false
  })

  found.values()
    .flat_map(((name, left_out)) => left_out.map(row => doubts.about_left_out(name, row)))
}

// A total that supplies a statistic may be in a league of its own, whose strength then matters.
fn leagues_rated_in(stints: Stints, stats: [Named]) -> List<Named> {
  var leagues = stints.counted.map(row => Named(row.league))
  if stints.set_aside.is_empty() { return leagues }
  for stat in stats {
    for is_rate in [false, true] {
      for row in stints.rows_for(stat.key, Sense { is_rate }) {
        if row.is_total { leagues.push(Named(row.league)) }
      }
    }
  }

  leagues
}

// One player's rows. His year and his id may be on only some of them.
data Gathered {
  name: Text,
  bare_key: Text,
  year: Text? = none,
  dates: Set<Text> = Set(),
  id: Text? = none,
  rows: List<Listed> = [],
  unsettled: List<Row> = [],
}

fn gather(rows: [Claimed], by_date: Set<Text>, edit found_doubts: List<Doubt>) -> List<Player> {
  claim are_all_told_apart(result)

  var found = Map<Text, Gathered>()
  for one in rows {
    (entry, name, key) = (one.entry, one.name, unicode.name_key(one.name))
    edit gathered =
      found.get_or_insert_by(key, () => Gathered { name, bare_key: unicode.name_key(entry.name) })
    if not numbers.is_missing(entry.born) {
      (gathered.bare_key, gathered.year) = (unicode.name_key(entry.name), year_in(entry.born))
      if date_in(entry.born) is some(date) { gathered.dates.add(date) }
    }

    if gathered.id is none and not numbers.is_missing(entry.id) { gathered.id = entry.id }
    gathered.rows.push(one.listed(gathered.rows.size))
    if one.is_unsettled { gathered.unsettled.push(entry.row) }
  }

  identities = owners.identities(found.map((key, one) => Known {
    shown: key,
    name: one.bare_key,
    year: one.year,
    id: one.id,
    dates: one.dates.keys(),
    is_by_date: by_date.has(one.bare_key),
  }))

  List.filled_by(found.size, at => {
    (gathered, identity) = (found.value_at(at), identities[at])
    rows_once = totals.marked(gathered.rows)
    stints = Stints.of(rows_once.map(one => one.joined(gathered.rows)))
    subject = Subject.player(identity.shown, gathered.name)
    found_doubts.append(doubts.about_unsettled(subject, gathered.unsettled))
    found_doubts.append(doubts.about_a_player(subject, rows_once, gathered.rows, stints))
    Player {
      key: identity.shown,
      name: gathered.name,
      identity,
      position: main_position(stints),
      stints,
    }
  })
}

// Each entry's name, with his year of birth added if someone else has that name, and then his id if
// that isn't enough. Years are compared across the tables, but ids only within one, since each
// league may have its own.
fn with_full_names(entries: [(Size, Entry)], by_date: Set<Text>) -> List<Claimed> {
  births = brackets(entries.map(((_, entry)) => {
    is_by_date = not by_date.is_empty() and by_date.has(unicode.name_key(entry.name))
    (Size(0), entry.name[..], shown_name.birth_shown(entry.born, is_by_date))
  }))

  with_years = List.filled_by(
    entries.size,
    at => shown_name.put_together(entries[at].1.name, birth: births[at].tag()),
  )
  ids = brackets(
    List.filled_by(entries.size, at => (entries[at].0, with_years[at][..], entries[at].1.id[..]))
  )
  List.filled_by(entries.size, at => Claimed {
    table: entries[at].0,
    entry: entries[at].1,
    name: shown_name.put_together(with_years[at], id: ids[at].tag()),
    with_year: with_years[at],
    lacks_born: births[at] == :lacking,
    is_unsettled: births[at] == :lacking or ids[at] == :lacking,
  })
}

// A birth or an id, as a row's name needs it.
type Bracket = not_needed | given(Text) | lacking

fn Bracket.tag(self) -> Str? {
  :given(tag) = self else return none
  tag
}

// A name needs a bracket if it has two different tags within one scope.
fn brackets(tagged: [(Size, Str, Str)]) -> List<Bracket> {
  var first_tags = Map<(Size, Text), Text>(), shared = Set<Text>()
  for (scope, name, tag) in tagged {
    if numbers.is_missing(tag) { continue }
    key = unicode.name_key(name)
    if first_tags.get_or_insert((scope, key), tag) != tag { shared.add(key) }
  }

  tagged.map(((_, name, tag)) => {
    if shared.is_empty() or not shared.has(unicode.name_key(name)) { return Bracket.not_needed }
    if numbers.is_missing(tag) { :lacking } else { :given(tidy(tag)) }
  })
}

// The position on his longest row.
fn main_position(stints: Stints) -> Named {
  rows = (stints.counted + stints.set_aside).filter(row => not row.position.is_empty())
  Named(rows.max_by(row => (not row.is_total, row.minutes))?.position else "Any")
}

fn distinct(all: [Named]) -> List<Named> {
  claim result.all_distinct(named => named.key)

  var seen = Set<Text>()
  all.filter(named => seen.add(named.key))
}
