// Gathers every table's rows into one list of players.
import ../rules/columns { max_players }
import ../rules/owners { Identity }
import ../rules/steps { Sense }
import ../rules/stints { Stints }
import ./doubts { Doubt, Subject }
import ./namesakes { Person }
import ./sheet { Entry, Named, Sheet }
import ./totals

// `key` comes from the name as shown, and finds last year's rating. `identity` finds an override.
pub data Player { key key: Text, name: Text, identity: Identity, position: Named, stints: Stints }

pub fn Player.clubs(self) -> Text { once_each(@stints.counted.map(row => row.club)).join(", ") }
pub fn Player.league_names(self) -> List<Text> { once_each(@stints.counted.map(row => row.league)) }
pub fn Player.leagues(self) -> Text { @league_names().join(", ") }

fn once_each(names: [Text]) -> List<Text> {
  given = names.filter(name => not name.is_empty())
  distinct(given.map(name => Named(name))).map(named => named.name)
}

// Each list is in the order of first appearance.
pub type Roster {
  pub readonly players: List<Player>,
  pub readonly stats: List<Named>,
  pub readonly leagues: List<Named>,
  pub readonly positions: List<Named>,
  pub readonly repeats: Int,
  // The rows that are past the limit, and so aren't rated.
  pub readonly left_out: List<Entry>,
  // The players' doubts, and then those about the totals that are left out.
  pub readonly doubts: List<Doubt>,
}
  // Each player's position is listed, and none is listed twice.
  claim every player in @players {
    @positions.any(position => position.key == player.position.key)
  }
  claim @positions.all_distinct(position => position.key)
  claim are_all_told_apart(@players)

pub spec fn are_all_told_apart(players: [Player]) -> Bool {
  every i, a in players {
    every j, b in players { i == j or owners.are_told_apart(a.identity, b.identity) }
  }
}

pub fn Roster.of(sheets: [Sheet]) -> Roster {
  var entries = List<(Size, Entry)>()
  for table, sheet in sheets {
    for entry in sheet.entries { entries.push((table, entry)) }
  }

  left_out = entries[min(max_players, entries.size)..].map(((_, entry)) => entry)
  entries.truncate(max_players)

  (people, about_left_out) = namesakes.people_in(entries)
  var found_doubts = List<Doubt>()
  var players = people.map(person => player_of(person, edit found_doubts))
  positions = distinct(players.map(player => player.position))
  for edit player in players {
    player.position = positions.first_where(first => first.key == player.position.key)
      else panic("every player's position is listed")
  }

  stats = distinct(sheets.flat_map(sheet => sheet.stats))
  leagues = distinct(players.flat_map(player => leagues_rated_in(player.stints, stats)))
  Roster {
    players,
    stats,
    leagues,
    positions,
    repeats: people.sum(person => person.rows.size)
      - players.sum(player => player.stints.row_count()),
    left_out,
    doubts: found_doubts + about_left_out,
  }
}

fn player_of(person: Person, edit found_doubts: List<Doubt>) -> Player {
  claim result.identity == person.identity

  (key, name) = (person.identity.shown, person.name)
  marked = totals.marked(person.rows)
  stints = Stints.of(marked.map(one => one.joined(person.rows)))
  subject = Subject.player(key, name)
  found_doubts.append(doubts.about_unsettled(subject, person.unsettled))
  found_doubts.append(doubts.about_a_player(subject, marked, person.rows, stints))
  Player { key, name, identity: person.identity, position: main_position(stints), stints }
}

// A total that supplies a statistic may be in a league of its own, whose strength then matters.
fn leagues_rated_in(stints: Stints, stats: [Named]) -> List<Named> {
  var leagues = stints.counted.map(row => Named(row.league))
  if stints.set_aside.is_empty() { return leagues }
  for stat in stats {
    for is_rate in [false, true] {
      for row in stints.rows_for(stat.key, Sense { is_rate }) {
        if row.is_total { leagues.push(Named(row.league)) }
      }
    }
  }

  leagues
}

// The position on his longest row.
fn main_position(stints: Stints) -> Named {
  rows = (stints.counted + stints.set_aside).filter(row => not row.position.is_empty())
  Named(rows.max_by(row => (not row.is_total, row.minutes))?.position else "Any")
}

fn distinct(all: [Named]) -> List<Named> {
  claim result.all_distinct(named => named.key)

  var seen = Set<Text>()
  all.filter(named => seen.add(named.key))
}
