// Reads last year's ratings, from any table that has players and ratings. An export will do.
import csv
import unicode
import ../rules/curve { Rating }
import ../rules/owners { Identity }
import ./grid { Grid, Unreadable }
import ./numbers
import ./sheet { first_position }
import ./shown_name
import ./spelling { year_in }

// Someone who was rated. `name` is a key, without the year that the page may have added to it.
pub data Past { name: Text, born: Text? }

fn Past.new(key: Str, born: Text?) -> Past {
  written = unicode.name_key(born else return Past { name: key, born })
  Past { name: shown_name.without_birth(key, written), born }
}

// One list may have the year of birth where the other has the date, or nothing.
fn Past.could_be(self, other: Past) -> Bool {
  (some(a), some(b)) = (@born, other.born) else return true
  year_in(a) == year_in(b)
}

// What the list says of him besides his rating. `name` is as it's written.
pub data PastPlayer { past: Past, name: Text, id: Text?, position: Text, has_no_minutes: Bool }

pub data LastYear {
  ratings: Map<Past, Rating> = Map(),
  players: List<PastPlayer> = [],
  has_born_column: Bool = false,
  notes: List<Text> = [],
}

pub fn LastYear.read(text: Str) -> LastYear {
  table = Grid.read(text)
  (player_at, rating_at) = (table.required(:player), table.required(:rating))
  born_at = table.column(:born)
  var found = LastYear { has_born_column: born_at is not none, notes: table.notes }
  for line in table.lines {
    (name, cell) = (csv.unescape_formula(line.name(player_at)), line.cell(rating_at))
    rating = rating_in(cell) else {
      found.notes.push("Line {line.number} is left out, because “{cell}” isn't a whole rating.")
      continue
    }

    born = line.name(born_at)
    key = Past(unicode.name_key(name), if numbers.is_missing(born) { none } else { born })
    if found.ratings.has(key) {
      found.notes.push("Line {line.number} is left out, because {name} is listed already.")
    } else {
      found.ratings[key] = rating
      id = csv.unescape_formula(line.cell(table.column(:id)))
      found.players.push(PastPlayer {
        past: key,
        name,
        id: if numbers.is_missing(id) { none } else { id },
        position: first_position(csv.unescape_formula(line.name(table.column(:position)))),
        has_no_minutes: is_zero(line.cell(table.column(:minutes))),
      })
    }
  }

  if found.ratings.is_empty() {
    fail Unreadable { reason: "There are no ratings below the header." }
  }

  found
}

fn rating_in(cell: Str) -> Rating? { Rating.of(try cell.to_int()) }

// A dash is 0, as it is in a season's table, but an empty cell doesn't say.
fn is_zero(minutes: Str) -> Bool {
  numbers.is_dash(minutes) or numbers.read_minutes(minutes) == 0
}

// Each player's rating last year, by his key.
pub fn LastYear.by_player(self, players: [Identity]) -> Map<Text, Rating> {
  Map.of_pairs(@matches(players).map((key, past) => (key, @ratings[past])))
}

// Who each player was last year, by his key. It's the one who has his name and year, or else the
// only one who could be him, if that couldn't be anyone else.
pub fn LastYear.matches(self, players: [Identity]) -> Map<Text, Past> {
  today = players.map(player => Past(player.shown, player.born()))
  (was_named, is_named) = (by_name(@ratings.keys()), by_name(today))
  var found = Map<Text, Past>(), taken = Set<Past>()
  for at, player in players {
    past = listings(player).first_where(listing => @ratings.has(listing)) else {
      candidate = only_match(today[at], was_named) else continue
      if only_match(candidate, is_named) is none { continue }
      candidate
    }

    if taken.add(past) { found[player.shown] = past }
  }

  found
}

// A list with no Born column may have his year in his name.
fn listings(player: Identity) -> List<Past> {
  own = Past(player.shown, player.born())
  year = player.year else return [own]
  var births = copy player.dates
  if births.is_empty() or not player.is_by_date { births.push(year) }
  births.map(born => Past(player.shown, born))
    + births.map(
      born => Past(shown_name.put_together(own.name, birth: unicode.name_key(born)), none)
    )
    + [Past(player.shown, none)]
}

fn by_name(all: [Past]) -> Map<Text, List<Past>> {
  var named = Map<Text, List<Past>>()
  for one in all { named.get_or_insert(one.name, []).push(one) }

  named
}

fn only_match(one: Past, named: Map<Text, List<Past>>) -> Past? {
  [only] = (try named.get(one.name)).filter(other => one.could_be(other)) else return none
  only
}

test "a year in a name will do for a Born column, and no rating is used twice" {
  found = LastYear.read("Player,Rating\nDanilo (1991),71\nDanilo (2001),50")
  alone = Identity { shown: "danilo", name: "danilo", year: "1991", id: none, has_twin: false }
  typed = Identity { ..alone, shown: "danilo (1991)", name: "danilo (1991)", year: none }
  expect found.by_player([alone]).values() == [71]
  expect found.by_player([typed, alone]).keys() == ["danilo (1991)"]
}

test "ratings are found by name, and odd lines get a note" {
  found = LastYear.read("Name\tClub\tOVR\nAda ROE\tAsh\t71\nBo\tElm\t6.5\nada roe\tElm\t40")
  expect found.ratings.keys() == [Past("ada roe", none)] and found.ratings.values() == [71]
  expect found.notes == [
    "Line 3 is left out, because “6.5” isn't a whole rating.",
    "Line 4 is left out, because ada roe is listed already.",
  ]
}
