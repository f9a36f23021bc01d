// Finds those in last year's list who are in none of this season's tables.
import unicode
import ../rules/curve { Rating }
import ../rules/owners { Identity, Known }
import ../rules/stints { Stints }
import ./last_year { LastYear, Past, PastPlayer }
import ./namesakes
import ./numbers
import ./roster { Player, Roster }
import ./sheet { Named }
import ./shown_name
import ./spelling { date_in, tidy, year_in }

// `player` has no rows, and `rating` is as last year's list has it.
pub data Absentee { past: Past, player: Player, rating: Rating }

// Everyone who can be kept, in the list's order. Nothing about this season's players changes.
pub fn find(last_year: LastYear, roster: Roster) -> List<Absentee> {
  claim are_all_apart(result, roster.players)
  claim every one in result { one.player.stints.row_count() == 0 }

  today = years_by_name(roster)
  taken = Set.of(last_year.matches(roster.players.map(player => player.identity)).values())
  shown_today = Set.of(roster.players.map(player => player.identity.shown))
  var found = List<Absentee>()
  everyone = identified(last_year, today)
  for at, (listed, name, identity) in everyone {
    invariant are_all_apart(found, roster.players)
    invariant every one in found {
      every later in at..everyone.size {
        owners.are_told_apart(one.player.identity, everyone[later].2)
          and owners.are_told_apart(everyone[later].2, one.player.identity)
      }
    }

    is_playing = taken.has(listed.past)
      or shown_today.has(identity.shown)
      or could_be_among(today, identity.name, identity.year)
      or could_be_among(today, listed.past.name, identity.year)
    if is_playing or listed.has_no_minutes { continue }

    own = Named(listed.position)
    position = roster.positions.first_where(known => known.key == own.key) else own
    found.push(Absentee {
      past: listed.past,
      player: Player { key: identity.shown, name, identity, position, stints: Stints.of([]) },
      rating: last_year.ratings[listed.past],
    })
  }

  found
}

// None of them could be one of this season's players, and an override can tell any two apart.
pub spec fn are_all_apart(absent: [Absentee], playing: [Player]) -> Bool {
  roster.are_all_told_apart(absent.map(one => one.player)) and every one in absent {
    every player in playing { owners.are_strangers(one.player.identity, player.identity) }
  }
}

// The years of birth of those in the tables, by their names' keys.
type Years = Map<Text, List<Text?>>

// Someone whose row is past the limit isn't rated, but he did play.
fn years_by_name(roster: Roster) -> Years {
  claim every player in roster.players {
    result.get(player.identity.name) is some(years) and years.has(player.identity.year)
  }

  var years = Map<Text, List<Text?>>()
  for player in roster.players {
    years.get_or_insert(player.identity.name, []).push(player.identity.year)
  }

  for entry in roster.left_out {
    year = if numbers.is_missing(entry.born) { none } else { some(Text(year_in(entry.born))) }
    years.get_or_insert(unicode.name_key(entry.name), []).push(year)
  }

  years
}

fn could_be_among(today: Years, name: Str, year: Text?) -> Bool {
  (today.get(name) else return false).any(other => may_be_the_same(year, other))
}

fn may_be_the_same(a: Text?, b: Text?) -> Bool { a is none or b is none or a == b }

// Someone in the list. `name` is without the year and the id that the page may have added to it.
data Person { name: Text, born: Text?, id: Text?, shows_id: Bool = false }

fn Person.key(self) -> Text { unicode.name_key(@name) }
fn Person.year(self) -> Text? { year_in(try @born) }
fn Person.date(self) -> Text? { date_in(try @born) }

// His id keeps any odd spaces, which the tables' namesakes lose. Nothing needs that difference, but
// a saved override may go by the name that it gives.
fn Person.shown(self, has_namesake: Bool, is_by_date: Bool) -> Text {
  birth: Str? = if has_namesake and @born is some(born) {
    shown_name.birth_shown(born, is_by_date)
  } else {
    none
  }

  shown_name.put_together(@name, birth: birth, id: if @shows_id { @id } else { none })
}

// Everyone in the list, with the name to show and what his override goes by. Two who would be shown
// alike are one, as they are in the tables.
fn identified(last_year: LastYear, today: Years) -> List<(PastPlayer, Text, Identity)> {
  claim every i, a in result {
    every j, b in result { i == j or owners.are_told_apart(a.2, b.2) }
  }

  people = with_ids(last_year.players.map(listed => person_of(listed, last_year.has_born_column)))

  // The list is one table, so any two of its dates can tell namesakes apart.
  by_date = namesakes.names_told_by_date(
    people.map(person => (Size(0), person.name[..], person.born else ""))
  )
  var with_name = Map<Text, Int>()
  for person in people { with_name.increment(person.key()) }

  var named = Map<Text, (Size, Text)>()
  for at, person in people {
    key = person.key()
    has_namesake = with_name[key] > 1 or today.has(key)
    name = person.shown(has_namesake, by_date.has(key))
    _ = named.get_or_insert(unicode.name_key(name), (at, name))
  }

  identities = owners.identities(named.map((shown, (at, _)) => {
    (person, key) = (people[at], people[at].key())
    Known {
      shown,
      name: key,
      year: person.year(),
      id: person.id,
      dates: if person.date() is some(date) { [date] } else { [] },
      is_by_date: by_date.has(key),
    }
  }))

  List.filled_by(named.size, i => {
    (at, name) = named.value_at(i)
    (last_year.players[at], name, identities[i])
  })
}

// A list with no Born column may have his year in his name.
fn person_of(listed: PastPlayer, has_born_column: Bool) -> Person {
  known = if has_born_column { listed.past.born } else { shown_name.birth_in(listed.name) }
  born = known else return Person { name: listed.name, born: none, id: listed.id }
  Person { name: shown_name.without_birth(listed.name, born), born, id: listed.id }
}

// A bracket at the end of a name may be his id, or just part of the name. The page only adds ids to
// namesakes whom no year tells apart, so if the list gives him none, it takes such a namesake.
fn with_ids(people: [Person]) -> List<Person> {
  var tagged = Map<Text, List<Person>>()
  for person in people.filter_map(split_off_id) {
    tagged.get_or_insert(person.key(), []).push(person)
  }

  people.map(person => {
    split = split_off_id(person) else return person
    if person.id is some(id) {
      return if split.id == tidy(id) { Person { ..split, id } } else { person }
    }

    has_twin = tagged[split.key()].any(
      other => other.id != split.id and may_be_the_same(other.year(), split.year())
    )
    if has_twin { split } else { person }
  })
}

fn split_off_id(person: Person) -> Person? {
  (name, id) = try shown_name.cut_last_bracket(person.name)
  Person { ..person, name, id, shows_id: true }
}
