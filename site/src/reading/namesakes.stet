// Decides which rows are one player. Those with one name are, unless their Born or IDs differ. A
// row that lacks what parts the players of its name is unsettled, until a clue says whose it is.
import unicode
import ../rules/owners { Identity, Known }
import ../rules/stints { Row }
import ./doubts { Doubt }
import ./numbers
import ./repeats { Listed }
import ./sheet { Entry }
import ./shown_name
import ./spelling { date_in, tidy, year_in }
import ./totals { Seasons }

// One player's rows, as they were read. `unsettled` has any that may be a namesake's instead.
pub data Person { name: Text, identity: Identity, rows: List<Listed>, unsettled: List<Row> }

// Everyone in these rows, and the doubts about any totals that are left out. Each row comes with
// its table's place among the tables.
pub fn people_in(entries: [(Size, Entry)]) -> (List<Person>, List<Doubt>) {
  claim are_all_told_apart(result.0)

  by_date =
    names_told_by_date(entries.map(((table, entry)) => (table, entry.name[..], entry.born[..])))
  var rows = with_shown_names(entries, by_date)
  settle(edit rows)
  about_left_out = leave_out_totals(edit rows)
  (gather(rows, by_date), about_left_out)
}

spec fn are_all_told_apart(people: [Person]) -> Bool {
  every i, a in people {
    every j, b in people { i == j or owners.are_told_apart(a.identity, b.identity) }
  }
}

// The keys of the names to which one table gives two dates in one year. Only their Born cells are
// compared as written, since two tables may just write one date in two ways. `births` has each
// row's table, name and Born.
pub fn names_told_by_date(births: [(Size, Str, Str)]) -> Set<Text> {
  var first_dates = Map<(Size, Text, Text), Text>(), names = Set<Text>()
  for (table, name, born) in births {
    date = date_in(born) else continue
    key = unicode.name_key(name)
    if first_dates.get_or_insert((table, key, year_in(date)), date) != date { names.add(key) }
  }

  names
}

// A row, and the name that its player is shown by. `with_year` is that name before any id is added.
data NamedRow {
  table: Size,
  entry: Entry,
  name: Text,
  with_year: Text,
  lacks_born: Bool,
  is_unsettled: Bool,
}

// `place` is where it is among its player's rows.
fn NamedRow.listed(self, place: Size) -> Listed {
  Listed {
    tables: [@table],
    places: [place],
    row: @entry.row,
    has_born: not numbers.is_missing(@entry.born),
  }
}

fn NamedRow.id(self) -> Text? {
  if numbers.is_missing(@entry.id) { none } else { @entry.id }
}

// Each entry's name, with his year of birth added if someone else has that name, and then his id if
// that isn't enough. Years are compared across the tables, but ids only within one, since each
// league may have its own.
fn with_shown_names(entries: [(Size, Entry)], by_date: Set<Text>) -> List<NamedRow> {
  births = brackets(entries.map(((_, entry)) => {
    is_by_date = not by_date.is_empty() and by_date.has(unicode.name_key(entry.name))
    (Size(0), entry.name[..], shown_name.birth_shown(entry.born, is_by_date))
  }))

  with_years = List.filled_by(
    entries.size,
    at => shown_name.put_together(entries[at].1.name, birth: births[at].tag()),
  )
  ids = brackets(
    List.filled_by(entries.size, at => (entries[at].0, with_years[at][..], entries[at].1.id[..]))
  )
  List.filled_by(entries.size, at => NamedRow {
    table: entries[at].0,
    entry: entries[at].1,
    name: shown_name.put_together(with_years[at], id: ids[at].tag()),
    with_year: with_years[at],
    lacks_born: births[at] == :lacking,
    is_unsettled: births[at] == :lacking or ids[at] == :lacking,
  })
}

// A birth or an id, as a row's name needs it.
type Bracket = not_needed | given(Text) | lacking

fn Bracket.tag(self) -> Str? {
  :given(tag) = self else return none
  tag
}

// A name needs a bracket if it has two different tags within one scope.
fn brackets(tagged: [(Size, Str, Str)]) -> List<Bracket> {
  var first_tags = Map<(Size, Text), Text>(), shared = Set<Text>()
  for (scope, name, tag) in tagged {
    if numbers.is_missing(tag) { continue }
    key = unicode.name_key(name)
    if first_tags.get_or_insert((scope, key), tag) != tag { shared.add(key) }
  }

  tagged.map(((_, name, tag)) => {
    if shared.is_empty() or not shared.has(unicode.name_key(name)) { return Bracket.not_needed }
    if numbers.is_missing(tag) { :lacking } else { :given(tidy(tag)) }
  })
}

// One of the players of a name. `clubs` and `leagues` are keys, from the rows that say they're his,
// and `ids` has his id in each table that gives one.
data Namesake {
  name: Text,
  with_year: Text,
  rows: List<Listed>,
  clubs: Set<Text>,
  leagues: Set<Text>,
  ids: Map<Size, Text>,
}

fn Namesake.of(own: [NamedRow]) -> Namesake {
  rows = List.filled_by(own.size, at => own[at].listed(at))
  spells = totals.marked(rows).filter(one => not one.row.is_total and one.row.club != "")
  Namesake {
    name: own[0].name,
    with_year: unicode.name_key(own[0].with_year),
    clubs: Set.of(spells.map(one => unicode.name_key(one.row.club))),
    leagues: Set.of(rows.map(one => one.row.league_key)),
    ids: Map.of_pairs(own.filter_map(one => one.id().map(id => (one.table, id)))),
    rows,
  }
}

// Gives each unsettled row to a namesake if its club or its league says which. Any of the rest that
// would be a namesake's total is marked as a total.
fn settle(edit all: List<NamedRow>) {
  var by_name = Map<Text, List<Size>>()
  for one in all.filter(one => one.is_unsettled) { by_name[unicode.name_key(one.entry.name)] = [] }

  if by_name.is_empty() { return }
  for at, one in all {
    if edit by_name.get(unicode.name_key(one.entry.name)) is some(places) { places.push(at) }
  }

  for _, places in by_name {
    var rows = places.map(at => all[at])
    settle_one_name(edit rows)
    for i, at in places { all[at] = rows[i] }
  }
}

type Clue = club | league

fn settle_one_name(edit rows: List<NamedRow>) {
  // One whose id parts him from everyone who has a year is one more namesake.
  release_strangers(edit rows, namesakes_in(rows))
  var known = namesakes_in(rows)
  for clue in Clue.all { settle_by(clue, edit rows, edit known) }

  seasons = Seasons(rows.map(one => one.entry.row.league[..]), known.map(namesake => namesake.rows))
  for edit one in rows {
    if not one.is_unsettled { continue }

    // The ids that were just settled may have parted it from everyone.
    possible = candidates(one, known)
    if possible.is_empty() {
      one.is_unsettled = false
    } else {
      one.entry.row.is_total = seasons.show_a_total(one.listed(0), possible)
    }
  }
}

fn namesakes_in(rows: [NamedRow]) -> List<Namesake> {
  var own = Map<Text, List<NamedRow>>()
  for one in rows.filter(one => not one.is_unsettled) {
    own.get_or_insert(unicode.name_key(one.name), []).push(one)
  }

  own.map((_, his) => Namesake.of(his))
}

fn release_strangers(edit rows: List<NamedRow>, known: [Namesake]) {
  for edit one in rows {
    if one.is_unsettled and candidates(one, known).is_empty() { one.is_unsettled = false }
  }
}

// The places of those whom neither its Born nor its table's ids tell it from.
fn candidates(one: NamedRow, known: [Namesake]) -> List<Size> {
  (with_year, id) = (unicode.name_key(one.with_year), one.id())
  List.filled_by(known.size, at => Size(at)).filter(at => {
    their_id = known[at].ids.get(one.table)
    (one.lacks_born or known[at].with_year == with_year)
      and (id is none or their_id is none or their_id == id)
  })
}

fn settle_by(clue: Clue, edit rows: List<NamedRow>, edit known: List<Namesake>) {
  found = rows.map(one => if one.is_unsettled { owner_by(clue, one, known) } else { none })

  // Two ids in one table are two players, so if both point to one namesake, neither is taken.
  var ids = Map<(Size, Size), Set<Text>>()
  for i, one in rows {
    if found[i] is some(at) and one.id() is some(id) {
      ids.get_or_insert((at, one.table), Set()).add(id)
    }
  }

  for i, edit one in rows {
    at = found[i] else continue
    if one.id() is some(id) {
      if ids[(at, one.table)].size > 1 { continue }
      known[at].ids[one.table] = id
    }

    // Its id may be another league's, and mustn't replace the one that his override goes by.
    (one.name, one.entry.id, one.is_unsettled) = (known[at].name, "", false)
    known[at].rows.push(one.listed(known[at].rows.size))
  }
}

// The one who has its id in its table, or else the only one who has its club or its league.
fn owner_by(clue: Clue, one: NamedRow, known: [Namesake]) -> Size? {
  possible = candidates(one, known)
  if one.id() is some(id) and possible.filter(at => known[at].ids.get(one.table) == id) is [only] {
    return only
  }

  club = unicode.name_key(one.entry.row.club)
  [only] = possible.filter(at => match clue {
    :club => known[at].clubs.has(club)
    :league => known[at].leagues.has(one.entry.row.league_key)
  }) else return none

  only
}

// The unsettled rows of a name are a player of their own, unless they're all totals.
fn leave_out_totals(edit rows: List<NamedRow>) -> List<Doubt> {
  spells = rows.filter(one => one.is_unsettled and not one.entry.row.is_total)
  players = Set.of(spells.map(one => unicode.name_key(one.name)))
  var found = Map<Text, (Text, List<Row>)>()
  rows.retain(one => {
    if not one.is_unsettled { return true }
    key = unicode.name_key(one.name)
    if players.has(key) { return true }
    found.get_or_insert(key, (one.name, [])).1.push(one.entry.row)
    false
  })

  found.values()
    .flat_map(((name, left_out)) => left_out.map(row => doubts.about_left_out(name, row)))
}

// One player's rows. His year and his id may be on only some of them.
data Gathered {
  name: Text,
  bare_key: Text,
  year: Text? = none,
  dates: Set<Text> = Set(),
  id: Text? = none,
  rows: List<Listed> = [],
  unsettled: List<Row> = [],
}

fn gather(rows: [NamedRow], by_date: Set<Text>) -> List<Person> {
  claim are_all_told_apart(result)

  var found = Map<Text, Gathered>()
  for one in rows {
    (entry, name, key) = (one.entry, one.name, unicode.name_key(one.name))
    edit gathered =
      found.get_or_insert_by(key, () => Gathered { name, bare_key: unicode.name_key(entry.name) })
    if not numbers.is_missing(entry.born) {
      (gathered.bare_key, gathered.year) = (unicode.name_key(entry.name), year_in(entry.born))
      if date_in(entry.born) is some(date) { gathered.dates.add(date) }
    }

    if gathered.id is none and not numbers.is_missing(entry.id) { gathered.id = entry.id }
    gathered.rows.push(one.listed(gathered.rows.size))
    if one.is_unsettled { gathered.unsettled.push(entry.row) }
  }

  identities = owners.identities(found.map((key, one) => Known {
    shown: key,
    name: one.bare_key,
    year: one.year,
    id: one.id,
    dates: one.dates.keys(),
    is_by_date: by_date.has(one.bare_key),
  }))

  people = List.filled_by(found.size, at => {
    edit gathered = found[identities[at].shown]
    Person {
      name: gathered.name,
      identity: identities[at],
      rows: replace(edit gathered.rows, []),
      unsettled: replace(edit gathered.unsettled, []),
    }
  })

  prove every i, person in people { person.identity == identities[i] }
  people
}
