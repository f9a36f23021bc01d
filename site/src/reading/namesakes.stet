// Works out whose a row is, when it lacks the Born or the ID that parts the players of its name.
import unicode
import ./numbers
import ./repeats { Listed }
import ./sheet { Entry }
import ./spelling { date_in, year_in }
import ./totals { Seasons }

// A row, and the name that its player is shown by. `with_year` is that name before any id is added.
// It's unsettled while it could be a namesake's, and nothing has said whose it is.
pub data Claimed {
  table: Size,
  entry: Entry,
  name: Text,
  with_year: Text,
  lacks_born: Bool,
  is_unsettled: Bool,
}

// `place` is where it is among its player's rows.
pub fn Claimed.listed(self, place: Size) -> Listed {
  Listed {
    tables: [@table],
    places: [place],
    row: @entry.row,
    has_born: not numbers.is_missing(@entry.born),
  }
}

fn Claimed.id(self) -> Text? {
  if numbers.is_missing(@entry.id) { none } else { @entry.id }
}

// One of the players of a name. `clubs` and `leagues` are keys, from the rows that say they're his,
// and `ids` has his id in each table that gives one.
data Namesake {
  name: Text,
  with_year: Text,
  rows: List<Listed>,
  clubs: Set<Text>,
  leagues: Set<Text>,
  ids: Map<Size, Text>,
}

fn Namesake.of(own: [Claimed]) -> Namesake {
  rows = List.filled_by(own.size, at => own[at].listed(at))
  spells = totals.marked(rows).filter(one => not one.row.is_total and one.row.club != "")
  Namesake {
    name: own[0].name,
    with_year: unicode.name_key(own[0].with_year),
    clubs: Set.of(spells.map(one => unicode.name_key(one.row.club))),
    leagues: Set.of(rows.map(one => one.row.league_key)),
    ids: Map.of_pairs(own.filter_map(one => one.id().map(id => (one.table, id)))),
    rows,
  }
}

// The keys of the names to which one table gives two dates in one year. Only their Born cells are
// compared as written, since two tables may just write one date in two ways. `births` has each
// row's table, name and Born.
pub fn names_told_by_date(births: [(Size, Str, Str)]) -> Set<Text> {
  var first_dates = Map<(Size, Text, Text), Text>(), names = Set<Text>()
  for (table, name, born) in births {
    date = date_in(born) else continue
    key = unicode.name_key(name)
    if first_dates.get_or_insert((table, key, year_in(date)), date) != date { names.add(key) }
  }

  names
}

// Gives each unsettled row to a namesake if its club or its league says which. Any of the rest that
// would be a namesake's total is marked as a total.
pub fn settle(edit all: List<Claimed>) {
  var by_name = Map<Text, List<Size>>()
  for one in all.filter(one => one.is_unsettled) { by_name[unicode.name_key(one.entry.name)] = [] }

  if by_name.is_empty() { return }
  for at, one in all {
    if edit by_name.get(unicode.name_key(one.entry.name)) is some(places) { places.push(at) }
  }

  for _, places in by_name {
    var rows = places.map(at => all[at])
    settle_one_name(edit rows)
    for i, at in places { all[at] = rows[i] }
  }
}

type Clue = club | league

fn settle_one_name(edit rows: List<Claimed>) {
  // One whose id parts him from everyone who has a year is one more namesake.
  release_strangers(edit rows, namesakes_in(rows))
  var known = namesakes_in(rows)
  for clue in Clue.all { settle_by(clue, edit rows, edit known) }

  seasons = Seasons(rows.map(one => one.entry.row.league[..]), known.map(namesake => namesake.rows))
  for edit one in rows {
    if not one.is_unsettled { continue }

    // The ids that were just settled may have parted it from everyone.
    possible = candidates(one, known)
    if possible.is_empty() {
      one.is_unsettled = false
    } else {
      one.entry.row.is_total = seasons.show_a_total(one.listed(0), possible)
    }
  }
}

fn namesakes_in(rows: [Claimed]) -> List<Namesake> {
  var own = Map<Text, List<Claimed>>()
  for one in rows.filter(one => not one.is_unsettled) {
    own.get_or_insert(unicode.name_key(one.name), []).push(one)
  }

  own.map((_, his) => Namesake.of(his))
}

fn release_strangers(edit rows: List<Claimed>, known: [Namesake]) {
  for edit one in rows {
    if one.is_unsettled and candidates(one, known).is_empty() { one.is_unsettled = false }
  }
}

// The places of those whom neither its Born nor its table's ids tell it from.
fn candidates(one: Claimed, known: [Namesake]) -> List<Size> {
  (with_year, id) = (unicode.name_key(one.with_year), one.id())
  List.filled_by(known.size, at => Size(at)).filter(at => {
    their_id = known[at].ids.get(one.table)
    (one.lacks_born or known[at].with_year == with_year)
      and (id is none or their_id is none or their_id == id)
  })
}

fn settle_by(clue: Clue, edit rows: List<Claimed>, edit known: List<Namesake>) {
  found = rows.map(one => if one.is_unsettled { owner_by(clue, one, known) } else { none })

  // Two ids in one table are two players, so if both point to one namesake, neither is taken.
  var ids = Map<(Size, Size), Set<Text>>()
  for i, one in rows {
    if found[i] is some(at) and one.id() is some(id) {
      ids.get_or_insert((at, one.table), Set()).add(id)
    }
  }

  for i, edit one in rows {
    at = found[i] else continue
    if one.id() is some(id) {
      if ids[(at, one.table)].size > 1 { continue }
      known[at].ids[one.table] = id
    }

    // Its id may be another league's, and mustn't replace the one that his override goes by.
    (one.name, one.entry.id, one.is_unsettled) = (known[at].name, "", false)
    known[at].rows.push(one.listed(known[at].rows.size))
  }
}

// The one who has its id in its table, or else the only one who has its club or its league.
fn owner_by(clue: Clue, one: Claimed, known: [Namesake]) -> Size? {
  possible = candidates(one, known)
  if one.id() is some(id) and possible.filter(at => known[at].ids.get(one.table) == id) is [only] {
    return only
  }

  club = unicode.name_key(one.entry.row.club)
  [only] = possible.filter(at => match clue {
    :club => known[at].clubs.has(club)
    :league => known[at].leagues.has(one.entry.row.league_key)
  }) else return none

  only
}
