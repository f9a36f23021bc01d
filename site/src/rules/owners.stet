// Whom an override belongs to. The name that the page shows isn't enough, since that changes as a
// player's namesakes come and go.

// A player with a year of birth, as he was when his override was set. A twin is another player with
// the same name and year, and only their ids tell them apart.
pub data Birth {
  name: Text,
  year: Text,
  id: Text?,
  had_twin: Bool,
  // His Born cell, if it had more than the year, and whether it told him from a namesake.
  date: Text? = none,
  was_by_date: Bool = false,
  // Two overrides may have been saved under spellings that are now the same. Each then keeps its
  // own here, and neither comes before the other.
  saved_as: Text? = none,
}

pub type Owner = shown(key: Text) | born(Birth)

// A player in today's tables. `shown` and `name` are keys, of his name with and without what the
// page adds to it. He has a twin if someone else has his name and birth, or with no year, his name.
pub data Identity {
  shown: Text,
  name: Text,
  year: Text?,
  id: Text?,
  has_twin: Bool,
  // His Born cells that have more than the year, and whether his name's are compared as written.
  dates: List<Text> = [],
  is_by_date: Bool = false,
}

// His Born cell, with the date if he has one.
pub fn Identity.born(self) -> Text? { @dates.first() else @year }

// What a player's rows say of him. `shown` is different for each player.
pub data Known {
  shown: Text,
  name: Text,
  year: Text?,
  id: Text?,
  dates: List<Text>,
  is_by_date: Bool,
}

// What has to be the same for two of one name to be twins.
fn Known.birth(self) -> (Text?, Text?) {
  (@year, if @is_by_date { @dates.first() } else { none })
}

// Whether an override can tell two players apart.
pub spec fn are_told_apart(a: Identity, b: Identity) -> Bool {
  a.shown != b.shown
    and if a.name == b.name {
      a.is_by_date == b.is_by_date
        and (a.year is not none or a.has_twin)
        and (b.year is not none or b.has_twin)
        and if a.year is not none
            and a.year == b.year
            and (not a.is_by_date or a.dates.first() == b.dates.first()) {
              a.has_twin and b.has_twin and a.id != b.id
            }
    }
}

spec fn sharing_name(players: [Known], one: Known) -> Int {
  players.count(other => other.name == one.name)
}

spec fn sharing_year(players: [Known], one: Known) -> Int {
  players.count(other => other.name == one.name and other.birth() == one.birth())
}

spec fn sharing_id(players: [Known], one: Known) -> Int {
  players.count(
    other => other.name == one.name and other.birth() == one.birth() and other.id == one.id
  )
}

// Two who share even an id can only go by their names as shown, as if they had no year.
spec fn is_identity_of(found: Identity, one: Known, players: [Known]) -> Bool {
  (found.shown, found.name, found.id) == (one.shown, one.name, one.id)
    and (found.dates, found.is_by_date) == (one.dates, one.is_by_date)
    and found.year == (if sharing_id(players, one) > 1 { none } else { one.year })
    and found.has_twin
      == ((if one.year is none { sharing_name(players, one) } else { sharing_year(players, one) })
        > 1)
}

// Works out who has a twin.
pub fn identities(players: [Known]) -> List<Identity> {
  proved require players.all_distinct(one => one.shown)
  proved require every a in players {
    every b in players { a.name != b.name or a.is_by_date == b.is_by_date }
  }

  claim result.size == players.size
  claim every i, one in players { is_identity_of(result[i], one, players) }
  claim every i, a in result {
    every j, b in result { i == j or are_told_apart(a, b) }
  }

  var with_name = Map<Text, Int>(), with_year = Map<(Text, (Text?, Text?)), Int>()
  var with_id = Map<(Text, (Text?, Text?), Text?), Int>()
  for at, one in players {
    invariant every other: Known {
      (with_name.get(other.name) else 0) == sharing_name(players[..at], other)
    }

    invariant every other: Known {
      (with_year.get((other.name, other.birth())) else 0) == sharing_year(players[..at], other)
    }

    invariant every other: Known {
      (with_id.get((other.name, other.birth(), other.id)) else 0)
        == sharing_id(players[..at], other)
    }

    with_name.increment(one.name)
    with_year.increment((one.name, one.birth()))
    with_id.increment((one.name, one.birth(), one.id))
  }

  found = players.map(one => {
    (name, year, id) = (one.name, one.year, one.id)
    alike = if year is none { with_name[name] } else { with_year[(name, one.birth())] }
    is_double = with_id[(name, one.birth(), id)] > 1
    Identity {
      shown: one.shown,
      name,
      year: if is_double { none } else { year },
      id,
      has_twin: alike > 1,
      dates: one.dates,
      is_by_date: one.is_by_date,
    }
  })

  prove every i, one in players { is_identity_of(found[i], one, players) }
  prove every i, a in found {
    every j, b in found { i == j or are_told_apart(a, b) }
  } by {
    if i != j { counting_tells_apart(players, i, j, a, b) }
  }

  found
}

proof fn counting_tells_apart(players: [Known], i: Int, j: Int, a: Identity, b: Identity) {
  require 0 <= i < players.size, 0 <= j < players.size, players[i].shown != players[j].shown
  require is_identity_of(a, players[i], players), is_identity_of(b, players[j], players)
  require a.name != b.name or a.is_by_date == b.is_by_date

  claim are_told_apart(a, b)

  both_are_counted(players, i, j)
}

proof fn both_are_counted(players: [Known], i: Int, j: Int) {
  require 0 <= i < players.size, 0 <= j < players.size, i != j

  spec (a, b) = (players[i], players[j])
  claim if a.name == b.name { sharing_name(players, a) > 1 }
  claim if a.name == b.name and a.birth() == b.birth() { sharing_year(players, a) > 1 }
  claim if a.name == b.name and a.birth() == b.birth() and a.id == b.id {
    sharing_id(players, a) > 1
  }

  claim sharing_id(players, a) <= sharing_year(players, a)
}

pub fn Identity.owner(self) -> Owner {
  year = @year else return :shown(@shown)
  :born(Birth {
    name: @name,
    year,
    id: @id,
    had_twin: @has_twin,
    date: @dates.first(),
    was_by_date: @is_by_date,
  })
}

// Whether this could be that player.
pub fn Owner.fits(self, player: Identity) -> Bool {
  match self {
    :shown(key) => key == player.shown
    :born(birth) => birth.fits(player)
  }
}

// Born means its year, unless dates tell him from a namesake, or did when this was set.
pub fn Birth.is_born_like(self, player: Identity) -> Bool {
  if player.year != @year { return false }
  if player.is_by_date { return @date == player.dates.first() }
  date = @date else return true
  not @was_by_date or player.dates.is_empty() or player.dates.has(date)
}

pub fn Birth.has_id_of(self, player: Identity) -> Bool {
  @name == player.name and @is_born_like(player) and @id is not none and player.id == @id
}

fn Birth.fits(self, player: Identity) -> Bool {
  if @name != player.name { return false }
  if player.year is not none {
    if not @is_born_like(player) { return false }
    if player.id == @id and (@id is not none or @had_twin) { return true }
  }

  // Each league has its own ids, so a different one only counts against him where there were twins.
  could_be_the_twin = @had_twin and player.id is not none and player.id != @id
  not player.has_twin and not could_be_the_twin
}

// Of the overrides with a year that fit a player, the one that he gets. It's none if they all wait.
pub fn surest(fitting: [Owner], player: Identity) -> Owner? {
  if fitting.size == 1 { return fitting[0] }
  if fitting.is_empty() or player.year is none { return none }
  if fitting.has(player.owner()) { return player.owner() }
  settled = fitting.filter(owner => owner is :born(birth) and birth.saved_as is none)
  if settled.size == 1 { return settled[0] }
  settled.first_where(owner => owner is :born(birth) and birth.has_id_of(player))
}

pub proof fn fits_only_one(owner: Owner, a: Identity, b: Identity) {
  require are_told_apart(a, b) or are_strangers(a, b)

  claim not (owner.fits(a) and owner.fits(b))
}

// Whether nothing could take one for the other, by name or by year of birth.
pub spec fn are_strangers(a: Identity, b: Identity) -> Bool {
  a.shown != b.shown
    and (a.name != b.name or (a.year is not none and b.year is not none and a.year != b.year))
}
