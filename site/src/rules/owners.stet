// Whom an override belongs to. The name that the page shows isn't enough, since that changes as a
// player's namesakes come and go.

// A player with a year of birth, as he was when his override was set. A twin is another player with
// the same name and year, and only their ids tell them apart.
pub data Birth { name: Text, year: Text, id: Text?, had_twin: Bool }

pub type Owner = shown(key: Text) | born(Birth)

// A player in today's tables. `shown` and `name` are keys, of his name with and without what the
// page adds to it. He has a twin if someone else has his name and year, or with no year, his name.
pub data Identity { shown: Text, name: Text, year: Text?, id: Text?, has_twin: Bool }

pub fn Identity.owner(self) -> Owner {
  year = @year else return :shown(@shown)
  :born(Birth { name: @name, year, id: @id, had_twin: @has_twin })
}

// Whether this could be that player.
pub fn Owner.fits(self, player: Identity) -> Bool {
  match self {
    :shown(key) => key == player.shown
    :born(birth) => birth.fits(player)
  }
}

pub fn Birth.has_id_of(self, player: Identity) -> Bool {
  @name == player.name and player.year == @year and @id is not none and player.id == @id
}

fn Birth.fits(self, player: Identity) -> Bool {
  if @name != player.name { return false }
  if player.year is some(year) {
    if year != @year { return false }
    if player.id == @id and (@id is not none or @had_twin) { return true }
  }

  // Each league has its own ids, so a different one only counts against him where there were twins.
  could_be_the_twin = @had_twin and player.id is not none and player.id != @id
  not player.has_twin and not could_be_the_twin
}
