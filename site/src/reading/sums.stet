// Compares the minutes of a player's club rows with those of a row that may be their total.
import ./repeats { Listed, is_update }

// Which of his club rows a total may add up.
pub type Scope = league(key: Text) | table(Size) | season

pub fn Scope.has(self, one: Listed) -> Bool {
  if one.row.is_total { return false }
  match self {
    :league(key) => one.row.league_key == key
    :table(table) => one.tables.has(table)
    :season => true
  }
}

pub fn club_rows(listed: [Listed], scope: Scope) -> List<Listed> {
  listed.filter(one => scope.has(one))
}

// Those that these rows are in: their leagues, their tables, and last the season.
pub fn scopes(listed: [Listed]) -> List<Scope> {
  leagues = listed.map(one => Scope.league(one.row.league_key))
  tables = listed.flat_map(one => one.tables.map(table => Scope.table(table)))
  Set.of(leagues + tables + [Scope.season]).keys()
}

// Why rows are being added up. Each asks for more than the one before, since more hangs on it:
// first whether the designer is told, then whether to look for more totals, and last whether a row
// is set aside on its minutes alone.
pub type Purpose = to_clear_a_doubt | to_vouch_for_clubs | to_find_a_total

pub fn add_up(parts: [Listed], whole: Int, purpose: Purpose) -> Bool {
  off = (parts.sum(one => Int(one.row.minutes)) - whole).abs()
  played = parts.count(one => one.row.minutes > 0)

  // Each part may have been rounded by half a minute.
  if 2 * off > played { return false }
  if purpose == :to_clear_a_doubt { return true }

  // Rounding is no reason to take a row for the sum of one that's as long and a cameo.
  if off > 0 and parts.any(one => one.row.minutes >= whole) { return false }
  if purpose == :to_vouch_for_clubs { return true }

  // It takes two spells, and one spell's older and newer figures aren't two parts of anything.
  played >= 2 and not parts.any(one => parts.any(other => is_update(one, other)))
}
