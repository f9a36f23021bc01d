// Recognizes a player's totals that have no label of their own: by their table's League, their club
// cells or their minutes.
import ../rules/stints { Row }
import ./headers
import ./repeats { Listed, is_same, is_update }

// A League field such as "All competitions" marks the rows that name no league. If he has no
// others, they may be a row for each of his clubs, so it marks none.
pub fn mark_by_league(edit listed: List<Listed>) {
  if listed.all(one => is_under_a_label(one.row)) { return }
  for edit one in listed {
    if is_under_a_label(one.row) { one.row.is_total = true }
  }
}

pub fn is_under_a_label(row: Row) -> Bool { headers.is_total_label(row.league) }

// Whether its club cell or its minutes would make it a total, if it were the same player's as
// these.
pub fn would_total(one: Listed, others: [Listed]) -> Bool {
  if has_a_totals_club(one, others) { return true }
  if others.size < 2 { return false }
  is_a_sum(one, others)
    or (others.any(other => other.row.minutes == one.row.minutes) and scopes([one]).any(scope => {
      rows = club_rows(others, scope).map(other => other.row)
      rows.any(row => row.minutes > 0) and is_one_spell(rows, one.row.minutes)
    }))
}

// Whether a row's club cell lists two of his other clubs, or is empty beside one that isn't.
pub fn has_a_totals_club(one: Listed, listed: [Listed]) -> Bool {
  row = one.row
  var clubs_listed = 0, minutes_listed = 0
  for other in listed {
    if other.row.is_total { continue }
    if lists_club(row.club, other.row.club) {
      clubs_listed += 1
      minutes_listed += other.row.minutes
    }

    if row.club.is_empty() and not other.row.club.is_empty() and other.row.minutes > 0 {
      if other.shares_a_table(one) or other.row.league_key == row.league_key { return true }
    }
  }

  clubs_listed >= 2 and minutes_listed > 0
}

// Whether a cell such as "Ash / Elm" has this club as one of several.
fn lists_club(cell: Str, club: Str) -> Bool {
  names = cell.replace(",", "/").split('/').list().map(name => Text(name))
  names.size >= 2 and names.any(name => is_same(name, club))
}

// Which of his club rows a total may add up.
type Scope = league(key: Text) | table(Size) | season

fn Scope.has(self, one: Listed) -> Bool {
  if one.row.is_total { return false }
  match self {
    :league(key) => one.row.league_key == key
    :table(table) => one.tables.has(table)
    :season => true
  }
}

fn club_rows(listed: [Listed], scope: Scope) -> List<Listed> {
  listed.filter(one => scope.has(one))
}

// The season comes last, since a total that's found sooner is left out of its sum.
fn scopes(listed: [Listed]) -> Set<Scope> {
  leagues = listed.map(one => Scope.league(one.row.league_key))
  tables = listed.flat_map(one => one.tables.map(table => Scope.table(table)))
  Set.of(leagues + tables + [Scope.season])
}

pub fn is_a_sum(one: Listed, others: [Listed]) -> Bool {
  scopes([one]).any(scope => adds_up(club_rows(others, scope), one.row.minutes))
}

// Whether a total is the sum of his club rows in its league, its table or the season. Its own table
// may give them as they were before a later one updated them.
pub fn is_accounted_for(total: Listed, clubs: [Listed], as_read: [Listed]) -> Bool {
  minutes = total.row.minutes
  scopes([total]).any(scope => is_within_rounding(club_rows(clubs, scope), minutes))
    or total.tables.any(table => {
      as_given =
        clubs.filter_map(club => club.places.first_where(at => as_read[at].tables.has(table)))
      is_within_rounding(as_given.map(at => as_read[at]), minutes)
    })
}

// Whether his club rows in a table add up to a total there, which may be the longest of them.
pub fn table_adds_up(listed: [Listed], table: Size) -> Bool {
  all = listed.filter(one => one.tables.has(table))
  if has_their_total(all, :season) { return true }
  var rows = club_rows(all, :season)
  longest = rows.remove(rows.find_max_by(one => one.row.minutes) else return false)
  adds_up(rows, longest.row.minutes)
}

// Marks the totals that only their minutes give away.
pub fn mark_sums(edit listed: List<Listed>) {
  if listed.size < 3 or has_their_total(listed, :season) { return }

  // A league's total and its parts may happen to add up to a club elsewhere, so that sum comes
  // first.
  mark_in_each(edit listed, scopes(listed).keys().filter(scope => scope is :league(_)))
  if has_their_total(listed, :season) { return }

  // A season's total would hide a league's beside it, and that would hide the season's. So suppose
  // that his longest club row is the season's total, and see whether the rest then add up to it.
  rows = club_rows(listed, :season)
  longest = rows.max_by(one => one.row.minutes)?.row else return
  var supposed = copy listed
  mark_alike(edit supposed, longest)
  mark_in_each(edit supposed, scopes(listed).keys())
  if adds_up(club_rows(supposed, :season), longest.minutes) {
    listed = supposed
  } else {
    mark_in_each(edit listed, scopes(listed).keys())
  }
}

fn mark_in_each(edit listed: List<Listed>, in_order: [Scope]) {
  for scope in in_order {
    if listed.count(one => scope.has(one)) < 3 { continue }

    // Rows that add up to a total are all club rows, even if one is as long as the rest together.
    if has_their_total(listed, :season) or has_their_total(listed, scope) { continue }

    rows = club_rows(listed, scope)
    longest = rows.max_by(one => one.row.minutes)?.row else continue
    if adds_up(rows.filter(one => not is_alike(one.row, longest)), longest.minutes) {
      mark_alike(edit listed, longest)
    } else if is_one_spell(rows.map(one => one.row), longest.minutes) {
      mark_all_but_the_first(edit listed, scope)
    }
  }
}

fn has_their_total(listed: [Listed], scope: Scope) -> Bool {
  rows = club_rows(listed, scope)
  listed.any(one => one.row.is_total and comes_to(rows, one.row.minutes))
}

// A spell's older and newer figures aren't two parts of anything.
fn adds_up(parts: [Listed], whole: Int) -> Bool {
  parts.count(one => one.row.minutes > 0) >= 2
    and comes_to(parts, whole)
    and not parts.any(one => parts.any(other => is_update(one, other)))
}

// Rounding is no reason to take a row for the sum of one that's as long and a cameo.
fn comes_to(parts: [Listed], whole: Int) -> Bool {
  parts.sum(one => Int(one.row.minutes)) == whole
    or (is_within_rounding(parts, whole) and parts.all(one => one.row.minutes < whole))
}

// Each part may have been rounded by half a minute.
fn is_within_rounding(parts: [Listed], whole: Int) -> Bool {
  off = (parts.sum(one => Int(one.row.minutes)) - whole).abs()
  2 * off <= parts.count(one => one.row.minutes > 0)
}

// Each league's table may give the same total for the season.
fn is_alike(a: Row, b: Row) -> Bool { a.minutes == b.minutes and is_same(a.club, b.club) }

fn mark_alike(edit listed: List<Listed>, total: Row) {
  for edit one in listed {
    if is_alike(one.row, total) { one.row.is_total = true }
  }
}

// If he never played for one of his two clubs, a total only repeats the other's row.
fn is_one_spell(rows: [Row], minutes: Int) -> Bool {
  played = rows.filter(row => row.minutes > 0)
  played.all(row => row.minutes == minutes)
    and rows.any(idle => idle.minutes == 0 and not played.all(row => is_same(row.club, idle.club)))
}

fn mark_all_but_the_first(edit listed: List<Listed>, scope: Scope) {
  var is_first = true
  for edit one in listed {
    if not scope.has(one) or one.row.minutes == 0 { continue }
    one.row.is_total = not is_first
    is_first = false
  }
}
