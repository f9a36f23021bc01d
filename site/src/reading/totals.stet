// Decides which of a player's rows are totals. Only names and minutes decide it, so a better
// statistic can't change which rows count. These are the signs, in the order that they're tried:
//
// 1. Its club or league cell has a label, such as "TOT".
// 2. Its table's League field has such a label, and it names no league of its own.
// 3. Its club cell lists two of his other clubs, or is empty beside one that isn't.
// 4. Its minutes are the sum of his club rows', or repeat the only spell that he played.
import ../rules/stints { Row }
import ./headers
import ./repeats { Listed, add_row, is_copy, is_same, is_update }
import ./sums { Scope, add_up, club_rows, scopes }

// Each of a player's spells and totals once, with the totals marked. Sign 1 was found as each row
// was read. Repeats are folded in between the signs, since each can hide the other.
pub fn marked(take listed: List<Listed>) -> List<Listed> {
  labels = labels_in_league_fields(listed.map(one => one.row.league[..]))
  for edit one in listed {
    if labels.has(one.row.league) { one.row.is_total = true }
  }

  // Copies go first, or they would hide a total.
  distinct = without_copies(listed)
  var found = copy distinct
  for at, one in distinct {
    if has_a_totals_club(one, distinct) { found[at].row.is_total = true }
  }

  // Sums are looked for before the updates, or a total could pass for one, and again after them,
  // since the older figures could hide it.
  mark_by_minutes(edit found)
  var updated = with_updates(found)
  mark_by_minutes(edit updated)
  updated
}

// The seasons of the players of one name, against which to try a row that could be any of theirs.
pub type Seasons { labels: Set<Text>, each_marked: List<List<Listed>> }

// `leagues` has the league of each row of that name, whether or not it's known whose.
pub fn Seasons.new(leagues: [Str], take rows_by_player: List<List<Listed>>) -> Seasons {
  for edit rows in rows_by_player { rows = marked(replace(edit rows, [])) }

  Seasons { labels: labels_in_league_fields(leagues), each_marked: rows_by_player }
}

// Tries the same signs on such a row. The last two need only show it in one of the `possible`
// seasons, so long as it repeats a spell in none.
pub fn Seasons.show_a_total(self, one: Listed, possible: [Size]) -> Bool {
  if one.row.is_total or @labels.has(one.row.league) { return true }
  repeats_a_spell = possible.any(at => {
    @each_marked[at].any(other => not other.row.is_total and is_copy(other.row, one.row))
  })

  if repeats_a_spell { return false }
  its_scopes = scopes([one])
  possible.any(at => {
    season = @each_marked[at]
    has_a_totals_club(one, season)
      or (season.size >= 2 and its_scopes.any(scope => {
        clubs = club_rows(season, scope)
        minutes_sign(one.row.minutes, clubs, clubs) is not none
      }))
  })
}

// Sign 1.
pub fn is_labeled(club: Str, league: Str) -> Bool {
  headers.is_total_label(club) or headers.is_total_label(league)
}

// Sign 2: which of these rows' leagues mark totals. If all would, there may be a row for each of
// his clubs under "All competitions", so none does.
fn labels_in_league_fields(leagues: [Str]) -> Set<Text> {
  labels = leagues.filter(league => headers.is_total_label(league))
  if labels.size == leagues.size { Set() } else { Set.of(labels.map(label => Text(label))) }
}

// Sign 3.
fn has_a_totals_club(one: Listed, listed: [Listed]) -> Bool {
  row = one.row
  var clubs_listed = 0, minutes_listed = 0
  for other in listed {
    if other.row.is_total { continue }
    if lists_club(row.club, other.row.club) {
      clubs_listed += 1
      minutes_listed += other.row.minutes
    }

    if row.club.is_empty() and not other.row.club.is_empty() and other.row.minutes > 0 {
      if other.shares_a_table(one) or other.row.league_key == row.league_key { return true }
    }
  }

  clubs_listed >= 2 and minutes_listed > 0
}

// Whether a cell such as "Ash / Elm" has this club as one of several.
fn lists_club(cell: Str, club: Str) -> Bool {
  names = cell.replace(",", "/").split('/').list().map(name => Text(name))
  names.size >= 2 and names.any(name => is_same(name, club))
}

// If he never played for one of his two clubs, a total only repeats the other's row.
type MinutesSign = sum | only_spell

// Sign 4, for a row of so many minutes. `clubs` has his club rows in one scope, and `parts` has
// those of them that aren't that row.
fn minutes_sign(minutes: Int, parts: [Listed], clubs: [Listed]) -> MinutesSign? {
  if add_up(parts, minutes, :to_find_a_total) { return :sum }
  is_only_spell = clubs.all(one => one.row.minutes == 0 or one.row.minutes == minutes)
    and clubs.any(idle => {
      idle.row.minutes == 0
        and clubs.any(one => one.row.minutes > 0 and not is_same(one.row.club, idle.row.club))
    })

  if is_only_spell { :only_spell } else { none }
}

// Minutes can add up in several ways, so sign 4 is looked for in rounds, until a total accounts for
// his whole season.
type Round =
  // A league's total and its parts may happen to add up to a club elsewhere, so these come first.
  | each_league
  // A season's total would hide a league's beside it, and that would hide the season's.
  | longest_as_the_seasons
  // The leagues are in this too, since a total that one gave away may have hidden another's.
  | every_scope

fn mark_by_minutes(edit listed: List<Listed>) {
  if listed.size < 3 { return }
  all = scopes(listed)
  for round in Round.all {
    if is_vouched_for(listed, :season) { return }
    match round {
      :each_league => mark_in_each(edit listed, all.filter(scope => scope is :league(_)))
      :longest_as_the_seasons => suppose_a_seasons_total(edit listed, all)
      :every_scope => mark_in_each(edit listed, all)
    }
  }
}

// Marks his longest club row, and the totals that then show, if what's left adds up to it.
fn suppose_a_seasons_total(edit listed: List<Listed>, all: [Scope]) {
  clubs = club_rows(listed, :season)
  longest = clubs.max_by(one => one.row.minutes)?.row else return
  var supposed = copy listed
  mark_alike(edit supposed, longest)
  mark_in_each(edit supposed, all)
  if add_up(club_rows(supposed, :season), longest.minutes, :to_find_a_total) { listed = supposed }
}

// A total that's found in one scope is left out of the sums in those that follow.
fn mark_in_each(edit listed: List<Listed>, in_order: [Scope]) {
  for scope in in_order {
    if listed.count(one => scope.has(one)) < 3 { continue }
    if is_vouched_for(listed, :season) or is_vouched_for(listed, scope) { continue }

    clubs = club_rows(listed, scope)
    longest = clubs.max_by(one => one.row.minutes)?.row else continue
    parts = clubs.filter(one => not is_alike(one.row, longest))
    match (minutes_sign(longest.minutes, parts, clubs) else continue) {
      :sum => mark_alike(edit listed, longest)
      :only_spell => mark_all_but_the_first(edit listed, scope)
    }
  }
}

// Rows that add up to a known total are all club rows, even if one is as long as the rest together.
fn is_vouched_for(listed: [Listed], scope: Scope) -> Bool {
  if not listed.any(one => one.row.is_total) { return false }
  clubs = club_rows(listed, scope)
  listed.any(one => one.row.is_total and add_up(clubs, one.row.minutes, :to_vouch_for_clubs))
}

// Each league's table may give the same total for the season.
fn is_alike(a: Row, b: Row) -> Bool { a.minutes == b.minutes and is_same(a.club, b.club) }

fn mark_alike(edit listed: List<Listed>, total: Row) {
  for edit one in listed {
    if is_alike(one.row, total) { one.row.is_total = true }
  }
}

fn mark_all_but_the_first(edit listed: List<Listed>, scope: Scope) {
  var is_first = true
  for edit one in listed {
    if not scope.has(one) or one.row.minutes == 0 { continue }
    one.row.is_total = not is_first
    is_first = false
  }
}

// Two like rows in one table are two spells if it takes both to make up his total there.
fn without_copies(listed: [Listed]) -> List<Listed> {
  var kept = List<Listed>(), has_no_copies = Map<Size, Bool>()
  for later in listed {
    table = later.tables[0]
    add_row(edit kept, later, earlier => {
      is_copy(earlier.row, later.row)
        and not (earlier.shares_a_table(later)
          and has_no_copies.get_or_insert_by(table, () => needs_every_row(listed, table)))
    })
  }

  kept
}

// Whether a total in this table takes all of his club rows there. It may be the longest of them.
fn needs_every_row(listed: [Listed], table: Size) -> Bool {
  all = listed.filter(one => one.tables.has(table))
  if is_vouched_for(all, :season) { return true }
  var clubs = club_rows(all, :season)
  longest = clubs.remove(clubs.find_max_by(one => one.row.minutes) else return false)
  add_up(clubs, longest.row.minutes, :to_find_a_total)
}

fn with_updates(take listed: List<Listed>) -> List<Listed> {
  var kept = List<Listed>(), updating = Set<Size>()
  for edit later in listed {
    if kept.any(earlier => is_update(earlier, later)) {
      // An old total can only be known while the figures that it adds up are still here, which is
      // until a table's first update.
      if updating.add(later.tables[0]) { mark_by_minutes(edit kept) }

      // A new one that's listed under his last club would replace that club's row.
      minutes = later.row.minutes
      if scopes([later]).any(scope => add_up(club_rows(kept, scope), minutes, :to_find_a_total)) {
        later.row.is_total = true
      }
    }

    add_row(edit kept, later, earlier => is_update(earlier, later))
  }

  kept
}
