// Sorts out one player's rows from all the tables: the repeats, and the totals that have no label.
// Only names and minutes decide this, so a better statistic can't change which rows count.
import unicode
import ../rules/stints { Row, Stints }

// A row, and the position of the table that it came from.
pub data Listed { table: Size, row: Row }

pub fn stints_of(listed: [Listed]) -> Stints {
  // Copies go first, or they would hide a total. Updates go last, or a total could pass for one.
  distinct = joined(listed, (earlier, later) => is_copy(earlier.row, later.row))
  var marked = copy distinct
  for at in 0..distinct.size {
    if is_unlabeled_total(distinct, at) { marked[at].row.is_total = true }
  }

  Stints.of(joined(marked, is_update).map(one => one.row))
}

// The same spell again, as when a league's attacking and defending tables are both pasted.
fn is_copy(a: Row, b: Row) -> Bool {
  a.minutes == b.minutes
    and a.is_total == b.is_total
    and is_same(a.league, b.league)
    and (is_same(a.club, b.club) or a.club.is_empty() or b.club.is_empty())
}

// Within one table, two rows for a club are two spells there. In a later table, it's newer figures.
fn is_update(earlier: Listed, later: Listed) -> Bool {
  earlier.table != later.table
    and earlier.row.is_total == later.row.is_total
    and is_same(earlier.row.league, later.row.league)
    and is_same(earlier.row.club, later.row.club)
}

fn is_unlabeled_total(listed: [Listed], at: Size) -> Bool {
  (table, row) = (listed[at].table, listed[at].row)
  var everywhere = List<Int>(), nearby = List<Int>(), clubs_listed = 0
  for i, other in listed {
    if i == at or other.row.is_total or other.row.minutes == 0 { continue }
    everywhere.push(other.row.minutes)
    if lists_club(row.club, other.row.club) { clubs_listed += 1 }
    if other.table == table or is_same(other.row.league, row.league) {
      if row.club.is_empty() and not other.row.club.is_empty() { return true }
      nearby.push(other.row.minutes)
    }
  }

  clubs_listed >= 2 or adds_up(everywhere, row.minutes) or adds_up(nearby, row.minutes)
}

fn adds_up(parts: [Int], whole: Int) -> Bool { parts.size >= 2 and parts.sum() == whole }

// Whether a cell such as "Ash / Elm" has this club as one of several.
fn lists_club(cell: Str, club: Str) -> Bool {
  names = cell.replace(",", "/").split('/').list().map(name => Text(name))
  names.size >= 2 and names.any(name => is_same(name, club))
}

// Folds each repeat into the row that it repeats. Where both have a figure, the later one wins.
fn joined(listed: [Listed], is_repeat: fn(Listed, Listed) -> Bool) -> List<Listed> {
  var kept = List<Listed>()
  for later in listed {
    if edit kept.first_where(earlier => is_repeat(earlier, later)) is some(earlier) {
      earlier.table = later.table
      earlier.row.minutes = later.row.minutes
      if not later.row.club.is_empty() { earlier.row.club = later.row.club }
      if not later.row.position.is_empty() { earlier.row.position = later.row.position }
      for stat, amount in later.row.cells {
        earlier.row.cells[stat] = amount
        earlier.row.dashes.swap_remove(stat)
      }

      for stat in later.row.dashes { earlier.row.dashes.add(stat) }
    } else {
      kept.push(later)
    }
  }

  kept
}

fn is_same(a: Str, b: Str) -> Bool { unicode.name_key(a) == unicode.name_key(b) }
