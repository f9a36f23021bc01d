// Sorts out one player's rows from all the tables: the repeats, and the totals that have no label.
// Only names and minutes decide this, so a better statistic can't change which rows count.
import ../rules/stints { Stints }
import ./doubts { Doubt }
import ./repeats { Listed, add_row, is_copy, is_update }
import ./totals

pub fn sort_out(listed: [Listed]) -> (Stints, List<Doubt>) {
  rows = settled(listed)
  stints = Stints.of(rows.map(one => one.joined(listed)))
  found = doubts.about_a_player(rows, listed, stints)
  (stints, found)
}

// Each of his spells and totals once, with the totals marked.
pub fn settled(take listed: List<Listed>) -> List<Listed> {
  totals.mark_by_league(edit listed)

  // Copies go first, or they would hide a total.
  distinct = without_copies(listed)
  var marked = copy distinct
  for at, one in distinct {
    if totals.has_a_totals_club(one, distinct) { marked[at].row.is_total = true }
  }

  // Sums are looked for before the updates, or a total could pass for one, and again after them,
  // since the older figures could hide it.
  totals.mark_sums(edit marked)
  var updated = with_updates(marked)
  totals.mark_sums(edit updated)
  updated
}

// Two like rows in one table are two spells if it takes both to make up his total there.
fn without_copies(listed: [Listed]) -> List<Listed> {
  var kept = List<Listed>(), has_no_copies = Map<Size, Bool>()
  for later in listed {
    table = later.tables[0]
    add_row(edit kept, later, earlier => {
      is_copy(earlier.row, later.row)
        and not (earlier.shares_a_table(later)
          and has_no_copies.get_or_insert_by(table, () => totals.table_adds_up(listed, table)))
    })
  }

  kept
}

fn with_updates(take listed: List<Listed>) -> List<Listed> {
  var kept = List<Listed>(), updating = Set<Size>()
  for edit later in listed {
    if kept.any(earlier => is_update(earlier, later)) {
      // An old total can only be known while the figures that it adds up are still here, which is
      // until a table's first update.
      if updating.add(later.tables[0]) { totals.mark_sums(edit kept) }

      // A new one that's listed under his last club would replace that club's row.
      if totals.is_a_sum(later, kept) { later.row.is_total = true }
    }

    add_row(edit kept, later, earlier => is_update(earlier, later))
  }

  kept
}
