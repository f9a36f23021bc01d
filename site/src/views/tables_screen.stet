// The pasted tables, and what was made of the players who have several rows in them.
import icons { Icon }
import widgets/toasts
import ../desk
import ../reading/roster { Player }
import ../reading/sheet { Sheet }
import ../rules/project { Table }
import ./doubt_list { DoubtList }
import ./notes { Notes }
import ./paste_dialog { open_paste_dialog }
import ./plain_table { PlainTable }
import ./player_sheet { PlayerLink }

pub view TablesScreen() {
  <div class="sources">
    for at, table in desk.tables key table.id { <TableCard table={table} sheet={desk.sheets[at]}/> }
    <LastYearCard/>
    <button class="plain add-table" on.click={open_paste_dialog(:new_table)}>
      <Icon name={icons.clipboard_paste}/>"Paste another table"
    </button>
  </div>
  if desk.roster.repeats > 0 {
    <p class="alert">
      "{desk.roster.repeats.with_noun("row repeats", "rows repeat")} a player's spell at a club, and so added no minutes. Where the figures differ, the later ones are used."
    </p>
  }
  <DoubtList/>
  <Transfers/>
}

view TableCard(table: Table, sheet: Sheet) {
  fn remove() {
    (id, title) = (table.id, table.title)
    desk.change(project => project.remove_table(id))
    toasts.show("Removed “{title}”. Undo brings it back.")
  }

  live lacking = desk.roster.stats.filter(stat => not sheet.stats.any(own => own.key == stat.key))

  <article class="card">
    <header>
      <h2>{table.title}</h2><p class="hint">{sheet.entries.size.with_noun("row", "rows")}</p>
    </header>
    <p class="recorded">{sheet.stats.map(stat => stat.name).join(", ")}</p>
    if not @lacking.is_empty() {
      <p class="hint">"Not recorded here: {@lacking.map(stat => stat.name).join(", ")}"</p>
    }
    <Notes notes={sheet.notes}/>
    <footer>
      <button
        class="small"
        aria-label="Edit {table.title}"
        on.click={open_paste_dialog(:table(table))}
      >
        "Edit"
      </button>
      <button class="small ghost" aria-label="Remove {table.title}" on.click={remove()}>
        "Remove"
      </button>
    </footer>
  </article>
}

view LastYearCard() {
  live found =
    desk.ratings.players.count(rated => not rated.is_kept() and rated.last_year is not none)

  <article class="card">
    <header>
      <h2>"Last year"</h2>
      <p class="hint">{desk.last_year.ratings.size.with_noun("rating", "ratings")}</p>
    </header>
    <p class="recorded">
      "Found by name for {@found} of this season's {desk.roster.players.size.with_noun("player", "players")}"
    </p>
    <Notes notes={desk.last_year.notes}/>
    <footer>
      <button
        class="small"
        aria-label="Edit last year's ratings"
        on.click={open_paste_dialog(:last_year)}
      >
        "Edit"
      </button>
    </footer>
  </article>
}

view Transfers() {
  live moved = desk.roster.players.filter(player => player.stints.row_count() > 1)

  if @moved.is_empty() { return }
  <hgroup>
    <h2>"Transfers"</h2>
    <p>
      "Rows with the same name are one player. If two people share a name, give their years in a Born column, or edit one name."
    </p>
  </hgroup>
  <PlainTable
    class="transfers"
    label="Transfers"
    headings={["Player", "Club rows counted", "Total set aside", "Minutes"]}
    row_count={@moved.size}
    first_number={3}
  >
    view cell(row, column) {
      if @moved.get(row) is some(player) { <TransferCell player={player} column={column}/> }
    }
  </PlainTable>
}

view TransferCell(player: Player, column: Int) {
  stints = player.stints

  match column {
    0 => <PlayerLink player={player.key} name={player.name}/>
    1 => "{stints.counted.map(row => row.label()).join(" + ")}"
    2 => {
      <del>{stints.set_aside.map(row => row.label()).join(", ")}</del>
      if stints.may_lack_a_club() {
        " " <span class="badge warning">"A club row may be missing"</span>
      }
    }
    else => "{stints.minutes().with_commas()}"
  }
}
