// Whatever the tables leave in doubt, and what to do about it.
import ../desk
import ../reading/doubts { Doubt }
import ./paste_dialog { open_paste_dialog }
import ./plain_table { PlainTable }
import ./player_sheet { PlayerLink }

pub view DoubtList() {
  if desk.doubts.is_empty() { return }
  <hgroup>
    <h2>"In doubt"</h2>
    <p>"The tables can't settle these, so some ratings may be wrong."</p>
  </hgroup>
  <PlainTable
    class="doubts"
    label="In doubt"
    headings={["Player or table", "Doubt", "Remedy"]}
    row_count={desk.doubts.size}
    first_number={3}
  >
    view cell(row, column) {
      if desk.doubts.get(row) is some(doubt) { <DoubtCell doubt={doubt} column={column}/> }
    }
  </PlainTable>
}

view DoubtCell(doubt: Doubt, column: Int) {
  match column {
    0 => match doubt.subject {
      :player(key, name) => <PlayerLink player={key} name={name}/>
      :name(name) => <span class="name">{name}</span>

      // Two tables may have one title, so this opens the one that's meant.
      :table(at) => if desk.tables.get(at) is some(table) {
        <button type="button" class="plain name" on.click={open_paste_dialog(:table(table))}>
          {table.title}
        </button>
      }
    }
    1 => "{doubt.sentence}"
    else => "{doubt.kind.remedy}"
  }
}
