// Those who didn't play, each with a box to clear if he has retired.
import fields
import extra/data_table { DataTable, column }
import ../desk
import ../explaining/story { did_not_play }
import ../reading/last_year { Past }

// `at` is his place among the absent.
data Line { at: Int, key: Text, name: Text, position: Text, last_year: Int, is_kept: Bool }

Line is fields.Fields

fn line_at(at: Int) -> Line {
  one = desk.absent[at]
  Line {
    at,
    key: one.player.key,
    name: one.player.name,
    position: one.player.position.name,
    last_year: desk.project.last_rating(one.rating),
    is_kept: desk.project.keeps(one.past),
  }
}

fn set_kept(absentees: List<Past>, is_kept: Bool) {
  desk.change(project => project.set_kept(absentees, is_kept))
}

fn set_all(is_kept: Bool) { set_kept(desk.absent.map(one => one.past), is_kept) }

pub view KeepList() {
  live columns = [
    column("name", "Player"),
    column("position", "Position"),
    column("last_year", "Last year", searchable: false),
    column("is_kept", "Keep", searchable: false),
  ]
  live lines = List.filled_by(desk.absent.size, at => line_at(at))
  live table = data_table.table(@lines, line => line.key, @columns, default_sort: "-last_year")

  if @lines.is_empty() { return }
  <header class="keep-header">
    <hgroup>
      <h2>{did_not_play}</h2>
      <p>"They're kept with last year's rating. Clear the box of anyone who has retired."</p>
    </hgroup>
    <button class="small" on.click={set_all(true)}>"Keep all"</button>
    <button class="small" on.click={set_all(false)}>"Keep none"</button>
  </header>
  <DataTable table={@table} label={did_not_play} class="absent">
    view cell(line, field) {
      match field {
        "name" => <span class="name">{line.name}</span>
        "is_kept" => <input
          type="checkbox"
          aria-label="Keep {line.name}"
          checked={line.is_kept}
          on.change={set_kept([desk.absent[line.at].past], checked)}
        />
        else => "{@table.cell_text(line, field)}"
      }
    }
  </DataTable>
}
