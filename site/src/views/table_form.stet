// The form in which a season table is pasted or corrected.
import widgets/toasts
import ../desk
import ../explaining/preview { try_table }
import ../reading/numbers { Mark }
import ../rules/project { Table }
import ../sample/sample
import ./paste_form { FormDialog, PasteBox }

// A table that was saved with no mark is read by the guess, which then has to outlast the edit.
fn mark_in_use(table: Table?) -> Mark? {
  sheet = (try table).read() catch _ { return none }
  sheet.mark
}

pub view TableForm(table: Table?, on.close) {
  var title = table?.title else ""
  var text = table?.text else ""
  var mark = mark_in_use(table)
  var drops_sample = true

  live as_opened = (table?.title else "", table?.text else "", mark_in_use(table), true)
  live has_changes = (@title, @text, @mark, @drops_sample) != @as_opened
  live tried = try_table(@text, @mark, desk.recipe)
  live preview = @tried.0
  live offers_to_drop = table is none and desk.tables.any(sample.is_invented)

  fn save() {
    sheet = @tried.1 else return
    league: Text = if @title.is_blank() { "Unnamed league" } else { @title.trim() }
    (opened, pasted, used, drops) = (table, @text, sheet.mark, @offers_to_drop and @drops_sample)
    desk.change(project => {
      if drops { sample.remove_from(edit project) }
      project.save_table(opened, league, pasted, mark: used)
      project.recipe.suggest_rates(sheet.percentages)
    })

    toasts.show("Saved “{league}”, and rated everyone again.", kind: :success)
    on.close()
  }

  <FormDialog
    has_changes={@has_changes}
    can_save={@preview is :readable(..)}
    on.save={save()}
    on.close={on.close()}
  >
    <h2>
      if table is none { "Paste a season table" } else { "Edit a season table" }
    </h2>
    <label>
      "League"
      <input placeholder="For rows that don't name their own" value={edit @title}/>
    </label>
    <PasteBox
      text={edit @text}
      preview={@preview}
      example="Player,Pos,Club,Minutes,Goals,Assists\nAda Roe,FW,Ashby,2430,14,6"
      help="From a spreadsheet, a web page or a CSV file. It needs columns for Player and Minutes, and can have Position, Club, League and Born. Other columns of numbers are statistics."
    />
    if @tried.1 is some(sheet) and sheet.ambiguous is some(cell) {
      <MarkChoice cell={cell} mark={sheet.mark else :point} on.choose={@mark = value}/>
    }
    if @offers_to_drop {
      <label>
        <input type="checkbox" checked={edit @drops_sample}/>"Remove the invented players"
      </label>
    }
  </FormDialog>
}

view MarkChoice(cell: Str, mark: Mark, on.choose: Mark) {
  <label class="mark-choice">
    "Read numbers such as “{cell}” as"
    <select value={mark} on.change={on.choose(value)}>
      for choice in Mark.all {
        <option value={choice.name}>
          {if cell.has(choice.decimal) { "decimals" } else { "thousands" }}
        </option>
      }
    </select>
  </label>
}
