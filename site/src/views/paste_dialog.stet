// The dialog in which a season table, or last year's ratings, are pasted or corrected.
import icons { Icon }
import uploads
import extra/code_view
import widgets/dialog
import widgets/toasts
import ../desk
import ../reading/last_year { LastYear }
import ../reading/numbers { Mark }
import ../reading/sheet { Named, Sheet }
import ../rules/curve { Scale }
import ../rules/project { ListChange, Table }
import ../rules/recipe { Recipe, lean_title }
import ../sample/sample

pub type Target = new_table | table(Table) | last_year

var target: Target? = none

pub fn open_paste_dialog(take what: Target) { @target = what }

pub view PasteDialog() {
  if @target is some(what) {
    match what {
      :new_table => <TableForm table={none} key={0}/>
      :table(table) => <TableForm table={table} key={table.id}/>
      :last_year => <LastYearForm/>
    }
  }
}

// Only Cancel discards changes, so Escape leaves it open while it has any.
view FormDialog(has_changes: Bool, on.save, children: view()) {
  <dialog.AlertDialog
    class="paste"
    aria-label="Paste"
    on.close={if not has_changes { @target = none }}
  >
    <form on.submit={on.save()}>children()</form>
  </dialog.AlertDialog>
}

type Preview = blank | unreadable(reason: Text) | readable(findings: List<Text>, notes: List<Text>)

// The sheet is none if the text can't be read.
fn try_table(text: Str, mark: Mark?, recipe: Recipe) -> (Preview, Sheet?) {
  if text.is_blank() { return (:blank, none) }
  sheet = Sheet.read("", text, mark: mark) catch e { return (:unreadable(e.reason), none) }
  (preview_table(sheet, recipe), sheet)
}

fn preview_table(sheet: Sheet, saved: Recipe) -> Preview {
  var recipe = copy saved
  recipe.suggest_rates(sheet.percentages)
  var findings: List<Text> = [
    "{sheet.entries.size.with_noun("row", "rows")}, with {names_of(sheet.stats)}.",
  ]
  if not sheet.unused_headers.is_empty() {
    findings.push("Not used: {sheet.unused_headers.join(", ")}.")
  }

  rates = sheet.stats.filter(stat => recipe.sense(stat.key).is_rate)
  faults = sheet.stats.filter(stat => recipe.sense(stat.key).is_lower_better)
  if not rates.is_empty() { findings.push("Already a rate: {names_of(rates)}.") }
  if not faults.is_empty() { findings.push("Less is better: {names_of(faults)}.") }
  if not (rates.is_empty() and faults.is_empty()) { findings.push("Change that under Weights.") }

  if not sheet.only_dashes.is_empty() {
    verb = if sheet.only_dashes.size == 1 { "has" } else { "have" }
    findings.push("{names_of(sheet.only_dashes)} {verb} only dashes.")
  }

  zeroed =
    sheet.stats.filter(stat => not recipe.sense(stat.key).is_rate and sheet.has_dash(stat.key))
  if not zeroed.is_empty() {
    findings.push("A dash counts as 0 in {names_of(zeroed)}, so empty any that means “unknown”.")
  }

  :readable(findings, sheet.notes)
}

fn names_of(stats: [Named]) -> Text { stats.map(stat => stat.name).join(", ") }

// The list is none if the text can't be read.
fn try_last_year(text: Str) -> (Preview, LastYear?) {
  if text.is_blank() { return (:blank, none) }
  found = LastYear.read(text) catch e { return (:unreadable(e.reason), none) }
  (:readable(["{found.ratings.size.with_noun("rating", "ratings")}."], found.notes), found)
}

// A table that was saved with no mark is read by the guess, which then has to outlast the edit.
fn mark_in_use(table: Table?) -> Mark? {
  sheet = (try table).read() catch _ { return none }
  sheet.mark
}

view TableForm(table: Table?) {
  var title = table?.title else ""
  var text = table?.text else ""
  var mark = mark_in_use(table)
  var drops_sample = true

  live as_opened = (table?.title else "", table?.text else "", mark_in_use(table), true)
  live has_changes = (@title, @text, @mark, @drops_sample) != @as_opened
  live tried = try_table(@text, @mark, desk.recipe)
  live preview = @tried.0
  live offers_to_drop = table is none and desk.tables.any(sample.is_invented)

  fn save() {
    sheet = @tried.1 else return
    league: Text = if @title.is_blank() { "Unnamed league" } else { @title.trim() }
    (opened, pasted, used, drops) = (table, @text, sheet.mark, @offers_to_drop and @drops_sample)
    desk.change(project => {
      if drops { sample.remove_from(edit project) }
      project.save_table(opened, league, pasted, mark: used)
      project.recipe.suggest_rates(sheet.percentages)
    })

    toasts.show("Saved “{league}”, and rated everyone again.", kind: :success)
    @target = none
  }

  <FormDialog has_changes={@has_changes} on.save={save()}>
    <h2>
      if table is none { "Paste a season table" } else { "Edit a season table" }
    </h2>
    <label>
      "League"
      <input placeholder="For rows that don't name their own" value={edit @title}/>
    </label>
    <PasteBox
      text={edit @text}
      preview={@preview}
      example="Player,Pos,Club,Minutes,Goals,Assists\nAda Roe,FW,Ashby,2430,14,6"
      help="From a spreadsheet, a web page or a CSV file. It needs columns for Player and Minutes, and can have Position, Club, League and Born. Other columns of numbers are statistics."
    />
    if @tried.1 is some(sheet) and sheet.ambiguous is some(cell) {
      <MarkChoice cell={cell} mark={sheet.mark else :point} on.choose={@mark = value}/>
    }
    if @offers_to_drop {
      <label>
        <input type="checkbox" checked={edit @drops_sample}/>"Remove the invented players"
      </label>
    }
    <Buttons can_save={@preview is :readable(..)}/>
  </FormDialog>
}

view MarkChoice(cell: Str, mark: Mark, on.choose: Mark) {
  <label class="mark-choice">
    "Read numbers such as “{cell}” as"
    <select value={mark} on.change={on.choose(value)}>
      for choice in Mark.all {
        <option value={choice.name}>
          {if cell.has(choice.decimal) { "decimals" } else { "thousands" }}
        </option>
      }
    </select>
  </label>
}

view LastYearForm() {
  var as_opened = desk.project.last_year
  var text = desk.project.last_year

  // The ends of its scale, once either has been typed.
  var typed: (Text, Text)? = none

  live tried = try_last_year(@text)
  live preview = @tried.0
  live change = ListChange.between(desk.last_year, @tried.1)
  live offered = desk.project.scale_after(@change)
  live ends = @typed else ("{@offered.lowest}", "{@offered.highest}")
  live scale = Scale.read(@ends.0, @ends.1)
  live can_save = @preview is not :unreadable(_) and @scale is not none

  fn save() {
    if not @can_save { return }
    (pasted, chosen, kind) = (@text, @scale else return, @change)
    desk.change(project => project.save_last_year(pasted, chosen, kind))
    @target = none
  }

  <FormDialog has_changes={@text != @as_opened or @scale != @offered} on.save={save()}>
    <h2>"Last year's ratings"</h2>
    <PasteBox
      text={edit @text}
      preview={@preview}
      example="Player,Rating\nAda Roe,78"
      help="It needs columns for Player and Rating, and Born tells namesakes apart. Position and Minutes are for keeping those who didn't play. Last year's exported spreadsheet has them all."
    />
    <LastScaleFields ends={@ends} on.type={@typed = value}/>
    <LastScaleNote scale={@scale} list={@tried.1}/>
    <Buttons can_save={@can_save}/>
  </FormDialog>
}

view LastScaleFields(ends: (Text, Text), on.type: (Text, Text)) {
  <div class="inline" role="group" aria-label="Last year's scale">
    "Last year's scale"
    <input
      inputmode="numeric"
      aria-label="Last year's lowest rating"
      value={ends.0}
      on.input={on.type((value, ends.1))}
    />
    "to"
    <input
      inputmode="numeric"
      aria-label="Last year's highest rating"
      value={ends.1}
      on.input={on.type((ends.0, value))}
    />
  </div>
}

view LastScaleNote(scale: Scale?, list: LastYear?) {
  if scale is some(own) {
    outside = list?.ratings.count((_, rating) => not own.has(rating)) else 0
    <p class="hint scale-note">
      "While “{lean_title}” is on or there's a limit, these ratings are moved from that scale onto this year's."
      if outside > 0 {
        <b>" {outside.with_noun("is", "are")} outside it, and will count as its nearer end."</b>
      }
    </p>
  } else {
    <p class="problem" role="alert">
      "Give two whole numbers from 0 to 1,000, the lower one first."
    </p>
  }
}

view PasteBox(edit text: Text, preview: Preview, example: Str, help: Str) {
  action load(files: List<File>) {
    restart if running

    file = files.first() else return
    if await Files.read_text(file) is some(contents) {
      @text = contents
    } else {
      toasts.show(
        "That file isn't UTF-8 text. Save it as “CSV UTF-8”, or copy its cells.",
        kind: :error,
      )
    }
  }

  // Escape frees the Tab key to leave the field, so there it mustn't close the dialog too.
  <uploads.DropZone on.files={load(value)} on.keydown.escape={event.prevent_default()}>
    // A spreadsheet copies a picture of its cells along with their text, and that's no file to
    // open.
    <code_view.CodeField
      aria-label="Table"
      placeholder={example}
      indent="\t"
      value={edit @text}
      on.paste={if not event.text.is_empty() { event.stop_propagation() }}
    />
  </uploads.DropZone>
  <div class="paste-help">
    <p class="hint">{help}</p>
    <uploads.FileButton
      class="small"
      accept=".csv,.tsv,.txt"
      multiple={false}
      on.files={load(value)}
    >
      <Icon name={icons.file_up}/>"Choose a file"
    </uploads.FileButton>
  </div>
  <div class="preview" role="status">
    match preview {
      :blank => {}
      :unreadable(reason) => <p class="alert danger">{reason}</p>
      :readable(findings, notes) => {
        <p class="alert success">{findings.join(" ")}</p>
        <Notes notes={notes}/>
      }
    }
  </div>
}

const most_notes = 50

// What was left out of a table, or changed.
pub view Notes(notes: List<Text>) {
  if notes.is_empty() { return }
  <ul class="notes">
    for i, note in notes.first_items(most_notes) key i { <li>{note}</li> }
    if notes.size > most_notes { <li>"And {notes.size - most_notes} more."</li> }
  </ul>
}

view Buttons(can_save: Bool) {
  <footer>
    <button type="button" on.click={@target = none}>"Cancel"</button>
    <button class="primary" disabled={not can_save}>"Save"</button>
  </footer>
}
