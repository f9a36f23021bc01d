// The form in which last year's ratings are pasted or corrected, and given their scale.
import ../desk
import ../explaining/preview { try_last_year }
import ../reading/last_year { LastYear }
import ../rules/curve { Scale }
import ../rules/project { ListChange }
import ../rules/recipe { lean_title }
import ./paste_form { FormDialog, PasteBox }

pub view LastYearForm(on.close) {
  var as_opened = desk.project.last_year
  var text = desk.project.last_year

  // The ends of its scale, once either has been typed.
  var typed: (Text, Text)? = none

  live tried = try_last_year(@text)
  live preview = @tried.0
  live change = ListChange.between(desk.last_year, @tried.1)
  live offered = desk.project.scale_after(@change)
  live ends = @typed else ("{@offered.lowest}", "{@offered.highest}")
  live scale = Scale.read(@ends.0, @ends.1)
  live can_save = @preview is not :unreadable(_) and @scale is not none

  fn save() {
    if not @can_save { return }
    (pasted, chosen, kind) = (@text, @scale else return, @change)
    desk.change(project => project.save_last_year(pasted, chosen, kind))
    on.close()
  }

  <FormDialog
    has_changes={@text != @as_opened or @scale != @offered}
    can_save={@can_save}
    on.save={save()}
    on.close={on.close()}
  >
    <h2>"Last year's ratings"</h2>
    <PasteBox
      text={edit @text}
      preview={@preview}
      example="Player,Rating\nAda Roe,78"
      help="It needs columns for Player and Rating, and Born tells namesakes apart. Position and Minutes are for keeping those who didn't play. Last year's exported spreadsheet has them all."
    />
    <LastScaleFields ends={@ends} on.type={@typed = value}/>
    <LastScaleNote scale={@scale} list={@tried.1}/>
  </FormDialog>
}

view LastScaleFields(ends: (Text, Text), on.type: (Text, Text)) {
  <div class="inline" role="group" aria-label="Last year's scale">
    "Last year's scale"
    <input
      inputmode="numeric"
      aria-label="Last year's lowest rating"
      value={ends.0}
      on.input={on.type((value, ends.1))}
    />
    "to"
    <input
      inputmode="numeric"
      aria-label="Last year's highest rating"
      value={ends.1}
      on.input={on.type((ends.0, value))}
    />
  </div>
}

view LastScaleNote(scale: Scale?, list: LastYear?) {
  if scale is some(own) {
    outside = list?.ratings.count((_, rating) => not own.has(rating)) else 0
    <p class="hint scale-note">
      "While “{lean_title}” is on or there's a limit, these ratings are moved from that scale onto this year's."
      if outside > 0 {
        <b>" {outside.with_noun("is", "are")} outside it, and will count as its nearer end."</b>
      }
    </p>
  } else {
    <p class="problem" role="alert">
      "Give two whole numbers from 0 to 1,000, the lower one first."
    </p>
  }
}
