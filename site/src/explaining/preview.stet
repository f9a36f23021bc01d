// What the designer is told of a pasted text, before it's saved.
import ../reading/last_year { LastYear }
import ../reading/numbers { Mark }
import ../reading/sheet { Named, Sheet }
import ../rules/recipe { Recipe }

pub type Preview =
  | blank
  | unreadable(reason: Text)
  | readable(findings: List<Text>, notes: List<Text>)

// The sheet is none if the text can't be read.
pub fn try_table(text: Str, mark: Mark?, recipe: Recipe) -> (Preview, Sheet?) {
  if text.is_blank() { return (:blank, none) }
  sheet = Sheet.read("", text, mark: mark) catch e { return (:unreadable(e.reason), none) }
  (preview_table(sheet, recipe), sheet)
}

fn preview_table(sheet: Sheet, saved: Recipe) -> Preview {
  var recipe = copy saved
  recipe.suggest_rates(sheet.percentages)
  var findings: List<Text> = [
    "{sheet.entries.size.with_noun("row", "rows")}, with {names_of(sheet.stats)}.",
  ]
  if not sheet.unused_headers.is_empty() {
    findings.push("Not used: {sheet.unused_headers.join(", ")}.")
  }

  rates = sheet.stats.filter(stat => recipe.sense(stat.key).is_rate)
  faults = sheet.stats.filter(stat => recipe.sense(stat.key).is_lower_better)
  if not rates.is_empty() { findings.push("Already a rate: {names_of(rates)}.") }
  if not faults.is_empty() { findings.push("Less is better: {names_of(faults)}.") }
  if not (rates.is_empty() and faults.is_empty()) { findings.push("Change that under Weights.") }

  if not sheet.only_dashes.is_empty() {
    verb = if sheet.only_dashes.size == 1 { "has" } else { "have" }
    findings.push("{names_of(sheet.only_dashes)} {verb} only dashes.")
  }

  zeroed =
    sheet.stats.filter(stat => not recipe.sense(stat.key).is_rate and sheet.has_dash(stat.key))
  if not zeroed.is_empty() {
    findings.push("A dash counts as 0 in {names_of(zeroed)}, so empty any that means “unknown”.")
  }

  :readable(findings, sheet.notes)
}

fn names_of(stats: [Named]) -> Text { stats.map(stat => stat.name).join(", ") }

// The list is none if the text can't be read.
pub fn try_last_year(text: Str) -> (Preview, LastYear?) {
  if text.is_blank() { return (:blank, none) }
  found = LastYear.read(text) catch e { return (:unreadable(e.reason), none) }
  (:readable(["{found.ratings.size.with_noun("rating", "ratings")}."], found.notes), found)
}
