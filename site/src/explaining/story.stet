// Why a player has his rating, in sentences. The page and the exports tell the same story.
import ../rules/ratings { Group, Rated, Season }
import ../rules/recipe { Recipe }
import ../rules/stints { Stints }
import ../words
import ./hold { Hold }
import ./shares { Shares }
import ./workings { Working, Workings }

pub const did_not_play = "Did not play"

pub fn clubs_or_absence(rated: Rated) -> Text {
  if rated.is_kept() { did_not_play } else { rated.player.clubs() }
}

pub fn story(rated: Rated, groups: [Group], recipe: Recipe) -> List<Text> {
  season = rated.season
    else return [some(kept_story(rated)), override_note(rated)].filter_map(sentence => sentence)
  group = groups[season.group]
  found = Workings.of(rated.player, season, group)
  [
    some(standing(season, group, found.score)),
    strengths(found.lines),
    journey(season, recipe),
    lean_note(rated, recipe),
    hold_note(rated, recipe),
    total_note(rated.player.stints, found.lines),
    override_note(rated),
  ].filter_map(sentence => sentence)
}

fn kept_story(rated: Rated) -> Text {
  "{did_not_play}, so there's no season rating, and last year's {rated.calculated} counts for 100%."
}

fn standing(season: Season, group: Group, score: F64) -> Text {
  (position, rating) = (group.position.name, season.grade.rating)
  if group.field.size == 1 {
    return "There's nobody else at {position} to compare with, which gives the middle rating, {rating}."
  }

  "A score of {score.to_fixed(1)}, where 100 is average, ranks {words.ordinal(season.rank)} of {group.field.size} at {position}, which the spread turns into {rating}."
}

fn strengths(lines: [Working]) -> Text? {
  best = try lines.max_by(line => line.points.ordered_bits())
  worst = try lines.min_by(line => line.points.ordered_bits())
  gain = if best.points >= 0.05 { some(mention(best)) } else { none }
  loss = if worst.points <= -0.05 { some(mention(worst)) } else { none }
  match (gain, loss) {
    (some(good), some(bad)) => "The score gains most from {good}, and loses most from {bad}."
    (some(good), none) => "The score gains most from {good}."
    (none, some(bad)) => "The score loses most from {bad}."
    (none, none) => none
  }
}

fn mention(line: Working) -> Text { "{line.stat} ({words.signed_tenths(line.points)})" }

fn journey(season: Season, recipe: Recipe) -> Text? {
  var shifts = List<Text>()
  for at, stage in recipe.stages() {
    shift = season.shift(at)
    if shift != 0 {
      shifts.push("{stage.title.lower_ascii()} {words.signed(shift)}")
    }
  }

  if shifts.is_empty() { return none }
  "Raw totals would give {season.journey[0]}, and the steps move that: {shifts.join(", ")}."
}

fn lean_note(rated: Rated, recipe: Recipe) -> Text? {
  found = try Shares.of(rated, recipe)
  season = "The season rating of {found.season} counts for {found.percent}%"
  was = found.last_year else return "{season}, since there's none from last year."
  "{season}, and last year's {was} for {100 - found.percent}%, which gives {rated.unheld}."
}

fn hold_note(rated: Rated, recipe: Recipe) -> Text? {
  if Hold.of(rated, recipe) is some(found) { return found.sentence() }
  if rated.calculated == rated.unheld { return none }
  "The limit would turn {rated.unheld} into {rated.calculated}, but doesn't apply to an override."
}

// What became of a season total, if he has one.
fn total_note(stints: Stints, lines: [Working]) -> Text? {
  if stints.counted.any(row => row.is_total) {
    return "There are no club rows, so the season total is used."
  }

  total = try stints.set_aside.max_by(row => row.minutes)
  note = "A season total of {total.minutes.with_commas()} minutes is set aside"
  supplied = lines.filter(line => line.is_from_a_total).map(line => line.stat).join(", ")
  exception: Text = if supplied.is_empty() {
    ""
  } else {
    " {supplied} came from a total, for lack of any figure on a club row."
  }

  if stints.may_lack_a_club() {
    return "{note}. The club rows have only {stints.minutes().with_commas()}, so one may be missing.{exception}"
  }

  if supplied.is_empty() { "{note}, and only the club rows count." } else { "{note}.{exception}" }
}

fn override_note(rated: Rated) -> Text? {
  override = try rated.override
  held = if override.rating == rated.rating {
    ""
  } else {
    ", which this scale holds at {rated.rating}"
  }

  reason = if override.reason.is_empty() { "" } else { " (“{override.reason}”)" }
  "It's set by hand to {override.rating}{reason}{held}."
}
