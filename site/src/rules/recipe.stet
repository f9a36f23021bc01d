// Everything that the designer chooses about how ratings are worked out.
import unicode
import ../reading/headers
import ../reading/spelling { tidy }
import ./columns { Plan, Weight }
import ./curve { Rating, Scale, Spread }
import ./holding { Limit }
import ./leaning { Worth }
import ./steps { Minutes, Sense, Step, Strength }

pub table Stage | title: Str        | short: Str {
  rate          | "Totals to rates" | "Rates"
  league        | "League strength" | "League"
  pull          | "Pull to average" | "Pull"
  cap           | "Cap extremes"    | "Cap"
}

// The step that follows the fit to the spread. It's no Stage, since it can't be moved.
pub const lean_title = "Lean on last year"

pub type Order = List<Stage> where it.size == 4, Stage.all.all(stage => it.has(stage))
pub type RateMinutes = Int where 1 <= it <= 1000, "Give a whole number of minutes, from 1 to 1,000."
pub type CapPercent = Int where 100 <= it <= 500

// The maps go by keys, and keep their entries when a table is removed, so that next year's tables
// find their settings waiting.
pub data Recipe {
  order: Order = [:rate, :league, :pull, :cap],
  skipped: List<Stage> = [],
  rate_minutes: RateMinutes = 90,
  pull_minutes: u16 = 900,
  cap_percent: CapPercent = 250,
  strengths: Map<Text, Strength> = Map(),
  senses: Map<Text, Sense> = Map(),
  weights: Map<Text, Map<Text, Weight>> = Map(),
  scale: Scale = Scale { lowest: 1, highest: 99 },
  spread: Spread = Spread { shape: :bell, middle: 683_673, width: 9 },
  leans: Bool = false,
  last_year_worth: Worth = 900,
  move_limit: Limit? = none,
}

pub fn Recipe.strength(self, league: Str) -> Strength { @strengths.get(league) else 100 }

// A league takes its strength along to a new name, unless that has one of its own.
pub fn Recipe.rename_league(edit self, from: Str, to: Str) {
  strength = @strengths.get(unicode.name_key(tidy(from))) else return
  _ = @strengths.get_or_insert(unicode.name_key(tidy(to)), strength)
}

pub fn Recipe.sense(self, stat: Str) -> Sense { @senses.get(stat) else headers.guess_sense(stat) }

// Takes these statistics for rates, whatever their names, unless the designer has said otherwise.
pub fn Recipe.suggest_rates(edit self, stats: [Text]) {
  for stat in stats {
    _ = @senses.get_or_insert(stat, Sense { ..headers.guess_sense(stat), is_rate: true })
  }
}

// A statistic counts a little until the designer says otherwise.
pub fn Recipe.weight(self, position: Str, stat: Str) -> Weight {
  @weights.get(position)?.get(stat) else 1
}

pub fn Recipe.set_weight(edit self, position: Str, stat: Str, weight: Weight) {
  @weights.get_or_insert(position, Map())[stat] = weight
}

pub fn Recipe.is_on(self, stage: Stage) -> Bool { not @skipped.has(stage) }

pub fn Recipe.switch(edit self, stage: Stage, is_on: Bool) {
  @skipped.retain(other => other != stage)
  if not is_on { @skipped.push(stage) }
}

// The stages that are switched on, in order.
pub fn Recipe.stages(self) -> List<Stage> { @order.filter(stage => @is_on(stage)) }

// What to call each point on a player's way through the steps that are on.
pub fn Recipe.stop_names(self) -> List<Text> {
  var names = [Text("Totals")] + @stages().map(stage => Text(stage.short))
  if @leans { names.push("Lean") }
  names
}

// Whether totals are compared with the average before they become rates, which inflates cameos.
pub fn Recipe.has_late_rates(self) -> Bool {
  stages = @stages()
  rate_at = stages.find(:rate) else return false
  stages[..rate_at].any(stage => @step(stage).needs_average())
}

fn Recipe.step(self, stage: Stage) -> Step {
  match stage {
    :rate => :rate(@rate_minutes)
    :league => :league
    :pull => :pull(@pull_minutes)
    :cap => :cap(u16(@cap_percent))
  }
}

// The comparison with the average comes as late as it can. A rate that follows it is taken over the
// position's usual minutes, so that 100% still means average.
pub fn Recipe.plan(self, stages: [Stage], usual_minutes: Minutes) -> Plan {
  all = stages.map(stage => @step(stage))
  split = all.find_where(step => step.needs_average()) else all.size
  Plan {
    before: all[..split].list(),
    after: all[split..].map(step => if step is :rate(_) { Step.rate(usual_minutes) } else { step }),
  }
}

// Whether last year's rating can move this year's, so that the two have to be on one scale.
pub fn Recipe.uses_last_year(self) -> Bool { @leans or @move_limit is not none }

// What a season rating comes to after the last step.
pub fn Recipe.leaned(self, season: Rating, minutes: Int, last_year: Rating?) -> Rating {
  if not @leans { return season }
  leaning.leaned(season, minutes, last_year else return season, @last_year_worth)
}

// What that comes to under the limit.
pub fn Recipe.held(self, unheld: Rating, last_year: Rating?) -> Rating {
  (some(was), some(limit)) = (last_year, @move_limit) else return unheld
  holding.held(unheld, was, limit)
}
