// Compares the pipeline's scores with a plain model in floats, which shares none of its code.
import ../helpers { rate, season_of, with_tables }
import ./project { Project }
import ./recipe { Stage }

type Matches = Int where 1 <= it <= 38
type Few = Int where 0 <= it <= 30

data Season { is_low: Bool, matches: Matches, goals: Few, errors: Few }

fn minutes(season: Season) -> F64 { F64(season.matches * 90) }

fn as_shares(values: [F64], seasons: [Season]) -> List<F64> {
  volume = List.filled_by(values.size, i => values[i] * minutes(seasons[i])).sum()
  average = volume / seasons.sum(minutes)
  values.map(value => if average == 0.0 { 1.0 } else { value / average })
}

// Each player's statistic after the stages, as a part of the average.
fn outcomes(seasons: [Season], stages: [Stage], is_errors: Bool) -> List<F64> {
  var values = seasons.map(season => F64(if is_errors { season.errors } else { season.goals }))
  var is_compared = false
  for stage in stages {
    if stage is :pull | :cap and not is_compared {
      (values, is_compared) = (as_shares(values, seasons), true)
    }

    per = if is_compared { (seasons.sum(minutes) / F64(seasons.size)).floor() } else { 90.0 }
    for i, season in seasons {
      strength = if season.is_low { 0.6 } else { 1.0 }
      values[i] = match stage {
        :rate => values[i] * per / minutes(season)
        :league => if is_errors { values[i] / strength } else { values[i] * strength }
        :pull => (values[i] * minutes(season) + 900.0) / (minutes(season) + 900.0)
        :cap => min(values[i], 2.5)
      }
    }
  }

  if is_compared { values } else { as_shares(values, seasons) }
}

fn drawn_project(seasons: [Season], chosen: [Stage]) -> Project {
  var project = Project(), text = "Player,League,Min,Goals,Errors"
  for i, season in seasons {
    text.add(
      "\n{i},{if season.is_low { "Low" } else { "Top" }},{season.matches * 90},{season.goals},{season.errors}"
    )
  }

  project.recipe.strengths["low"] = 60
  project.recipe.set_weight("any", "goals", 3)
  project.recipe.order = Stage.all.sorted_by(stage => chosen.find(stage) else chosen.size)
  project.recipe.skipped = Stage.all.filter(stage => not chosen.has(stage))
  with_tables(project, [("", text)])
}

test "scores agree with the model, for any steps in any order" (
  first: Season,
  others: List<Season>,
  chosen: List<Stage>,
) {
  seasons = [first] + others
  project = drawn_project(seasons, chosen)
  (found, stages) = (rate(project), project.recipe.stages())
  (goals, errors) = (outcomes(seasons, stages, false), outcomes(seasons, stages, true))
  for rated in found.players {
    (scored, erred) = (goals[season_of(rated).place], errors[season_of(rated).place])
    expected = 3.0 * (scored - 1.0) - (erred - 1.0)

    // The smallest rate is 15,789 millionths, so rounding can cost it one part in about 8,000.
    expect (F64(season_of(rated).grade.points) / 1e6 - expected).abs()
      <= (3.0 * scored + erred + 1.0) / 4000.0
  }
}
