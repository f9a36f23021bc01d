// The arithmetic behind one player's score, with a line for each statistic. Every figure comes from
// the functions that made the rating, so the two can't drift apart.
import ../reading/roster { Player }
import ../rules/columns { Average, Column, Plan }
import ../rules/ratings { Group, Season }
import ../rules/steps { Sample, Step, one }
import ../words

pub const key_to_marks =
  "↓ marks a statistic where less is better. One that wasn't recorded (–) counts as average."

// `points` is what the statistic adds to a score of 100. `cells` has one for each heading.
pub data Working { stat: Text, points: F64, is_from_a_total: Bool, cells: List<Text> }

pub data Workings { headings: List<Text>, lines: List<Working>, score: F64 }

pub fn Workings.of(player: Player, season: Season, group: Group) -> Workings {
  all_weights = max(group.field.columns.sum(column => Int(column.weight)), 1)
  var lines = List<Working>()
  for i, column in group.field.columns {
    points = score_points(column.points(season.place, group.averages[i], group.plan), all_weights)
    stat = group.stats[i].name
    var cells: List<Text> = [if column.sense.is_lower_better { "{stat} ↓" } else { copy stat }]
    is_from_a_total = player.stints.takes_from_a_total(group.stats[i].key, column.sense)
    if is_from_a_total { cells[0].add(" (from a total)") }
    cells.append(figures(column.samples[season.place], column, group.averages[i], group.plan))
    cells.append([words.percent(column.weight * one / all_weights), words.signed_tenths(points)])
    lines.push(Working { stat, points, is_from_a_total, cells })
  }

  score = 100.0 + score_points(season.grade.points, all_weights)
  Workings { headings: headings(group.plan), lines, score }
}

fn score_points(points: Int, all_weights: Int) -> F64 {
  100.0 * F64(points) / F64(all_weights * one)
}

fn headings(plan: Plan) -> List<Text> {
  var all: List<Text> = ["Statistic", "Season"]
  all.append(plan.before.map(heading))
  all.append(["Average", "Of average"])
  all.append(plan.after.map(heading))
  all.append(["Weight", "Points"])
  all
}

fn heading(step: Step) -> Text {
  match step {
    :rate(per) => "Per {per.with_commas()}"
    :league => "League"
    :pull(_) => "Pulled"
    :cap(_) => "Capped"
  }
}

fn figures(recorded: Sample?, column: Column, average: Average, plan: Plan) -> List<Text> {
  var all = List<Text>()
  for done in 0..=plan.before.size {
    all.push(match recorded {
      some(sample) =>
        words.figure(steps.run(plan.before[..done], sample.amount, sample.played, column.sense))
      none => "–"
    })
  }

  all.push(if average.minutes == 0 { "–" } else { words.figure(average.value()) })
  var so_far = Plan { before: plan.before, after: [] }
  for done in 0..=plan.after.size {
    so_far.after = plan.after[..done].list()
    all.push(words.percent(columns.outcome(recorded, column.sense, average, so_far)))
  }

  all
}
