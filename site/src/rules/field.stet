// Rates all the players in one position against each other. Every position is fitted to the same
// curve, which is what makes a keeper's 80 mean the same as a striker's.
import ./columns { Column, Plan, max_players }
import ./curve { Curve, Rating, curve_keeps_order }
import ./steps { one }

part proofs/field

// A position's players, known by their place in each column.
pub data Field { size: Size, columns: List<Column> }
  where size <= max_players, columns.all(column => column.samples.size == size)

// A player's points, the part of his position that he's ahead of, and the rating that this earns.
pub data Grade { points: Int, standing: Int, rating: Rating }

spec fn points_of(field: Field, player: Int, plan: Plan) -> Int {
  require 0 <= player < field.size

  field.columns.sum(column => column.points(player, column.average(plan), plan))
}

fn Field.all_points(self, plan: Plan) -> List<Int> {
  claim result.size == @size
  claim every player in 0..@size { result[player] == points_of(self, player, plan) }

  var points = List.filled(@size, 0)
  for column in @columns {
    average = column.average(plan)
    for player in 0..@size { points[player] += column.points(player, average, plan) }
  }

  points
}

// The part of the position that's behind, in millionths. A tie counts as half, so equal players
// share a standing, and a player who has no rivals is in the middle.
fn standing(own: Int, everyone: [Int]) -> Int {
  require 1 <= everyone.size <= max_players

  behind = everyone.count(points => points < own)
  not_ahead = everyone.count(points => points <= own)
  (behind + not_ahead) * one / (2 * everyone.size)
}

pub fn Field.grades(self, plan: Plan, curve: Curve) -> List<Grade> {
  claim result.size == @size
  claim every grade in result { curve.scale.lowest <= grade.rating <= curve.scale.highest }

  everyone = @all_points(plan)
  everyone.map(points => {
    reached = standing(points, everyone)
    Grade { points, standing: reached, rating: curve.rating(reached) }
  })
}

// Of two players who had the same minutes in equally strong leagues, one who is no worse at
// anything is never rated lower.
pub proof fn better_player_is_never_lower(
  field: Field,
  better: Int,
  worse: Int,
  plan: Plan,
  curve: Curve,
) {
  require 0 <= better < field.size, 0 <= worse < field.size
  require every column in field.columns {
    columns.is_no_worse(column.samples[better], column.samples[worse], column.sense)
  }

  claim field.grades(plan, curve)[better].rating >= field.grades(plan, curve)[worse].rating

  everyone = field.all_points(plan)
  prove every column in field.columns {
    column.points(better, column.average(plan), plan)
      >= column.points(worse, column.average(plan), plan)
  } by {
    columns.better_gets_more(column, better, worse, column.average(plan), plan)
  }

  prove everyone[better] >= everyone[worse]
  curve_keeps_order(
    curve,
    standing(everyone[worse], everyone),
    standing(everyone[better], everyone),
  )
}

// If one player's statistics improve and the whole position is rated again, with its new averages
// and its new order, his rating doesn't fall.
pub proof fn improving_never_lowers(was: Field, now: Field, player: Int, plan: Plan, curve: Curve) {
  require was.size == now.size, 0 <= player < was.size, was.columns.size == now.columns.size
  require every i in 0..was.columns.size {
    columns.is_improved(was.columns[i], now.columns[i], player)
  }

  claim now.grades(plan, curve)[player].rating >= was.grades(plan, curve)[player].rating

  (before, after) = (was.all_points(plan), now.all_points(plan))
  prove every other in 0..was.size {
    if other == player { after[other] >= before[other] } else { after[other] <= before[other] }
  } by {
    only_the_improver_gains(was.columns, now.columns, player, other, plan)
  }

  standing_keeps_order(before, before[player], after, after[player])
  curve_keeps_order(curve, standing(before[player], before), standing(after[player], after))
}
