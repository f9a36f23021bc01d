import ./steps { Played }

fn sample(amount: Int, minutes: Int) -> Sample? {
  Sample { amount: amount * one, played: Played { minutes, strength: 100 } }
}

fn all_points(column: Column, plan: Plan) -> List<Int> {
  List.filled_by(column.samples.size, player => column.points(player, column.average(plan), plan))
}

const per_90 = Plan { before: [:rate(90)], after: [] }

test "the average goes by minutes, so a cameo hardly moves it" {
  // The rates are 0.4 and 2, and 10 goals in 1,890 minutes is 0.476 a match.
  column = Column { sense: Sense {}, weight: 1, samples: [sample(8, 1800), sample(2, 90)] }
  expect column.average(per_90).value() == 476_190
  expect all_points(column, per_90) == [-160_000, 3_200_000]
  expect all_points(column, Plan { ..per_90, after: [:pull(810)] }) == [-110_345, 320_000]
}

test "fewer errors earn points, times the weight" {
  sense = Sense { is_lower_better: true }
  column = Column { sense, weight: 3, samples: [sample(1, 900), sample(3, 900)] }
  expect all_points(column, per_90) == [1_500_000, -1_500_000]
}

test "a statistic that wasn't recorded is average, and is left out of the average" {
  column = Column { sense: Sense {}, weight: 1, samples: [sample(1, 900), none, sample(3, 900)] }
  expect all_points(column, per_90) == [-500_000, 0, 500_000]
}

test "if nobody scored, everyone is average" {
  column = Column { sense: Sense {}, weight: 1, samples: [sample(0, 900), sample(0, 90)] }
  expect all_points(column, per_90) == [0, 0]
}
