import ./curve { Scale, Spread }
import ./steps { Played, Sample, Sense }

const as_they_are = Plan { before: [], after: [] }

// This runs evenly from 20 to 80, so a rating is 20 + 60 × the standing.
fn even_curve() -> Curve {
  Curve(Scale { lowest: 0, highest: 100 }, Spread { shape: :even, middle: one / 2, width: 20 })
}

fn column(weight: Int, amounts: [Int]) -> Column {
  played = Played { minutes: 900, strength: 100 }
  samples = amounts.map(amount => some(Sample { amount: amount * one, played }))
  Column { sense: Sense {}, weight, samples }
}

fn ratings(size: Size, take all: List<Column>) -> List<Int> {
  Field { size, columns: all }.grades(as_they_are, even_curve()).map(grade => Int(grade.rating))
}

test "players are spread by their order, and equals share a rating" {
  expect ratings(5, [column(1, [3, 0, 50, 3, 1])]) == [56, 26, 74, 56, 38]
}

test "the weights decide between two statistics" {
  expect ratings(2, [column(3, [3, 1]), column(2, [10, 30])]) == [65, 35]
  expect ratings(2, [column(1, [3, 1]), column(2, [10, 30])]) == [35, 65]
}

test "with no rivals or no statistics, a player is in the middle" {
  expect ratings(1, [column(1, [9])]) == [50]
  expect ratings(2, []) == [50, 50]
  expect ratings(0, []).is_empty()
}
