part of columns

// Of two players in one column, the one who has done no worse gets no fewer points.
pub proof fn better_gets_more(
  column: Column,
  better: Int,
  worse: Int,
  average: Average,
  plan: Plan,
) {
  require 0 <= better < column.samples.size, 0 <= worse < column.samples.size
  require is_no_worse(column.samples[better], column.samples[worse], column.sense)

  claim column.points(better, average, plan) >= column.points(worse, average, plan)

  if column.samples[better] is some(a) and column.samples[worse] is some(b) {
    if column.sense.is_lower_better {
      outcome_keeps_order(a, b, column.sense, average, plan)
    } else {
      outcome_keeps_order(b, a, column.sense, average, plan)
    }
  }
}

proof fn outcome_keeps_order(
  less: Sample,
  more: Sample,
  sense: Sense,
  average: Average,
  plan: Plan,
) {
  require less.played == more.played, less.amount <= more.amount

  claim outcome(less, sense, average, plan) <= outcome(more, sense, average, plan)

  (low, high) = (adjusted(less, sense, plan), adjusted(more, sense, plan))
  steps.run_keeps_order(plan.before, less.amount, more.amount, less.played, sense)
  steps.run_keeps_order(plan.after, average.share(low), average.share(high), less.played, sense)
}

// A player who improves gains points, and nobody else does, though the average has moved.
pub proof fn only_the_improver_gains(
  was: Column,
  now: Column,
  player: Int,
  other: Int,
  plan: Plan,
) {
  require is_improved(was, now, player), 0 <= other < was.samples.size

  spec gain =
    now.points(other, now.average(plan), plan) - was.points(other, was.average(plan), plan)
  claim if other == player { gain >= 0 } else { gain <= 0 }

  if was.samples[player] is some(before) and now.samples[player] is some(after) {
    if was.sense.is_lower_better {
      only_the_raised_rises(now, was, player, after, before, other, plan)
    } else {
      only_the_raised_rises(was, now, player, before, after, other, plan)
    }
  }
}

proof fn only_the_raised_rises(
  low: Column,
  high: Column,
  player: Int,
  less: Sample,
  more: Sample,
  other: Int,
  plan: Plan,
) {
  require low.sense == high.sense, low.samples.size == high.samples.size
  require 0 <= player < low.samples.size, 0 <= other < low.samples.size
  require low.samples[player] == less, high.samples[player] == more
  require less.played == more.played, less.amount <= more.amount
  require every i in 0..low.samples.size { i == player or low.samples[i] == high.samples[i] }

  spec before = outcome(low.samples[other], low.sense, low.average(plan), plan)
  spec after = outcome(high.samples[other], low.sense, high.average(plan), plan)
  claim if other == player { after >= before } else { after <= before }

  (sense, was, now) = (low.sense, low.average(plan), high.average(plan))
  (from, to) = (adjusted(less, sense, plan), adjusted(more, sense, plan))
  steps.run_keeps_order(plan.before, less.amount, more.amount, less.played, sense)
  prove now.minutes == was.minutes
  prove now.volume == was.volume + (to - from) * less.played.minutes

  if other == player {
    own_share_rises(was, now, from, to, less.played.minutes)
    steps.run_keeps_order(plan.after, was.share(from), now.share(to), less.played, sense)
  } else if low.samples[other] is some(sample) {
    value = adjusted(sample, sense, plan)

    // Anyone else has the value that he had, over an average that's no lower.
    prove value * sample.played.minutes <= was.volume
    steps.run_keeps_order(plan.after, now.share(value), was.share(value), sample.played, sense)
  }
}

proof fn own_share_rises(was: Average, now: Average, from: Value, to: Value, minutes: Int) {
  require from <= to, 1 <= minutes <= was.minutes, from * minutes <= was.volume
  require now.minutes == was.minutes, now.volume == was.volume + (to - from) * minutes

  claim was.share(from) <= now.share(to)

  if was.volume > 0 {
    // His value grows by a larger factor than the total does, since he's only a part of the total.
    prove from * now.volume <= to * was.volume
    quotient_keeps_order(from * was.minutes * one, was.volume, to * was.minutes * one, now.volume)
  }
}

// If a / b <= c / d exactly, that's still so when both are rounded down.
proof fn quotient_keeps_order(a: Int, b: Int, c: Int, d: Int) {
  require a >= 0, b > 0, c >= 0, d > 0, a * d <= c * b

  claim a / b <= c / d
}
