part of field

// What holds for each column holds for their sum.
proof fn only_the_improver_gains(
  was: [Column],
  now: [Column],
  player: Int,
  other: Int,
  plan: Plan,
) {
  require was.size == now.size
  require every i in 0..was.size { columns.is_improved(was[i], now[i], player) }
  require every column in was { 0 <= other < column.samples.size }
  require every column in now { 0 <= other < column.samples.size }

  spec before = was.sum(column => column.points(other, column.average(plan), plan))
  spec after = now.sum(column => column.points(other, column.average(plan), plan))
  claim if other == player { after >= before } else { after <= before }

  if was.size > 0 {
    last = was.size - 1
    only_the_improver_gains(was[..last], now[..last], player, other, plan)
    columns.only_the_improver_gains(was[last], now[last], player, other, plan)
  }
}

// A player who has lost ground to nobody stands no lower.
proof fn standing_keeps_order(was: [Int], own_was: Int, now: [Int], own_now: Int) {
  require 1 <= was.size <= max_players, was.size == now.size
  require every i in 0..was.size { own_now - now[i] >= own_was - was[i] }

  claim standing(own_now, now) >= standing(own_was, was)

  counts_keep_order(was, own_was, now, own_now)
}

proof fn counts_keep_order(was: [Int], own_was: Int, now: [Int], own_now: Int) {
  require was.size == now.size
  require every i in 0..was.size { own_now - now[i] >= own_was - was[i] }

  claim now.count(points => points < own_now) >= was.count(points => points < own_was)
  claim now.count(points => points <= own_now) >= was.count(points => points <= own_was)

  if was.size > 0 {
    counts_keep_order(was[..was.size - 1], own_was, now[..now.size - 1], own_now)
  }
}
