import ./curve { Scale, Spread }

test "every rating is in one bar, and the wanted counts add up too" (
  scale: Scale,
  spread: Spread,
  offsets: List<u16>,
) {
  ratings = offsets.map(offset => scale.lowest + Int(offset) % (scale.span() + 1))
  all = bars(ratings, Curve(scale, spread))
  expect all.size <= most_bars and all.sum(bar => Int(bar.players)) == ratings.size
  expect (all.sum(bar => bar.wanted) - F64(ratings.size)).abs() < 0.001
}

test "ticks are round, and inside the range" {
  expect ticks(1, 99) == [20, 40, 60, 80]
  expect ticks(44, 92) == [50, 60, 70, 80, 90]
  expect ticks(3, 3) == [3]
  expect ticks(0, 1000) == [0, 200, 400, 600, 800, 1000]
}
