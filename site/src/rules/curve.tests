const percent = Scale { lowest: 0, highest: 100 }

fn curve(shape: Shape) -> Curve { Curve(percent, Spread { shape, middle: 600_000, width: 10 }) }

test "the median player gets the middle rating" {
  expect curve(each(Shape.bell, Shape.stars, Shape.even)).rating(one / 2) == 60
}

test "a bell puts the 16th and 84th percentiles a width from the middle" {
  expect curve(:bell).rating(158_655) == 50
  expect curve(:bell).rating(841_345) == 70
  expect curve(:bell).rating(977_250) == 80
}

test "an even spread climbs steadily" {
  expect [1, 200_000, 800_000, 999_999].map(standing => Int(curve(:even).rating(standing)))
    == [45, 51, 69, 75]
}

test "few stars reaches further up than down" {
  expect curve(:stars).rating(10_000) == 44
  expect curve(:stars).rating(990_000) == 96
}

test "a spread that runs off the scale stops at its end" {
  wide = Curve(Scale { lowest: 1, highest: 5 }, Spread { shape: :bell, middle: one, width: 40 })
  expect wide.rating(999_999) == 5 and wide.rating(1) == 1
}

test "the wanted parts never go down" (scale: Scale, spread: Spread) {
  wanted = Curve(scale, spread)
  for rating in scale.lowest..=scale.highest {
    expect wanted.wanted_below(rating) <= wanted.wanted_below(rating + 1)
  }
}
