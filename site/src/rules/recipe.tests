test "the usual plan compares with the average just before the pull" {
  recipe = Recipe {}
  expect recipe.plan(recipe.stages(), 2000)
    == Plan { before: [:rate(90), :league], after: [:pull(900), :cap(250)] }
  expect not recipe.has_late_rates()
  expect recipe.spread.middle_on(recipe.scale) == 68
}

test "a rate after the pull is over the usual minutes, and is flagged while both are on" {
  var recipe = Recipe { order: [:league, :pull, :rate, :cap] }
  recipe.switch(:cap, false)
  expect recipe.plan(recipe.stages(), 2000)
    == Plan { before: [:league], after: [:pull(900), :rate(2000)] }
  expect recipe.has_late_rates()
  recipe.switch(:pull, false)
  expect not recipe.has_late_rates()
}

test "switching a step off twice and on once leaves it on" {
  var recipe = Recipe {}
  for is_on in [false, false, true] { recipe.switch(:pull, is_on) }
  expect recipe == Recipe {}
}
