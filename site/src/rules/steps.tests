const count = Sense {}

fn played(minutes: Minutes, strength: Strength) -> Played { Played { minutes, strength } }

test "a total becomes a rate, and a rate is left alone" {
  expect Step.rate(90).apply(10 * one, played(1800, 100), count) == one / 2
  expect Step.rate(90).apply(85 * one, played(1800, 100), Sense { is_rate: true }) == 85 * one
}

test "a weak league shrinks a player's goals and swells his errors" {
  expect Step.league.apply(10 * one, played(900, 80), count) == 8 * one
  expect Step.league.apply(8 * one, played(900, 80), Sense { is_lower_better: true }) == 10 * one
}

test "a thin record is pulled further than a full one" {
  expect Step.pull(900).apply(3 * one, played(100, 100), count) == 1_200_000
  expect Step.pull(900).apply(3 * one, played(2700, 100), count) == 2_500_000
  expect Step.pull(900).apply(0, played(100, 100), count) == 900_000
  expect Step.pull(0).apply(3 * one, played(100, 100), count) == 3 * one
}

test "a cap only touches what's above it" {
  expect Step.cap(250).apply(4 * one, played(900, 100), count) == 2_500_000
  expect Step.cap(250).apply(2 * one, played(900, 100), count) == 2 * one
}

test "the order of the steps matters" {
  expect run([:league, :pull(900)], 2 * one, played(900, 50), count) == one
  expect run([:pull(900), :league], 2 * one, played(900, 50), count) == 750_000
}

test "an absurd value is held at the ceiling" {
  expect run([:rate(4_000_000_000)], ceiling, played(1, 100), count) == ceiling
}
