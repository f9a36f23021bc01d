// The steps that a statistic passes through on its way to a rating. All the arithmetic is on whole
// numbers, so the claims here cover its rounding too.

// Values are counted in millionths, so this is one goal, or 100% of an average.
pub const one = 1_000_000

// A billion whole units, which no real season comes near. A value that would pass it is held there.
pub const ceiling = 1_000_000_000 * one

pub type Value = Int where 0 <= it <= ceiling
pub type Minutes = Int where 1 <= it <= 4_000_000_000

// How much a league's statistics are worth, in percent.
pub type Strength = Int where 10 <= it <= 200

// The minutes for which a player's statistic was recorded, and how strong his leagues were.
pub data Played { minutes: Minutes, strength: Strength }

// What one player did in one statistic.
pub data Sample { amount: Value, played: Played }

// How a statistic is read. A percentage of passes is a rate already, and fewer errors are better.
pub data Sense { is_rate: Bool = false, is_lower_better: Bool = false }

pub type Step =
  | rate(per: Minutes)
  | league
  // Blends in this many minutes of average play.
  | pull(minutes: u16)
  | cap(percent: u16)

// Whether a step works on percentages of the position's average, and not on goals or tackles.
pub fn Step.needs_average(self) -> Bool { self is :pull(_) | :cap(_) }

// Multiplies by a fraction, rounding down.
pub fn scaled(value: Value, times: Minutes, over: Minutes) -> Value {
  claim result == min(value * times / over, ceiling)

  Int(min(i128(value) * times / over, ceiling))
}

// Mixes `minutes` of play at `value` with `added` minutes at the average, rounding down.
fn pulled(value: Value, minutes: Minutes, added: u16) -> Value {
  claim result == (value * minutes + one * added) / (minutes + added)

  // A pull never carries a record past the average, or away from it.
  claim min(value, one) <= result <= max(value, one)

  Int((i128(value) * minutes + i128(one) * added) / (minutes + added))
}

pub fn Step.apply(self, value: Value, played: Played, sense: Sense) -> Value {
  match self {
    :rate(_) if sense.is_rate => value
    :rate(per) => scaled(value, per, played.minutes)

    // A weak league has to count against a player either way, so it inflates his errors.
    :league if sense.is_lower_better => scaled(value, 100, played.strength)
    :league => scaled(value, played.strength, 100)
    :pull(added) => pulled(value, played.minutes, added)
    :cap(percent) => min(value, Int(percent) * one / 100)
  }
}

spec fn after_steps(steps: [Step], start: Value, played: Played, sense: Sense) -> Value {
  last = steps.last() else return start
  last.apply(after_steps(steps[..steps.size - 1], start, played, sense), played, sense)
}

pub fn run(steps: [Step], start: Value, played: Played, sense: Sense) -> Value {
  claim result == after_steps(steps, start, played, sense)

  var value: Value = start
  for step in steps { value = step.apply(value, played, sense) }

  value
}

// Whatever the steps and their order, more going in never means less coming out.
pub proof fn run_keeps_order(
  steps: [Step],
  less: Value,
  more: Value,
  played: Played,
  sense: Sense,
) {
  require less <= more

  claim run(steps, less, played, sense) <= run(steps, more, played, sense)

  if steps.last() is some(last) {
    rest = steps[..steps.size - 1]
    run_keeps_order(rest, less, more, played, sense)
  }
}
