// One statistic for all the players in one position, and the points that it earns each of them.
//
// Each value becomes a percentage of the position's average. That makes goals and tackles
// comparable, and it's also why a better statistic can't backfire. It lifts the average, but a
// player's own percentage still rises, and everyone else's can only fall.
import ./steps { Sample, Sense, Step, Value, ceiling, one }

part proofs/columns

pub const max_players = 5000

pub type Weight = Int where 0 <= it <= 10

// The steps that run before the comparison with the average, and those that run after it.
pub data Plan { before: List<Step>, after: List<Step> }

// A player's sample is none if the statistic wasn't recorded for him.
pub data Column { sense: Sense, weight: Weight, samples: List<Sample?> }
  where samples.size <= max_players

// An average by minutes played. It's kept as the fraction volume / minutes, since a rounded one
// could jump past the player who raised it.
pub data Average { volume: i128, minutes: Int }
  where volume >= 0, 0 <= minutes <= 4_000_000_000 * max_players

pub fn Average.value(self) -> Int {
  if @minutes == 0 { 0 } else { Int(@volume / @minutes) }
}

// A value as a percentage of the average. If nobody has any, everyone is average.
pub fn Average.share(self, value: Value) -> Value {
  if @volume == 0 { return one }
  Int(min(i128(value) * @minutes * one / @volume, ceiling))
}

fn adjusted(sample: Sample, sense: Sense, plan: Plan) -> Value {
  steps.run(plan.before, sample.amount, sample.played, sense)
}

fn minutes_of(recorded: Sample?) -> Int {
  sample = recorded else return 0
  sample.played.minutes
}

fn volume_of(recorded: Sample?, sense: Sense, plan: Plan) -> i128 {
  sample = recorded else return 0
  i128(adjusted(sample, sense, plan)) * sample.played.minutes
}

pub fn Column.average(self, plan: Plan) -> Average {
  claim never panics
  claim result.volume == @samples.sum(sample => volume_of(sample, @sense, plan))
  claim result.minutes == @samples.sum(sample => minutes_of(sample))

  var volume: i128 = 0, minutes = 0
  for i, sample in @samples {
    invariant 0 <= minutes <= i * 4_000_000_000 and 0 <= volume <= minutes * ceiling

    volume += volume_of(sample, @sense, plan)
    minutes += minutes_of(sample)
  }

  Average { volume, minutes }
}

// A sample after every step. A statistic that wasn't recorded counts as average.
pub fn outcome(recorded: Sample?, sense: Sense, average: Average, plan: Plan) -> Value {
  sample = recorded else return one
  steps.run(plan.after, average.share(adjusted(sample, sense, plan)), sample.played, sense)
}

// How much better than average a player is, times the statistic's weight.
pub fn Column.points(self, player: Int, average: Average, plan: Plan) -> Int {
  require 0 <= player < @samples.size

  edge = outcome(@samples[player], @sense, average, plan) - one
  @weight * if @sense.is_lower_better { -edge } else { edge }
}

// Whether `sample` is as good as `other` or better, over the same minutes in the same leagues.
pub spec fn is_no_worse(sample: Sample?, other: Sample?, sense: Sense) -> Bool {
  if sample is some(a) and other is some(b) {
    a.played == b.played
      and if sense.is_lower_better { a.amount <= b.amount } else { a.amount >= b.amount }
  } else {
    sample == other
  }
}

// Whether the only difference between two columns is that one player has done no worse.
pub spec fn is_improved(was: Column, now: Column, player: Int) -> Bool {
  was.sense == now.sense
    and was.weight == now.weight
    and was.samples.size == now.samples.size
    and 0 <= player < was.samples.size
    and is_no_worse(now.samples[player], was.samples[player], was.sense)
    and every other in 0..was.samples.size {
      other == player or now.samples[other] == was.samples[other]
    }
}
