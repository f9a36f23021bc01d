// The scale of ratings, the spread that the designer wants on it, and the curve that fits a
// player's standing to that spread.
import ./steps { one }

pub type Rating = Int where 0 <= it <= 1000, "A rating is a whole number from 0 to 1,000."

pub data Scale { lowest: Rating, highest: Rating } where lowest < highest

// Reads the two ends, as they were typed.
pub fn Scale.read(first: Str, last: Str) -> Scale? {
  lowest = try Rating.of(try first.trim().to_int())
  highest = try Rating.of(try last.trim().to_int())
  if lowest < highest { Scale { lowest, highest } } else { none }
}

pub fn Scale.span(self) -> Int { @highest - @lowest }
pub fn Scale.has(self, rating: Int) -> Bool { @lowest <= rating <= @highest }

pub table Shape | label: Str {
  bell          | "Bell"
  stars         | "Few stars"
  even          | "Even"
}

// Both are measured against the scale, so that a spread keeps its look when the scale changes.
pub type Middle = Int where 0 <= it <= one
pub type WidthPercent = Int where 2 <= it <= 40

// Half the players are below the middle, and about two in three are within a width of it.
pub data Spread { shape: Shape, middle: Middle, width: WidthPercent }

pub fn Spread.middle_on(self, scale: Scale) -> Rating {
  scale.lowest + (@middle * scale.span() + one / 2) / one
}

pub fn Spread.width_on(self, scale: Scale) -> F64 { F64(@width * scale.span()) / 100.0 }

// The part of the players who should be rated below a point on the scale.
fn Spread.part_below(self, point: F64, scale: Scale) -> F64 {
  widths = (point - F64(@middle_on(scale))) / @width_on(scale)
  match @shape {
    :bell => (1.0 + (widths / 2.0.sqrt()).erf()) / 2.0
    :stars => 0.5.pow((-widths / 0.85).exp())  // This is Gumbel's curve, with its long upper tail.
    :even => (0.5 + widths / 3.0).clamp(0.0, 1.0)
  }
}

// The standing, in millionths, that it takes to reach each rating above the lowest. Floats only
// place the cutoffs, so no claim rests on them.
pub type Curve { pub readonly scale: Scale, cutoffs: List<Int> }
  claim @cutoffs.size == @scale.highest - @scale.lowest

pub fn Curve.new(scale: Scale, spread: Spread) -> Curve {
  claim result.scale == scale

  cutoffs = List.filled_by(scale.span(), i => {
    part = spread.part_below(F64(scale.lowest + i) + 0.5, scale)
    (part * F64(one)).round().to_int_clamped(0, one)
  })

  Curve { scale, cutoffs }
}

pub fn Curve.rating(self, standing: Int) -> Rating {
  claim @scale.lowest <= result <= @scale.highest

  @scale.lowest + @cutoffs.count(cutoff => cutoff <= standing)
}

pub proof fn curve_keeps_order(curve: Curve, lower: Int, higher: Int) {
  require lower <= higher

  claim curve.rating(lower) <= curve.rating(higher)
}

// The part of the players, in millionths, who should be rated below `rating`.
pub fn Curve.wanted_below(self, rating: Int) -> Int {
  if rating <= @scale.lowest { return 0 }
  if rating > @scale.highest { return one }
  @cutoffs[rating - @scale.lowest - 1]
}
