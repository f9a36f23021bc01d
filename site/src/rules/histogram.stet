// How many players have each rating, beside how many the spread asks for.
import ./curve { Curve }
import ./steps { one }

const most_bars = 50

// The ratings from `first` to `last`.
pub data Bar { first: Int, last: Int, players: Size, wanted: F64 }

pub fn bars(ratings: [Int], curve: Curve) -> List<Bar> {
  (lowest, highest) = (curve.scale.lowest, curve.scale.highest)
  step = (highest - lowest + 1).ceil_div(most_bars)
  List.filled_by((highest - lowest + 1).ceil_div(step), i => {
    first = lowest + i * step
    last = min(first + step - 1, highest)
    part = curve.wanted_below(last + 1) - curve.wanted_below(first)
    players = ratings.count(rating => first <= rating <= last)
    Bar { first, last, players, wanted: F64(part * ratings.size) / F64(one) }
  })
}

// Round numbers between two ratings, to label an axis with. There are at most seven.
pub fn ticks(low: Int, high: Int) -> List<Int> {
  step = [1, 2, 5, 10, 20, 50, 100].first_where(step => (high - low) / step <= 6) else 200
  first = low.ceil_div(step)
  List.filled_by(high / step - first + 1, i => (first + i) * step)
}
