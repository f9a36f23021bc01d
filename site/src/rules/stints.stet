// A player's rows for one season, and which of them count. A table often lists a transferred player
// once for each club, and once more with his total.
import ./columns { max_players }
import ./steps { Played, Sample, Sense, Strength, Value, ceiling }

pub const minutes_in_a_year = 366 * 24 * 60

pub type RowMinutes = Int where 0 <= it <= minutes_in_a_year

// Where a figure stood: beside how many minutes, and how late among the player's rows as pasted.
pub data Origin { minutes: RowMinutes, place: Size }

// One row of a table. `cells` has the statistics that have a number, by their keys, and `dashes`
// those that have a dash. One is in both if a later table has a dash where an earlier had a number.
pub data Row {
  club: Text,
  league: Text,
  league_key: Text,
  position: Text,
  minutes: RowMinutes,
  cells: Map<Text, Value>,
  dashes: Set<Text> = Set(),
  is_total: Bool = false,
  place: Size = 0,
  // A row that's joined from several has the origin of each number and each dash, since the tables
  // may be from different days.
  cell_origins: Map<Text, Origin> = Map(),
  dash_origins: Map<Text, Origin> = Map(),
}

// Its club and its minutes, as in "Ash 1,800".
pub fn Row.label(self) -> Text {
  "{if @club.is_empty() { "No club" } else { @club[..] }} {@minutes.with_commas()}"
}

// A dash is 0 of something that's counted, but says nothing about a rate. The result is none if the
// statistic wasn't recorded.
pub fn Row.amount(self, stat: Str, sense: Sense) -> Value? {
  claim if @dashes.has(stat) and not sense.is_rate {
    result == 0
  } else {
    result == @cells.get(stat)
  }

  if @dashes.has(stat) and not sense.is_rate { return 0 }
  @cells.get(stat)
}

pub fn Row.records(self, stat: Str, sense: Sense) -> Bool { @amount(stat, sense) is not none }

pub fn Row.origin(self, stat: Str, sense: Sense) -> Origin {
  own = Origin { minutes: @minutes, place: @place }
  if @dashes.has(stat) and not sense.is_rate { return @dash_origins.get(stat) else own }
  @cell_origins.get(stat) else own
}

// The minutes that his amount of a statistic was recorded over.
pub fn Row.minutes_for(self, stat: Str, sense: Sense) -> RowMinutes {
  claim if @cell_origins.is_empty() and @dash_origins.is_empty() { result == @minutes }

  @origin(stat, sense).minutes
}

// Which total a statistic is best taken from. The size of the figure has no part in it.
pub fn Row.precedence(self, stat: Str, sense: Sense) -> (Bool, RowMinutes, Size) {
  origin = @origin(stat, sense)
  (@records(stat, sense), origin.minutes, origin.place)
}

// Nothing else in the program can choose the rows that count.
pub type Stints { pub readonly counted: List<Row>, pub readonly set_aside: List<Row> }
  // A season total is only ever counted by itself.
  claim every row in @counted { not row.is_total or @counted.size == 1 }
  claim every row in @set_aside { row.is_total }

// Counts every club row. If there are none, it counts the total that covers the most minutes.
pub fn Stints.of(rows: [Row]) -> Stints {
  spec clubs = rows.filter(row => not row.is_total)
  claim if clubs.size > 0 { result.counted == clubs }
  claim if clubs.size == 0 and rows.size > 0 {
    result.counted.size == 1 and every row in rows { row.minutes <= result.counted[0].minutes }
  }

  // No row is lost or used twice.
  claim result.counted.size + result.set_aside.size == rows.size
  claim every row in result.counted { rows.has(row) }

  var counted = rows.filter(row => not row.is_total)
  var set_aside = rows.filter(row => row.is_total)
  if counted.is_empty() and set_aside.find_max_by(row => row.minutes) is some(fullest) {
    counted.push(set_aside.remove(fullest))
  }

  Stints { counted, set_aside }
}

// The rows that he's rated on for a statistic: his club rows, or if none of them records it, the
// longest total that does, and of those the last pasted.
pub fn Stints.rows_for(self, stat: Str, sense: Sense) -> [Row] {
  // It's never both.
  claim every row in result { not row.is_total or result.size == 1 }

  spec recording = (@counted + @set_aside).filter(row => row.records(stat, sense))
  claim if recording.is_empty() or recording.any(row => not row.is_total) {
    result == @counted
  } else {
    result.size == 1 and recording.has(result[0]) and every total in recording {
      (other, used) = (total.origin(stat, sense), result[0].origin(stat, sense))
      other.minutes < used.minutes or (other.minutes == used.minutes and other.place <= used.place)
    }
  }

  at = @best_set_aside(stat, sense) else return @counted
  best = @set_aside[at]
  is_outranked = @counted.any(row => {
    row.records(stat, sense)
      and (not row.is_total or row.precedence(stat, sense) >= best.precedence(stat, sense))
  })

  if is_outranked or not best.records(stat, sense) { @counted } else { @set_aside[at..at + 1] }
}

pub fn Stints.best_set_aside(self, stat: Str, sense: Sense) -> Int? {
  @set_aside.find_max_by(row => row.precedence(stat, sense))
}

pub fn Stints.takes_from_a_total(self, stat: Str, sense: Sense) -> Bool {
  @rows_for(stat, sense).any(row => row.is_total and row.records(stat, sense))
}

pub fn Stints.row_count(self) -> Int { @counted.size + @set_aside.size }
pub fn Stints.minutes(self) -> Int { @counted.sum(row => Int(row.minutes)) }

// Whether a total covers more minutes than the club rows do, by over a minute for each. That's
// twice what reading/sums.stet allows. A total that's further off than half a minute is in doubt,
// but this goes on to blame a missing club, and a table that drops each row's seconds could be
// short by this much with none missing.
pub fn Stints.may_lack_a_club(self) -> Bool {
  @set_aside.any(total => total.minutes > @minutes() + @counted.size)
}

// One statistic at one club.
pub data Spell { amount: Value, minutes: RowMinutes, strength: Strength }

// Joins a statistic's spells into one sample. Counts add up, while a rate and the leagues' strength
// are averaged by minutes.
pub fn combined(spells: [Spell], sense: Sense) -> Sample? {
  require spells.size <= max_players

  claim (result is none) == (spells.sum(spell => Int(spell.minutes)) == 0)
  claim if result is some(sample) {
    weight = sample.played.minutes
    sample.played.strength
        == (spells.sum(spell => spell.strength * spell.minutes) + weight / 2) / weight
      and if sense.is_rate {
        sample.amount == min(spells.sum(spell => spell.amount * spell.minutes) / weight, ceiling)
      }
  }

  claim if result is some(sample) {
    sample.played.minutes == spells.sum(spell => Int(spell.minutes))
  }

  claim if result is some(sample) and not sense.is_rate {
    sample.amount == min(spells.sum(spell => Int(spell.amount)), ceiling)
  }

  minutes = spells.sum(spell => Int(spell.minutes))
  if minutes == 0 { return none }

  strength = (spells.sum(spell => spell.strength * spell.minutes) + minutes / 2) / minutes
  amount = if sense.is_rate {
    spells.sum(spell => i128(spell.amount) * spell.minutes) / minutes
  } else {
    spells.sum(spell => i128(spell.amount))
  }

  Sample { amount: Int(min(amount, ceiling)), played: Played { minutes, strength } }
}

pub spec fn is_no_higher(low: [Spell], high: [Spell]) -> Bool {
  low.size == high.size and every i in 0..low.size {
    low[i].minutes == high[i].minutes
      and low[i].strength == high[i].strength
      and low[i].amount <= high[i].amount
  }
}

// Higher numbers at any of his clubs never make a lower sample, and change nothing else about it.
pub proof fn all_combined_keep_order(low: [Spell], high: [Spell], sense: Sense) {
  require is_no_higher(low, high), low.size <= max_players

  claim if combined(low, sense) returns was and combined(high, sense) returns now {
    was?.played == now?.played and (was?.amount else 0) <= (now?.amount else 0)
  }

  sums_keep_order(low, high)
}

proof fn sums_keep_order(low: [Spell], high: [Spell]) {
  require is_no_higher(low, high)

  claim low.sum(spell => Int(spell.minutes)) == high.sum(spell => Int(spell.minutes))
  claim low.sum(spell => spell.strength * spell.minutes)
    == high.sum(spell => spell.strength * spell.minutes)
  claim low.sum(spell => spell.amount * spell.minutes)
    <= high.sum(spell => spell.amount * spell.minutes)
  claim low.sum(spell => Int(spell.amount)) <= high.sum(spell => Int(spell.amount))

  if low.size > 0 { sums_keep_order(low[..low.size - 1], high[..high.size - 1]) }
}
