part of ratings

// If one player's rows improve, or his rating last year, and everyone is rated again, his rating
// doesn't fall. That's the rating that goes into the game, with any override. Everyone else's last
// ratings can change in any way, and so can who's absent.
pub proof fn better_rows_never_lower(
  was: Roster,
  now: Roster,
  at: Int,
  project: Project,
  was_listed: Map<Text, Rating>,
  now_listed: Map<Text, Rating>,
  was_absent: [Absentee],
  now_absent: [Absentee],
) {
  require was.stats == now.stats,
    only_he_improves(now.players, was.players, at, was.stats, project.recipe)
  require is_no_lower(now_listed.get(was.players[at].key), was_listed.get(was.players[at].key))

  spec key = was.players[at].key
  claim if Ratings.of(was, project, was_listed, absent: was_absent) returns earlier
      and Ratings.of(now, project, now_listed, absent: now_absent) returns later {
    every before in earlier.players {
      every after in later.players {
        if played_as(before, key) and played_as(after, key) { after.rating >= before.rating }
      }
    }
  }

  if Ratings.of(was, project, was_listed, absent: was_absent) returns earlier
      and Ratings.of(now, project, now_listed, absent: now_absent) returns later {
    prove every before in earlier.players {
      every after in later.players {
        if played_as(before, key) and played_as(after, key) { after.rating >= before.rating }
      }
    } by {
      if before.season is some(was_season) and after.season is some(now_season) {
        prove is_graded_at_his_position(before, was, earlier.groups, project.recipe)
        prove is_graded_at_his_position(after, now, later.groups, project.recipe)
        prove has_his_own_rating(before, project) and has_his_own_rating(after, project)
        prove has_his_own_last_year(before, project, was_listed)
        prove has_his_own_last_year(after, project, now_listed)
        prove is_leaned_by_the_rule(before, project.recipe)
        prove is_leaned_by_the_rule(after, project.recipe)
        prove is_held_by_the_rule(before, project.recipe)
        prove is_held_by_the_rule(after, project.recipe)
        prove was.players.has(before.player) and now.players.has(after.player)
        prove identical(before.player, was.players[at]) and identical(after.player, now.players[at])
        (was_rivals, now_rivals) =
          (rivals(was.players, before.player), rivals(now.players, after.player))
        rivals_keep_their_places(now.players, was.players, at, was.stats, project.recipe)
        place = rivals(was.players[..at], before.player).size
        prove only_he_improves(now_rivals, was_rivals, place, was.stats, project.recipe)
        prove was_season.place == place and now_season.place == place
        grade_keeps_order(
          now_rivals,
          was_rivals,
          was.stats,
          (after.player, before.player),
          now_season,
          was_season,
          later.groups[now_season.group],
          earlier.groups[was_season.group],
          project.recipe,
        )
        leaning_keeps_order(after, before, project, now_listed, was_listed)
        prove after.calculated >= before.calculated and after.owner == before.owner
      }
    }
  }
}

spec fn played_as(rated: Rated, key: Str) -> Bool {
  rated.season is not none and rated.player.key == key
}

spec fn is_no_lower(now: Rating?, was: Rating?) -> Bool {
  match (now, was) {
    (some(a), some(b)) => a >= b
    (none, none) => true
    else => false
  }
}

// Of two with the same minutes, one whose season rating and last year's are no lower never has a
// lower calculated rating, with or without a limit. They may be two players, or one in two runs.
pub proof fn leaning_keeps_order(
  better: Rated,
  worse: Rated,
  project: Project,
  better_listed: Map<Text, Rating>,
  worse_listed: Map<Text, Rating>,
) {
  require has_his_own_last_year(better, project, better_listed),
    has_his_own_last_year(worse, project, worse_listed)
  require is_leaned_by_the_rule(better, project.recipe),
    is_leaned_by_the_rule(worse, project.recipe)
  require is_held_by_the_rule(better, project.recipe), is_held_by_the_rule(worse, project.recipe)
  require minutes_of(better.player) == minutes_of(worse.player)
  require is_no_lower(better.season?.grade.rating, worse.season?.grade.rating)
  require is_no_lower(better_listed.get(better.player.key), worse_listed.get(worse.player.key))

  claim better.calculated >= worse.calculated

  if better_listed.get(better.player.key) is some(high)
      and worse_listed.get(worse.player.key) is some(low) {
    leaning.rescaled_keeps_order(low, high, project.last_year_scale, project.recipe.scale)
  }

  prove better.unheld >= worse.unheld
}

// Whether two lists differ only in one player's figures, on any row, and none of those is worse.
spec fn only_he_improves(
  now: [Player],
  was: [Player],
  at: Int,
  stats: [Named],
  recipe: Recipe,
) -> Bool {
  now.size == was.size
    and 0 <= at < was.size
    and is_no_worse_player(now[at], was[at], stats, recipe)
    and every other in 0..was.size {
      other == at or (identical(now[other], was[other]) and was[other].key != was[at].key)
    }
}

spec fn is_no_worse_player(now: Player, was: Player, stats: [Named], recipe: Recipe) -> Bool {
  now.key == was.key
    and now.identity == was.identity
    and now.position == was.position
    and minutes_of(now) == minutes_of(was)
    and every stat in stats {
      has_no_worse_stints(now.stints, was.stints, stat.key, recipe.sense(stat.key))
    }
}

proof fn rivals_keep_their_places(
  now: [Player],
  was: [Player],
  at: Int,
  stats: [Named],
  recipe: Recipe,
) {
  require only_he_improves(now, was, at, stats, recipe)

  spec place = rivals(was[..at], was[at]).size
  claim only_he_improves(rivals(now, now[at]), rivals(was, was[at]), place, stats, recipe)
  claim rivals(was, was[at])[place].key == was[at].key

  prove identical(now, was[..at] + [now[at]] + was[at + 1..])
}

proof fn grade_keeps_order(
  now: [Player],
  was: [Player],
  stats: [Named],
  him: (Player, Player),
  after: Season,
  before: Season,
  now_group: Group,
  was_group: Group,
  recipe: Recipe,
) {
  require only_he_improves(now, was, before.place, stats, recipe), after.place == before.place
  require is_graded_among(now, stats, him.0, after, now_group, recipe)
  require is_graded_among(was, stats, him.1, before, was_group, recipe)

  claim after.grade.rating >= before.grade.rating

  at = before.place
  prove is_field_of(now, now_group, recipe) by {
    unfold is_graded_among(now, stats, him.0, after, now_group, recipe) 1
  }

  prove is_field_of(was, was_group, recipe) by {
    unfold is_graded_among(was, stats, him.1, before, was_group, recipe) 1
  }

  prove now_group.position.key == was_group.position.key
  prove now_group.stats == was_group.stats
  prove identical(now, was.with_item_at(at, now[at]))
  prove now.sum(player => minutes_of(player)) == was.sum(player => minutes_of(player))
  prove usual_minutes(now) == usual_minutes(was)
  prove now_group.plan == was_group.plan
  prove every i, stat in was_group.stats {
    columns.is_improved(was_group.field.columns[i], now_group.field.columns[i], at)
  } by {
    sample_keeps_order(now[at], was[at], stat.key, recipe)
  }

  field.improving_never_lowers(
    was_group.field,
    now_group.field,
    at,
    was_group.plan,
    Curve(recipe.scale, recipe.spread),
  )
}

// Whether a row has the same minutes, place and league as it had, and is no worse at this
// statistic.
spec fn is_no_worse_row(now: Row, was: Row, stat: Str, sense: Sense) -> Bool {
  now.origin(stat, sense) == was.origin(stat, sense)
    and now.is_total == was.is_total
    and now.league_key == was.league_key
    and match (now.amount(stat, sense), was.amount(stat, sense)) {
      (some(a), some(b)) => if sense.is_lower_better { a <= b } else { a >= b }
      (none, none) => true
      else => false
    }
}

spec fn has_no_worse_rows(now: [Row], was: [Row], stat: Str, sense: Sense) -> Bool {
  now.size == was.size and every i in 0..was.size { is_no_worse_row(now[i], was[i], stat, sense) }
}

spec fn has_no_worse_stints(now: Stints, was: Stints, stat: Str, sense: Sense) -> Bool {
  has_no_worse_rows(now.counted, was.counted, stat, sense)
    and has_no_worse_rows(now.set_aside, was.set_aside, stat, sense)
}

// A better figure doesn't change which rows he's rated on.
proof fn same_rows_count(now: Stints, was: Stints, stat: Str, sense: Sense) {
  require has_no_worse_stints(now, was, stat, sense)

  claim has_no_worse_rows(now.rows_for(stat, sense), was.rows_for(stat, sense), stat, sense)

  prove every i in 0..was.set_aside.size {
    now.set_aside[i].precedence(stat, sense) == was.set_aside[i].precedence(stat, sense)
  }

  prove every i in 0..was.counted.size {
    now.counted[i].precedence(stat, sense) == was.counted[i].precedence(stat, sense)
  }

  prove now.best_set_aside(stat, sense) == was.best_set_aside(stat, sense)
}

proof fn spells_keep_order(now: [Row], was: [Row], stat: Str, sense: Sense, recipe: Recipe) {
  require has_no_worse_rows(now, was, stat, sense)

  spec before = was.filter_map(row => spell_of(row, stat, sense, recipe))
  spec after = now.filter_map(row => spell_of(row, stat, sense, recipe))
  claim if sense.is_lower_better {
    stints.is_no_higher(after, before)
  } else {
    stints.is_no_higher(before, after)
  }

  if was.size > 0 {
    spells_keep_order(now[..now.size - 1], was[..was.size - 1], stat, sense, recipe)
  }
}

proof fn sample_keeps_order(now: Player, was: Player, stat: Str, recipe: Recipe) {
  require has_no_worse_stints(now.stints, was.stints, stat, recipe.sense(stat))
  require sample_of(now, stat, recipe) returns _, sample_of(was, stat, recipe) returns _

  claim columns.is_no_worse(
    sample_of(now, stat, recipe),
    sample_of(was, stat, recipe),
    recipe.sense(stat),
  )

  sense = recipe.sense(stat)
  (now_rows, was_rows) = (now.stints.rows_for(stat, sense), was.stints.rows_for(stat, sense))
  before = was_rows.filter_map(row => spell_of(row, stat, sense, recipe))
  after = now_rows.filter_map(row => spell_of(row, stat, sense, recipe))
  prove before.size <= max_players by { unfold sample_of(was, stat, recipe) 1 }
  prove after.size <= max_players by { unfold sample_of(now, stat, recipe) 1 }
  same_rows_count(now.stints, was.stints, stat, sense)
  spells_keep_order(now_rows, was_rows, stat, sense, recipe)
  if sense.is_lower_better {
    stints.all_combined_keep_order(after, before, sense)
  } else {
    stints.all_combined_keep_order(before, after, sense)
  }
}

proof fn spells_add_up(rows: [Row], stat: Str, sense: Sense, recipe: Recipe) {
  spec spells = rows.filter_map(row => spell_of(row, stat, sense, recipe))
  spec recorded = rows.filter(row => row.amount(stat, sense) is not none)
  claim spells.sum(spell => Int(spell.minutes))
    == recorded.sum(row => Int(row.minutes_for(stat, sense)))
  claim spells.sum(spell => Int(spell.amount))
    == recorded.sum(row => Int(row.amount(stat, sense) else 0))

  if rows.size > 0 { spells_add_up(rows[..rows.size - 1], stat, sense, recipe) }
}

proof fn no_owner_is_shared(
  everyone: [Rated],
  players: [Player],
  absent: [Absentee],
  project: Project,
) {
  require are_all_rated_once(everyone, players, absent, project)
  require roster.are_all_told_apart(players), absentees.are_all_apart(absent, players)
  require every rated in everyone { has_his_own_rating(rated, project) }

  claim share_no_override(everyone)

  // An override fits the player who uses it, and can't fit two who are told apart.
  prove every i, a in everyone {
    every j, b in everyone { i == j or a.owner is none or a.owner != b.owner }
  } by {
    if i != j and a.owner is some(owner) {
      owners.fits_only_one(owner, a.player.identity, b.player.identity)
    }
  }
}
