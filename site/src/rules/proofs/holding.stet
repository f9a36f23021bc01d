part of ratings

// If a limit is set and everyone is rated again, nobody's season rating changes, and nor does the
// rating of anyone who isn't held. One who's held would have had just what he had with no limit.
pub proof fn limit_moves_only_the_held(
  roster: Roster,
  free: Project,
  limited: Project,
  listed: Map<Text, Rating>,
  absent: [Absentee],
) {
  require differ_only_by_a_limit(free, limited)

  claim if Ratings.of(roster, free, listed, absent: absent) returns earlier
      and Ratings.of(roster, limited, listed, absent: absent) returns later {
    every before in earlier.players {
      every after in later.players {
        if played_in_both(before, after) { is_moved_only_if_held(before, after, free) }
      }
    }
  }

  if Ratings.of(roster, free, listed, absent: absent) returns earlier
      and Ratings.of(roster, limited, listed, absent: absent) returns later {
    prove every before in earlier.players {
      every after in later.players {
        if played_in_both(before, after) { is_moved_only_if_held(before, after, free) }
      }
    } by {
      if played_in_both(before, after)
          and before.season is some(was_season)
          and after.season is some(now_season) {
        prove is_graded_at_his_position(before, roster, earlier.groups, free.recipe)
        prove is_graded_at_his_position(after, roster, later.groups, limited.recipe)
        rivals_are_told_apart(roster.players, before.player)
        limit_leaves_the_grade(
          rivals(roster.players, before.player),
          roster.stats,
          before.player,
          (was_season, now_season),
          (earlier.groups[was_season.group], later.groups[now_season.group]),
          free.recipe,
          limited.recipe,
        )
        limit_leaves_the_leaning(before, after, free, limited, listed)
      }
    }
  }
}

spec fn differ_only_by_a_limit(free: Project, limited: Project) -> Bool {
  identical(free.recipe, Recipe { ..limited.recipe, move_limit: none })
    and free.last_year_scale == limited.last_year_scale
    and identical(free.overrides, limited.overrides)
}

spec fn played_in_both(before: Rated, after: Rated) -> Bool {
  before.season is not none and after.season is not none and identical(before.player, after.player)
}

spec fn is_moved_only_if_held(before: Rated, after: Rated, free: Project) -> Bool {
  after.season?.grade == before.season?.grade
    and is_last_year_at_most_rescaled(before, after, free)
    and if after.is_held() { after.unheld == before.rating } else { after.rating == before.rating }
}

// A limit leaves his rating last year alone, or brings it onto this year's scale if leaning hasn't.
spec fn is_last_year_at_most_rescaled(before: Rated, after: Rated, free: Project) -> Bool {
  after.last_year == before.last_year
    or (not free.recipe.leans
      and before.last_year is some(listed)
      and after.last_year == leaning.rescaled(listed, free.last_year_scale, free.recipe.scale))
}

proof fn rivals_are_told_apart(players: [Player], player: Player) {
  require roster.are_all_told_apart(players)

  claim roster.are_all_told_apart(rivals(players, player))
}

proof fn limit_leaves_the_grade(
  members: [Player],
  stats: [Named],
  player: Player,
  seasons: (Season, Season),
  groups: (Group, Group),
  free: Recipe,
  limited: Recipe,
) {
  require identical(free, Recipe { ..limited, move_limit: none }),
    roster.are_all_told_apart(members)
  require is_graded_among(members, stats, player, seasons.0, groups.0, free)
  require is_graded_among(members, stats, player, seasons.1, groups.1, limited)

  claim seasons.0.grade == seasons.1.grade

  // Both runs grade the same figures by the same plan, since neither reads the limit.
  prove is_field_of(members, groups.0, free)
  prove is_field_of(members, groups.1, limited)
  prove groups.0.stats == groups.1.stats
  prove every i, stat in groups.0.stats {
    groups.0.field.columns[i] == groups.1.field.columns[i]
  } by {
    prove every place, member in members {
      groups.0.field.columns[i].samples[place] == groups.1.field.columns[i].samples[place]
    } by {
      limit_leaves_the_sample(member, stat.key, free, limited)
    }
  }
}

proof fn limit_leaves_the_sample(player: Player, stat: Str, free: Recipe, limited: Recipe) {
  require identical(free, Recipe { ..limited, move_limit: none })
  require sample_of(player, stat, free) returns _, sample_of(player, stat, limited) returns _

  claim sample_of(player, stat, free) == sample_of(player, stat, limited)
}

proof fn limit_leaves_the_leaning(
  before: Rated,
  after: Rated,
  free: Project,
  limited: Project,
  listed: Map<Text, Rating>,
) {
  require differ_only_by_a_limit(free, limited), played_in_both(before, after)
  require has_his_own_last_year(before, free, listed), has_his_own_last_year(after, limited, listed)
  require is_leaned_by_the_rule(before, free.recipe), is_leaned_by_the_rule(after, limited.recipe)
  require after.season?.grade == before.season?.grade

  claim after.unheld == before.unheld and is_last_year_at_most_rescaled(before, after, free)
}
