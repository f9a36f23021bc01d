// What the claims on `Ratings.of` mean. These are written from the rules, and are never built.
// Don't merge one with the code that it checks, or one slip would change both.
part of ratings

// Everyone who played, and everyone whose Keep box counts, and each of them only once.
spec fn are_all_rated_once(
  everyone: [Rated],
  players: [Player],
  absent: [Absentee],
  project: Project,
) -> Bool {
  is_permutation(
    everyone.map(rated => rated.player),
    players + absent.filter(one => project.keeps(one.past)).map(one => one.player),
  )
}

// A player's rating is on the scale. It's the override that was found for him, as near as the scale
// allows, or else his calculated rating.
spec fn has_his_own_rating(rated: Rated, project: Project) -> Bool {
  scale = project.recipe.scale
  scale.lowest <= rated.rating <= scale.highest
    and rated.owner == project.owner_in_use(rated.player.identity)
    and match rated.owner {
      none => rated.override is none and rated.rating == rated.calculated
      some(owner) => rated.override is some(override)
        and project.overrides.get(owner) == override
        and rated.rating == min(max(override.rating, scale.lowest), scale.highest)
    }
}

spec fn share_no_override(everyone: [Rated]) -> Bool {
  every i, a in everyone {
    every j, b in everyone { i == j or a.owner is none or a.owner != b.owner }
  }
}

spec fn unused_overrides(everyone: [Rated], project: Project) -> Int {
  project.overrides.count((owner, _) => not everyone.any(rated => rated.owner == owner))
}

// The rating that he leans on and is held to is the one that was found for him, and nobody else's.
// It's on this year's scale, unless there's neither leaning nor a limit.
spec fn has_his_own_last_year(rated: Rated, project: Project, found: Map<Text, Rating>) -> Bool {
  listed = found.get(rated.player.key) else return rated.last_year is none
  if not project.recipe.leans and project.recipe.move_limit is none {
    return rated.last_year == listed
  }

  rated.last_year == leaning.rescaled(listed, project.last_year_scale, project.recipe.scale)
}

// With the last step on, his rating before the limit is the average by minutes of his season rating
// and last year's, and between the two. Without the step, or such a rating, it's his season rating.
spec fn is_leaned_by_the_rule(rated: Rated, recipe: Recipe) -> Bool {
  season = rated.season?.grade.rating else return false
  was = rated.last_year else return rated.unheld == season
  if not recipe.leans { return rated.unheld == season }
  min(season, was) <= rated.unheld <= max(season, was)
    and leaning.is_nearest(
      rated.unheld,
      season * minutes_of(rated.player) + was * recipe.last_year_worth,
      minutes_of(rated.player) + recipe.last_year_worth,
    )
}

spec fn minutes_of(player: Player) -> Int { player.stints.counted.sum(row => Int(row.minutes)) }

// If he would move further than the limit, he's held at that distance from last year's rating.
// Otherwise the limit does nothing to him.
spec fn is_held_by_the_rule(rated: Rated, recipe: Recipe) -> Bool {
  scale = recipe.scale
  scale.lowest <= rated.unheld <= scale.highest
    and rated.calculated == match (rated.last_year, recipe.move_limit) {
      (some(was), some(limit)) if rated.unheld - was > limit => was + limit
      (some(was), some(limit)) if was - rated.unheld > limit => was - limit
      else => rated.unheld
    }
}

// Holding a player only brings him nearer to last year's rating, and never past it.
spec fn is_only_held_nearer(rated: Rated) -> Bool {
  was = rated.last_year else rated.unheld
  min(rated.unheld, was) <= rated.calculated <= max(rated.unheld, was)
}

// Nobody moves further than the limit, unless by hand.
spec fn is_within_the_limit(rated: Rated, recipe: Recipe) -> Bool {
  if recipe.move_limit is some(limit) and rated.last_year is some(was) {
    (rated.rating - was).abs() <= limit or rated.override is not none
  }
}

// His calculated rating is last year's, on this year's scale.
spec fn is_kept_as(rated: Rated, absentee: Absentee, project: Project) -> Bool {
  identical(rated.player, absentee.player)
    and rated.calculated
      == leaning.rescaled(absentee.rating, project.last_year_scale, project.recipe.scale)
    and rated.last_year == rated.calculated
    and rated.unheld == rated.calculated
}

// He's graded among those of the roster who are at his position, and nobody else.
spec fn is_graded_at_his_position(
  rated: Rated,
  roster: Roster,
  groups: [Group],
  recipe: Recipe,
) -> Bool {
  rated.season is some(season)
    and season.group < groups.size
    and is_graded_among(
      rivals(roster.players, rated.player),
      roster.stats,
      rated.player,
      season,
      groups[season.group],
      recipe,
    )
}

// Those at his position, himself included.
spec fn rivals(players: [Player], player: Player) -> [Player] {
  players.filter(other => other.position.key == player.position.key)
}

// His grade is the one that Field's proofs are about, for a field of just these players' figures.
spec fn is_graded_among(
  members: [Player],
  stats: [Named],
  player: Player,
  season: Season,
  group: Group,
  recipe: Recipe,
) -> Bool {
  opaque

  group.position.key == player.position.key
    and group.stats == stats.filter(stat => recipe.weight(group.position.key, stat.key) > 0)
    and is_field_of(members, group, recipe)
    and season.place < members.size
    and identical(members[season.place], player)
    and group.field.grades(group.plan, Curve(recipe.scale, recipe.spread)) returns _
    and season.grade
      == group.field.grades(group.plan, Curve(recipe.scale, recipe.spread))[season.place]
}

spec fn is_field_of(members: [Player], group: Group, recipe: Recipe) -> Bool {
  opaque

  group.field.size == members.size
    and usual_minutes(members) returns _
    and group.plan == recipe.plan(recipe.stages(), usual_minutes(members))
    and group.field.columns.size == group.stats.size
    and every i, stat in group.stats {
      column = group.field.columns[i]
      column.sense == recipe.sense(stat.key)
        and column.weight == recipe.weight(group.position.key, stat.key)
        and every place, player in members {
          sample_of(player, stat.key, recipe) returns _
            and column.samples[place] == sample_of(player, stat.key, recipe)
        }
    }
}

spec fn players_at(players: [Player], positions: [Named]) -> [Player] {
  players.filter(player => positions.any(position => position.key == player.position.key))
}
