// Runs the whole pipeline, from the roster and the project to every player's rating.
import ../reading/absentees { Absentee }
import ../reading/roster { Player, Roster }
import ../reading/sheet { Named }
import ./columns { Average, Column, Plan, max_players }
import ./curve { Curve, Rating }
import ./field { Field, Grade }
import ./leaning
import ./owners { Owner }
import ./project { Override, Project }
import ./recipe { Recipe }
import ./steps { Minutes, Sample, Sense, ceiling }
import ./stints { Row, Spell, Stints }

part proofs/specs
part proofs/ratings
part proofs/holding

// One position, with a column and an average for each statistic that counts there.
pub data Group {
  position: Named,
  stats: List<Named>,
  field: Field,
  plan: Plan,
  averages: List<Average>,
}

// What a player made of this season.
pub data Season {
  // Where he is among the groups, and in his group's columns.
  group: Size,
  place: Size,
  // What he would be rated with no steps, then with the first one, and so on to all of them.
  journey: List<Rating>,
  // This has his season rating, which the last step and the limit turn into the calculated one.
  grade: Grade,
  rank: Int,
}

// What one step does to his rating. `at` is its place among the steps that are on.
pub fn Season.shift(self, at: Size) -> Int { Int(@journey[at + 1]) - @journey[at] }

pub data Rated {
  player: Player,
  // This is none if he didn't play, and is kept from last year.
  season: Season?,
  // What his calculated rating would be with no limit on its move.
  unheld: Rating,
  calculated: Rating,
  // His override, and what it's kept under.
  override: Override?,
  owner: Owner?,
  rating: Rating,
  last_year: Rating?,
}

fn Rated.new(
  player: Player,
  take season: Season?,
  unheld: Rating,
  last_year: Rating?,
  project: Project,
) -> Rated {
  owner = project.owner_in_use(player.identity)
  calculated = project.recipe.held(unheld, last_year)
  Rated {
    player,
    season,
    unheld,
    calculated,
    override: project.override_of(owner),
    owner,
    rating: project.final_rating(owner, calculated),
    last_year,
  }
}

pub fn Rated.is_kept(self) -> Bool { @season is none }
pub fn Rated.change(self) -> Int? { @rating - (try @last_year) }

// An override wins over the limit, so its player isn't held.
pub fn Rated.is_held(self) -> Bool { @calculated != @unheld and @override is none }

// Where he would be listed with no limit. That settles ties in what's shown of the steps, which the
// limit leaves alone.
pub fn Rated.unheld_order(self) -> (Int, Int, Text) {
  rating = if @is_held() { @unheld } else { @rating }
  (-rating, -(@season?.grade.standing else -1), @player.key)
}

// The players are listed from the highest rating down. `waiting` counts the overrides not in use.
pub data Ratings { groups: List<Group>, players: List<Rated>, waiting: Int = 0 }

// `last_year` has the ratings that were found for the roster's players, as they're listed.
pub fn Ratings.of(
  roster: Roster,
  project: Project,
  last_year: Map<Text, Rating>,
  absent: [Absentee] = [],
) -> Ratings {
  // proofs/specs.stet spells each of these out.
  claim are_all_rated_once(result.players, roster.players, absent, project)
  claim if absentees.are_all_apart(absent, roster.players) { share_no_override(result.players) }
  claim result.waiting == unused_overrides(result.players, project)
  claim every rated in result.players { has_his_own_rating(rated, project) }
  claim every rated in result.players { is_held_by_the_rule(rated, project.recipe) }
  claim every rated in result.players { is_only_held_nearer(rated) }
  claim every rated in result.players { is_within_the_limit(rated, project.recipe) }
  claim every rated in result.players {
    if rated.season is none {
      any one in absent { project.keeps(one.past) and is_kept_as(rated, one, project) }
    } else {
      roster.players.has(rated.player)
        and is_graded_at_his_position(rated, roster, result.groups, project.recipe)
        and has_his_own_last_year(rated, project, last_year)
        and is_leaned_by_the_rule(rated, project.recipe)
    }
  }

  var ratings = rate_roster(roster, project, last_year)
  kept = absent.filter(one => project.keeps(one.past))
  rated_kept = kept.map(one => rate_kept(one, project))
  prove identical(rated_kept.map(rated => rated.player), kept.map(one => one.player))
  ratings.players.append(rated_kept)
  ratings.players.sort_by(
    rated => (-rated.rating, -(rated.season?.grade.standing else -1), rated.player.key[..])
  )
  proof if absentees.are_all_apart(absent, roster.players) {
    no_owner_is_shared(ratings.players, roster.players, absent, project)
  }

  in_use = Set.of(ratings.players.filter_map(rated => rated.owner))
  prove every owner: Owner {
    in_use.has(owner) == ratings.players.any(rated => rated.owner == owner)
  }

  ratings.waiting = project.overrides.count((owner, _) => not in_use.has(owner))
  ratings
}

fn rate_roster(roster: Roster, project: Project, last_year: Map<Text, Rating>) -> Ratings {
  claim is_permutation(result.players.map(rated => rated.player), roster.players)
  claim every rated in result.players { has_his_own_rating(rated, project) }
  claim every rated in result.players { has_his_own_last_year(rated, project, last_year) }
  claim every rated in result.players { is_leaned_by_the_rule(rated, project.recipe) }
  claim every rated in result.players { is_held_by_the_rule(rated, project.recipe) }
  claim every rated in result.players {
    is_graded_at_his_position(rated, roster, result.groups, project.recipe)
  }

  var ratings = Ratings { groups: [], players: [] }
  for at, position in roster.positions {
    invariant is_permutation(
      ratings.players.map(rated => rated.player),
      players_at(roster.players, roster.positions[..at]),
    )
    invariant ratings.groups.size == at

    members = roster.players.filter(player => player.position.key == position.key)
    (group, rated) = rate_position(position, at, members, roster.stats, project, last_year)
    ratings.groups.push(group)
    ratings.players.append(rated)
  }

  ratings
}

fn rate_kept(absentee: Absentee, project: Project) -> Rated {
  claim identical(result.player, absentee.player) and result.season is none
  claim if project.recipe.leans {
    is_kept_as(result, absentee, project)
      and has_his_own_rating(result, project)
      and is_held_by_the_rule(result, project.recipe)
  }

  was = project.last_rating(absentee.rating)
  Rated(absentee.player, none, was, was, project)
}

// `group` is where this position is among them all.
fn rate_position(
  position: Named,
  group: Size,
  members: [Player],
  all_stats: [Named],
  project: Project,
  last_year: Map<Text, Rating>,
) -> (Group, List<Rated>) {
  proved require every player in members { player.position.key == position.key }
  claim identical(result.1.map(rated => rated.player), members)
  claim every rated in result.1 { has_his_own_rating(rated, project) }
  claim every rated in result.1 { has_his_own_last_year(rated, project, last_year) }
  claim every rated in result.1 { is_leaned_by_the_rule(rated, project.recipe) }
  claim every rated in result.1 { is_held_by_the_rule(rated, project.recipe) }
  claim every rated in result.1 {
    rated.season is some(season)
      and season.group == group
      and is_graded_among(members, all_stats, rated.player, season, result.0, project.recipe)
  }

  recipe = project.recipe
  stats = all_stats.filter(stat => recipe.weight(position.key, stat.key) > 0)
  field = Field {
    size: members.size,
    columns: stats.map(stat => column_of(members, position, stat, recipe)),
  }

  (stages, usual, curve) =
    (recipe.stages(), usual_minutes(members), Curve(recipe.scale, recipe.spread))
  runs =
    List.filled_by(stages.size + 1, done => field.grades(recipe.plan(stages[..done], usual), curve))
  grades = runs[stages.size]
  var players = List<Rated>()
  for place, player in members {
    grade = grades[place]
    was = last_year.get(player.key).map(listed => project.last_rating(listed))
    unheld = recipe.leaned(grade.rating, player.stints.minutes(), was)
    var journey = runs.map(run => run[place].rating)
    if recipe.leans { journey.push(unheld) }
    rank = 1 + grades.count(other => other.points > grade.points)
    season = Season { group, place, journey, grade, rank }
    players.push(Rated(player, season, unheld, was, project))
  }

  plan = recipe.plan(stages, usual)
  averages = field.columns.map(column => column.average(plan))
  (Group { position, stats, field, plan, averages }, players)
}

fn usual_minutes(members: [Player]) -> Minutes {
  claim result == max(members.sum(player => minutes_of(player)) / members.size, 1)

  max(members.sum(player => player.stints.minutes()) / members.size, 1)
}

fn column_of(members: [Player], position: Named, stat: Named, recipe: Recipe) -> Column {
  Column {
    sense: recipe.sense(stat.key),
    weight: recipe.weight(position.key, stat.key),
    samples: members.map(player => sample_of(player, stat.key, recipe)),
  }
}

// Minutes in a league that doesn't record a statistic aren't held against it.
fn sample_of(player: Player, stat: Str, recipe: Recipe) -> Sample? {
  // Only the rows that count for it are added up, and each of them once.
  spec recorded = player.stints.rows_for(stat, recipe.sense(stat))
    .filter(row => row.amount(stat, recipe.sense(stat)) is not none)
  claim (result?.played.minutes else 0)
    == recorded.sum(row => Int(row.minutes_for(stat, recipe.sense(stat))))
  claim if result is some(sample) and not recipe.sense(stat).is_rate {
    sample.amount
      == min(recorded.sum(row => Int(row.amount(stat, recipe.sense(stat)) else 0)), ceiling)
  }

  sense = recipe.sense(stat)
  rows = player.stints.rows_for(stat, sense)
  spells = rows.filter_map(row => spell_of(row, stat, sense, recipe))
  proof spells_add_up(rows, stat, sense, recipe)
  stints.combined(spells, sense)
}

fn spell_of(row: Row, stat: Str, sense: Sense, recipe: Recipe) -> Spell? {
  Spell {
    amount: try row.amount(stat, sense),
    minutes: row.minutes_for(stat, sense),
    strength: recipe.strength(row.league_key),
  }
}

pub fn Ratings.kept_count(self) -> Size { @players.count(rated => rated.is_kept()) }
pub fn Ratings.held_count(self) -> Size { @players.count(rated => rated.is_held()) }

// Everyone whose rating differs from last year's, with the largest change first.
pub fn Ratings.movers(self) -> List<Rated> {
  moved = @players.filter(rated => (rated.change() else 0) != 0)
  moved.sorted_by(rated => -(rated.change() else 0).abs())
}

// How many ratings one step moves, and whose it moves furthest.
pub data Effect { moved: Size, furthest: Text, by: Int }

// The result is none if the step moves nobody.
pub fn Ratings.effect(self, at: Size) -> Effect? {
  shifts = @players.map(rated => rated.season?.shift(at) else 0)
  most = try shifts.map(shift => shift.abs()).max()
  if most == 0 { return none }
  leaders = List.filled_by(shifts.size, i => i).filter(i => shifts[i].abs() == most)
  furthest = try leaders.min_by(i => @players[i].unheld_order())
  Effect {
    moved: shifts.count(shift => shift != 0),
    furthest: @players[furthest].player.name,
    by: shifts[furthest],
  }
}
