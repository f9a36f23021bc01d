// The steps, to switch on and off, to tune, and to drag into another order.
import icons { Icon }
import extra/sortable { Sortable }
import ../desk
import ../rules/recipe { RateMinutes, Stage, lean_title }
import ../words
import ./slider { Slider }

pub view Pipeline() {
  // In a narrow window the steps are above the ratings, and start folded.
  var is_unfolded = false

  <aside class="pipeline" class.unfolded={@is_unfolded} aria-label="Steps">
    <button
      class="plain fold"
      aria-label="Show the steps"
      aria-expanded={@is_unfolded}
      on.click={@is_unfolded = not @is_unfolded}
    >
      <b>"Steps"</b>
      <span>{desk.stop_names.join(" → ")}</span>
      <Icon name={icons.chevron_down}/>
    </button>
    <hgroup>
      <h2>"Steps"</h2>
      <p>"Each statistic runs through them from the top. Drag one by its handle to reorder."</p>
    </hgroup>
    if desk.recipe.has_late_rates() {
      <p class="alert warning" role="status">
        "Rates are taken after the comparison with the average, which hugely inflates thin records. Move “{Stage.rate.title}” up, unless you mean it."
      </p>
    }
    <Sortable
      items={desk.recipe.order}
      id={stage => stage}
      name={stage => stage.title}
      label="Order of the steps"
      by_handle_only
      on.move={move_step(value)}
    >
      view row(stage) { <StepCard stage={stage}/> }
    </Sortable>
    <LeanCard/>
  </aside>
}

fn move_step(move: sortable.Move<Stage>) {
  desk.change(project => {
    var order: List<Stage> = copy project.recipe.order
    move.apply(edit order, stage => stage)
    project.recipe.order = order
  })
}

view StepCard(stage: Stage) {
  live place = desk.recipe.stages().find(stage)

  <section class="step step-{stage.name}" class.off={@place is none}>
    <StepTitle
      title={stage.title}
      is_on={@place is not none}
      on.switch={switch_step(stage, value)}
    />
    if @place is some(at) {
      match stage {
        :rate if desk.recipe.has_late_rates() => <p class="hint">
          "Counted per the average minutes played at each position."
        </p>
        :rate => <RateSettings/>
        :league => <LeagueSettings/>
        :pull => <PullSettings/>
        :cap => <CapSettings/>
      }
      <StepEffect at={at}/>
    }
  </section>
}

view StepTitle(title: Str, is_on: Bool, on.switch: Bool) {
  <label class="step-title">
    <h3>{title}</h3>
    <input type="checkbox" role="switch" checked={is_on} on.change={on.switch(checked)}/>
  </label>
}

fn switch_step(stage: Stage, is_on: Bool) {
  desk.change(project => project.recipe.switch(stage, is_on))
}

view StepEffect(at: Size) {
  <p class="effect">
    if desk.ratings.effect(at) is some(effect) {
      <span>"Moves {effect.moved}, led by "</span>
      <b class="who">"{effect.furthest} "</b>
      <b>{words.signed(effect.by)}</b>
    } else {
      "Moves no ratings"
    }
  </p>
}

view RateSettings() {
  fn set(minutes: RateMinutes) {
    desk.change(project => project.recipe.rate_minutes = minutes)
  }

  <label class="inline">
    "Count per"
    <input
      inputmode="numeric"
      aria-label="Minutes in a rate"
      value={desk.recipe.rate_minutes}
      on.change={set(value)}
    />
    "minutes played"
  </label>
}

view LeagueSettings() {
  fn set(league: Str, strength: Int) {
    desk.change(project => project.recipe.strengths[league] = strength, slider: "league {league}")
  }

  if desk.roster.leagues.is_empty() {
    <p class="hint">"Each league in your tables gets a slider."</p>
  }
  for league in desk.roster.leagues {
    strength = desk.recipe.strength(league.key)
    <Slider
      label={league.name}
      number={strength}
      shown="{strength}%"
      min="10"
      max="150"
      on.slide={set(league.key, value)}
    />
  }
}

view PullSettings() {
  live added = Int(desk.recipe.pull_minutes)

  fn set(minutes: u16) {
    desk.change(project => project.recipe.pull_minutes = minutes, slider: "pull")
  }

  // The part of a record's distance from the average that the pull leaves.
  fn kept(minutes: Int) -> Text {
    "{(F64(100 * minutes) / F64(minutes + @added)).to_fixed(0)}%"
  }

  <Slider
    label="Average play added"
    number={@added}
    shown="{@added.with_commas()} min"
    min="0"
    max="3000"
    step="30"
    on.slide={set(u16(value))}
  />
  <p class="hint">
    "A 90-minute record keeps {kept(90)} of its edge, and 2,700 minutes keep {kept(2700)}."
  </p>
}

view CapSettings() {
  fn set(percent: Int) {
    desk.change(project => project.recipe.cap_percent = percent, slider: "cap")
  }

  <Slider
    label="Limit, against the average"
    number={desk.recipe.cap_percent}
    shown="{desk.recipe.cap_percent}%"
    min="100"
    max="500"
    step="10"
    on.slide={set(value)}
  />
}

view LeanCard() {
  fn switch(is_on: Bool) { desk.change(project => project.recipe.leans = is_on) }
  fn set(minutes: Int) {
    desk.change(project => project.recipe.last_year_worth = minutes, slider: "lean")
  }

  <section class="step step-lean" class.off={not desk.recipe.leans}>
    <StepTitle title={lean_title} is_on={desk.recipe.leans} on.switch={switch(value)}/>
    <p class="hint">"It always comes last, after the fit to the spread."</p>
    if desk.recipe.leans {
      <Slider
        label="Last year is worth"
        number={desk.recipe.last_year_worth}
        shown="{desk.recipe.last_year_worth.with_commas()} min"
        min="90"
        max="3600"
        step="10"
        on.slide={set(value)}
      />
      <StepEffect at={desk.recipe.stages().size}/>
    }
  </section>
}
