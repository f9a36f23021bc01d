// The scale and the spread that the designer wants, over a chart of what the ratings came to.
import ../desk
import ../rules/curve { Curve, Scale, Shape }
import ../rules/histogram { Bar }
import ../rules/steps { one }
import ./slider { Slider }

const chart_width = 400.0
const floor = 138.0
const tallest = 130.0

pub view SpreadCard() {
  <section class="card spread">
    <header>
      <h2>"Fit to the spread"</h2>
      <p class="legend">
        <span class="key full">"Players"</span><span class="key wanted">"Wanted"</span>
      </p>
    </header>
    <Histogram/>
    <div class="spread-controls">
      <ShapeButtons/>
      <ScaleFields/>
      <SpreadSliders/>
    </div>
  </section>
}

view Histogram() {
  live bars = histogram.bars(
    desk.ratings.players.filter_map(rated => rated.season.map(_ => Int(rated.rating))),
    Curve(desk.scale, desk.recipe.spread),
  )
  live peak = max(@bars.map(bar => max(F64(bar.players), bar.wanted)).max() else 1.0, 1.0)

  // Each rating takes up the same width, and this is its left edge.
  fn x(rating: Int) -> F64 {
    F64(rating - desk.scale.lowest) * chart_width / F64(desk.scale.span() + 1)
  }

  fn height(players: F64) -> F64 { players * tallest / @peak }
  fn top_of_wanted(bar: Bar) -> Text {
    middle = (x(bar.first) + x(bar.last + 1)) / 2.0
    "{middle.to_fixed(1)},{(floor - height(bar.wanted)).to_fixed(1)}"
  }

  <svg
    class="chart"
    viewBox="-8 0 {chart_width + 16.0} {floor + 18.0}"
    role="img"
    aria-label="Players at each rating"
  >
    <line class="grid" x1="0" x2={chart_width} y1={floor} y2={floor}/>
    for bar in @bars key bar.first {
      if bar.players == 0 { continue }
      <rect
        x={x(bar.first) + 0.5}
        y={floor - height(F64(bar.players))}
        width={x(bar.last + 1) - x(bar.first) - 1.0}
        height={height(F64(bar.players))}
        rx="1.5"
        data-tip={describe(bar)}
      />
    }
    <polyline class="wanted" points={@bars.map(bar => top_of_wanted(bar)).join(" ")}/>
    for tick in histogram.ticks(desk.scale.lowest, desk.scale.highest) {
      <text x={(x(tick) + x(tick + 1)) / 2.0} y={floor + 14.0} text-anchor="middle">"{tick}"</text>
    }
  </svg>
}

fn describe(bar: Bar) -> Text {
  range = if bar.first == bar.last { "{bar.first}" } else { "{bar.first} to {bar.last}" }
  "{bar.players.with_noun("player", "players")} rated {range}"
}

view ShapeButtons() {
  fn choose(shape: Shape) { desk.change(project => project.recipe.spread.shape = shape) }

  <div class="segmented" role="group" aria-label="Shape of the spread">
    for shape in Shape.all {
      <button
        class="small"
        aria-pressed={desk.recipe.spread.shape == shape}
        on.click={choose(shape)}
      >
        {shape.label}
      </button>
    }
  </div>
}

// Both ends are kept as drafts, since the way from 1–20 to 40–99 passes through 40–20.
view ScaleFields() {
  var lowest = ""
  var highest = ""
  var is_refused = false

  // Undo or another tab may change the scale. A key would do this too, but would lose the focus.
  task follow_scale {
    restart on desk.scale

    (@lowest, @highest, @is_refused) = ("{desk.scale.lowest}", "{desk.scale.highest}", false)
  }

  fn save() {
    typed = Scale.read(@lowest, @highest)
    @is_refused = typed is none
    if typed is some(scale) { desk.change(project => project.recipe.scale = scale) }
  }

  <div class="inline" role="group" aria-label="Scale">
    "Scale"
    <input inputmode="numeric" aria-label="Lowest rating" value={edit @lowest} on.change={save()}/>
    "to"
    <input
      inputmode="numeric"
      aria-label="Highest rating"
      value={edit @highest}
      on.change={save()}
    />
  </div>
  if @is_refused {
    <p class="problem" role="alert">
      "The scale is still {desk.scale.lowest} to {desk.scale.highest}. Give two whole numbers from 0 to 1,000, the lower one first."
    </p>
  }
}

view SpreadSliders() {
  live spread = desk.recipe.spread

  fn set_middle(rating: Int) {
    middle = (rating - desk.scale.lowest) * one / desk.scale.span()
    desk.change(project => project.recipe.spread.middle = middle, slider: "middle")
  }

  fn set_width(percent: Int) {
    desk.change(project => project.recipe.spread.width = percent, slider: "width")
  }

  <Slider
    label="Middle rating"
    number={@spread.middle_on(desk.scale)}
    shown="{@spread.middle_on(desk.scale)}"
    min={desk.scale.lowest}
    max={desk.scale.highest}
    key={desk.scale}
    on.slide={set_middle(value)}
  />
  <Slider
    label="Width"
    number={@spread.width}
    shown="± {@spread.width_on(desk.scale).to_fixed(1)}"
    min="2"
    max="40"
    on.slide={set_width(value)}
  />
}
