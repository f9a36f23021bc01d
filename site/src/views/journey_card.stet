// A line for each player, through the rating that he would have after each step.
import ../desk
import ../rules/histogram
import ../rules/ratings { Rated, Season }
import ./player_sheet { PlayerLink, open_player }

const chart_width = 400.0
const chart_height = 222.0
const left = 40.0
const right = 378.0
const top = 20.0
const bottom = 198.0

// A record of fewer minutes than this is drawn in another color.
const thin_minutes = 900

data Line {
  key: Text,
  name: Text,
  position: Text,
  minutes: Int,
  season: Season,
  order: (Int, Int, Text),
}

// Someone who didn't play went through no steps.
fn line_of(rated: Rated) -> Line? {
  player = rated.player
  Line {
    key: player.key,
    name: player.name,
    position: player.position.name,
    minutes: player.stints.minutes(),
    season: try rated.season,
    order: rated.unheld_order(),
  }
}

// The ratings that the chart has room for, and the number of stops along it.
data Frame { low: Int, high: Int, stops: Int }

fn Frame.x(self, stop: Int) -> F64 {
  if @stops == 1 {
    (left + right) / 2.0
  } else {
    left + F64(stop) * (right - left) / F64(@stops - 1)
  }
}

fn Frame.y(self, rating: Int) -> F64 {
  bottom - F64(rating - @low) * (bottom - top) / F64(max(@high - @low, 1))
}

fn Frame.path(self, line: Line) -> Text {
  var path = "M{(@x(0) - 6.0).to_fixed(1)},{@y(line.season.journey[0]).to_fixed(1)}h6"
  for stop in 1..line.season.journey.size {
    (x, y) = (@x(stop).to_fixed(1), @y(line.season.journey[stop]).to_fixed(1))
    bend = ((@x(stop - 1) + @x(stop)) / 2.0).to_fixed(1)
    path.add("C{bend},{@y(line.season.journey[stop - 1]).to_fixed(1)} {bend},{y} {x},{y}")
  }

  path + "h6"
}

// How far a player's line is above or below a point. An S-curve stands in for the drawn one.
fn Frame.distance(self, line: Line, x: F64, y: F64) -> F64 {
  along = ((x - left) / (right - left)).clamp(0.0, 1.0) * F64(@stops - 1)
  stop = along.floor().to_int_clamped(0, @stops - 1)
  part = along - F64(stop)
  (from, to) = (@y(line.season.journey[stop]), @y(line.season.journey[min(stop + 1, @stops - 1)]))
  (from + (to - from) * part * part * (3.0 - 2.0 * part) - y).abs()
}

fn travel(line: Line) -> Int {
  List.filled_by(line.season.journey.size - 1, at => line.season.shift(at).abs()).sum()
}

pub view JourneyCard() {
  var pointed_at: Text? = none

  live lines = desk.ratings.players.filter_map(line_of).sorted_by(line => line.order)
  live reached = @lines.flat_map(line => line.season.journey)
  live frame = Frame {
    low: @reached.min() else desk.scale.lowest,
    high: @reached.max() else desk.scale.highest,
    stops: desk.stop_names.size,
  }

  // Until the pointer picks a line, the one that moves most is shown.
  live picked = @lines.first_where(line => line.key == @pointed_at) else @lines.max_by(travel)

  fn point(event: PointerEvent) {
    (x, y) = (event.x * chart_width / event.width, event.y * chart_width / event.width)
    @pointed_at = @lines.min_by(line => @frame.distance(line, x, y).to_int_clamped())?.key
  }

  fn open_nearest(event: PointerEvent) {
    point(event)
    if @pointed_at is some(key) { open_player(key) }
  }

  <section class="card journeys">
    <header>
      <h2>"Through the steps"</h2>
      <p class="legend">
        <span class="key full">"Regulars"</span>
        <span class="key thin">"Under {thin_minutes} minutes"</span>
      </p>
    </header>
    // A click is only a shortcut. The keyboard opens a player from the caption or the table.
    <div role="presentation" on.pointermove={point(event)} on.click={open_nearest(event)}>
      <svg
        class="chart"
        viewBox="0 0 {chart_width} {chart_height}"
        role="img"
        aria-label="Each player's rating after each step"
      >
        <Axes frame={@frame}/>
        for line in @lines key line.key {
          <path class.thin={line.minutes < thin_minutes} d={@frame.path(line)}/>
        }
        if @picked is some(line) { <PickedLine frame={@frame} line={line}/> }
      </svg>
    </div>
    if @picked is some(line) {
      <p class="hint caption">
        <PlayerLink player={line.key} name={line.name}/>
        ", {line.position}, {line.minutes.with_commas()} minutes. Point at any line."
      </p>
    }
  </section>
}

view Axes(frame: Frame) {
  for tick in histogram.ticks(frame.low, frame.high) {
    <line class="grid" x1="26" x2={chart_width} y1={frame.y(tick)} y2={frame.y(tick)}/>
    <text x="22" y={frame.y(tick) + 4.0} text-anchor="end">"{tick}"</text>
  }
  for stop, name in desk.stop_names key stop {
    <text class="stop" x={frame.x(stop)} y={chart_height - 4.0} text-anchor="middle">{name}</text>
  }
}

view PickedLine(frame: Frame, line: Line) {
  <g class="picked">
    <path d={frame.path(line)}/>
    for stop, rating in line.season.journey key stop {
      <circle cx={frame.x(stop)} cy={frame.y(rating)} r="3.5"/>
      <text x={frame.x(stop)} y={frame.y(rating) - 8.0} text-anchor="middle">"{rating}"</text>
    }
  </g>
}
