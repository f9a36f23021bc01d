@import "stet/look";

@palette { color: #0f7a55; gray: neutral }

:root {
  --font-size: 14px;
  --radius: 8px;
  --pitch: #0c2b22;
  --pitch-line: #ffffff1c;
  --chalk: #f2f7f1;
  --lime: #c8f169;
  --elite: var(--pitch);
  --on-elite: var(--lime);

  @media (prefers-color-scheme: dark) {
    --elite: var(--lime);
    --on-elite: var(--pitch);
  }
}

/* The frame */

.desk {
  display: grid;
  grid-template: "bar bar" auto "steps main" 1fr / 21.5rem minmax(0, 1fr);
  min-height: 100dvh;
}

.bar {
  grid-area: bar;
  position: sticky;
  top: 0;
  z-index: 10;
  display: flex;
  align-items: center;
  gap: 1rem;
  height: 3.5rem;
  padding-inline: 1.25rem;
  background: var(--pitch);
  color: var(--chalk);

  h1 {
    display: flex;
    align-items: center;
    gap: 0.5rem;
    margin: 0;
    font-size: 1.15rem;
    white-space: nowrap;
  }

  h1 svg { color: var(--lime) }
  > p { margin: 0; opacity: 0.7 }
}

.tools {
  display: flex;
  gap: 0.25rem;
  margin-inline-start: auto;

  > .ghost { color: inherit }
  > .ghost:hover:enabled, > .ghost[aria-expanded="true"] { background: var(--pitch-line) }
  > .export { margin-inline-start: 0.25rem; background: var(--lime); color: var(--pitch); font-weight: 600 }
}

.choices [role="menuitem"] {
  display: grid;
  justify-content: start;
  justify-items: start;
  gap: 0;
  height: auto;
  max-width: 21rem;
  padding-block: 0.45rem;
  text-align: start;
  white-space: normal;

  b { font-weight: 600 }
  small { color: var(--muted-foreground) }
}

main { grid-area: main; padding: 0.4rem 1.5rem 2rem }
.screen { display: grid; grid-template-columns: minmax(0, 1fr); gap: 1rem; margin: 0; padding-top: 1rem }
[role="tab"] .badge { font-variant-numeric: tabular-nums }

h2 { margin: 0; font-size: 1rem }
hgroup p, .hint { margin: 0; color: var(--muted-foreground); font-size: 0.86rem }

/* The steps */

.pipeline {
  grid-area: steps;
  position: sticky;
  top: 3.5rem;
  display: grid;
  grid-auto-rows: max-content;
  align-content: start;
  gap: 0.75rem;
  height: calc(100dvh - 3.5rem);
  padding: 1rem;
  overflow-y: auto;
  border-inline-end: 1px solid var(--border);
  background: var(--sidebar);

  li { align-items: start }
}

.step {
  display: grid;
  flex: 1;
  gap: 0.35rem;
  min-width: 0;
  padding-block: 0.35rem;

  &.off h3 { color: var(--muted-foreground) }
}

/* It's outside the list that can be dragged, and is drawn like a row of that. */
.step-lean {
  padding: 0.6rem 0.75rem 0.6rem 2.5rem;
  border: 1px solid var(--border);
  border-radius: var(--radius);
  background: var(--card);
}

.step-title {
  display: flex;
  flex-direction: row;
  align-items: center;
  justify-content: space-between;

  h3 { margin: 0; font-size: 1rem }
}

/* This stays on one line, or the slider below it would jump while it's being dragged. */
.effect {
  display: flex;
  min-width: 0;
  white-space: pre;
  margin: 0;
  padding-top: 0.45rem;
  border-top: 1px dashed var(--border);
  color: var(--muted-foreground);
  font-size: 0.82rem;

  b { color: var(--foreground); font-weight: 600 }
  .who { overflow: hidden; text-overflow: ellipsis }
}

.inline {
  display: flex;
  align-items: center;
  gap: 0.5rem;
  font-weight: 400;

  input { width: 4.25rem; text-align: center }
}

.slider {
  display: grid;
  grid-template-columns: minmax(0, 1fr) auto;
  gap: 0 0.5rem;
  font-weight: 400;

  span { grid-column: 1; overflow-wrap: anywhere }
  output { grid-column: 2; font-weight: 600; font-variant-numeric: tabular-nums }
  input { grid-column: 1 / -1; width: 100%; min-height: 0; height: 1.35rem; margin: 0 }
}

/* Ratings and changes */

.rating {
  display: inline-block;
  min-width: 2.25em;
  padding: 0.15em 0.35em;
  border-radius: 0.4em;
  background: var(--secondary);
  color: var(--foreground);
  font-weight: 700;
  font-variant-numeric: tabular-nums;
  text-align: center;

  &.fair { background: var(--success-soft) }
  &.good { background: #a9e0b4; color: #0c2b22 }
  &.elite { background: var(--elite); color: var(--on-elite) }
}

.change {
  color: var(--muted-foreground);
  font-variant-numeric: tabular-nums;

  &.up { color: var(--success); font-weight: 600 }
  &.down { color: var(--destructive); font-weight: 600 }
}

.name { display: inline; width: auto; font-weight: 600 }
button.name:hover { text-decoration: underline }
.clubs { margin-inline-start: 0.5rem; color: var(--muted-foreground) }

/* The charts */

.charts {
  display: grid;
  grid-template-columns: repeat(auto-fit, minmax(min(24rem, 100%), 1fr));
  gap: 1rem;
}

.card {
  display: grid;
  align-content: space-between;
  gap: 0.5rem;
  padding: 0.9rem 1rem;

  > header {
    display: flex;
    flex-wrap: wrap;
    align-items: baseline;
    justify-content: space-between;
    gap: 0 1rem;
  }
}

.legend { display: flex; gap: 0.8rem; margin: 0; color: var(--muted-foreground); font-size: 0.82rem }

.key::before {
  content: "";
  display: inline-block;
  width: 0.8rem;
  margin-inline-end: 0.3rem;
  border-top: 3px solid var(--chart-1);
  vertical-align: middle;
}

.key.wanted::before { border-top: 2px dotted var(--foreground) }

.chart {
  display: block;
  width: 100%;

  text { fill: var(--muted-foreground); font-size: 11px }
  rect { fill: var(--chart-1) }
  .grid { stroke: var(--border) }
  .wanted { fill: none; stroke: var(--foreground); stroke-dasharray: 2 3; pointer-events: none }
}

.key.thin::before { border-color: var(--warning-mark) }

.journeys {
  path { fill: none; stroke: var(--chart-1); stroke-opacity: 0.22 }
  path.thin { stroke: var(--warning-mark); stroke-opacity: 0.55 }
  .picked path { stroke: var(--foreground); stroke-opacity: 1; stroke-width: 2 }
  .picked circle { fill: var(--foreground); stroke: var(--card) }

  .picked text {
    fill: var(--foreground);
    stroke: var(--card);
    stroke-width: 4px;
    stroke-linejoin: round;
    paint-order: stroke;
    font-size: 12px;
    font-weight: 700;
  }

  /* The pointer mustn't change the card's height, or the chart would move under it. */
  .caption { overflow: hidden; text-overflow: ellipsis; white-space: nowrap }
  .caption .name { color: var(--foreground) }
  svg { cursor: pointer }
}

.spread-controls {
  position: relative;
  display: grid;
  grid-template-columns: 1fr 1fr;
  align-items: center;
  gap: 0.6rem 1.25rem;

  .segmented { justify-self: start; white-space: nowrap }
  .inline { gap: 0.35rem; justify-content: end }
  .inline input { width: 3.4rem; padding-inline: 0.2rem }

  /* It appears as a field loses the focus, so it mustn't move what's being clicked. */
  .problem {
    position: absolute;
    inset: auto 0 calc(100% + 0.4rem);
    padding: 0.4rem 0.6rem;
    border: 1px solid var(--destructive);
    border-radius: var(--radius);
    background: var(--card);
    pointer-events: none;
  }
}

.problem { margin: 0; color: var(--destructive); font-size: 0.9rem }

/* A player's sheet */

dialog.player {
  display: block;
  width: min(50rem, 100vw);
  max-width: none;
  padding: 0;

  h3 { margin: 0; font-size: 1rem }
  section { display: grid; grid-template-columns: minmax(0, 1fr); gap: 0.6rem }
}

.sheet-body { display: grid; grid-template-columns: minmax(0, 1fr); gap: 1.6rem; padding: 1.25rem 1.5rem 2rem }

.banner {
  display: grid;
  grid-template: "shield who close" auto "shield stops stops" auto / auto minmax(0, 1fr) auto;
  align-items: start;
  gap: 0.6rem 1.4rem;
  margin: 0;
  padding: 1.4rem 1.5rem;
  background: repeating-linear-gradient(100deg, var(--pitch) 0 4rem, #0f3329 4rem 8rem);
  color: var(--chalk);

  h2 { font-size: 1.7rem; overflow-wrap: anywhere }
  p { margin: 0; color: #c3d6cc }
  .ghost { color: inherit }
  .ghost:hover { background: var(--pitch-line) }
  .change { color: inherit }
  .change.up { color: var(--lime) }
  .change.down { color: #ffa79b }
}

.shield {
  grid-area: shield;
  display: grid;
  align-content: center;
  justify-items: center;
  width: 7rem;
  height: 8.6rem;
  padding-bottom: 1.1rem;
  background: linear-gradient(160deg, #e6fbaf, var(--lime) 45%, #94cf4b);
  color: var(--pitch);
  clip-path: polygon(0 8%, 50% 0, 100% 8%, 100% 78%, 50% 100%, 0 78%);

  b { font-size: 3.1rem; font-weight: 800; line-height: 1; letter-spacing: -0.04em }

  span {
    max-width: 90%;
    max-height: 2lh;
    overflow: hidden;
    font-weight: 700;
    line-height: 1.15;
    text-align: center;
    text-overflow: ellipsis;
  }
}

.stops {
  grid-area: stops;
  display: flex;
  gap: 3px;
  margin: 0;
  padding: 0;
  list-style: none;

  li {
    display: grid;
    flex: 0 1 5.5rem;
    margin: 0;
    padding: 0.3rem 0.3rem 0.3rem 1.1rem;
    background: var(--pitch-line);
    line-height: 1.25;
    clip-path: polygon(0 0, calc(100% - 8px) 0, 100% 50%, calc(100% - 8px) 100%, 0 100%, 8px 50%);
  }

  small { color: #c3d6cc }
  b { font-size: 1.15rem }
}

.story { display: grid; gap: 0.25rem; margin: 0; padding-inline-start: 1.1rem }
.story li { margin: 0 }

.edges {
  display: grid;
  grid-template-columns: auto 1fr 3rem;
  align-items: center;
  gap: 0.3rem 1rem;
  margin: 0;

  dt, dd { margin: 0 }
  dt { color: var(--foreground); font-weight: 400 }
  .number { text-align: end }

  .track {
    position: relative;
    height: 0.8rem;
    border-radius: 3px;
    background: linear-gradient(var(--input) 0 0) center / 1px 100% no-repeat var(--secondary);
  }

  i { position: absolute; inset: 0 auto 0 50%; border-radius: 0 3px 3px 0; background: var(--chart-1) }
  i.down { inset: 0 50% 0 auto; border-radius: 3px 0 0 3px; background: var(--destructive) }
}

:is(.workings, .shares, .hold, .rows) :is(td, th) { height: 2rem; padding: 0.2rem 0.4rem; font-size: 0.9rem }

.override {
  display: flex;
  flex-flow: row wrap;
  align-items: end;
  gap: 0.5rem;
  max-width: none;
  margin-top: 0.4rem;
  padding: 0.75rem;
  border-radius: var(--radius);
  border: 1px solid var(--border);

  label { width: 6.5rem }
  button { align-self: end }
  .reason { flex: 1 1 12rem }
  .problem { flex-basis: 100% }
}

.pin { margin-inline-end: 0.35rem; color: var(--warning); vertical-align: -0.1em }

/* Pasting */

dialog.paste {
  --code-min-height: 13rem;
  --code-max-height: 13rem;
  width: min(46rem, calc(100vw - 2rem));
  max-width: none;

  form { max-width: none; grid-template-columns: minmax(0, 1fr) }
  h2 { font-size: 1.2rem }
  .drop-zone { padding: 0; border: 0 }
}

.paste-help { display: flex; align-items: start; justify-content: space-between; gap: 1rem }
.paste-help button { flex: none }
.mark-choice { display: flex; flex-wrap: wrap; align-items: center; gap: 0.5rem }
.mark-choice select { width: auto }
.preview { display: grid; gap: 0.5rem }
.preview p { margin: 0 }

.notes {
  max-height: 6.5rem;
  margin: 0;
  padding: 0.5rem 0.75rem;
  overflow-y: auto;
  border-radius: var(--radius);
  background: var(--warning-soft);
  font-size: 0.88rem;
  list-style: none;

  li { margin: 0; overflow-wrap: anywhere }
}

/* The tables */

.sources {
  display: grid;
  grid-template-columns: repeat(auto-fill, minmax(min(16rem, 100%), 1fr));
  gap: 1rem;

  .card { display: flex; flex-direction: column }
  h2 { overflow-wrap: anywhere }
  p { margin: 0 }
  footer { display: flex; gap: 0.4rem; margin-top: auto; padding-top: 0.25rem }
}

.add-table {
  display: flex;
  align-items: center;
  justify-content: center;
  gap: 0.5rem;
  min-height: 6rem;
  border: 1.5px dashed var(--input);
  border-radius: calc(var(--radius) * 1.5);
  color: var(--primary-text);
  font-weight: 600;

  &:hover { background: var(--selected) }
}

.screen > p { margin: 0 }
.welcome { color: var(--muted-foreground) }
.transfers del { color: var(--muted-foreground) }
.doubts td:not(:first-child) { min-width: 14rem; white-space: normal }

/* The weights */

.weight {
  display: inline-flex;
  align-items: center;
  gap: 0.4rem;
  vertical-align: middle;

  input { width: 5.5rem; height: 1.35rem; min-height: 0 }
  b { width: 1.2rem; font-variant-numeric: tabular-nums }
  &.unused input { filter: grayscale(1); opacity: 0.45 }
  &.unused b { color: var(--muted-foreground); font-weight: 400 }
}

.leaders {
  display: grid;
  grid-template-columns: repeat(auto-fill, minmax(13rem, 1fr));
  gap: 1rem;

  .card { align-content: start }
  ol { display: grid; gap: 0.35rem; margin: 0; padding: 0 }
  li { display: flex; align-items: center; justify-content: space-between; gap: 0.5rem; margin: 0 }
}

.card > header { margin: 0 }

/* The changes */

.move-limit {
  display: flex;
  flex-wrap: wrap;
  align-items: center;
  gap: 0.25rem 1rem;

  label { font-weight: 600 }
  p { margin: 0 }

  /* One replaces the other as the field loses the focus, which mustn't move what's being clicked. */
  .hint, .problem { flex-basis: 100%; font-size: 0.86rem }
}

.rises { --tone: var(--success-mark) }
.falls { --tone: var(--destructive) }
.rises, .falls { align-content: start }

.movers {
  display: grid;
  grid-template-columns: minmax(0, 10.5rem) minmax(2rem, 1fr) auto auto 2.2rem;
  margin: 0;
  padding: 0;

  li {
    display: grid;
    grid-column: 1 / -1;
    grid-template-columns: subgrid;
    align-items: center;
    gap: 0.6rem;
    margin: 0;
    padding-block: 0.4rem;
    border-top: 1px solid var(--border);
  }

  small { display: block; color: var(--muted-foreground) }
  .was { color: var(--muted-foreground); white-space: nowrap }
  .change { text-align: end }
}

.arrow {
  position: relative;
  height: 12px;

  i {
    position: absolute;
    height: 100%;
    background: var(--tone);
    clip-path: polygon(0 40%, calc(100% - 8px) 30%, calc(100% - 8px) 0, 100% 50%, calc(100% - 8px) 100%, calc(100% - 8px) 70%, 0 60%);
  }

  .falls & i { scale: -1 1 }
}

.stats { grid-template-columns: repeat(auto-fit, minmax(5.5rem, 1fr)); gap: 0.5rem 1rem; margin: 0 }
.stats > div { padding: 0; border: 0 }

.keep-header { display: flex; flex-wrap: wrap; align-items: end; gap: 0.5rem }
.keep-header hgroup { flex: 1 1 18rem }

/* Narrow windows */

.fold { display: none }

@media (max-width: 56rem) {
  .desk { grid-template: "bar" auto "steps" auto "main" 1fr / minmax(0, 1fr) }
  .bar > p { display: none }
  main { padding-inline: 1rem }

  .pipeline {
    position: static;
    grid-template-columns: minmax(0, 1fr);
    height: auto;
    padding-block: 0.6rem;
    border-inline-end: 0;
    border-bottom: 1px solid var(--border);

    &:not(.unfolded) > :not(.fold), hgroup h2 { display: none }
    &.unfolded .fold svg { rotate: 180deg }
  }

  .fold {
    display: flex;
    align-items: center;
    gap: 0.6rem;

    span { flex: 1; color: var(--muted-foreground); font-size: 0.86rem }
  }
}

@media (max-width: 34rem) {
  .bar { gap: 0.25rem; padding-inline: 0.75rem }
  .bar h1 span { position: absolute; clip-path: inset(50%) }
  .tools { gap: 0 }
  [role="tab"] .badge { display: none }
  .movers { grid-template-columns: minmax(0, 1fr) auto auto 2.2rem }
  .arrow { display: none }
  .move-limit :is(.hint, .problem) { min-height: 2lh }
  .spread-controls { grid-template-columns: 1fr }
  .spread-controls .inline { justify-content: start }
  .banner { grid-template-areas: "shield who close" "stops stops stops"; gap: 0.8rem; padding: 1rem }
  .banner h2 { font-size: 1.3rem }
  .shield { width: 5rem; height: 6.2rem }
  .shield b { font-size: 2.2rem }
  .stops li { padding-inline-start: 0.85rem }
  .stops:has(li:nth-child(7)) { flex-wrap: wrap }
  .sheet-body { padding-inline: 1rem }
}
