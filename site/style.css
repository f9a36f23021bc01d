@import "stet/look";

@palette { color: #0f7a55; gray: neutral }

:root {
  --font-size: 14px;
  --radius: 8px;
  --pitch: #0c2b22;
  --pitch-line: #ffffff1c;
  --chalk: #f2f7f1;
  --lime: #c8f169;
}

.bar {
  display: flex;
  align-items: center;
  gap: 1rem;
  height: 3.5rem;
  padding-inline: 1.25rem;
  background: var(--pitch);
  color: var(--chalk);

  h1 {
    display: flex;
    align-items: center;
    gap: 0.5rem;
    margin: 0;
    font-size: 1.15rem;
    white-space: nowrap;
  }

  h1 svg { color: var(--lime) }
  p { margin: 0; opacity: 0.7 }
}

main { padding: 1rem 1.5rem 2rem }

/* Ratings and changes */

.rating {
  display: inline-block;
  min-width: 2.25em;
  padding: 0.15em 0.35em;
  border-radius: 0.4em;
  background: var(--secondary);
  color: var(--foreground);
  font-weight: 700;
  font-variant-numeric: tabular-nums;
  text-align: center;

  &.fair { background: light-dark(#e3f1e4, #23392e) }
  &.good { background: #a9e0b4; color: #0c2b22 }
  &.elite { background: light-dark(var(--pitch), var(--lime)); color: light-dark(var(--lime), var(--pitch)) }
}

.change {
  color: var(--muted-foreground);
  font-variant-numeric: tabular-nums;

  &.up { color: var(--success); font-weight: 600 }
  &.down { color: var(--destructive); font-weight: 600 }
}

.name { font-weight: 600 }
.clubs { margin-inline-start: 0.5rem; color: var(--muted-foreground) }
