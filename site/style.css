@import "stet/look";

@palette { color: #0d6672; gray: warm }

:root { --radius: 8px }

/* Each circle has one color, wherever it's drawn. */
.field { --circle: light-dark(#0f7b84, #45c1c4) }
.company { --circle: light-dark(#5468c9, #93a3f2) }
.dealers { --circle: light-dark(#cf7d16, #f0ad4e) }

.logo { width: 1.75rem; height: 1.75rem; flex: none }
.logo circle { fill: var(--circle); stroke: var(--background); stroke-width: 1 }

.two-lines { display: grid; line-height: 1.3; text-align: start }
.two-lines > *, .quote > * { margin: 0 }
.two-lines b { font-weight: 550 }
.two-lines small { font-weight: 400; color: var(--muted-foreground) }
.short-form { max-width: 28rem }
.side-by-side { display: grid; grid-template-columns: 1fr 1fr; gap: 1rem; align-items: start }
.with-aside { display: grid; grid-template-columns: minmax(0, 1fr); gap: 1.25rem; align-items: start; max-width: none }
.count {
  display: inline-block; min-width: 1.35rem; padding-inline: .35rem; border-radius: 1rem;
  background: var(--primary); color: var(--primary-foreground);
  font-size: .8rem; font-weight: 600; line-height: 1.35rem; text-align: center;
}
.figure { font-size: 1.5rem; font-weight: 600; font-variant-numeric: tabular-nums }
.quote { padding-inline-start: .75rem; border-inline-start: 3px solid var(--border) }
.history > .stack { --gap: .4rem }
.typed { white-space: pre-line; overflow-wrap: anywhere }
h1 { overflow-wrap: anywhere }
.empty h1 { font-size: 1.25rem }
.card h2 { font-size: 1.05rem }

@media (min-width: 60rem) {
  .with-aside { grid-template-columns: minmax(0, 1fr) 24rem }
}

.badge.circle {
  background: color-mix(in oklab, var(--circle) 15%, var(--card));
  color: color-mix(in oklab, var(--circle) 65%, var(--foreground));
}

/* Equipment is drawn as if on graph paper. */
.picture {
  --line: color-mix(in oklab, var(--primary) 9%, transparent);
  position: relative; display: grid; aspect-ratio: 16 / 10; overflow: hidden; border-radius: var(--radius);
  background: linear-gradient(var(--line) 1px, transparent 0) 0 0 / 16px 16px,
    linear-gradient(90deg, var(--line) 1px, transparent 0) 0 0 / 16px 16px, var(--muted);
}
.photo { position: absolute; inset: 0; width: 100%; height: 100%; object-fit: cover }
.drawing {
  width: 72%; margin: auto;
  fill: var(--card); stroke: var(--primary-text); stroke-width: 1.3; stroke-linejoin: round;
}

.sign-in { width: 100%; max-width: 24rem; margin-inline: auto }
.signed-out { visibility: hidden }
.sign-in-again { width: 26rem; border: 0; background: none; box-shadow: none }
.sign-in-again[open] { display: grid; gap: 1rem }
.sign-in-again > .row { order: -1 }
.sign-in-again::backdrop { background: var(--background) }
fieldset[name=code] { display: contents }
