ol { margin: 0; padding: 0; list-style: none }
ol:empty { display: none }
li { display: flex; gap: .85rem; padding-block: .9rem; border-top: 1px solid var(--border) }
li:last-child { padding-bottom: 0 }
.place {
  display: grid; place-items: center; flex: none; width: 2rem; height: 2rem;
  border-radius: 50%; background: var(--circle); color: var(--card); font-weight: 650;
}
.response { display: grid; flex: 1; grid-template-columns: minmax(0, 1fr) auto; gap: .45rem 1rem; align-items: start }
.response > p, .after { grid-column: 1 / -1; margin: 0 }
.after:empty { display: none }
.after :global(.quote) { flex-basis: 100% }
.author { overflow-wrap: anywhere }
.value { text-align: end; font-variant-numeric: tabular-nums }
.value b { font-size: 1.1rem; font-weight: 650 }
.each { text-align: end; font-weight: 550; font-variant-numeric: tabular-nums }
.held, .mark { display: flex; align-items: center; gap: .35rem }
.held { color: var(--warning) }
.mark { overflow-wrap: anywhere }

.outcome { display: flex; gap: 1rem; border-color: transparent; background: var(--success-soft) }
.outcome > :global(svg) { flex: none; width: 2rem; height: 2rem; color: var(--success) }
.outcome .stack { --gap: .4rem; min-width: 0 }
.outcome .figure { color: var(--success); line-height: 2rem }
