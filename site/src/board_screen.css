.filters input { flex: 1 1 16rem; width: auto; max-width: 28rem }
.segmented { max-width: 100%; overflow-x: auto }
.segmented small { color: var(--muted-foreground) }

.cards {
  display: grid; grid-template-columns: repeat(auto-fill, minmax(15.5rem, 1fr)); gap: 1.1rem;
  padding: 0; list-style: none;
}
.card { position: relative; display: flex; flex-direction: column; margin: 0; padding: 0; overflow: hidden }
.card:hover, .card:focus-within { border-color: var(--ring) }
.card .picture { aspect-ratio: 16 / 9; border-radius: 0 }
.words { display: grid; gap: .3rem; align-content: start; flex: 1; padding: .9rem 1rem }
.card h2 { font-size: 1rem; line-height: 1.3; text-wrap: wrap; overflow-wrap: anywhere }
h2 a { color: inherit; text-decoration: none }
h2 a::after { content: ""; position: absolute; inset: 0 }
.own { position: absolute; inset: .6rem auto auto .6rem; background: var(--primary); color: var(--primary-foreground) }
.place { display: flex; flex-wrap: wrap; align-items: center; gap: .35rem }
.words > * { margin: 0 }
footer { display: flex; justify-content: start; margin: 0; align-items: center; gap: .55rem; padding: .6rem 1rem; border-top: 1px solid var(--border) }
footer :global(svg.rings) { width: 1.5rem; --edge: 4 }

@media (max-width: 36rem) {
  .card { display: grid; grid-template-columns: 6rem 1fr }
  .card .picture { aspect-ratio: auto }
  .card .picture :global(.drawing) { width: 100%; stroke-width: 2 }
  .own { inset: .3rem auto auto .3rem; font-size: .65rem }
  footer { grid-column: 1 / -1 }
}
