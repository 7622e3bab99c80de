.rings { flex: none; overflow: visible; width: 6.5rem }
.rings circle { fill: var(--card); stroke: var(--circle); stroke-width: var(--edge, 1.2); stroke-dasharray: calc(var(--edge, 1.2) * 2.5) }
.rings circle.reached { fill: var(--circle); stroke: var(--card); stroke-dasharray: none }

.timeline { display: flex; align-items: center; gap: 1.25rem }
ol { display: grid; gap: .6rem; margin: 0; padding: 0; list-style: none }
li { display: grid; grid-template-columns: auto 1fr; column-gap: .6rem; align-items: center; line-height: 1.3 }
li::before { content: ""; width: .7rem; height: .7rem; border: 1.5px solid var(--circle); border-radius: 50% }
li.reached::before { background: var(--circle) }
li b { font-weight: 550; overflow-wrap: anywhere }
li:not(.reached) b, small { color: var(--muted-foreground) }
small { grid-column: 2 }
