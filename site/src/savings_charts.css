ol { margin: 0; padding: 0; list-style: none }
small, .legend { color: var(--muted-foreground) }
.bar { flex: none; background: var(--circle) }

.legend { gap: 1rem }
.legend span::before {
  content: ""; display: inline-block; width: .65rem; height: .65rem; margin-inline-end: .4rem;
  border-radius: 2px; background: var(--circle);
}

.months { display: grid; grid-template-columns: repeat(12, minmax(0, 1fr)); padding-top: 1.75rem; text-align: center }
.months li > small { display: block; padding-top: .3rem; border-top: 1px solid var(--border) }
.plot { display: flex; flex-direction: column; justify-content: flex-end; align-items: center; height: 11rem }
.plot .bar { width: 62%; max-width: 3rem }
.plot small { flex: none; white-space: nowrap }

.fields { display: grid; gap: .9rem }
.fields p { margin: 0 0 .3rem }
.track { display: flex; height: .6rem }

@media (max-width: 36rem) {
  .months li > small { font-size: .65rem }
}
