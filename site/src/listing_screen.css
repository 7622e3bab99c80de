.item { display: grid; gap: 1.25rem; align-items: start }
.facts { display: grid; grid-template-columns: auto 1fr; align-items: baseline; gap: .5rem 1.25rem; margin: 0 }
dt { color: var(--muted-foreground) }
dd { margin: 0; font-weight: 500; overflow-wrap: anywhere }

@media (min-width: 40rem) {
  .item { grid-template-columns: 1fr 1fr }
}
