@import "stet/look";

@palette { color: #0d6672; gray: warm }

:root { --radius: 8px }

/* Each circle has one color, wherever it's drawn. */
.field { --circle: light-dark(#0f7b84, #45c1c4) }
.company { --circle: light-dark(#5468c9, #93a3f2) }
.dealers { --circle: light-dark(#cf7d16, #f0ad4e) }

.logo { width: 1.75rem; height: 1.75rem; flex: none }
.logo circle { fill: var(--circle); stroke: var(--background); stroke-width: 1 }

.two-lines { display: grid; line-height: 1.3; text-align: start }
.two-lines b { font-weight: 550 }
.two-lines small { font-weight: 400; color: var(--muted-foreground) }
.short-form { max-width: 28rem }

.sign-in { width: 100%; max-width: 24rem; margin-inline: auto }
.signed-out { visibility: hidden }
.sign-in-again { width: 26rem; border: 0; background: none; box-shadow: none }
.sign-in-again[open] { display: grid; gap: 1rem }
.sign-in-again > .row { order: -1 }
.sign-in-again::backdrop { background: var(--background) }
fieldset[name=code] { display: contents }
