nav a { position: relative }
.brand { white-space: nowrap }

/* The nav is at the bottom of a phone, where a count sits on its icon. */
@media (max-width: 48rem) {
  .count { position: absolute; top: .15rem; inset-inline-start: calc(50% + .35rem) }
}

@media (max-width: 60rem) {
  .two-lines { display: none }
}
