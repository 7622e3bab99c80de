.welcome { display: grid; min-height: 100dvh; grid-template-rows: auto 1fr }
aside {
  display: grid; align-content: center; gap: 1rem; padding: clamp(1.5rem, 6vw, 6rem);
  --background: #10282e; background: var(--background); color: #f2f6f5;
}
aside :global(.logo) { width: clamp(3.5rem, 11vw, 9rem); height: auto }
h2, p { margin: 0 }
h2 { font-size: clamp(1.6rem, 3.4vw, 2.75rem); line-height: 1.1 }
p { max-width: 30rem; font-size: 1.15rem; color: #b9cbcb }
ol { display: none; gap: .75rem; margin: 1rem 0 0; padding: 0; list-style: none }
li { display: flex; align-items: center; gap: .3em; color: #b9cbcb }
li::before {
  content: ""; width: .8rem; height: .8rem; margin-inline-end: .5rem;
  border-radius: 50%; background: var(--circle);
}
b { color: #f2f6f5 }
main { width: min(100%, 27rem); margin: auto; padding: 1.5rem }

@media (min-width: 56rem) {
  .welcome { grid-template: 1fr / 1.1fr 1fr }
  ol { display: grid }
}
