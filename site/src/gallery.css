.gallery { display: grid; gap: .5rem; min-width: 0 }
.thumbnails { display: grid; grid-template-columns: repeat(6, 1fr); gap: .35rem }
.thumbnails .picture { height: auto; padding: 0; aspect-ratio: 1; border-radius: 4px }
[aria-pressed=true] { outline: 2px solid var(--ring); outline-offset: 1px }
.gallery > button.picture { height: auto; padding: 0; cursor: zoom-in }
.enlarged[open] { display: grid; grid-template-rows: minmax(0, 1fr) auto; gap: .75rem; width: min(94vw, 70rem); height: 88dvh }
.enlarged > button { justify-self: end }
