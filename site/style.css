@import "stet/look";

@palette { color: #ffab40; gray: cool }

:root {
  --font-size: 14px;
  --font-digits: ui-monospace, "SF Mono", Menlo, Consolas, "DejaVu Sans Mono", monospace;
  --panel: #141927;
}

html, body, .workshop { background: #0b0e17 }

/* Each of these gives an element, and what's in it, the color that has that meaning everywhere. */
.is-accepted, .is-sound { --hue: #7f9bd6 }
.is-miss { --hue: #ff6b7a }
.is-bounce { --hue: #ffd24a }
.is-phantom { --hue: #c792ff }
.is-before { --hue: #5fd4f4 }
.is-after { --hue: #9be564 }
.is-unclear { --hue: #e9ebf0 }
.is-by_hand { --hue: #d99a6c }

.workshop { max-width: 1680px; margin: auto; padding: 0 1.25rem 1.25rem }

.masthead {
  display: flex;
  flex-wrap: wrap;
  align-items: center;
  justify-content: space-between;
  gap: .75rem 1.25rem;
  padding: .9rem 0;
}
.masthead h1 { font-size: 1.45rem }
.masthead p { margin: 0; font-size: .8rem }

/* The playfield is half as wide as it's long, and is sized to fit the window's height. */
.bench {
  display: grid; align-items: start; gap: 1rem;
  grid-template-columns: clamp(270px, 50vh - 90px, 26vw) minmax(0, 1fr) clamp(320px, 26vw, 400px);
}
.table-side { position: sticky; top: .75rem; display: grid; gap: .5rem }

.legend {
  display: flex;
  flex-wrap: wrap;
  gap: .1rem .8rem;
  margin: 0;
  padding: 0;
  list-style: none;
  color: var(--muted-foreground);
  font-size: .72rem;
}
.legend li { margin: 0 }
.legend li::before {
  content: "";
  display: inline-block;
  width: .6rem;
  height: .6rem;
  margin-right: .3rem;
  border-radius: 2px;
  background: var(--hue);
}

.panel {
  padding: .9rem 1rem;
  border: 1px solid #262e45;
  border-radius: var(--radius);
  background: var(--panel);
}

/* A switch's number, drawn like its lamp on the playfield. */
.token {
  display: inline-grid;
  flex: none;
  place-items: center;
  width: 2em;
  height: 2em;
  border-radius: 50%;
  background: var(--hue);
  color: #10131c;
  font-size: .72rem;
  font-weight: 700;
  line-height: 1;
}
.token.large { font-size: 1.1rem }

@media (width < 1100px) {
  .bench { grid-template-columns: clamp(230px, 50vh - 90px, 34vw) minmax(0, 1fr) }
  .table-side { grid-row: span 2 }
}

@media (width < 700px) {
  .workshop { padding-inline: .6rem }
  .bench { grid-template-columns: minmax(0, 1fr) }
  .table-side { position: static; grid-row: auto; width: min(100%, 320px); margin: auto }

  /* The suspects go next to the playfield, where their sequences are replayed. */
  .dossier { order: 1 }
}
