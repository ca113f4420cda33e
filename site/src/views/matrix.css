p { margin: 0 0 .75rem; color: var(--muted-foreground); font-size: .8rem }
.matrix {
  container-type: inline-size;
  display: grid;
  grid-auto-columns: minmax(0, 1fr);
  gap: .3rem;
}
.cell {
  display: flex;
  align-items: center;
  justify-content: start;
  gap: .45rem;
  min-height: 3.6rem;
  padding: .4rem .5rem;
  border: 1px solid transparent;
  border-radius: 6px;
  background: #0b0e17;
  font-size: .76rem;
  line-height: 1.25;
}
.cell small { display: block; color: var(--muted-foreground); font-size: .7rem }
.cell.wired { background: #222b45 }
.cell:hover, .cell[aria-pressed="true"] { border-color: var(--hue) }
.is-sound .token { background: #3a4970; color: #e6ebf7 }

@container (width < 460px) {
  .cell { flex-direction: column; gap: .2rem; padding: .4rem .1rem; text-align: center }
}
