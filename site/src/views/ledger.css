.ledger {
  --hue: #ffab40;
  display: flex; flex-wrap: wrap; align-items: end; gap: .5rem 1.1rem;
  margin: 0; padding: .5rem 1rem;
  border: 1px solid #4a3418; border-radius: var(--radius);
  background: radial-gradient(#ffab4014 1px, transparent 1.3px) 0 0 / 4px 4px, #0c0904;
}
.ledger > div { position: relative; display: flex; flex-direction: column-reverse }
dt { color: var(--muted-foreground); font-size: .72rem }
dd {
  margin: 0;
  color: var(--hue);
  font: 700 1.5rem/1.15 var(--font-digits);
  text-shadow: 0 0 12px color-mix(in srgb, var(--hue) 55%, transparent);
}
.part dd { font-size: 1.05rem }

.equals, .plus { margin-left: 1rem }
.equals::before, .plus::before {
  position: absolute;
  top: 0;
  left: -1.45rem;
  color: var(--muted-foreground);
  font: 1.2rem/1.45 var(--font-digits);
}
.equals::before { content: "=" }
.plus::before { content: "+" }
.plus { padding-right: 1.1rem; border-right: 1px solid #4a3418 }

@media (width < 560px) {
  .ledger {
    display: grid;
    flex: 1 0 100%;
    grid-template-columns: repeat(3, 1fr);
    gap: .5rem 2rem;
    white-space: nowrap;
  }
  .equals, .plus { margin: 0; padding: 0; border: 0 }
}
