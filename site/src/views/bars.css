.part { flex-basis: 0; background: var(--hue) }
.across { display: flex; height: .8rem; overflow: hidden; border-radius: 2px }

.plot {
  container-type: inline-size;
  display: flex;
  height: clamp(5rem, 50vh - 290px, 11rem);
  margin: 1.4rem 16px 1.5rem;
  border-bottom: 1px solid var(--input);
}
.column { position: relative; display: flex; flex: 1; align-items: end; padding: 0 1.5px }
.column:hover, .column:focus-visible { background: #ffffff0d }
.upright { position: relative; display: flex; flex: 1; flex-direction: column-reverse }
.dimmed .upright { opacity: .25 }
.upright b {
  position: absolute;
  inset: auto 0 100%;
  color: var(--muted-foreground);
  font-size: .68rem;
  font-weight: 400;
  text-align: center;
}
.tick {
  position: absolute;
  top: calc(100% + 3px);
  left: 0;
  translate: -50%;
  color: var(--muted-foreground);
  font-size: .68rem;
  white-space: nowrap;
}

@container (width < 640px) {
  .column:nth-child(even) .tick { display: none }
}

@media (prefers-reduced-motion: no-preference) {
  .upright { transition: height .25s, opacity .25s }
}
