h3 { margin: .3rem 0 .2rem; color: var(--hue); font-size: .92rem }
p { margin: 0; font-size: .84rem }
.method p { max-width: 38rem; margin-bottom: .5rem }
label {
  display: grid;
  grid-template-columns: 8rem minmax(0, 18rem) 3.2rem;
  align-items: center;
  gap: .5rem;
  margin-bottom: 1.3rem;
}
label > * { grid-column: auto }
output { font-family: var(--font-digits); text-align: right }
