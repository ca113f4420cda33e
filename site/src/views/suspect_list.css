.suspects { display: grid; grid-template-columns: minmax(0, 1fr); gap: .4rem; outline: none }
header { display: flex; align-items: center; justify-content: space-between }
h2 { margin: 0; font-size: 1.05rem }

.suspect { padding: 0 }
.suspect.open { border-color: var(--hue) }
.suspect.stray { --hue: #97a0b5 }

.heading {
  display: grid;
  grid-template-columns: auto 1fr auto;
  align-items: center;
  gap: 0 .6rem;
  width: 100%;
  padding: .45rem .75rem;
  line-height: 1.35;
}
.heading .token { grid-row: span 2; font-size: .85rem }
.heading strong { font-size: .88rem }
.symptom { color: var(--hue); font-size: .72rem; font-weight: 600 }
.summary { grid-column: span 2; color: var(--muted-foreground); font-size: .76rem }

.details {
  display: grid;
  grid-template-columns: minmax(0, 1fr);
  gap: .5rem;
  padding: .1rem .75rem .75rem;
}
.advice { margin: 0; font-size: .8rem; line-height: 1.4 }

.alert { margin: 0 }
.serviced {
  display: flex;
  align-items: center;
  gap: .5rem;
  margin: 0 0 0 .75rem;
  color: var(--success);
  font-size: .8rem;
}
.serviced span { flex: 1 }

.never-closed { padding: .6rem .75rem; font-size: .78rem }
.never-closed h3 { margin: 0; font-size: .88rem }
.never-closed p { margin: .1rem 0 .5rem }
.never-closed ul {
  display: grid;
  grid-template-columns: repeat(auto-fill, minmax(8.5rem, 1fr));
  gap: .25rem;
  margin: 0;
  padding: 0;
  list-style: none;
}
.never-closed li { margin: 0 }
.never-closed small { display: block; margin-left: 1.7rem; color: var(--hue); font-size: .72rem }
