ol { display: grid; margin: 0; padding: 0; list-style: none }
li { margin: 0 }
.sequences { gap: .25rem }
.sequence { border-radius: 6px; background: #0b0e17 }

.chain { display: flex; align-items: center; gap: .5rem; width: 100%; padding: .4rem .5rem }
time { flex: none; width: 2.7rem; color: var(--muted-foreground); font: .72rem var(--font-digits) }
.tokens { display: flex; flex: 1; flex-wrap: wrap; align-items: center; gap: 4px 8px }
.tokens small { color: var(--muted-foreground); font-size: .7rem }
.token { position: relative }
.token + .token::before {
  content: "";
  position: absolute;
  right: 100%;
  width: 8px;
  border-top: 2px solid #4a5678;
}
.token.is-accepted { background: #2b3756; color: #d5dcee }

/* A miss is hollow, since nothing was recorded there. */
.token.is-miss {
  background: none;
  color: var(--hue);
  outline: 2px dashed var(--hue);
  outline-offset: -2px;
}

.cue {
  display: flex;
  align-items: center;
  gap: .2rem;
  color: var(--primary-text);
  font-size: .72rem;
}

.names { margin: 0; padding: 0 .5rem .4rem; color: var(--muted-foreground); font-size: .72rem }
.names :not(.is-accepted) { color: var(--hue) }

.more { margin: 0 .5rem .4rem; font-size: .72rem }

.story { padding: 0 .6rem .45rem; font-size: .76rem }
.story li { display: flex; justify-content: space-between; opacity: .45; transition: opacity .2s }
.story li.reached { opacity: 1 }
.story span { color: var(--hue) }

.pages { justify-content: center; font-size: .75rem }
