figure { margin: .55rem 0 0 }
figcaption { display: flex; flex-wrap: wrap; align-items: baseline; gap: 0 .5rem; margin: 0 }
h3 { margin: 0; color: var(--hue, var(--foreground)); font-size: .88rem }
small { color: var(--muted-foreground); font-size: .72rem }

.pair { display: grid; grid-template-columns: repeat(auto-fit, minmax(14rem, 1fr)); gap: 0 1.5rem }
.neighbors { min-height: 8rem; margin-top: .2rem }
.neighbor {
  display: grid;
  grid-template-columns: 6.6rem 1fr 2.3rem;
  align-items: center;
  gap: .3rem;
  width: 100%;
  height: 1.35rem;
  font-size: .78rem;
}
.neighbor:hover { background: #ffffff0d }
.name { white-space: nowrap }
.number { text-align: right }
.more { font-size: .72rem }

.multiball { --hue: #3aa893 }
.pause { --hue: #f58bd0 }
.strip { position: relative; height: .45rem; margin: 0 16px .2rem; background: #ffffff0d }
.strip span { position: absolute; height: 100%; background: var(--hue) }

/* A pause of a few seconds would be too thin to see. */
.strip .pause { min-width: 3px }
