.log { max-height: max(20rem, 100vh - 370px); margin: .5rem 0; font-size: .82rem }
.paging { font-size: .8rem }
.verdict { color: var(--hue) }
.log :global(tr) { --row-background: var(--panel) }
.log :global(thead th) { background: var(--panel) }
