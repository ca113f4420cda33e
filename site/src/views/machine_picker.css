.picker { display: grid; grid-template-columns: auto auto; gap: .15rem .4rem }
label { display: flex; align-items: center; gap: .4rem }
input { width: 3.8rem }
small { grid-column: span 2; color: var(--muted-foreground); font-size: .72rem }
