header { display: flex; align-items: center; gap: .75rem }
hgroup { flex: 1; gap: 0 }
h2 { margin: 0; font-size: 1.15rem }
hgroup p { margin: 0; font-size: .8rem }
.sheet { margin: 0; padding: .75rem 0 0 }
