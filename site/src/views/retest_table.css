.comparison { display: grid; grid-template-columns: minmax(0, 1fr); gap: .4rem; margin-bottom: 1rem }
p { margin: 0 }
h2 { margin: 0; font-size: 1.05rem }
