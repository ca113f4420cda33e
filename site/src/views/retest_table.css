.comparison { margin-bottom: 1rem }
p { margin: 0 }
h2 { margin: 0 0 .4rem; font-size: 1.05rem }
