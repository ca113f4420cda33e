.log { max-height: max(20rem, 100vh - 370px) }
.verdict { color: var(--hue) }
