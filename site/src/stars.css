.stars { display: inline-flex; gap: 0.1em; color: #5c726d }
.stars span { display: flex }
.earned { color: var(--brass) }
.earned :global(svg) { fill: currentColor }
