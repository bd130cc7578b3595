.star { color: #565c7d; font-size: 0.8rem }
.won { color: var(--gold) }
.won :global(svg) { fill: currentColor }
