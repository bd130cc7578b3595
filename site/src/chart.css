svg { display: block; width: 100%; height: 100%; border-radius: 8px; background: color-mix(in srgb, var(--mineral) 45%, var(--night)) }
polygon { fill: color-mix(in srgb, var(--mineral) 45%, var(--night)) }
.air { fill: var(--night) }
.exit { fill: var(--gold) }
