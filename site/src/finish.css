.finish { --panel: #12152a; --picture-height: 42vh; width: min(72rem, 100vw - 1.5rem); max-width: none; background: var(--panel) }

hgroup p, dt { margin: 0; font-size: 0.75rem; letter-spacing: 0.1em; text-transform: uppercase; color: var(--dim) }
h2 { margin: 0; font-family: var(--font-heading); font-size: clamp(1.5rem, 4vw, 2.2rem) }

.pictures { display: grid; grid-template-columns: minmax(0, 2fr) minmax(0, 5fr); gap: 1.5rem }

figure { display: grid; grid-template: 1fr auto / minmax(0, 1fr); place-items: center; gap: 0.5rem; margin: 0 }
figcaption { font-size: 0.85rem; text-align: center; color: var(--dim) }
canvas { width: 100% }

#specimen { aspect-ratio: 1; max-width: var(--picture-height) }
#survey { max-width: calc(var(--picture-height) * var(--proportions)); aspect-ratio: var(--proportions); border-radius: 10px }
.scars { color: #ff9463 }
.streaks { color: var(--mineral) }

.awards { display: grid; grid-template-columns: repeat(3, 1fr); gap: 0.6rem }
.awards > div { display: block; padding: 0.75rem 0.3rem; border: 1px solid var(--line); border-radius: 10px; text-align: center }
.awards > .earned { border-color: rgb(255 215 107 / 0.5); background: rgb(255 215 107 / 0.07) }

dd { margin: 0 }
.figure { font-size: clamp(1.2rem, 4vw, 1.8rem); font-weight: 600; font-variant-numeric: tabular-nums }
.goal { font-size: 0.8rem; color: var(--dim) }
.goal :global(svg) { margin-right: 0.35em }
.earned .goal { color: var(--gold) }
.earned :global(svg) { fill: currentColor }

/* A button takes the focus, and would scroll the pictures away if it were out of sight. */
footer { position: sticky; bottom: 0; background: var(--panel); box-shadow: 0 1.5rem 0 1.75rem var(--panel) }

@media (max-height: 480px) {
  .finish { max-height: calc(100dvh - 1rem); padding-block: 0.6rem }
}

@media (max-width: 560px) {
  .pictures { --picture-height: clamp(4rem, 50vh - 11rem, 12rem); grid-template-columns: minmax(0, 1fr); gap: 0.75rem }
  dt { font-size: 0.65rem; letter-spacing: 0.03em }
  .goal { font-size: 0.7rem }
}
