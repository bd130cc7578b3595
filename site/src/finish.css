/* The words and the buttons take the height that they need, and the pictures shrink to fit the rest. */
.finish {
  --panel: #12152a;
  --space: 1rem;
  display: flex;
  flex-direction: column;
  gap: var(--space);
  width: min(72rem, 100vw - 1.5rem);
  max-width: none;
  max-height: calc(100dvh - 1rem);
  background: var(--panel);
}

hgroup, .pictures, .awards, footer { margin-block: 0 }
hgroup p, dt { margin: 0; font-size: 0.75rem; letter-spacing: 0.1em; text-transform: uppercase; color: var(--dim) }
h2 { margin: 0; font-family: var(--font-heading); font-size: clamp(1.5rem, 4vw, 2.2rem) }

/* The least height has room for the tallest cavern at 160 pixels wide, and its caption. */
.pictures { display: flex; gap: 1.5rem; min-height: 10.5rem }
.stone { --proportions: 1; flex: 2 1 0; min-width: 100px }
.course { flex: 5 1 0 }

figure { display: flex; flex-direction: column; gap: calc(var(--space) / 2); margin: 0 }
figcaption { font-size: 0.85rem; text-align: center; color: var(--dim) }

/* A frame is the room that there is for a picture, which keeps its proportions inside it. */
.frame { container-type: size; display: grid; place-items: center; flex: auto; width: 100%; min-height: 0; max-height: max(42vh, 9rem); aspect-ratio: var(--proportions) }
canvas { width: min(100cqw, 100cqh * var(--proportions)); aspect-ratio: var(--proportions) }
#survey { border-radius: 10px }
.scars { color: #ff9463 }
.streaks { color: var(--mineral) }

.awards { display: grid; grid-template-columns: repeat(3, 1fr); gap: 0.6rem }
.awards > div { display: block; padding: 0.75rem 0.3rem; border: 1px solid var(--line); border-radius: 10px; text-align: center }
.awards > .earned { border-color: rgb(255 215 107 / 0.5); background: rgb(255 215 107 / 0.07) }

dd { margin: 0 }
.figure { font-size: clamp(1.2rem, 4vw, 1.8rem); font-weight: 600; font-variant-numeric: tabular-nums }
.goal { font-size: 0.8rem; color: var(--dim) }
.goal :global(svg) { margin-right: 0.35em }
.earned .goal { color: var(--gold) }
.earned :global(svg) { fill: currentColor }

/* In a window that's too small for it all, the focused button would scroll the pictures away. */
footer { position: sticky; bottom: 0; background: var(--panel); box-shadow: 0 1.5rem 0 1.75rem var(--panel) }

@media (max-height: 560px), (max-width: 560px) {
  .finish { --space: 0.5rem; padding: 0.6rem 0.75rem; line-height: 1.25 }
  h2 { font-size: 1.5rem }
  .pictures { gap: var(--space) }
  figcaption, .goal { font-size: 0.75rem }
  dt { letter-spacing: 0.03em }
  .figure { font-size: 1.2rem }
  .awards { grid-template-columns: 1fr; gap: 0.3rem }
  .awards > div { display: grid; grid-template-columns: 1fr auto; place-content: center; align-items: baseline; gap: 0 0.5rem; padding: 0.2rem 0.5rem; text-align: start }
  .goal { grid-column: 1 / -1 }
}

/* A short window has the figures beside the pictures. */
@media (max-height: 560px) and (min-width: 561px) {
  .finish { display: grid; grid-template: auto 1fr auto / minmax(0, 1fr) auto }
  hgroup, footer { grid-column: 1 / -1 }
  hgroup { display: flex; flex-direction: row-reverse; align-items: baseline; justify-content: space-between }
}

@media (max-width: 560px) {
  footer button { flex: auto; padding-inline: 0.4rem; font-size: 0.875rem }
  footer:has(> :nth-child(4)) { display: grid; grid-template-columns: 1fr 1fr }
}

/* A narrow one has one picture above the other, if it's tall enough. */
@media (max-width: 560px) and (min-height: 701px) {
  .pictures { flex-direction: column }
  .stone, .course { flex: auto; min-height: 0 }
  .stone .frame { max-height: 12rem }
}
