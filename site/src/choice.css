/* The heading and the stones take the room that they need, and the map shrinks to fit the rest. */
.choice {
  --space: 1rem;
  --picture: 4.5rem;
  display: grid;
  grid-template: auto minmax(0, 1fr) / minmax(0, 1fr) clamp(14.5rem, 30%, 19rem);
  gap: var(--space);
  width: min(72rem, 100vw - 1.5rem);
  max-width: none;
  max-height: calc(100dvh - 1rem);
  background: #12152a;
}

header, hgroup, .frame, ol, li { margin: 0 }
header { grid-column: 1 / -1; display: flex; align-items: center; justify-content: space-between }
hgroup p { margin: 0; font-size: 0.75rem; letter-spacing: 0.1em; text-transform: uppercase; color: var(--dim) }
h2 { margin: 0; font-family: var(--font-heading); font-size: clamp(1.5rem, 4vw, 2.2rem) }

/* The frame is the room that there is for the map, which keeps its proportions inside it. */
.frame { container-type: size; display: grid; place-items: center; width: 100%; min-height: 100%; max-height: 100%; aspect-ratio: var(--proportions) }
.map { width: min(100cqw, 100cqh * var(--proportions)); aspect-ratio: var(--proportions) }
.start { fill: white }
.glowworm { fill: hsl(165 90% 60%) }

ol { display: grid; grid-auto-rows: 1fr; gap: calc(var(--space) * 0.6); padding: 0; list-style: none }

li button {
  display: grid;
  grid-template: 1fr auto auto auto 1fr / auto 1fr auto;
  align-items: center;
  gap: 0 0.6rem;
  width: 100%;
  height: 100%;
  padding: 0.3rem 0.6rem;
  border: 1px solid var(--line);
  border-radius: 12px;
  text-align: start;
}

li button:is(:hover, :focus) { border-color: var(--mineral); background: color-mix(in srgb, var(--mineral) 10%, transparent) }

canvas { grid-area: 1 / 1 / -1; width: var(--picture); height: var(--picture) }
b { grid-area: 2 / 2; font-size: 1.1rem; color: var(--mineral) }
.stars { grid-area: 2 / 3; white-space: nowrap }
small { font-size: 0.8rem }
.hardness { grid-area: 3 / 2 / auto / -1; color: var(--dim) }
.best { grid-area: 4 / 2 / auto / -1 }

@media (max-height: 560px), (max-width: 640px) {
  .choice { --space: 0.5rem; --picture: 3.25rem; padding: 0.6rem 0.75rem; line-height: 1.25 }
  h2 { font-size: 1.5rem }
}

/* A narrow window has the stones below the map. */
@media (max-width: 560px) {
  .choice { grid-template: auto minmax(0, 1fr) auto / 100% }
}
