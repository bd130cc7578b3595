.top, .advice, .bottom {
  position: absolute;
  inset-inline: 0;
  margin: 0;
  padding: 1rem 1.25rem;
  -webkit-user-select: none;
  user-select: none;
}

.top {
  top: 0;
  display: grid;
  grid-template-columns: 1fr auto 1fr;
  align-items: center;
  gap: 0.25rem 1rem;
  padding-bottom: 2.5rem;
  background: linear-gradient(rgb(8 9 18 / 0.92), rgb(8 9 18 / 0.7) 55%, transparent);
}

h1 { margin: 0; font-size: 1.5rem }

.tools { display: flex; justify-content: end; gap: 0.5rem }
.tools button { background: var(--glass); touch-action: none }

.gauges { display: flex; gap: 1rem; margin: 0; text-align: center }
.gauges div { min-width: 5rem }
.gauges dt { font-size: 0.7rem; letter-spacing: 0.08em; text-transform: uppercase; color: var(--dim) }
.gauges dd { margin: 0; font-size: 1.3rem; font-weight: 600; font-variant-numeric: tabular-nums }

.minimap { position: absolute; top: 4.2rem; left: 1.25rem; width: 12rem; border: 3px solid var(--night); border-radius: 11px; opacity: 0.9 }
.here { fill: white }
.glowworm { fill: hsl(165 90% 60%) }

.advice { top: 5rem; padding-inline: 14rem; text-align: center; pointer-events: none }

.advice span {
  display: inline-block;
  padding: 0.6rem 1.2rem;
  border: 1px solid var(--line);
  border-radius: 1.4rem;
  background: var(--glass);
  font-size: 1.05rem;
  animation: appear 0.25s;
}

/* This is at the other end of the window from the signs, so that both can be read. */
.prompt {
  position: absolute;
  bottom: 6.5rem;
  left: 50%;
  translate: -50%;
  margin: 0;
  padding: 0.4rem 1.2rem;
  border-radius: 1.4rem;
  background: #e9e4f7;
  color: var(--night);
  font-weight: 600;
  white-space: nowrap;
  pointer-events: none;
}

.bottom { bottom: 0; display: flex; align-items: end; justify-content: space-between; gap: 0.75rem }

.scale { display: flex; gap: 4px; margin: 0; padding: 6px; border-radius: 12px; background: var(--glass) }

.scale li {
  display: grid;
  width: 6.4rem;
  margin: 0;
  padding: 0.35rem 0;
  border-top: 4px solid var(--mineral);
  border-radius: 6px;
  text-align: center;
  line-height: 1.3;
  transition: background-color 0.15s;
}

.scale small { color: var(--mineral); font-size: 0.8em }
.scale .touched { background-color: var(--mineral) }
.scale .touched, .scale .touched small { color: var(--night) }

.turn {
  flex: none;
  width: 4.5rem;
  height: 4.5rem;
  border: 1px solid rgb(255 255 255 / 0.3);
  border-radius: 2.25rem;
  background: var(--glass);
  font-size: 1.6rem;
  touch-action: none;
}

.turn.held { background: #e9e4f7; color: var(--night) }

@media (max-width: 900px) {
  h1 { font-size: 1.1rem }
  .gauges { gap: 0 }
}

@media (max-width: 760px) {
  .top { grid-template-columns: 1fr auto; padding: 0.6rem 0.75rem 2rem }
  .gauges { grid-area: 2 / 1 / 3 / 3; justify-content: space-between }
  .gauges div { min-width: 4rem }
  .gauges dd { font-size: 1.1rem }
  .minimap { top: 6.5rem; left: 0.75rem; width: 7rem }
  .advice { top: 5.5rem; padding-inline: 8.25rem 0.75rem }
  .advice span { font-size: 0.9rem }
  .bottom { padding: 0.75rem }
  .scale { flex: 1; font-size: 0.75rem }
  .scale li { flex: 1; width: auto }
}

@media (max-width: 560px) {
  .bottom { flex-wrap: wrap }
  .scale { order: -1; flex-basis: 100% }
  .turn { flex: 1 }
  .prompt { bottom: 11rem }
}

/* Beside four buttons, a long title takes two lines. */
@media (max-width: 340px) {
  .top { column-gap: 0.5rem }
  .tools { gap: 0.125rem }
  h1 { font-size: 1rem }
}

@media (max-height: 480px) {
  .top, .bottom { padding-block: 0.4rem }
  .minimap { width: 7rem }
  .advice { top: auto; bottom: 3.2rem; padding-inline: 6rem }
  .advice span { padding-block: 0.2rem; font-size: 0.85rem }
  .prompt { top: 6.25rem; bottom: auto; padding-block: 0.2rem }
}
