.menu { width: min(30rem, 100vw); max-width: none; background: #12152a }
.menu::backdrop { background: transparent; backdrop-filter: none }

h2 { font-family: var(--font-heading); font-size: clamp(2rem, 9vw, 2.8rem); line-height: 1.1 }
em { color: hsl(276 85% 78%) }
p { color: var(--dim) }

.primary { width: 100%; min-height: 2.9rem; font-size: 1.05rem }

ol { display: grid; grid-template-columns: repeat(2, minmax(0, 1fr)); gap: 0.6rem; padding: 0; list-style: none }
li { margin: 0 }
li button { display: grid; grid-template-columns: 100%; gap: 0.1rem; width: 100%; padding: 0.45rem; border: 1px solid var(--line); border-radius: 12px; text-align: start }
li button:hover { border-color: hsl(276 85% 78%) }

.thumbnail { height: 4.8rem; margin-bottom: 0.2rem }
.record { display: flex; align-items: center }
.record small { flex: 1; color: var(--mineral, var(--dim)) }
.total { margin-inline-end: 0.2em; font-size: 0.8rem; white-space: nowrap }

.keys { display: flex; flex-wrap: wrap; justify-content: space-between; gap: 0.5rem; font-size: 0.85rem }

@media (min-width: 700px) {
  .menu { width: 37rem }
  ol { grid-template-columns: repeat(3, minmax(0, 1fr)) }
}

@media (hover: none) and (pointer: coarse) { .keys { display: none } }
