@import "stet/look";

@palette { color: #b57bf0; gray: cool }

:root {
  --font-heading: "Iowan Old Style", "Palatino Linotype", Palatino, Georgia, serif;
  --night: #0b0d18;
  --glass: rgb(11 13 24 / 0.84);
  --line: rgb(255 255 255 / 0.14);
  --dim: #b3b8d0;
  --gold: #ffd76b;
  color-scheme: dark;
  background: var(--night);
}

/* These have the hues that src/paint/pen.stet paints with. */
.mineral-talc { --mineral: hsl(135 36% 68%) }
.mineral-calcite { --mineral: hsl(38 75% 64%) }
.mineral-fluorite { --mineral: hsl(276 85% 78%) }
.mineral-quartz { --mineral: hsl(212 60% 72%) }
.mineral-topaz { --mineral: hsl(344 70% 73%) }

main { position: fixed; inset: 0; overflow: hidden }

#stage, .vignette { position: absolute; inset: 0; width: 100%; height: 100% }

.vignette { background: radial-gradient(transparent 40%, rgb(6 7 16 / 0.65)); pointer-events: none }

@keyframes appear { from { opacity: 0 } }
