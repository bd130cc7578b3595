@import "stet/look";

@palette { color: #b57bf0; gray: cool }

:root { color-scheme: dark; background: #0b0d18 }

main { position: fixed; inset: 0; overflow: hidden }

#stage { position: absolute; inset: 0; width: 100%; height: 100% }
