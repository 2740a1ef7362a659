@import "stet/look";

@palette { color: #ffb45e; gray: cool }

html, body { margin: 0; height: 100%; overflow: hidden; background: #070b24; }
canvas { position: fixed; inset: 0; width: 100%; height: 100%; touch-action: none; }
.no-gpu { position: fixed; inset: 40% 1rem auto; width: fit-content; margin: auto; }
