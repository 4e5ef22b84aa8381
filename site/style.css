@import "stet/look";
@palette { color: #d9b25f; gray: cool }

html, body { margin: 0; height: 100%; overflow: hidden; background: #56626b; }
canvas { position: fixed; inset: 0; width: 100%; height: 100%; touch-action: none; }
.no-gpu { position: fixed; top: 45%; left: 50%; translate: -50%; }
