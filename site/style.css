@import "stet/look";
@palette { color: #d9b25f; gray: cool }

html, body { margin: 0; height: 100%; overflow: hidden; background: #56626b; }
canvas { position: fixed; inset: 0; width: 100%; height: 100%; touch-action: none; cursor: crosshair; }
canvas.grabs { cursor: grab; }
canvas:focus-visible { outline-offset: -3px; }
.crosshair {
  position: fixed; width: 14px; height: 14px; translate: -50% -50%; pointer-events: none;
  border: 2px solid #ecd9a4; border-radius: 50%; box-shadow: 0 0 0 2px #1b2226;
}
.crosshair.down { background: #ecd9a4; }
#keys { display: none; margin-top: 6px; font-size: 11px; line-height: 1.35; color: #cdd4d4; }
canvas:focus-visible ~ .notices #keys { display: block; }
.no-gpu { position: fixed; top: 45%; left: 50%; translate: -50%; }

.panel { color: #f1eee6; background: rgb(20 27 30 / 0.74); border-radius: 12px; }

/* The heap lies left of the middle. Where the toolbar runs below it, src/scene/camera.stet makes room.
   That file repeats the toolbar's bottom, gap, padding and button height, and the breakpoints below. */
.toolbar {
  position: fixed; inset: auto 12px 12px 50%; display: flex; flex-wrap: wrap; gap: 6px;
  justify-content: end; pointer-events: none;
}
.toolbar .panel { display: flex; min-width: 0; gap: 2px; padding: 4px; pointer-events: auto; }
.toolbar button {
  flex-direction: column; gap: 3px; width: 52px; min-width: min-content; height: 48px; padding: 0 2px;
  flex-shrink: 1; white-space: nowrap;
  font-size: 11px; color: inherit; border-radius: 8px;
}
.toolbar button svg { width: 18px; height: 18px; margin: 0; }
.toolbar button[aria-pressed="true"] { color: #1b2226; background: #ecd9a4; }

.notices {
  position: fixed; inset: 12px 12px auto; display: flex; justify-content: space-between;
  align-items: start; gap: 8px; pointer-events: none;
}
.heading, .story { width: 290px; min-width: min-content; padding: 10px 14px; }
.heading [data-tip] { pointer-events: auto; }
.panel h1, .panel h2 { margin: 0; font: 20px/1.3 Georgia, "Times New Roman", serif; letter-spacing: 0; }
.panel h2 { font-size: 17px; }
.panel p { margin: 0; font-size: 13px; line-height: 1.35; color: #ecd9a4; }

.figures { display: flex; justify-content: space-between; gap: 12px; margin: 6px 0; white-space: nowrap; }
.figures div { display: flex; flex-direction: column; }
.figures dt { font-size: 11px; color: #cdd4d4; }
.figures dd { order: -1; margin: 0; font-size: 17px; line-height: 1.2; font-variant-numeric: tabular-nums; }
.figures dd.band { order: 0; font-size: 11px; font-weight: 600; }
.band.poor { color: #ffb59e; }
.band.good { color: #b9e3a0; }

@media (width <= 620px) {
  .notices { flex-direction: column; align-items: stretch; }
  .heading, .story { width: auto; }
  .toolbar { left: 12px; justify-content: center; }
}

/* A phone on its side has little height, and the stonework needs it. */
@media (height < 481px) {
  .notices { top: 6px; flex-direction: row; align-items: start; }
  .heading, .story { width: 240px; padding: 4px 10px; }
  .panel h1, .panel h2, .figures dd { font-size: 14px; }
  .panel p { font-size: 11px; }
  .figures { margin: 0; }
  .toolbar { bottom: 6px; }
  .toolbar button { width: 46px; height: 30px; min-height: 0; }
  .toolbar button svg { display: none; }
}

/* A second row would take height from the picture, so there's one wherever the buttons fit. */
@media (479px < width <= 620px) and (height < 481px) {
  .toolbar { flex-wrap: nowrap; }
}
