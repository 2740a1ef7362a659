@import "stet/look";

@palette { color: #ffb45e; gray: cool }

html, body { margin: 0; height: 100%; overflow: hidden; background: #070b24; }
canvas { position: fixed; inset: 0; width: 100%; height: 100%; touch-action: none; }
.no-gpu { position: fixed; inset: 40% 1rem auto; width: fit-content; margin: auto; }

main { --glass: rgb(13 12 30 / 78%); --edge: rgb(255 226 176 / 16%); --candle: #ffe2b0; color: #efeaff; user-select: none; }

/* The bars lie over the canvas, and only their controls catch the pointer. */
.top, .bottom { position: fixed; inset-inline: 0; padding: 14px 18px; pointer-events: none; }
.top { top: 0; display: flex; justify-content: space-between; align-items: start; gap: 12px; }
.bottom { bottom: 0; display: grid; grid-template-columns: 1fr minmax(0, 500px) 1fr; align-items: end; gap: 14px; }
.middle { grid-column: 2; display: grid; gap: 10px; }
.top h1 { margin: 0; font: 500 24px/1.2 Georgia, "Times New Roman", serif; color: var(--candle); }
.top hgroup p { margin: 2px 0 0; font-size: 13px; color: #bdb6e2; }

.tray { display: grid; grid-template-columns: repeat(4, 1fr); gap: 8px; }
.job { height: 46px; padding: 0 6px; border: 1px solid var(--edge); border-radius: 12px; color: inherit; background: var(--glass); cursor: grab; touch-action: none; pointer-events: auto; }
.job svg { width: 20px; height: 20px; color: var(--candle); }
.job:hover { background: #2a2548; }
.job[aria-pressed="true"], .dragged { border-color: #ffb45e; box-shadow: 0 0 14px rgb(255 180 94 / 35%); }
.dragged { position: fixed; z-index: 3; width: 46px; display: grid; place-items: center; translate: -50% -50%; pointer-events: none; }

/* Labels are solid and in front of the marker, so its ring hides no name or letter. */
.label { position: fixed; z-index: 2; translate: -50% -50%; font-size: 12px; font-weight: 600; white-space: nowrap; pointer-events: none; }
.rack { width: 20px; height: 20px; display: grid; place-items: center; line-height: 1; border-radius: 50%; color: var(--candle); background: #1a1226; }
.tag { display: grid; place-content: center; line-height: 1; border-radius: 8px; background: #17142f; }
.tag.cramped { background: #b3261e; }
.sign { display: grid; place-content: center; line-height: 1; border-radius: 5px; color: white; background: #2a2548; box-shadow: 0 0 0 1px #070b24; }
.sign[data-sign="Has room"] { color: #04261a; background: #6fe6c3; }
.sign[data-sign="No room"] { background: #b3261e; }
.sign[data-sign="Snipped"] { background: #70451c; }
.sign.aimed { box-shadow: 0 0 0 2px white; }

/* The keyboard's marker is white between two dark lines, so it shows against any sky. */
.marker { --size: 76; position: fixed; z-index: 1; height: calc(var(--size) * min(100vh / 800, 100vw / 760)); aspect-ratio: 1; translate: -50% -50%; border-radius: 50%; pointer-events: none; }
.marker.on-branch { --size: 30; }
.marker.on-trunk { --size: 36; z-index: auto; }
.marker:focus { outline: 3px solid white; outline-offset: 2px; box-shadow: 0 0 0 7px #070b24; }

.story { justify-self: center; margin: 0; padding: 0 10px; list-style: none; text-align: center; font-size: 13px; line-height: 19px; border-radius: 10px; background: rgb(13 12 30 / 92%); }
.story li { margin: 0; opacity: 0.75; animation: appear 0.5s; }
.story li:last-child, .story .move { opacity: 1; }
.story .move { color: #ffd35c; }
.story.brief li:not(:last-child) { display: none; }
@keyframes appear { from { opacity: 0; } }
.warning { width: fit-content; margin: 0 auto; padding: 4px 12px; text-align: center; font-size: 13px; line-height: 18px; font-weight: 600; border-radius: 10px; color: #2b1700; background: #ffb45e; }

.panel { box-sizing: border-box; width: min(100%, 350px); border: 1px solid var(--edge); border-radius: 12px; background: var(--glass); font-size: 12px; overflow: hidden; pointer-events: auto; }

/* Each column is as wide as its words, and the panel grows if they need it to. There's always room
   for a scroll bar, so nothing shifts when one comes. */
.ledger { grid-column: 3; justify-self: end; min-width: min-content; }
.ledger > div { max-height: 178px; margin: 0; padding: 0; border: 0; scrollbar-gutter: stable; background: linear-gradient(#17142f 28px, transparent 0); }
.ledger table { table-layout: auto; min-width: 0; font-size: 12px; background: none; }
.ledger tr { height: auto; background: none; }
.ledger :is(th, td) { height: 21px; padding: 0 4px; border: 0; font-size: 12px; line-height: 21px; background: none; }
.ledger :is(th, td):first-child { padding-left: 8px; }
.ledger :is(th, td):last-child { padding-right: 8px; }
.ledger th { height: 28px; background: #17142f; }
.ledger .table-message { padding: 10px 8px; }
.ledger .table-message strong { font-size: 12px; }
.ledger .cramped { color: #ff7b6e; font-weight: 700; }
.hue::before { content: "● "; }
[data-trunk="jade"] { color: #35e89a; }
[data-trunk="azure"] { color: #5cb9ff; }
[data-trunk="violet"] { color: #c495ff; }
[data-trunk="amber"] { color: #ffc233; }

.controls { display: flex; align-items: center; gap: 4px; padding: 3px 4px 3px 12px; border: 1px solid var(--edge); border-radius: 12px; background: var(--glass); font-size: 13px; pointer-events: auto; }
.controls label { display: flex; align-items: center; gap: 6px; margin-right: 10px; font-size: 13px; white-space: nowrap; }
.controls select { width: auto; font-size: 13px; background-color: #17142f; border-color: var(--edge); }

.chart { padding: 8px 12px; }
.chart p { margin: 0; }
.chart svg { display: block; width: 100%; height: 54px; margin: 4px 0; overflow: visible; }
.chart .got { color: #6fe6c3; fill: #227a6c; }
.chart .wanted { color: #ff8f82; fill: #d9473b; }
.chart line { stroke: #ffd35c; stroke-dasharray: 2 3; vector-effect: non-scaling-stroke; }
.chart line.yours { stroke: white; stroke-width: 3; stroke-dasharray: none; }
.owl-status { color: #ffd35c; }

canvas { cursor: crosshair; }
canvas.pointing { cursor: pointer; }
canvas.carrying { cursor: grabbing; }
.tip { width: 100%; padding: 5px 10px; text-align: center; font-size: 13px; line-height: 18px; pointer-events: none; }
.tip p { margin: 0; }
.tip .hint { color: #ffd35c; }

.help { width: min(640px, 100vw - 24px); max-width: none; font-size: 14px; text-align: start; background: #17142f; user-select: text; pointer-events: auto; }
.help h2 { outline: none; }

@media (width < 1150px) {
  .bottom { grid-template-columns: minmax(0, 1fr) minmax(0, 500px); }
  .ledger, hgroup .optional { display: none; }
}

@media (width < 820px), (height < 520px) {
  .top, .bottom { padding: 8px 10px; gap: 8px; }
  .top h1 { font-size: 19px; }
  .top hgroup p, .story, .tip, .warning { font-size: 12px; line-height: 16px; }
  .controls label { margin-right: 4px; }
  .optional { display: none; }
  .job { height: 42px; gap: 4px; padding: 0; font-size: 13px; }
  .rack { width: 15px; height: 15px; font-size: 10px; }
}

@media (width < 820px) and (height >= 520px) {
  .bottom { grid-template-columns: minmax(0, 500px); justify-content: center; }
  .middle { grid-column: 1; }
  .chart { order: 1; width: 100%; padding: 5px 10px; }
  .chart svg { height: 26px; margin: 2px 0; }
}

@media (width < 680px) and (height >= 520px), (width < 520px) {
  .top { flex-direction: column; align-items: center; text-align: center; }
}

/* Only a tall window has enough sky over the racks for the title too. */
@media (width < 680px) and (520px <= height < 600px),
  (width < 680px) and (520px <= height < 760px) and (aspect-ratio > 2 / 3),
  (width < 520px) and (height < 520px) {
  .top { gap: 0; padding-top: 2px; }
  .top h1 { position: absolute; clip-path: inset(50%); }
  .controls { zoom: 0.8; }
}

/* A touch screen's square buttons wouldn't fit in one row, so they keep only their height. */
@media (width < 680px) {
  .controls { gap: 0; padding-inline: 8px 0; }
  .controls label { margin-right: 6px; }
  .controls .icon { width: 30px; min-width: 0; }
}

@media (width < 360px) {
  .controls { zoom: 0.8; }
}

@media (height < 520px) {
  .top { padding-top: 1px; }
  .bottom { grid-template-columns: 1fr minmax(0, 420px) 1fr; }
  .chart, .ledger, .top hgroup p, .story li:not(:last-child), .story.brief { display: none; }
  .controls { zoom: 0.8; }
  .job { height: 34px; }
  .middle { grid-template-columns: minmax(0, 1fr); }
  .tip { justify-self: center; width: max-content; min-width: 100%; max-width: calc(100vw - 20px); }
}
