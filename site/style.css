@import "stet/look";

@palette { color: #f2545f; gray: warm }

:root {
  --font-heading: "Iowan Old Style", "Palatino Linotype", Palatino, Georgia, serif;
  --radius: 10px;
  --night: #0d1f19;
  --leaf: #17332a;
  --line: #2d5143;
  --cream: #f6f1d8;
  --sage: #a5bfa9;
  --flesh: #ff6b72;
  --rind: #8cc860;
  --trail: #4fdcf2;
}

:root { background: radial-gradient(circle at 50% 42%, #1b3d30, var(--night) 70%) fixed var(--night) }
body, main { background: none; color: var(--cream) }

/* The frame */

main {
  display: grid;
  grid-template: "header stage knife" auto "finds stage knife" 1fr / 17.5rem minmax(0, 1fr) clamp(14rem, 21vw, 22rem);
  gap: 1.25rem 1.5rem;
  max-width: 110rem;
  min-height: 100dvh;
  margin-inline: auto;
  padding: 1.25rem 1.5rem;
}

main > header { grid-area: header; display: grid; gap: 0.75rem; align-content: start }
main > header p { color: var(--sage) }
.stage { grid-area: stage; display: grid; gap: 0.6rem; place-items: center; align-content: center }
.knife { grid-area: knife; display: grid; gap: 1rem; align-content: start }

h2 { font-family: var(--font-heading); letter-spacing: 0 }
h1 { font-size: 1.3rem; font-weight: 400; line-height: 1.1 }
h1 em { display: block; color: var(--flesh); font-size: 2.1rem; font-weight: 700 }

button:not(.primary, .danger, .plain) { background: var(--leaf); border-color: var(--line); color: var(--cream) }
button:not(.primary, .danger, .plain, :disabled):hover { background: var(--line) }
dialog { background: var(--night); border: 1px solid var(--line); color: var(--cream) }
kbd kbd { background: var(--line); color: var(--cream); font-size: 0.9rem }

.toast { background: var(--leaf); border-color: var(--line); color: var(--cream) }

.loss { display: flex; align-items: center; justify-content: space-between; gap: 0.75rem }
main > header .loss p { color: var(--cream) }
.loss button { flex: none }

/* The molds */

.molds { display: grid; grid-template-columns: repeat(4, 1fr); gap: 0.375rem }
.molds button { display: grid; gap: 0; justify-items: center; height: auto; padding: 0.4rem 0 0.3rem; font-size: 0.72rem }
.molds svg { width: 2.1rem; height: 2.1rem }
.molds polygon { fill: transparent; stroke: var(--sage); stroke-width: 14; stroke-linejoin: round; transition: fill 0.3s }
.molds button[aria-pressed="true"] { border-color: var(--rind) }
.molds [aria-pressed="true"] polygon { fill: var(--melon); stroke: var(--rind); stroke-width: 22 }
.molds .chore { grid-column: span 2; display: flex; gap: 0.35rem; min-height: 2.1rem; padding: 0; font-size: 0.8rem; white-space: nowrap }
.molds .chore svg { width: 1.1rem; height: 1.1rem; color: var(--rind) }

/* The workbench */

.workbench[open] {
  display: grid;
  grid-template: "header header" "dial twist" 1fr "dial flesh" "dial footer" / minmax(0, 1fr) 16rem;
  gap: 1rem 1.5rem;
  width: min(46rem, 100vw - 1rem);
  max-width: none;
}

.workbench > * { margin: 0 }
.workbench header { grid-area: header; display: grid; gap: 0.25rem }
.workbench fieldset { grid-area: flesh; display: flex; flex-flow: row wrap; gap: 0.25rem 0.9rem }
.workbench fieldset input { border: 2px solid var(--melon) }
.workbench fieldset input:checked { background-color: var(--melon) }
.workbench footer { grid-area: footer; display: grid; grid-template-columns: 1fr 1fr; gap: 0.5rem }

.dial { grid-area: dial; width: min(100%, max(100dvh - 12rem, 15rem)); aspect-ratio: 1; place-self: center; border-radius: 50%; background: #0a1914; touch-action: none; user-select: none }
.dial .outline { fill: var(--leaf); stroke: var(--rind); stroke-width: 2; stroke-linejoin: round }
.dial text { fill: var(--cream); text-anchor: middle }
.dial .hour { fill: var(--sage); font: italic 13px var(--font-heading) }
.dial .distance { font: 24px var(--font-heading) }
.spoke { stroke: #a5bfa966; stroke-width: 2; stroke-linecap: round }
.handle { cursor: grab; outline: none }
.handle .grab { fill: transparent }
.handle .knob { fill: var(--cream); stroke: var(--night); stroke-width: 1.5 }
.handle.chosen .knob { fill: var(--trail) }
.handle:focus-visible .knob { stroke: #4fdcf266; stroke-width: 10; paint-order: stroke }

.twist { grid-area: twist; display: grid; gap: 0.5rem; align-content: center; align-items: center }
.twist .degrees { float: inline-end; color: var(--sage); font-variant-numeric: tabular-nums }
.preview { width: min(100%, clamp(4rem, 100dvh - 21rem, 14rem)); justify-self: center }
.preview polygon { fill: #2f6b3c; stroke: #2f6b3c; stroke-width: 1 }
.preview polygon:last-child { fill: var(--leaf); stroke: var(--rind); stroke-width: 3 }
.preview polyline { fill: none; stroke: var(--rind); stroke-width: 5; stroke-linecap: round }

/* The board */

.caption { display: flex; align-items: center; gap: 0.9rem }
.caption > button { min-height: 1.875rem; box-shadow: inset 0 0 0 1px var(--line) }
.caption > button svg { color: var(--rind) }
.specimen { margin: 0; color: var(--sage); font-size: 1.05rem; font-style: italic; font-weight: 400; letter-spacing: 0.02em }
.uncopied textarea { word-break: break-all; resize: none }

.board {
  position: relative;
  width: min(100%, max(100dvh - 8.5rem, 18rem));
  aspect-ratio: 1;
  border-radius: 50%;
  background: radial-gradient(closest-side, #12291f 60%, #0a1914);
  box-shadow: 0 0 0 1px var(--line), 0 1.5rem 4rem #0006;
}

.board, .cutaway { cursor: grab; touch-action: none; user-select: none }
.board:active, .cutaway:active { cursor: grabbing }
.board > *, .cutaway > * { position: absolute; inset: 0; width: 100%; height: 100% }

.marks { overflow: visible }
.wall { fill: none; stroke: #d6f5e688; stroke-width: 1.2; stroke-linejoin: round }
.pivot { stroke: #fff; stroke-width: 0.8; stroke-linecap: round; filter: drop-shadow(0 0 0.5px #000) }
.marks { --head: #f4fbff }
.on-trail { --head: var(--trail) }
.pin { filter: drop-shadow(0.5px 0.6px 0.5px #000a); animation: stick 0.2s ease-out }
.pin path { stroke: #e8edf0; stroke-width: 0.7; stroke-linecap: round }
.pin circle, .far-pin, .dot { fill: var(--head) }
.pin .shine { fill: #fff }
.far-pin { stroke: var(--night); stroke-width: 0.7 }
.dot { stroke: var(--night); stroke-width: 1 }
.thread { stroke: var(--trail); stroke-width: 2; stroke-linecap: round }
.casing { stroke: var(--night); stroke-width: 3.8; stroke-linecap: round }
.board .thread { stroke-width: 0.8; stroke-dasharray: 1.6 1.8 }
.board .casing { stroke-width: 1.7 }
.halo { fill: none; stroke: #fff; stroke-width: 0.6; opacity: 0.85 }
.den-ring { fill: none; stroke: var(--trail); stroke-width: 1 }
.cutaway .den-ring { stroke-width: 2.5 }
.mouth { fill: none; stroke: var(--trail); stroke-width: 1; animation: beckon 1.2s ease-in-out infinite alternate }
.marks text { fill: var(--cream); font: italic 6.5px var(--font-heading); text-anchor: middle; stroke: var(--night); stroke-width: 1.6; stroke-linejoin: round; paint-order: stroke }
.remark { position: relative; min-height: 3em; font-size: 1rem; text-align: center; text-wrap: balance }

@keyframes stick { from { translate: 3px -6px; opacity: 0 } }
@keyframes beckon { to { opacity: 0.35 } }

/* The finds */

.finds { grid-area: finds; display: grid; gap: 0.5rem; align-content: start }
.finds h2 { display: flex; justify-content: space-between; align-items: baseline; margin-top: 0.3rem; font-size: 1.25rem }
.finds > button { margin-top: 0.5rem }
.count { color: var(--sage); font: 0.85rem var(--font-sans); font-variant-numeric: tabular-nums; letter-spacing: 0 }
.token { display: grid; place-items: center; min-width: 0; min-height: 0; padding: 0; opacity: 1; background: #234437; color: var(--sage); font-size: 0.75rem; transition: background 0.4s }
.token.found:hover { scale: 1.15 }
.stretches { display: flex; justify-content: space-between; background: linear-gradient(var(--line) 0 0) center / 100% 2px no-repeat }
.stretches .token { width: 1.65rem; height: 1.65rem; border-radius: 50% }
.stretches .found { background: var(--trail); color: var(--night); font-weight: 700 }
.chambers { display: flex; gap: 0.4rem }
.chambers .token { width: 2.8rem; height: 1.5rem; border-radius: 100% 10% }
.chambers .found { background: var(--flesh); color: var(--night); font-weight: 700 }
.seed-tray { display: grid; grid: repeat(7, 1rem) / auto-flow 1fr; gap: 0.2rem 0; justify-items: center; padding: 0.6rem; border-radius: var(--radius); background: var(--melon); box-shadow: inset 0 0 0 2px #4f9440, inset 0 0 0 5px #eef1c4 }
.seed-tray .token { width: 0.65rem; height: 1rem; border-radius: 50% / 70% 70% 30% 30%; background: #ffffff48; box-shadow: inset 0 0 0 1px #4a1a0055 }
.seed-tray .found { background: #1f1112 }

/* The knife */

.cutaway { position: relative; width: min(100%, 36dvh); aspect-ratio: 1; justify-self: center }
.sliders { display: grid; gap: 0.5rem }
.sliders label { display: grid; grid-template-columns: 2.4rem minmax(0, 1fr) 4.2rem; align-items: center; gap: 0.4rem }
.sliders label > * { grid-area: auto }
.tools { display: grid; grid-template-columns: 1fr 1fr; gap: 0.5rem }
.reading { color: var(--sage); font-size: 0.85rem; font-variant-numeric: tabular-nums; text-align: end; white-space: nowrap }

/* The guide */

.guide { display: grid; gap: 0.6rem; padding: 1rem; border: 1px solid var(--line); border-radius: var(--radius); outline: none }
.guide h2 { font-size: 1.25rem }
.guide p { color: var(--sage) }
.guide.won { border-color: var(--trail); background: var(--leaf); text-align: center }
.grub { width: 9rem; justify-self: center }
.grub circle { fill: #fffbe8; stroke: #cdb183; animation: wriggle 0.6s ease-in-out infinite alternate }
.grub .head { fill: #f7b34d; stroke: #b8621c; animation: none }
.grub path { fill: none; stroke: #1a0f08; stroke-width: 2.4; stroke-linecap: round }
.route { fill: none; stroke: #fff6d6; stroke-width: 7; stroke-linecap: round; stroke-linejoin: round; stroke-dasharray: 1; filter: drop-shadow(0 0 2px #000); animation: trace 2.5s ease-in-out }

@keyframes wriggle { to { translate: 0 -5px } }
@keyframes trace { from { stroke-dashoffset: 1 } }

/* Smaller screens */

/* In a short window the sides scroll, and the board stays in view. */
@media (width >= 62rem) {
  .stage { position: sticky; top: 1.25rem; height: calc(100dvh - 2.5rem) }
}

@media (width < 62rem) {
  main { grid-template: "header header" auto "stage knife" auto "finds knife" 1fr / minmax(0, 1fr) 15rem }
  h1 em { display: inline; font-size: 1.6rem }
  .molds { grid-template-columns: repeat(12, 1fr) }
  .molds svg { width: 1.5rem; height: 1.5rem }
  .molds .chore { font-size: 0.72rem }
  .marks text { font-size: 10px }
}

@media (width < 44rem) {
  main { grid-template: "header" "stage" "knife" "finds" 1fr / minmax(0, 1fr); gap: 0.6rem; padding: 0.75rem }
  main > header, .stage { gap: 0.4rem }
  .molds { grid-template-columns: repeat(4, 1fr) }
  .remark { font-size: 0.9rem }
  .workbench[open] { grid-template: "header" "dial" "twist" "flesh" "footer" / minmax(0, 1fr); gap: 0.75rem; padding: 1rem }
  .twist { grid-template-columns: 6rem minmax(0, 1fr) }

  /* The sliders have to be on the screen together with the slice. */
  .knife { grid-template-columns: 6.5rem minmax(0, 1fr); gap: 0.6rem; align-items: center }
  .tools, .guide { grid-column: 1 / -1 }
  .tools { order: 1 }
  .toasts { --toasts-inset: 0.5rem 0.75rem auto 0.75rem; width: auto }
}

@media (prefers-reduced-motion: reduce) {
  main * { animation: none !important }
}
