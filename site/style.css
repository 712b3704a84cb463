@import "stet/look";
@palette { color: #e0a860; gray: cool }

:root { --alone: #c9b8ff; --font-size: 14px; --font-heading: Georgia, "Iowan Old Style", serif; }
body { margin: 0; }
main { display: grid; grid-template-columns: 1fr 21.5rem; gap: 1.25rem; height: 100dvh; padding: 0.75rem; background: #0b1822; }

/* The map is as large as fits, in the shape of the camera in draw/framing.stet. */
.stage { container-type: size; display: grid; place-content: center; }
.stage > * { width: min(100cqw, (100cqh - 4rem) * 156 / 111); }
.map { container-type: inline-size; position: relative; aspect-ratio: 156 / 111; }
.map canvas { position: absolute; width: 100%; height: 100%; border-radius: 10px; touch-action: none; cursor: crosshair; }
.map .alert { position: absolute; inset: 40% 15% auto; }
.pin { position: absolute; translate: -50% -50%; pointer-events: none; }

.left-alone canvas { box-shadow: 0 0 0 3px var(--alone); }
.banner { position: absolute; top: 0; left: 0; margin: 0; padding: 0.3em 0.9em 0.4em; border-radius: 10px 0; font: 1.15rem var(--font-heading); color: #1c1238; background: var(--alone); pointer-events: none; }

.traces { position: absolute; width: 100%; height: 100%; fill: none; stroke-linecap: round; pointer-events: none; }
.traces path { stroke: var(--swatch); }
.reach { fill: #e8a66a30; stroke: white; stroke-width: 0.25; filter: drop-shadow(0 0 0.3px black); }
.to-come { opacity: 0.4; }
.traces .marked path { stroke: #ffe14d; filter: drop-shadow(0 0 0.5px black); opacity: 0.85; }

/* It fades in late, so that a short wait doesn't flash. */
.waiting { position: absolute; left: 50%; bottom: 1rem; translate: -50%; display: flex; align-items: center; gap: 0.8rem; width: min(30rem, 94%); padding: 0.5rem 0.5rem 0.5rem 1rem; border-radius: 10px; white-space: nowrap; background: #0b1822e0; animation: appear 0.2s 0.2s backwards; }
.waiting progress { flex: 1; min-width: 0; }
@keyframes appear { from { opacity: 0; } }

.cursor { width: 1.3cqw; aspect-ratio: 1; border: 2px solid white; border-radius: 50%; box-shadow: 0 0 3px black; }
.cursor-cut { width: 2.2cqw; border-style: dashed; }

.breach { width: 7cqw; aspect-ratio: 1; border: 2px solid #fff6e6; border-radius: 50%; animation: spread 1.6s ease-out infinite; }
@keyframes spread { from { scale: 0.3; } to { opacity: 0; } }

aside { display: flex; flex-direction: column; gap: 0.9rem; padding: 0.25rem 0.5rem 0.25rem 0.25rem; overflow-y: auto; font-variant-numeric: tabular-nums; }
aside > * { flex: none; }
aside section { display: grid; gap: 0.35rem; }
aside p { margin: 0; }
h1 { margin: 0; font-size: 1.5rem; font-weight: 400; color: #f3e3c0; }
section > .segmented { display: flex; width: 100%; }
section > .segmented > button { flex: 1; gap: 0.35em; padding-inline: 0.4rem; }
.segmented > [aria-pressed="true"] { background: #e6bb7e; color: #241706; }
.hint { font-size: 0.95em; color: var(--muted-foreground); }
aside > footer { --gap: 0.3rem; }
aside > footer > button { flex: auto; padding-inline: 0.5rem; }
aside h2 { display: flex; justify-content: space-between; margin: 0; font: 600 1em var(--font-sans); font-variant-numeric: inherit; }

.clock { display: flex; justify-content: space-between; align-items: center; }
.calendar { display: grid; line-height: 1.3; }
.calendar strong { font-size: 1.15rem; }

aside .gauge { grid-template-columns: 3.6rem 1fr; gap: 0.7rem; align-items: center; height: 4.7rem; padding: 0 0.6rem; border-radius: 10px; background: #ffffff0c; }
.gauge polygon { fill: #1b5d78; }
.gauge line { stroke: #e6bb7e; stroke-linecap: round; }
.gauge p { height: 2lh; font-size: 0.9em; line-height: 1.3; color: var(--muted-foreground); }

.legend { display: flex; justify-content: space-between; align-items: center; gap: 1.5rem; height: 4rem; padding: 0.4rem 0.25rem 0; }
.legend [role="tablist"] { flex: none; }
.legend [role="tabpanel"] { flex: 0 1 22rem; display: grid; gap: 0.15rem; margin: 0; padding: 0; font-size: 0.9em; line-height: 1.3; color: var(--muted-foreground); }
.legend p { margin: 0; }
.legend svg { width: 100%; height: 0.65rem; }
.marks { display: flex; justify-content: space-between; }

.compare { display: flex; align-items: center; gap: 0.5em; font-weight: 400; }
.compare .versus { flex: 1; }
.versus { font-size: 1em; font-weight: 400; color: var(--alone); }

.gaining { --swatch: #a6dc6a; }
.sinking { --swatch: #ffb066; }
.drowned { --swatch: #8fb4d0; }
.too_high { --swatch: #ff9db0; }
.villages ul { margin: 0; padding: 0; }
.villages li { display: grid; grid-template-columns: 6rem 1fr 4.2rem; align-items: center; }
.compared li { grid-template-columns: 6rem 1fr 4.2rem 4.6rem; }
.homes { display: grid; grid-template-columns: 1fr 2.7rem; text-align: end; }
.villages em { font-style: normal; text-align: end; color: var(--swatch); }
.name { padding: 0.1em 0.6em; border-radius: 1em; font: italic max(10px, 1.35cqw) var(--font-heading); white-space: nowrap; color: #fff6e6; background: #0b1822a0; }
.name::before { content: "▼ " / ""; font: 0.75em var(--font-sans); color: var(--swatch); }
.name.gaining::before { content: "▲ " / ""; }
.name.drowned::before { content: "≈ " / ""; }
.name.too_high::before { content: "⇈ " / ""; }
.pin small { position: absolute; top: 100%; left: 50%; translate: -50%; padding: 0 0.6em; border-radius: 1em; font-size: max(10px, 1.25cqw); white-space: nowrap; color: var(--swatch); background: #0b1822d0; }

.marsh svg { width: 100%; height: 2.2rem; overflow: visible; fill: #4fa54899; }
.marsh polyline { fill: none; stroke: var(--alone); stroke-width: 2; vector-effect: non-scaling-stroke; }

.on-bed { --swatch: #dcb67c; }
.in-water { --swatch: #9cc2a4; }
.offshore { --swatch: #3f8fc4; }
.bar { display: flex; height: 0.5rem; overflow: hidden; border-radius: 1rem; background: #ffffff18; }
.bar i { background: var(--swatch); }
.budget p { display: flex; align-items: center; gap: 0.5em; line-height: 1.1; color: var(--muted-foreground); }
.budget p::before { content: ""; width: 0.6em; height: 0.6em; border-radius: 50%; background: var(--swatch); }
.budget p span { margin-left: auto; }
.budget > small { font-size: 1em; line-height: 1.1; text-align: end; }

.embankment { --swatch: #e4e0d8; }
.cut { --swatch: #6fe0e8; }
.barge { --swatch: #e8a66a; }
aside > .notebook { flex: 1 0 7rem; display: flex; flex-direction: column; padding-top: 0.5rem; border-top: 1px solid #ffffff18; }
.notebook header { display: flex; align-items: center; gap: 0.4rem; }
.notebook h2 { flex: 1; }
.notebook ol { flex: 1 1 0; margin: 0; padding: 0; overflow-y: auto; }
.notebook li { display: flex; align-items: center; gap: 0.5em; height: 1.7rem; padding-left: 0.4rem; border-radius: 6px; }
.notebook li:hover, .notebook li:focus-within { --swatch: #ffe14d; background: #ffffff0c; }
.notebook li button { width: 1.6rem; height: 1.6rem; min-height: 0; outline-offset: -2px; }
.notebook li::before { content: ""; width: 1em; height: 0.25em; border-radius: 1em; background: var(--swatch); }
.load { white-space: nowrap; color: var(--muted-foreground); }
.load.short { color: #ffb066; }
.notebook li small { margin-left: auto; }

/* Each decade is a column, so a century fits at a glance. */
.years p { margin: 0; padding: 0.3rem 0.6rem; font-size: 0.9em; color: var(--muted-foreground); }
.years [role="group"] { display: grid; grid-auto-flow: column; grid-template-rows: repeat(10, auto); max-width: min(36rem, 90vw); overflow-x: auto; font-variant-numeric: tabular-nums; }

/* News goes at the map's top right, clear of the panel. It covers the map as far as the river's east bank, with any works there. It's that wide so that three short barges' messages take a line each, and stop short of Reedham. */
.toasts { --toasts-inset: 0.75rem 23.5rem auto auto; width: min(26rem, 100vw - 25rem); }

dialog.guide { width: min(70rem, 92vw); }
.guide h2:focus { outline: none; }
.guide .shortcuts { display: grid; grid-template-columns: repeat(auto-fill, minmax(15rem, 1fr)); column-gap: 2rem; }
.guide > * { margin: 0 0 0.7rem; }
.guide > p { color: inherit; }
.guide > :last-child { margin: 0; }

@media (max-height: 50rem) {
  aside { gap: 0.65rem; }
  aside section { gap: 0.2rem; }
  aside .gauge { height: 4.2rem; }
}

@media (max-width: 46rem), (orientation: portrait) {
  main { grid-template-columns: minmax(0, 1fr); align-content: start; gap: 0.75rem; height: auto; min-height: 100dvh; padding: 0.5rem; }
  .toasts { --toasts-inset: auto 1rem 1rem auto; width: min(26rem, 100vw - 2rem); }
  .stage { container-type: normal; display: block; }
  .stage > * { width: auto; }
  aside > .notebook { min-height: 10rem; }
}
