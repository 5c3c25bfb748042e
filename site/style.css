@import "stet/look";

@palette { color: #14688f; gray: warm }

:root {
  --font-heading: "Iowan Old Style", "Palatino Linotype", Palatino, Georgia, serif;
  --paper: #fbf3e0;
  --ink: #12303f;
  --faded-ink: #566269;
  --rule: #e3d5b4;
}

/* The sea fills the window, with the log of the voyage down its right side. */
.game {
  display: grid;
  grid-template:
    "stage outcome" auto
    "stage heading" auto
    "stage log" minmax(0, 1fr)
    "stage tools" auto / minmax(0, 1fr) 22.5rem;
  height: 100dvh;
  background: var(--paper);
  color: var(--ink);
}

.game button:not(.primary, .plain, .ghost) { background: #efe2c3; color: var(--ink) }
.game button:not(.primary, .plain, .ghost):hover:enabled { background: #e6d5ac }
.game .tools button[aria-pressed="true"]:enabled { background: #c6e1e8 }

.game :is(h1, h2, h3, p, ul) { margin: 0 }

.stage { grid-area: stage; position: relative; overflow: hidden; background: #14587f }

.stage canvas {
  position: absolute;
  width: 100%;
  height: 100%;
  cursor: pointer;
  touch-action: none;
}

.stage canvas:focus-visible { outline: 2px solid rgb(255 255 255 / 0.6); outline-offset: -4px }

.heading { grid-area: heading; display: grid; gap: 0.4rem; padding: 1.1rem 1.25rem 0.75rem }
.masthead { display: flex; gap: 0.3rem; align-items: center }
.heading h1 { flex: 1; font-size: 1rem; font-style: italic; font-weight: 400; color: var(--faded-ink) }
.heading h2 { font-family: var(--font-heading); font-size: 1.7rem; line-height: 1.15 }
.draft-title { display: flex; gap: 0.5rem; align-items: center; justify-content: space-between }
.story { font-size: 0.9rem; color: var(--faded-ink) }

/* The tiles reach the foot of the canvas, so words go above them. */
.sky {
  position: absolute;
  inset: 0.9rem 0.9rem auto;
  display: flex;
  flex-direction: column;
  gap: 0.3rem;
  align-items: end;
  pointer-events: none;
}

.casts {
  display: grid;
  gap: 0.3rem;
  justify-items: end;
  padding: 0.5rem 0.8rem 0.65rem;
  border-radius: 0.8rem;
  background: rgb(251 243 224 / 0.92);
}

.casts strong { font-size: 1.15rem }

/* Each cast is a fishing float. */
.floats { display: flex; gap: 3px }

.floats span {
  width: 0.75rem;
  height: 0.75rem;
  border: 1px solid var(--ink);
  border-radius: 50%;
  background: linear-gradient(#e8563c 50%, white 50%);
  transition: opacity 0.3s, scale 0.3s;
}

.floats .spent { opacity: 0.2; scale: 0.6 }

/* Its width leaves the giant's face in view. */
.readout {
  display: flex;
  flex-wrap: wrap;
  gap: 0 0.75rem;
  justify-content: center;
  max-width: 72%;
  padding: 0.25rem 0.6rem;
  border-radius: 0.6rem;
  background: rgb(11 54 84 / 0.85);
  color: white;
  font-size: 0.8rem;
  line-height: 1.2;
  text-align: center;
}

.readout:empty { background: none }
.readout .hint { flex: 100%; font-weight: 700; color: #ffd23f }
.for-touch { display: none }

@media (hover: none) and (pointer: coarse) {
  .for-mouse { display: none }
  .for-touch { display: inline }
}

.tools {
  grid-area: tools;
  display: grid;
  grid-template-columns: repeat(3, 1fr);
  gap: 0.4rem;
  padding: 0.75rem 1.25rem 1rem;
  border-top: 1px solid var(--rule);
}

.tools button { padding-inline: 0.3rem; white-space: nowrap }
.tools.charting { grid-template-columns: repeat(4, 1fr); gap: 0.3rem }
.tools.charting button { gap: 0.2rem; min-width: 0; padding-inline: 0.1rem; font-size: 0.8rem }
.ground-options { grid-column: 1 / -1; display: grid; grid-template-columns: 4fr 1fr; gap: inherit }
.terrains { display: grid; grid-template-columns: repeat(5, auto); gap: inherit }

.log {
  grid-area: log;
  display: grid;
  gap: 1rem;
  align-content: space-between;
  padding: 0.25rem 1.25rem 0.75rem;
  overflow-y: auto;
}

.log:has(.progress) { grid-template-rows: auto 1fr auto; align-items: start; gap: 0.7rem }
.progress { display: grid; gap: 0.4rem; font-size: 0.84rem }
.progress button { flex: 1 }
.progress p > * { display: block }

.boats { display: grid; gap: 0.5rem }

.slopes { display: grid; grid-template-columns: repeat(3, 1fr); gap: 0.4rem 1rem; margin: 0; font-size: 0.8rem; text-align: center }
.slopes figcaption { grid-column: 1 / -1; margin: 0; font-size: inherit; color: var(--faded-ink) }
.slopes svg { display: block; width: 100%; max-width: 6rem; margin: 0 auto 0.2rem; border-bottom: 2px solid #2b7fa0 }
.ground-sand { fill: #e6c67e }
.ground-clay { fill: #c9784a }
.turf { fill: #86bd5a }
.ground-rock { fill: #7f7f96 }

/* These match the sails in src/picture/settlers.stet. */
.crew-1 { --crew: #e2492f }
.crew-2 { --crew: #8a4fd0 }
.crew-3 { --crew: #d6338a }
.crew-4 { --crew: #1f8a5b }

.boat {
  padding: 0.55rem 0.7rem;
  border: 1px solid var(--rule);
  border-radius: 0.7rem;
  background: #fffcf4;
  transition: background 0.4s, border-color 0.4s;
}

.boat.settled { border-color: #8fc39a; background: #eef8e8 }
.boat header { display: flex; gap: 0.5rem; align-items: center; margin-bottom: 0.3rem }
.boat h3 { flex: 1; font: 700 1.05rem var(--font-heading) }

.sail {
  width: 1.4rem;
  padding: 0.25rem 0.2rem 0 0;
  border-radius: 0.1rem 100% 0.1rem 0.1rem;
  background: var(--crew);
  color: white;
  font-size: 0.8rem;
  font-weight: 700;
  text-align: center;
}

.state, .tally { font-size: 0.78rem; color: var(--faded-ink); white-space: nowrap }
.settled .state { font-weight: 700; color: #216b3a }
.boat ul { display: grid; gap: 0.2rem; padding: 0; font-size: 0.84rem; line-height: 1.3 }
.boat li { display: flex; gap: 0.45rem }
.boat li svg { flex: none; width: 1.05rem; height: 1.05rem; margin-inline: 0.15rem; color: #a3987e }
.boat .met svg { color: #21833f }
.need { flex: 1 }

/* The banner has a row of its own, off the sea, and stays in view as the page scrolls. */
.outcome { grid-area: outcome; position: sticky; inset-block: 0; z-index: 1 }

.banner {
  display: grid;
  grid-template: "title title stars" "words buttons buttons" / 1fr auto auto;
  gap: 0.15rem 0.5rem;
  align-items: center;
  padding: 0.35rem 1.25rem 0.4rem;
  border-block: 1px solid var(--rule);
  background: #fffcf4;
  font-size: 0.8rem;
  line-height: 1.25;
  animation: fade-in 0.5s ease-out;
}

.banner h2 { grid-area: title; font: 700 1.15rem var(--font-heading) }
.banner p { grid-area: words }
.banner .row { grid-area: buttons; --gap: 0.4rem; flex-wrap: nowrap }
.banner .stars { grid-area: stars; justify-self: end; font-size: 1.15rem }

/* A voyage that's over needs no count of casts, and that could hide the giant's head. */
.game:has(.banner) .casts { opacity: 0 }

@keyframes fade-in { from { opacity: 0 } }
@keyframes drop-in { from { opacity: 0; translate: 0 -1rem } }

.stars { display: flex; gap: 0.1em; color: #c9bc9c }
.stars svg { display: block; width: 1em; height: 1em }
.stars .earned svg { color: #c98a0e; fill: #ffc933 }

.leaflet { width: 40rem; max-width: calc(100vw - 1.5rem); background: var(--paper); color: var(--ink) }
.leaflet h2 { font: 700 1.45rem var(--font-heading) }
.leaflet header { display: flex; align-items: center; justify-content: space-between }

.leaflet.form { width: 26rem }
.wish { display: flex; flex-wrap: wrap; gap: 0.2rem 0.5rem }
.wish select { flex: 1; width: auto }
.wish input { width: 4.5rem }
.wish small { flex: 100%; color: var(--faded-ink) }

.help { font-size: 0.9rem }
.help dl { display: block; columns: 14rem; column-gap: 2rem }
.help dl > * { break-inside: avoid }
.leaflet[open] { display: grid; gap: 0.8rem }
.leaflet > * { margin: 0 }

.levels { display: grid; grid-template-columns: repeat(auto-fill, minmax(15rem, 1fr)); gap: 0.5rem }

.levels button {
  display: flex;
  gap: 0.5rem;
  align-items: center;
  justify-content: space-between;
  padding: 0.75rem 0.9rem;
  border: 1px solid var(--rule);
  border-radius: 0.7rem;
  background: #fffcf4;
}

.levels button:hover, .levels [aria-current="true"] { border-color: var(--primary); background: #e6f2f5 }
.levels .uncharted { grid-column: 1 / -1; flex-wrap: wrap; border-style: dashed }
.level-title { font: 700 1.05rem var(--font-heading) }
.leaflet section { display: grid; gap: 0.5rem; min-width: 0 }
.leaflet section h3 { font: 700 1.15rem var(--font-heading) }

.own-seas { outline: none }
.own-seas p { font-size: 0.9rem; color: var(--faded-ink) }
.own-sea { display: grid; grid-template-columns: minmax(0, 1fr) auto; gap: 0.3rem 0.5rem; align-items: center }
.own-sea .levels { display: contents }
.sea-link { padding: 0.3rem 0.5rem; overflow-x: auto; scrollbar-width: none; font-size: 0.75rem; white-space: nowrap; user-select: all }

/* A title or a name may be one long word. */
.heading h2, .boat h3, .level-title, .chart-a-sea button, dialog.confirm { overflow-wrap: anywhere }
.chart-a-sea button { max-width: 100%; height: auto; white-space: normal }

/* Only a large window has room for the banner in the sky. */
@media (min-width: 78rem) and (min-height: 44rem) {
  .outcome { grid-area: stage; place-self: start end; margin: 0.9rem }
  .readout { padding: 0.4rem 0.8rem; font-size: 1rem }
  .game:has(.banner) .sky { right: 18.5rem }

  .banner {
    display: flex;
    flex-direction: column;
    gap: 0.4rem;
    width: 17rem;
    padding: 0.9rem 0.6rem 1rem;
    border: none;
    border-radius: 0.8rem;
    background: var(--paper);
    box-shadow: 0 0.4rem 1.5rem rgb(18 48 63 / 0.3);
    font: inherit;
    text-align: center;
    animation-name: drop-in;
  }

  .banner h2 { font-size: 1.35rem }
  .banner .row { --gap: 0.5rem; margin-top: 0.3rem }
  .banner .stars { font-size: 1.6rem }
}

/* A short screen can't spare room for the heading, so that scrolls with the log, beside the sea. */
@media (max-height: 30rem) and (width > 36rem) {
  html { scroll-padding-bottom: 8rem }
  .game { grid-template-rows: auto auto 1fr auto; height: auto; min-height: 100dvh }
  .stage { position: sticky; top: 0; height: 100dvh }
  .heading { gap: 0.15rem; padding-block: 0.5rem }
  .heading h2 { font-size: 1.3rem }
  .story { font-size: 0.8rem }
  .tools { position: sticky; bottom: 0; padding-block: 0.4rem; background: var(--paper) }
}

/* On a narrow screen, the log runs on below the sea. */
@media (max-width: 50rem) and (orientation: portrait), (max-width: 36rem) {
  .game {
    grid-template:
      "heading" auto
      "stage" min(112vw, 70dvh)
      "tools" auto
      "outcome" auto
      "log" 1fr / minmax(0, 1fr);
    height: auto;
    min-height: 100dvh;
  }

  .heading { gap: 0.15rem; padding: 0.6rem 0.8rem }
  .heading h2 { font-size: 1.3rem }
  .story, .casts { font-size: 0.8rem }
  .sky { inset: 0.5rem 0.5rem auto }
  .casts { padding: 0.3rem 0.55rem 0.45rem }
  .casts strong { font-size: 0.95rem }
  .floats span { width: 0.55rem; height: 0.55rem }
  .banner { padding-inline: 0.8rem }
  .tools, .log { padding: 0.5rem 0.8rem }
}

/* A low sky has room for only one line of casts above the readout. */
@media (max-height: 36rem), (max-width: 24rem) {
  .sky { inset: 0.25rem 0.25rem auto; gap: 0.15rem }

  .casts {
    display: flex;
    gap: 0.5rem;
    align-items: center;
    max-width: 100%;
    padding: 0.05rem 0.5rem;
    font-size: 0.75rem;
    white-space: nowrap;
  }

  .casts strong { font-size: 0.85rem }
  .floats { gap: 1px; min-width: 0 }
  .floats span { width: 0.45rem; height: 0.45rem }
  .readout { padding: 0.15rem 0.5rem; font-size: 0.75rem }
}

/* On the smallest screens, a third line would reach the northern row. */
@media (max-height: 24rem) and (max-width: 36rem) {
  .readout { max-width: none }
}
