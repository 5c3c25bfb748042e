@import "stet/look";

@palette { color: #14688f; gray: warm }

:root {
  --font-heading: "Iowan Old Style", "Palatino Linotype", Palatino, Georgia, serif;
  --paper: #fbf3e0;
  --ink: #12303f;
  --faded-ink: #566269;
  --rule: #e3d5b4;
}

/* The sea fills the window, with the log of the voyage down its right side. */
.game {
  display: grid;
  grid-template:
    "stage heading" auto
    "stage boats" minmax(0, 1fr)
    "stage tools" auto / minmax(0, 1fr) 22.5rem;
  height: 100dvh;
  background: var(--paper);
  color: var(--ink);
}

.game :is(h1, h2, h3, p, ul) { margin: 0 }

.stage { grid-area: stage; position: relative; overflow: hidden; background: #14587f }

.stage canvas {
  position: absolute;
  width: 100%;
  height: 100%;
  cursor: pointer;
  touch-action: none;
}

.heading { grid-area: heading; display: grid; gap: 0.4rem; padding: 1.1rem 1.25rem 0.75rem }
.heading h1 { font-size: 1rem; font-style: italic; font-weight: 400; color: var(--faded-ink) }
.heading h2 { font-size: 1.7rem; line-height: 1.15 }
.story { font-size: 0.9rem; color: var(--faded-ink) }

.casts {
  position: absolute;
  inset: 0.9rem 0.9rem auto auto;
  display: grid;
  gap: 0.3rem;
  justify-items: end;
  padding: 0.5rem 0.8rem 0.65rem;
  border-radius: 0.8rem;
  background: rgb(251 243 224 / 0.92);
  pointer-events: none;
}

.casts strong { font-size: 1.15rem }

/* Each cast is a fishing float. */
.floats { display: flex; gap: 3px }

.floats span {
  width: 0.75rem;
  height: 0.75rem;
  border: 1px solid var(--ink);
  border-radius: 50%;
  background: linear-gradient(#e8563c 50%, white 50%);
  transition: opacity 0.3s, scale 0.3s;
}

.floats .spent { opacity: 0.2; scale: 0.6 }

.readout {
  position: absolute;
  inset: auto 0 0;
  display: flex;
  flex-wrap: wrap;
  gap: 0 0.75rem;
  justify-content: center;
  padding: 0.6rem;
  color: white;
  text-align: center;
  text-shadow: 0 1px 3px var(--ink);
  pointer-events: none;
}

.for-touch { display: none }

@media (hover: none) and (pointer: coarse) {
  .for-mouse { display: none }
  .for-touch { display: inline }
}

.tools {
  grid-area: tools;
  display: grid;
  grid-template-columns: repeat(3, 1fr);
  gap: 0.4rem;
  padding: 0.75rem 1.25rem 1rem;
  border-top: 1px solid var(--rule);
}

.tools button { padding-inline: 0.3rem; white-space: nowrap }
