@import "stet/look";

@palette { color: #e8a450; gray: warm }

:root {
  --font-heading: "Iowan Old Style", "Palatino Linotype", Palatino, Georgia, "Liberation Serif", serif;
  --font-size: 15px;
  --slate: rgb(35 42 46);
  --meal: rgb(240 180 98);
  --flour: rgb(255 250 236);
}

body { background: #16140f }

main {
  display: grid;
  grid-template-columns: minmax(0, 1fr);
  gap: 1.1rem 2.75rem;
  max-width: 40rem;
  margin: 0 auto;
  padding: 1.25rem 1rem;
}

h1 { font: 400 2.1rem/1.1 var(--font-heading); color: var(--flour) }
h2 { margin: 0; font: italic 400 1.25rem/1.2 var(--font-heading); color: var(--meal) }
header p { margin-top: 0.35rem; color: var(--muted-foreground) }
footer { font-size: 0.8rem; color: var(--muted-foreground) }

section {
  display: grid;
  gap: 0.65rem;
  padding-top: 0.9rem;
  border-top: 1px dashed #ffffff26;
}

/* Chalk needs its dark ground, which a high-contrast theme or a printer would take away. */
.slate-frame, .timeline { forced-color-adjust: none; print-color-adjust: exact }

/* The poster is a school slate in a wooden frame. */
.slate-frame {
  position: relative;
  container-type: inline-size;
  padding: clamp(7px, 1.1vw, 14px);
  border-radius: 14px;
  background: linear-gradient(135deg, #8a6540, #6b4a2c 45%, #7d5a37 70%, #5a3d24);
  box-shadow: inset 0 1px 0 #ffffff30, 0 18px 50px #000a;
}

.poster {
  position: relative;
  aspect-ratio: 1;
  overflow: hidden;
  border-radius: 4px;
  background: var(--slate);
  box-shadow: 0 0 0 2px #2e1f12;
  fill: none;
  stroke-linejoin: round;
  touch-action: pan-y;
  user-select: none;
  -webkit-tap-highlight-color: transparent;
}

.poster :is(svg, .basket) {
  position: absolute;
  inset: 0;
  width: 100%;
  height: 100%;
  pointer-events: none;
  will-change: transform;
}

.poster.shakable { cursor: grab }
.poster.shakable.held { cursor: grabbing }

.invitation {
  position: absolute;
  inset: 74% 24% auto;
  font: italic max(1rem, 3.6cqw)/1.25 var(--font-heading);
  color: #e8ece8d0;
  text-align: center;
  text-wrap: balance;
  pointer-events: none;
}

.slate-frame.poised { box-shadow: 0 0 0 2px var(--meal), 0 0 44px #f0b46240 }

.last-tap {
  position: absolute;
  top: -0.7em;
  left: 50%;
  translate: -50%;
  padding: 0.2em 1em;
  border-radius: 1em;
  background: var(--meal);
  font: italic 1.1rem/1.3 var(--font-heading);
  color: #2e1f12;
  pointer-events: none;
}

label { position: relative }
label small { position: absolute; top: 0; right: 0 }
label:focus-within small { display: none }
/* No text-transform: it would make a ß two letters, and Chromium would lose its place in the text. */
input { font-size: 1rem; letter-spacing: 0.05em; color: var(--flour) }
label:first-of-type input { color: var(--meal) }
.covered input:not(:focus) { -webkit-text-security: disc }
.complaint, .hint { font-size: 0.85rem }
.hint + .hint { margin-top: -0.5rem }

.row.end { --gap: 1rem }

.timeline { width: 100%; background: var(--background); fill: none; stroke-linecap: round; stroke-linejoin: round }
.timeline .staff { stroke: #ffffff50; stroke-width: 1.5; stroke-dasharray: 0 5 }
.timeline .rocking { stroke: rgb(206 190 150); stroke-width: 1.5 }
.timeline .taps { stroke: var(--meal); stroke-width: 3 }
.timeline circle { fill: var(--flour) }

.save { min-width: 12rem; font-variant-numeric: tabular-nums }

.advice { color: var(--muted-foreground) }
.advice.poised { color: var(--meal); font-weight: 600 }

@media (hover: none) {
  kbd.shortcut { display: none }
}

/* On a wide screen the poster stays in view, and the steps run down beside it. */
@media (min-width: 56rem) {
  main {
    grid-template-columns: minmax(0, max(100dvh - 3rem, 24rem)) 26rem;
    grid-template-rows: repeat(4, auto) 1fr;
    justify-content: center;
    max-width: none;
    padding: 1.5rem;
  }

  main > * { grid-column: 2 }
  main > footer { align-self: end }
  .slate-frame { grid-area: 1 / 1 / -1; align-self: start; position: sticky; top: 1.5rem }
}
