@import "stet/look";

@palette { color: #f3bd3f }

:root {
  --font-sans: ui-rounded, "Arial Rounded MT Bold", "Trebuchet MS", system-ui, sans-serif;
  --font-heading: var(--font-sans);
  --stalls: #24142a;
  --plum: #432649;
  --teal: #14494f;
  --gold: #f3bd3f;
  --cream: #faeed1;
  --lilac: #cdb3d2;
  --clay-edge: inset 2px 3px 4px #ffffff30, inset -2px -4px 5px #00000055, 1px 4px 6px #00000066;
}

main {
  display: grid;
  grid-template: minmax(max(200px, 40svh), 1fr) auto / minmax(0, 1fr);
  min-height: 100dvh;
  background: var(--stalls);
  color: var(--cream);
}

.stage { position: relative }
.stage canvas { position: absolute; inset: 0; width: 100%; height: 100% }
#show { touch-action: none; user-select: none; -webkit-user-select: none }
#show.within-reach { cursor: grab }
#show.sliding { cursor: ew-resize }
#show.held { cursor: grabbing }

@keyframes shake {
  20% { translate: 0 7px }
  60% { translate: 0 -3px }
}

@media (prefers-reduced-motion: no-preference) {
  .shaking { animation: shake 180ms ease-out }
}

/* No row's height depends on what it says now, so the stage never changes size under a hand. */
footer {
  position: relative;
  display: grid;
  grid-template: minmax(2.6rem, auto) auto / minmax(0, 1fr) auto;
  align-items: center;
  gap: 0.6rem 1rem;
  width: min(100%, 72rem);
  margin-inline: auto;
  padding: 0.6rem 0.9rem 0.8rem;
}

.caption-room { display: grid; align-items: center; font-size: 1rem; line-height: 1.25 }
.caption-room::before { content: attr(data-longest); grid-area: 1 / 1; visibility: hidden }
.caption { grid-area: 1 / 1; margin: 0 }

.controls { display: flex; gap: 0.5rem }
.tricks { display: grid; flex: auto; gap: inherit }
.tricks > div { grid-area: 1 / 1; display: flex; gap: inherit }
.tricks button { flex: auto }

/* A pointer needs no help with two of the tricks, so they take the throws' place only while the
   keyboard is on them. */
.for-keyboards:not(:focus-within), .tricks:has(.for-keyboards:focus-within) .throws { clip-path: inset(50%) }

.controls button {
  min-height: 2.5rem;
  border: 0;
  border-radius: 1.1rem 0.9rem 1.2rem 0.8rem;
  background: var(--gold);
  box-shadow: var(--clay-edge);
  color: var(--stalls);
  font-weight: 700;
  white-space: nowrap;
}

.controls button:hover { background: #ffd262; color: var(--stalls) }
.controls .sound { flex: none; width: 2.6rem; padding: 0; background: var(--plum); color: var(--cream) }
.controls .prop { background: var(--plum); color: var(--cream) }
.controls .prop:hover { background: #5c3564; color: var(--cream) }
.controls .prop[aria-pressed="true"] { background: var(--cream); color: var(--stalls) }
.controls button:active { scale: 1.04 0.92 }

.playbill {
  grid-column: 1 / -1;
  display: grid;
  grid-template-columns: repeat(4, minmax(0, 1fr));
  grid-auto-rows: 6.6rem;
  gap: 0.6rem;
  margin: 0;
  padding: 0;
  outline: 0;
  list-style: none;
}

.playbill li { margin: 0; padding: 0.4rem 0.75rem; border-radius: 1rem 1.3rem 0.9rem 1.2rem }

.vacant {
  display: grid;
  place-items: center;
  border: 2px dashed var(--plum);
  color: var(--lilac);
  font-size: 0.85rem;
  text-align: center;
}

.lesson {
  container-type: size;
  position: relative;
  display: grid;
  grid-template: auto auto minmax(0, 1fr) / minmax(0, 1fr);
  background: var(--plum);
  box-shadow: var(--clay-edge);
  white-space: nowrap;
}

.lesson[aria-current="true"] { box-shadow: 0 0 0 2px var(--gold), var(--clay-edge) }
.lesson h2 { justify-self: start; margin: 0; font-size: 0.9rem; line-height: 1.25 }
.lesson small { color: var(--lilac); font-size: 0.72rem; line-height: 1.2 }
.lesson button { position: absolute; top: 0.15rem; right: 0.15rem; border-radius: 50%; color: var(--lilac) }
.lesson .star { right: 2.9rem }
.star svg { width: 1.15rem; height: 1.15rem }

/* Gold is kept for the card that she's dancing. */
.starred { background: var(--teal) }
.starred .star { background: none; color: var(--cream) }
.starred .star svg { fill: currentColor }

.lesson > svg { width: 100%; height: 100% }
.lesson line { stroke: var(--gold); stroke-width: 2; stroke-linecap: round }
.staff { stroke: #ffffff18 }
.tap { stroke: var(--stalls); stroke-width: 0.7 }
.tap.to-come { opacity: 0.4 }
.extra { fill: #f5202a; stroke: var(--cream); stroke-width: 1.2 }

/* Widths are in rems, so that larger text gets the layout of a smaller window. A finger is steered
   to any button that it touches, so each layout keeps a title over 10 pixels from them all. */

/* The title needs the top of a narrow card, so the star goes in the corner below the ×. */
@media (max-width: 62.5rem) {
  .lesson .star { top: auto; right: 0; bottom: 0; width: 2.55rem; height: 2.25rem; min-height: 0 }
  .lesson > svg { width: calc(100% - 1.8rem) }
}

@media (max-width: 56.25rem) {
  .caption-room { font-size: 0.85rem }
  .playbill li { padding-inline: 0.55rem }
  .lesson h2 { font-size: 0.72rem }
  .controls { gap: 0.35rem }
  .controls > button, .throws button { max-width: 4.6rem }
  .for-keyboards { contain: inline-size }
  .controls button { padding-inline: 0.4rem; font-size: 0.75rem; line-height: 1; white-space: normal }
}

@media (max-width: 45rem) and (orientation: portrait), (width < 35.5rem) {
  footer { grid-template: minmax(2.2rem, auto) minmax(2.6rem, auto) auto / minmax(0, 1fr); padding-inline: 0.6rem }
  .caption-room { text-align: center }
  .controls button { flex: auto; min-width: min-content; max-width: none; padding-inline: 0.3rem }
  .playbill { grid-template-columns: repeat(2, minmax(0, 1fr)); grid-auto-rows: 5.2rem }
}

@media (max-width: 22.5rem) {
  .controls { gap: 0.2rem }
  .controls button { padding-inline: 0.2rem; font-size: 0.7rem }
}

@media (width < 20rem) {
  .controls { flex-wrap: wrap }
  .tricks { flex-basis: 100% }
}

@media (max-width: 18rem) {
  .playbill { grid-template-columns: minmax(0, 1fr) }
}

@media (max-height: 520px) and (min-width: 35.5rem) {
  main { grid-template-rows: minmax(170px, 1fr) auto }
  footer { grid-template-rows: minmax(2.2rem, auto) auto; gap: 0.35rem 0.6rem; padding-block: 0.3rem }
  .caption-room { font-size: 0.75rem }
  .controls button { min-height: 0; height: 2.1rem }
  .playbill { grid-auto-rows: 4.1rem }
  .lesson h2, .vacant { font-size: 0.72rem; line-height: 1.25 }
  .lesson small { visibility: hidden; height: 0 }
}

/* A card that's narrower still, or low, gives its whole top to the title, and has the star and the
   × on either side of the score. */
@container (width < 9.1rem) or (height < 4rem) {
  .lesson :is(.star, .forget) { top: auto; bottom: 0; width: 2.25rem; height: 2rem; min-height: 0 }
  .lesson .star { right: auto; left: 0 }
  .lesson .forget { right: 0 }
  .lesson > svg { justify-self: center; width: calc(100% - 3rem) }
}
