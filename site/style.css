@import "stet/look";

/* ===== Colors and the page ===== */

@palette { color: #1757b0; gray: warm }

:root {
  --font-sans: Felt, "Comic Sans MS", cursive;
  --font-heading: var(--font-sans);
  --font-size: 1rem;
  --red: #c92f2f;
  --highlighter: #ffe36e;

  /* These have to agree with the colors of the same names in src/drawing/felt.stet. */
  --paper: #fdf9ec;
  --ink: #26304a;
  --pencil: #6f6a62;
  --navy: #1757b0;
  --moonlight: #fff0a8;
  --moon-shadow: #4b5578;

  /* These have to agree with map_width and map_height in src/drawing/course.stet. */
  --map-width: 1200;
  --map-height: 620;

  /* Uneven corners make a box look drawn by hand. */
  --wonky: 14px 5px 16px 6px / 6px 15px 5px 14px;
}

html, body { background: var(--paper); color: var(--ink); text-rendering: geometricPrecision }

main {
  display: grid;
  grid-template:
    "header header" auto
    "map    notes" auto
    "margin margin" minmax(220px, 1fr)
    / minmax(0, 1fr) 290px;
  gap: 8px 20px;
  /* The page is as wide as it can be while the map and the margin both fit in the window. */
  max-width: max(1100px, (100dvh - 305px) * var(--map-width) / var(--map-height) + 350px);
  min-height: min(100dvh, 75vw);
  margin: 0 auto;
  padding: 10px 20px 6px;
  background: none;
  color: inherit;
}

/* ===== Buttons ===== */

button {
  border: 2px solid var(--ink);
  border-radius: var(--wonky);
  background: var(--paper);
  color: var(--ink);
  box-shadow: none;
  font-size: 1rem;
}

button:hover:enabled { background: #fff3bd }
button[aria-pressed="true"], button[aria-pressed="true"]:hover { background: var(--highlighter) }

/* ===== The title, the date and the controls ===== */

header {
  grid-area: header;
  display: flex;
  flex-wrap: wrap;
  align-items: center;
  gap: 4px 24px;
}

h1 {
  margin: 0;
  color: var(--navy);
  font-size: 2rem;
  letter-spacing: 0;
  rotate: -1deg;
}

.today {
  flex: 1 0 14rem;
  min-width: 0;
  display: flex;
  align-items: baseline;
  gap: 10px;
  margin: 0;
  white-space: nowrap;
}

.today strong { font-size: 1.3rem }
.today span { color: var(--pencil) }

.controls, .paces { display: flex; align-items: center; gap: 10px }
.paces { gap: 0 }
.paces button { padding-inline: 9px }
.paces button[aria-pressed="false"] { border-color: transparent }
[role="tooltip"] kbd::before { content: "key " }

/* ===== The map ===== */

.map-window {
  grid-area: map;
  align-self: start;
  overflow: auto hidden;
  border: 2.5px solid var(--ink);
  border-radius: var(--wonky);
}

.map {
  position: relative;
  aspect-ratio: var(--map-width) / var(--map-height);
  container-type: inline-size;
}

.map > canvas { position: absolute; inset: 0; width: 100%; height: 100% }
#action, #markers { pointer-events: none }
.aiming { cursor: pointer }

/* ===== The bends' names, and their peeks ===== */

.bend { position: absolute; translate: -50% -50% }

.bend button {
  gap: 0.15em;
  height: auto;
  min-height: 0;
  padding: 0.1em 0.35em;
  border-color: transparent;
  background: none;
  color: var(--navy);
  font-size: max(1.3cqw, 11px);
  font-weight: 700;
  line-height: 1.2;
  white-space: nowrap;
}

.bend button:hover:enabled, .bend button[aria-expanded="true"] {
  border-color: var(--navy);
  background: var(--highlighter);
}

.bend svg { width: 0.9em; height: 0.9em; stroke-width: 3 }
.peek { --popover-width: 268px }

.peek > * {
  padding: 8px 12px;
  border: 2px solid var(--ink);
  border-radius: var(--wonky);
  background: #fffefa;
  color: var(--ink);
}

/* src/drawing/section.stet draws at this size. */
.peek canvas { display: block; width: 240px; height: 120px }
.peek p { margin: 6px 0 0; font-size: 0.95rem; line-height: 1.25 }
#peeked { margin: 0 0 4px; color: var(--red); font-size: 0.85rem }

/* ===== The banner for slowing down ===== */

/* It hangs in a corner of the sky, above the tallest steeple. */
.whisper {
  grid-area: map;
  place-self: start;
  z-index: 1;
  margin: 7px 7px 0;
  padding: 2px 10px;
  line-height: 1.25;
  border: 2px solid var(--ink);
  border-radius: var(--wonky);
  background: var(--highlighter);
  font-weight: 700;
  rotate: -1deg;
}

/* ===== The margin ===== */

.margin {
  grid-area: margin;
  display: grid;
  grid-template: auto minmax(180px, 1fr) / minmax(0, 1fr) auto;
  gap: 4px 16px;
}

#thought { justify-self: start; margin: 0; color: var(--navy); font-weight: 700 }

#thought.eureka {
  border-radius: var(--wonky);
  background: var(--highlighter);
  box-shadow: 0 0 0 4px var(--highlighter);
}

.key {
  display: flex;
  flex-wrap: wrap;
  align-items: center;
  gap: 6px 12px;
  margin: 0;
  padding: 0;
  list-style: none;
  font-size: 0.9rem;
}

.key li {
  margin: 0;
  padding-left: 4px;
  border-left: 6px solid;
  border-radius: 3px;
  line-height: 1.1;
}

.fringe { grid-column: 1 / -1; position: relative }
.fringe canvas { position: absolute; inset: 0; width: 100%; height: 100% }

/* ===== The notes: the slip and the notebook ===== */

/* The column is as tall as the map, and the notebook scrolls in whatever room is left. */
.notes {
  grid-area: notes;
  display: flex;
  flex-direction: column;
  gap: 10px;
  contain: size;
  line-height: 1.3;
}

.notes h2 {
  margin: 0;
  font-size: 1rem;
  font-weight: 700;
  letter-spacing: 0;
  white-space: nowrap;
}

.notes p { margin: 0 }

.slip {
  display: grid;
  gap: 4px;
  padding: 10px 12px;
  background: #fff2b3;
  box-shadow: 1px 2px 5px rgb(80 60 0 / 0.25);
  rotate: 0.6deg;
  font-size: 0.95rem;
}

.slip label { gap: 2px; color: var(--red); font-size: inherit }
.slip input { width: 100% }
#verdict { color: var(--navy) }
#parties { font-weight: 700 }

.next-party {
  display: flex;
  flex-wrap: wrap;
  align-items: center;
  justify-content: space-between;
  gap: 2px 4px;
}

.next-party button { height: auto; min-height: 28px; padding: 0 6px; font-size: 0.9rem }

.notebook {
  flex: 1;
  display: grid;
  align-content: start;
  gap: 9px;
  min-height: 0;
  padding-bottom: 20px;
  overflow: hidden auto;
  scrollbar-width: thin;
  mask: linear-gradient(to top, transparent, black 24px);
}

.notebook article { padding-left: 8px; border-left: 5px solid; border-radius: 4px }

.notebook h3 {
  display: flex;
  justify-content: space-between;
  margin: 0;
  padding-right: 4px;
  font-size: 0.9rem;
  font-weight: 400;
  letter-spacing: 0;
}

.ending { color: var(--pencil); font-size: 0.9rem }
.remark { color: var(--navy); font-size: 1.05rem; rotate: -0.7deg }
.remark.party { color: var(--red) }

/* A pointer that's on a stroke can't scroll the notebook, so the slip makes room for a party's
   entry. */
.notes:has(article:only-of-type .party) .slip { overflow: hidden }
.notebook:has(article:only-of-type .party) { flex: 1 0 auto }

/* ===== Keeping your place, Plan a party and Start over ===== */

.keeping {
  display: grid;
  grid-template-columns: auto auto;
  align-items: center;
  font-size: 0.9rem;
  line-height: 1.25;
}

#trouble { grid-column: 1 / -1 }
#trouble p { margin: 0 0 4px; color: var(--red); font-weight: 700 }

#plan {
  justify-self: start;
  padding-inline: 10px;
  border-color: var(--red);
  color: var(--red);
  font-weight: 700;
}

#start-over {
  justify-self: end;
  height: auto;
  min-height: 28px;
  padding: 0 6px;
  border-color: transparent;
  color: var(--pencil);
  font-size: inherit;
  text-decoration: underline;
}

dialog.confirm {
  border: 2px solid var(--ink);
  border-radius: var(--wonky);
  background: var(--paper);
  color: var(--ink);
}

.confirm-buttons .danger { border-color: var(--red); color: var(--red) }

/* ===== The almanac ===== */

/* It hangs from its top, so that the dates don't move as the list of parties grows. */
dialog.almanac {
  --drop: max(4px, 50dvh - 340px);
  margin-top: var(--drop);
  width: min(560px, 100vw - 8px);
  max-width: none;
  max-height: calc(100dvh - var(--drop) - 4px);
  scroll-padding-block: 3rem;
  padding: 12px clamp(5px, 2vw, 16px);
  border: 2.5px solid var(--ink);
  border-top: 9px solid var(--red);
  border-radius: var(--wonky);
  background: var(--paper);
  color: var(--ink);
  line-height: 1.25;
}

.almanac > * { margin: 0 0 8px }

.months {
  position: sticky;
  top: -12px;
  z-index: 2;
  background: var(--paper);
  display: flex;
  align-items: center;
  gap: 6px;
}

.months h2 {
  flex: 1;
  margin: 0;
  color: var(--navy);
  font-size: clamp(1.1rem, 5vw, 1.6rem);
  letter-spacing: 0;
  text-align: center;
  rotate: -1deg;
}

.months small { color: var(--pencil); font-size: 0.85rem; font-weight: 400; white-space: nowrap }
.months button { width: 40px; height: 40px; padding: 0 }
.months button:last-child { border-color: transparent }

/* February has a blank row, so that the buttons stay put from month to month. */
.dates {
  display: grid;
  grid-template: repeat(5, 1fr) / repeat(7, minmax(0, 1fr));
  gap: clamp(1px, 0.5vw, 4px);
  font-size: clamp(0.75rem, 3vw, 0.9rem);
}

.dates button {
  position: relative;
  display: flex;
  flex-direction: column;
  align-items: center;
  justify-content: start;
  gap: 0;
  min-width: 0;
  height: auto;
  min-height: 6.4em;
  padding: 1px;
  border: 1.5px solid var(--pencil);
  font-size: inherit;
  font-weight: 400;
  line-height: 1.1;
}

.dates button:nth-child(2n) { border-radius: 5px 13px 6px 12px / 12px 5px 14px 6px }
.dates button:focus-visible { z-index: 1 }
.dates b { align-self: start; min-width: 1.55em; border: 2px solid transparent; font-size: 1.2em }
.dates time { color: var(--navy) }
.dates em { color: var(--red); font-size: 0.85em; font-style: normal; font-weight: 700 }
.dates .moon { position: absolute; top: 0.3em; right: 0.2em }

.dates [aria-current] b, .ring {
  border: 2px solid var(--red);
  border-radius: 55% 45% 52% 48% / 46% 56% 44% 54%;
  color: var(--red);
}

.moon, .ring { width: 1em; height: 1em }
.moon { border: 1.5px solid var(--ink); border-radius: 50% }
.moon.new { background: var(--moon-shadow) }
.moon.full { background: var(--moonlight) }

.legend {
  display: flex;
  flex-wrap: wrap;
  gap: 2px 10px;
  padding: 0;
  color: var(--pencil);
  font-size: 0.8rem;
}

.legend li { display: flex; align-items: center; gap: 3px; margin: 0 }
.dates svg, .legend svg { flex: none; width: 1em; height: 1em; color: var(--red) }

/* In a short window it stays in sight, whichever date was pressed. */
#notice {
  position: sticky;
  bottom: -12px;
  z-index: 2;
  min-height: 2lh;
  background: var(--paper);
  color: var(--red);
  font-size: 0.95rem;
  font-weight: 700;
}

.almanac h3 { margin: 0; font-size: 0.9rem; font-weight: 400; letter-spacing: 0 }

.almanac .booked {
  display: grid;
  grid-template-columns: repeat(3, 1fr);
  gap: 4px;
  margin: 4px 0 0;
  padding: 0;
  outline: none;
  font-size: 0.9rem;
}

.booked li {
  display: flex;
  flex-wrap: wrap;
  align-items: center;
  justify-content: center;
  margin: 0;
  padding: 2px 0;
  border-radius: var(--wonky);
  background: var(--highlighter);
  white-space: nowrap;
}

.booked span { padding: 0 6px; color: var(--navy); line-height: 32px }

.booked button {
  height: 32px;
  min-height: 0;
  padding: 0 6px;
  border: 0;
  background: none;
  font-size: inherit;
  text-decoration: underline;
}

/* ===== Large text ===== */

/* This holds just when the browser's font is larger than the usual 16 pixels. No media query asks
   about the font, but in one, 1em is the size that the browser is set to. `width` and 100vw are
   both the window's width, so they cancel, and leave 16.5px < 1em. The half pixel allows for
   rounding. */
@media (width < calc(100vw + 1em - 16.5px)) {
  /* The notes go on down beside the margin, and take whatever height they need. */
  main {
    grid-template:
      "header header" auto
      "map    notes" auto
      "margin notes" 1fr
      / minmax(0, 1fr) 18.125rem;
    max-width: max(68.75rem, (100dvh - 19rem) * var(--map-width) / var(--map-height) + 22rem);
  }

  .notes { contain: none }
  .margin { align-self: start; grid-template: auto auto 180px / minmax(0, 1fr) }
  .notebook { contain: size; min-height: 14rem }

  /* Whatever doesn't fit on its line goes on to the next. */
  .controls, .paces, .keeping, .notebook h3 { display: flex; flex-wrap: wrap }
  .today { flex-basis: min(16rem, 100%) }
  .notes h2 { white-space: normal }
  .keeping { justify-content: space-between; gap: 4px }
  #trouble { flex-basis: 100% }
  .almanac .booked { grid-template-columns: repeat(auto-fit, minmax(6.5rem, 1fr)) }

  /* Her opening remark is tall enough that its slant would cut off a corner. */
  .notebook > .remark { margin-inline: 4px }
  .peek { --popover-width: min(16.75rem, 100vw - 32px) }
  .peek canvas { margin-inline: auto }

  /* A week has to stay on one row, so on a phone the almanac's figures can only be so large. */
  dialog.almanac { width: min(35rem, 100vw - 8px) }
  .dates { font-size: min(0.9rem, 3.75vw) }
  .months h2 { font-size: min(1.6rem, 6vw) }

  /* The clock goes under every date, and not just the long ones, so that the buttons stay put. */
  @media (width < 18em) {
    .today { flex-direction: column; gap: 0 }
    .paces { display: contents }
  }
}

/* ===== Narrow windows ===== */

/* The map needs 790 pixels with its gaps, and the notes need their column. */
@media (width < max(1080px, 790px + 18.125em)) {
  main {
    grid-template: "header" "map" "keeping" "margin" / minmax(0, 1fr);
    padding: 10px 10px 20px;
  }

  .notes { display: contents }
  /* Just under the map it's on the first screen, and the notes can't push it about. */
  .keeping { grid-area: keeping }
  .notebook { contain: none; min-height: 0; mask: none }
  .margin { grid-template: auto auto 170px / minmax(0, 1fr); gap: 8px }
}

@media (width < 760px) {
  h1 { font-size: 1.7rem }
  .controls { flex: 1 0 100%; flex-wrap: wrap; justify-content: space-between; gap: 4px 2px }
  .controls button { padding-inline: 5px; font-size: 0.85rem }
  .map { width: 760px }
  .whisper { font-size: 0.85rem }
  /* Her longest thought takes two lines, and the fringe shouldn't jump when she has it. */
  #thought { min-height: 2lh; line-height: 1.25 }
}
