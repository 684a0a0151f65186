@import "stet/look";
@palette { color: #f2b84b; gray: cool }

:root {
  --font-size: 14px;
  --night-rgb: 5 13 27;
  --night: rgb(var(--night-rgb));
  --past: #c9a7ff;
  --star: #7cff59;
}

html, body { height: 100%; margin: 0; overflow: hidden; background: #071427; }

/* ## The stage */

#stage { grid-area: stage; width: 100%; height: 100%; touch-action: none; cursor: crosshair; }
#stage[data-tool=look] { cursor: grab; }
#stage:focus-visible { outline-offset: -3px; }
.keyboard { grid-area: stage; display: none; position: relative; pointer-events: none; }
.keyboard.up { display: block; }

.cursor {
  position: absolute;
  z-index: 1;
  width: 14px;
  height: 14px;
  translate: -50% -50%;
  border: 2px solid white;
  border-radius: 50%;
  box-shadow: 0 0 0 2px var(--night);
}

#keys {
  position: absolute;
  inset: auto 0 8px;
  width: fit-content;
  margin: 0 auto;
  padding: 2px 10px;
  border-radius: 6px;
  font-size: 12px;
  background: rgb(var(--night-rgb) / 81.6%);
}

.looking-back {
  grid-area: stage;
  container-type: inline-size;
  pointer-events: none;
  box-shadow: inset 0 0 0 2px var(--past), inset 0 0 36px #9a63ff70;
}

.looking-back p {
  width: fit-content;
  margin: 0 auto;
  padding: 1px 12px 2px;
  border-radius: 0 0 8px 8px;
  font-size: 12px;
  color: #1b0d38;
  background: var(--past);
}

/* A narrow stage only has room for the caption's first sentence. */
@container (width <= 560px) {
  .looking-back span { display: none; }
}

.no-gpu { grid-area: stage; place-self: center; }

/* ## The panel */

aside {
  grid-area: panel;
  display: flex;
  flex-direction: column;
  gap: 14px;
  padding: 20px;
  overflow-y: auto;
  background: var(--night);
  border-right: 1px solid #16283f;
}

aside h1 { margin: 0 0 6px; font: 400 27px/1.1 Georgia, serif; color: #fbeed2; }
aside p, figure { margin: 0; }
aside .stack { --gap: 10px; }
aside button, progress { width: 100%; }
figcaption { margin-top: 6px; font-size: 12px; }

[data-standing=safe] { --tone: #7fe0b0; }
[data-standing=endangered] { --tone: #ffd670; }
[data-standing=extinct] { --tone: #ff6673; }
.verdict { min-height: 3em; padding-left: 10px; border-left: 3px solid; color: var(--tone); }

.portrait { position: relative; aspect-ratio: 1; overflow: hidden; border-radius: 8px; }
.portrait > * { position: absolute; inset: 0; width: 100%; height: 100%; }

.portrait ol {
  display: grid;
  grid-template: repeat(6, 1fr) / repeat(6, 1fr);
  margin: 0;
  padding: 0;
  list-style: none;
  outline: none;
  cursor: pointer;
  touch-action: manipulation;
  user-select: none;
}

.portrait li {
  position: relative;
  display: flex;
  align-items: end;
  justify-content: end;
  min-width: 0;
  margin: 0;
  padding: 2px;
  box-shadow: inset 0 0 0 .5px var(--night);
  transition: background-color .4s;
}

.portrait span {
  position: relative;
  padding: 0 3px;
  border-radius: 3px;
  font-size: 10px;
  line-height: 13px;
  white-space: nowrap;
  color: white;
  background: rgb(var(--night-rgb) / 69%);
}

.portrait [data-standing=endangered] { background-color: rgb(var(--night-rgb) / 50%); }
.portrait [data-standing=endangered] span { color: #201500; background: var(--tone); }
.portrait [data-standing=extinct] {
  --stroke: transparent 48%, var(--tone) 49% 51%, transparent 52%;
  background:
    linear-gradient(45deg, var(--stroke)), linear-gradient(-45deg, var(--stroke)), #2b0710;
}

/* The star stands above the count, and between the cross's upper arms. */
.portrait [aria-selected=true] {
  box-shadow: inset 0 0 0 1px var(--star), inset 0 0 0 2px var(--night);
}

.portrait svg {
  position: absolute;
  top: .5px;
  left: 25%;
  width: 50%;
  height: min(50%, 100% - 8.5px);
  fill: var(--star);
  stroke: var(--night);
}

.portrait [data-standing=extinct] svg { height: 40%; stroke: none; }
.portrait ol:focus-visible .current { z-index: 1; outline: 2px solid white; outline-offset: -2px; }

/* ## The tools */

main > footer {
  grid-area: tools;
  container-type: inline-size;
  display: flex;
  flex-wrap: wrap;
  align-items: center;
  justify-content: center;
  gap: 4px 8px;
  padding: 6px;
  background: var(--night);
  border-top: 1px solid #16283f;
}

.hint { flex: 100%; margin: 0; font-size: 12px; text-align: center; }
.pace { --gap: 2px; }

@container (width <= 720px) {
  .segmented svg { display: none; }
  .segmented button { padding-inline: 9px; }
}

/* The hint moves beside the pace, and has room for three lines so that a longer one doesn't move
   the stage. */
@container (width <= 560px) {
  .segmented { flex: 100%; }
  .segmented button { flex: auto; min-width: 0; min-height: 30px; padding: 0 4px; font-size: 13px; }
  .pace button { width: 32px; min-width: 0; height: 33px; min-height: 0; }

  .hint {
    flex: 1;
    align-content: center;
    height: 3lh;
    font-size: 10px;
    line-height: 11px;
    text-align: start;
  }
}

/* ## The timeline */

.timeline {
  grid-area: timeline;
  container-type: inline-size;
  display: grid;
  grid-template: auto auto minmax(0, 1fr) / auto auto;
  align-items: center;
  justify-content: space-between;
  padding: 6px 16px;
  background: var(--night);
  border-top: 1px solid #16283f;
  font-size: 13px;
  font-variant-numeric: tabular-nums;
}

.figures { display: flex; align-items: baseline; gap: 1.1em; margin: 0; white-space: nowrap; }
#clock { min-width: 2.3em; font: 400 2em/1.2 Georgia, serif; color: #fbeed2; }
.copies { color: #7fd8ff; }
.rarest { color: #ffd670; }

.figures :is(.copies, .rarest)::before {
  content: "";
  display: inline-block;
  width: 1em;
  height: 3px;
  margin-right: .4em;
  border-radius: 2px;
  vertical-align: middle;
  background: currentColor;
}

.figures small { color: #ff8f7a; }

.figures small::before, .change::before {
  content: "";
  display: inline-block;
  width: 6px;
  height: 6px;
  margin: 0 6px 1px 0;
  rotate: 45deg;
  background: #ff8f7a;
}

.results {
  display: grid;
  grid-template-columns: auto auto;
  gap: 0 1em;
  margin: 0;
  padding: 0;
  list-style: none;
  line-height: 1.2;
  white-space: nowrap;
}

.results li { display: contents; }
.result { grid-column: 1; color: #b9c6d8; }
.result.met { color: #7fe0b0; }
.last-result { color: #8595ab; }

/* The margins hold the scales' labels, and take taps too. */
#chart {
  grid-area: 3 / 1 / auto / -1;
  place-self: stretch;
  position: relative;
  min-height: 0;
  margin: 1em 1.2em 1.4em 3.5em;
  font-size: .85em;
  background: linear-gradient(#071427, #0a2238);
  border-bottom: 1px solid #35587a;
  cursor: ew-resize;
  touch-action: none;
  user-select: none;
}

#chart:focus-visible { outline-width: 1px; outline-offset: 0; }
#chart::before { content: ""; position: absolute; inset: -1em -1.2em -1.4em -3.5em; }
#chart > *, .playhead > * { position: absolute; pointer-events: none; }
#chart svg { inset: 0; width: 100%; height: 100%; overflow: visible; }

#chart :is(line, polyline) {
  fill: none;
  stroke-linecap: round;
  stroke-linejoin: round;
  vector-effect: non-scaling-stroke;
}

#chart line { stroke: #7fd8ff12; }
#chart polyline { stroke: currentColor; stroke-width: 2px; }
#chart polygon { fill: currentColor; opacity: .3; mask-image: linear-gradient(black, #0002); }
#chart .last-try { opacity: .45; }
#chart .last-try polyline { stroke-width: 1.25px; }
#chart .last-try polygon { display: none; }
.copies-label, .second-label { line-height: 1; white-space: nowrap; color: #8595ab; }
.copies-label { right: calc(100% + .6em); translate: 0 50%; }
.second-label { top: calc(100% + .4em); translate: -50%; }
.change { inset-block: 0; border-left: 1px dotted #ff8f7a80; }
.change::before { position: absolute; top: -3px; left: -3.5px; }
.playhead { inset-block: 0; width: 1px; background: #fbeed260; }

.playhead > * {
  left: 50%;
  width: 7px;
  height: 7px;
  border-radius: 50%;
  translate: -50% 50%;
  background: currentColor;
  box-shadow: 0 0 8px 2px;
}

.out-of-reach {
  inset: 0 auto 0 0;
  background: repeating-linear-gradient(-45deg, #8595ab40 0 1px, var(--night) 1px 6px);
  box-shadow: 1px 0 #8595ab;
}

#chart p {
  z-index: 1;
  bottom: .5em;
  margin: 0 .5em;
  padding: 0 .3em;
  border-radius: 3px;
  line-height: 1.2;
  white-space: nowrap;
  color: #b9c6d8;
  background: rgb(var(--night-rgb) / 75.3%);
}

.future { inset: 0; background: #9a63ff28; }
.past #clock { color: var(--past); }
.past .playhead { width: 2px; margin-left: -1px; background: var(--past); }

@container (width <= 640px) {
  .figures small { display: none; }
}

@container (width <= 440px) {
  .figures, .results { grid-column: 1 / -1; }
  .figures { gap: .7em; }
  #clock { font-size: 1.6em; }
  .results { justify-content: start; column-gap: .7em; }
}

/* ## The layouts

   A window gets the first of these that describes it. Sizes are in pixels, and a square window is
   portrait. src/layout.tests tries both sides of each limit.

   Scrolling   under 480 wide and under 480 tall
   Upright     under 480 wide, or portrait and up to 820 wide
   Sideways    up to 700 wide, or up to 520 tall
   Compact     up to 960 wide, or up to 620 tall
   Wide        any other

   Each query below narrows the one that it's in, and a layout adds to the rules around it. */

/* Wide: the panel is on the left, and the tools and the timeline are under the sea. The timeline's
   height doesn't depend on what it says, so the stage never moves. */
main {
  position: fixed;
  inset: 0;
  display: grid;
  grid-template:
    "panel stage" minmax(0, 1fr)
    "panel tools" auto
    "panel timeline" var(--timeline)
    / 296px minmax(0, 1fr);
  --timeline: clamp(124px, 23dvh, 200px);
  background: #071427;
}

/* Compact: as Wide, with a narrower panel and smaller type. */
@media (width <= 960px) or (height <= 620px) {
  main { grid-template-columns: 200px minmax(0, 1fr); }
  aside { gap: 6px; padding: 8px 12px; font-size: 12px; }
  aside h1 { margin: 0; font-size: 19px; }
  aside hgroup p, figcaption span { display: none; }
  figure { width: min(100%, 100dvh - 205px); }
  .portrait li { padding: 0; }
  .portrait span { padding: 0 1px; font-size: 8px; line-height: 10px; }
  .timeline { padding: 3px 8px; font-size: 11px; }

  /* The three layouts for phones, in which the picture stands beside the verdict. */
  @media (width <= 700px) or (height <= 520px) or ((width <= 820px) and (orientation: portrait)) {
    aside {
      display: grid;
      grid-template-columns: min(45%, var(--panel) - 36px) minmax(0, 1fr);
      align-content: start;
      gap: 2px 8px;
      padding: 2px 8px;
    }

    aside hgroup { grid-column: 1 / -1; }
    aside h1 { font-size: 17px; }
    aside .stack { --gap: 4px; }
    aside label { gap: 2px; }
    aside button { min-height: 32px; padding: 0 2px; font-size: inherit; }
    figure { width: 100%; }
    figcaption { margin: 1px 0 0; font-size: 10px; line-height: 10px; white-space: nowrap; }
    .verdict { min-height: 2lh; padding-left: 6px; line-height: 1.2; }

    /* Sideways: the timeline goes under the panel, which leaves the sea its height. */
    @media (width >= 480px) and (orientation: landscape) {
      main {
        grid-template:
          "panel stage" var(--panel)
          "timeline stage" minmax(0, 1fr)
          "timeline tools" auto
          / min(46vw, 100vw - 270px, 340px) minmax(0, 1fr);
        --panel: 160px;
      }

      aside { font-size: 11px; }
      aside label { font-size: 10px; }
      .portrait span { padding: 0; }
      aside button svg { display: none; }
      .timeline { border-right: 1px solid #16283f; font-size: 10px; }
    }

    /* Upright: the panel, the sea, the tools and the timeline are in one column. */
    @media (width < 480px) or (orientation: portrait) {
      main {
        grid-template:
          "panel" var(--panel)
          "stage" minmax(0, 1fr)
          "tools" auto
          "timeline" var(--timeline)
          / minmax(0, 1fr);
        --panel: clamp(128px, 25dvh, 180px);
        --timeline: clamp(118px, 22dvh, 200px);
      }

      aside { border: 0; }

      /* Scrolling: the window is too small either way up, so it scrolls over an upright page. */
      @media (height < 480px) {
        html { overflow-y: auto; scrollbar-width: thin; }
        body { height: auto; }
        main { position: static; height: 480px; }
      }
    }
  }
}
