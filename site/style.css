@import "stet/look";
@palette { color: #f2b84b; gray: cool }

:root { --font-size: 14px; }
html, body { height: 100%; margin: 0; overflow: hidden; background: #071427; }

main { position: fixed; inset: 0; display: grid; grid-template: "panel stage" minmax(0, 1fr) "panel tools" auto / 296px minmax(0, 1fr); background: #071427; }
#stage { grid-area: stage; width: 100%; height: 100%; touch-action: none; }
#stage { cursor: crosshair; }
#stage[data-tool=look] { cursor: grab; }
#stage:focus-visible { outline-offset: -3px; }
.keyboard { grid-area: stage; display: none; position: relative; pointer-events: none; }
#stage:focus-visible + .keyboard { display: block; }
.cursor { position: absolute; width: 14px; height: 14px; translate: -50% -50%; border: 2px solid white; border-radius: 50%; box-shadow: 0 0 0 2px #050d1b; }
#keys { position: absolute; inset: auto 0 8px; width: fit-content; margin: 0 auto; padding: 2px 10px; border-radius: 6px; font-size: 12px; background: #050d1bd0; }
.no-gpu { grid-area: stage; place-self: center; }

aside { grid-area: panel; display: flex; flex-direction: column; gap: 14px; padding: 20px; overflow-y: auto; background: #050d1b; border-right: 1px solid #16283f; }
aside h1 { margin: 0 0 6px; font: 400 27px/1.1 Georgia, serif; color: #fbeed2; }
aside p, figure { margin: 0; }
aside .stack { --gap: 10px; }
aside button, progress { width: 100%; }
figcaption { margin-top: 6px; font-size: 12px; }

[data-standing=safe] { --tone: #7fe0b0; }
[data-standing=endangered] { --tone: #ffd670; }
[data-standing=extinct] { --tone: #ff6673; }
.verdict { min-height: 3em; padding-left: 10px; border-left: 3px solid; color: var(--tone); }

.portrait { position: relative; aspect-ratio: 1; overflow: hidden; border-radius: 8px; }
.portrait > * { position: absolute; inset: 0; width: 100%; height: 100%; }
.portrait ol { display: grid; grid-template: repeat(6, 1fr) / repeat(6, 1fr); margin: 0; padding: 0; list-style: none; }
.portrait li { display: flex; align-items: end; justify-content: end; min-width: 0; margin: 0; padding: 2px; box-shadow: inset 0 0 0 .5px #050d1b; transition: background-color .4s; }
.portrait span { padding: 0 3px; border-radius: 3px; font-size: 10px; line-height: 13px; white-space: nowrap; color: white; background: #050d1bb0; }
.portrait [data-standing=endangered] { background-color: #050d1b80; }
.portrait [data-standing=endangered] span { color: #201500; background: var(--tone); }
.portrait [data-standing=extinct] {
  --stroke: transparent 48%, var(--tone) 49% 51%, transparent 52%;
  background: linear-gradient(45deg, var(--stroke)), linear-gradient(-45deg, var(--stroke)), #2b0710;
}

main > footer { grid-area: tools; container-type: inline-size; display: grid; justify-items: center; gap: 6px; padding: 8px 12px; background: #050d1b; border-top: 1px solid #16283f; }
main > footer .row { justify-content: center; }
.hint { margin: 0; font-size: 12px; text-align: center; }
.pace { --gap: 2px; }

@container (max-width: 720px) {
  .segmented svg { display: none; }
  .segmented button { padding-inline: 9px; }
}

/* There's room for two lines, so that the stage doesn't move when a longer hint is shown. */
@container (max-width: 460px) {
  .segmented button { padding-inline: 6px; font-size: 13px; }
  .hint { min-height: 2lh; font-size: 10px; line-height: 12px; }
}

@media (max-width: 820px), (max-height: 600px) {
  main { grid-template-columns: 200px minmax(0, 1fr); }
  aside { gap: 6px; padding: 8px 12px; font-size: 12px; }
  aside h1 { margin: 0; font-size: 19px; }
  aside hgroup p, figcaption { display: none; }
  figure { width: min(100%, 100dvh - 205px); }
  .portrait li { padding: 0; }
  .portrait span { padding: 0 1px; font-size: 8px; line-height: 10px; }
}

@media (max-width: 820px) and (orientation: portrait) {
  main { grid-template: "panel" 200px "stage" minmax(0, 1fr) "tools" auto / minmax(0, 1fr); }
  aside { display: grid; grid-template-columns: 132px minmax(0, 1fr); align-content: start; gap: 4px 12px; border: 0; }
  aside hgroup { grid-column: 1 / -1; margin-bottom: 6px; }
}
