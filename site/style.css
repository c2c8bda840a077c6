@import "stet/look";
@palette { color: #7cc7d8 }

/*
The page has three layouts, and a window gets just one of them.
- Large, if it's over 760 wide and over 480 tall. That's all that comes before "Small windows".
- Small and upright, or small and on its side. "Small windows" has what changes for those.
The toolbar and the chart's dialog go by sizes of their own, which are in their own sections.
*/

:root { --font-size: 14px; --radius: 9px; --font-heading: "Iowan Old Style", Palatino, Georgia, serif; }
main.dark { --background: #0b1820; --card: #0b1820; --popover: #0b1820; }
html, body { height: 100%; overflow: hidden; background: #071016; }
canvas {
  position: fixed;
  inset: 0;
  width: 100%;
  height: 100%;
  max-width: none;
  touch-action: none;
  outline-offset: -2px;
  cursor: grab;
}
canvas.armed { cursor: crosshair; }

/* Each panel has a cell of its own, so none can cover another, whatever size its words come to. */
main {
  --edge: 12px;
  position: fixed;
  inset: 0;
  padding: var(--edge);
  display: grid;
  grid-template:
    "almanac clear inspector" minmax(0, 1fr)
    "hint hint hint" auto
    "toolbar toolbar toolbar" auto
    / 246px minmax(0, 1fr) 278px;
}

.panel {
  position: relative;
  box-sizing: border-box;
  padding: 12px 14px;
  border: 1px solid #ffffff1c;
  border-radius: 14px;
  background: #08131aee;
  box-shadow: 0 6px 24px #0007;
}
.panel p { margin: 0; }
.panel [aria-pressed=true] { color: #071016; background: #d5eef2; }
.notice { grid-area: clear; place-self: center; margin: 0 8px; }

/* The hint */
.hint {
  grid-area: hint;
  place-self: end center;
  position: relative;
  margin: 4px 0 6px;
  padding: 3px 12px;
  border-radius: 12px;
  text-align: center;
  font-size: 13px;
  background: #08131ac8;
  pointer-events: none;
}

/* Notices float at the top of the window. In the forest left alone, they go under its label. */
.toasts { --toasts-inset: 12px 0 auto; margin-inline: auto; }
main.left-alone .toasts { --toasts-inset: 40px 0 auto; }
/* A warning from keeping.warn_until_stopped has a blank button, for the reason given there. */
.toast[data-kind=warning] button:empty { display: none; }

/* The almanac */
.almanac {
  grid-area: almanac;
  align-self: start;
  max-height: 100%;
  overflow: auto;
  display: grid;
  grid-template-columns: minmax(0, 1fr);
  gap: 8px;
}
.almanac h1 { font-size: 19px; font-weight: 600; line-height: 1.2; letter-spacing: 0; }
.time { display: flex; flex-wrap: wrap; align-items: center; gap: 0 6px; }
.time svg { width: 16px; height: 16px; color: #ffe9a8; }
.time span { margin-left: auto; }
progress {
  width: 100%;
  height: 5px;
  appearance: none;
  border: 0;
  border-radius: 3px;
  overflow: hidden;
  background: linear-gradient(90deg, #2f5c9c 54%, #d9825f 58.3%, #e8cf7c 63% 94%, #d9825f);
}
progress::-webkit-progress-bar { background: none; }
progress::-webkit-progress-value { background: #08131aa0; border-right: 3px solid white; border-radius: 0; transition: none; }
progress::-moz-progress-bar { background: #08131aa0; border-right: 3px solid white; }
h2 { display: flex; align-items: center; gap: 6px; font: 600 14px/1.3 var(--font-sans); }
h2 button { margin: -8px -8px -8px auto; }
.almanac > section { display: grid; gap: 6px; padding-top: 9px; border-top: 1px solid #ffffff1c; }
.panel dd, .panel b, .panel h2 { font-variant-numeric: tabular-nums; }

/* The eggs' colors */
.unlaid { --tone: #b9a98a; }
.developing { --tone: #f2fbff; }
.lost, .eaten { --tone: #c2483c; }
.dried { --tone: #a86a24; }
.starved { --tone: #5d5a8c; }
.grown { --tone: #8fd14f; }
/* The nights' chart dims these two, so that the green stands out. */
.nights .unlaid { --tone: #5c5a52; }
.nights .developing { --tone: #b4c3c9; }
/* Small words need a lighter red than a bar does. */
.egg-counts .lost { --tone: #f08a7e; }

/* Counts of eggs */
.egg-bar { display: flex; height: 7px; border-radius: 4px; overflow: hidden; }
.egg-bar i { background: var(--tone); }
.egg-counts { display: grid; grid-template-columns: 1fr 1.25fr; gap: 1px 12px; margin: 0; font-size: 12px; }
.egg-counts div { display: flex; justify-content: space-between; }
.egg-counts dt { color: var(--tone); font-weight: 400; }
.egg-counts dd { margin: 0; font-weight: 600; }
.losses, .legend { font-size: 11px; }

/* The comparison */
.verdict { font-size: 13px; font-weight: 600; line-height: 1.3; font-variant-numeric: tabular-nums; }
.almanac > .outcome { grid-template-columns: 1fr auto; align-items: center; }
.outcome button { padding-inline: 8px; }
.side {
  position: fixed;
  top: 0;
  left: 50%;
  translate: -50%;
  padding: 4px 16px 6px;
  border-radius: 0 0 12px 12px;
  font-size: 14px;
  font-weight: 600;
  white-space: nowrap;
  color: #071016;
  background: #ffe9a8;
  pointer-events: none;
}
.side:empty { padding: 0; }
main.left-alone::after { content: ""; position: fixed; inset: 0; border: 4px solid #ffe9a8; pointer-events: none; }
.elsewhere { color: #ffe9a8; }
.better { color: #8fd14f; }
.worse { color: #f08a7e; }

/* The families */
.dot { display: inline-block; flex: none; width: 9px; height: 9px; border-radius: 50%; }
.families { margin: 0; padding: 0; list-style: none; font-size: 13px; }
.families li { display: flex; align-items: center; gap: 7px; margin: 0; }
.families b { margin-left: auto; }

dialog h2 { font: 600 20px var(--font-heading); }
.comparison { width: min(920px, 100vw - 24px); max-width: none; }
.comparison h3 { font-size: 14px; }
.comparison .verdict { font-size: 16px; }
.history { display: flex; gap: 1px; height: 130px; margin: 10px 0 0; }
.history + .night-numbers { margin-top: 0; }
.history div { flex: 1; display: flex; flex-direction: column; gap: 1px; border-radius: 3px; overflow: hidden; }

/* Night by night */
.nights { display: grid; grid-template-columns: minmax(0, 1fr) 300px; gap: 12px 24px; align-items: start; margin-top: 8px; }
.night-chart { position: relative; }
.night-chart > p {
  position: relative;
  z-index: 1;
  width: fit-content;
  padding: 5px 4px 2px 0;
  font-size: 12px;
  white-space: nowrap;
  background: var(--popover);
  pointer-events: none;
}
.night-chart > div, .night-numbers { display: flex; }
.night-chart > div > *, .night-numbers > * { flex: 1; min-width: 0; }
.bars div { display: flex; flex-direction: column; height: 72px; padding-inline: 0.5px; }
.bars i, .night-counts .dot { background: var(--tone); }
.gains { background: linear-gradient(#ffffff40 0 0) center / 100% 1px no-repeat; }
.gains div { position: relative; height: 60px; }
.gains i { position: absolute; inset: auto 0.5px 50%; background: currentColor; }
.gains .worse { inset: 50% 0.5px auto; }
.marks i { height: 7px; margin-inline: 0.5px; border-radius: 2px; background: #ffffff10; }
.marks .marked { background: #ffe9a8; }
.night-numbers span { display: flex; justify-content: center; padding-top: 3px; font-size: 11px; color: var(--muted-foreground); }
.picker { position: absolute; inset: 22px 0 0; }
.picker input { appearance: none; width: auto; height: 100%; margin: 0; padding: 0; border: 0; border-radius: 3px; background: none; box-shadow: none; cursor: pointer; }
.picker input::before, .picker input::after { display: none; }
.picker input:hover { background: #ffffff14; }
.picker input:checked { background: #ffffff14; box-shadow: 0 0 0 1.5px #d5eef2; }
.night-counts { display: grid; grid-template-columns: minmax(0, 1fr); gap: 6px; font-size: 13px; }
.night-counts h4 { display: flex; align-items: center; margin: 0; font-size: 14px; }
.night-counts h4 button:first-of-type { margin-left: auto; }
.night-counts :is(th, td) { height: auto; padding: 4px 6px; white-space: nowrap; }
.deeds:not(.muted) { color: #ffe9a8; }
@media (max-width: 760px) {
  .comparison { padding-inline: 14px; }
  .nights { grid-template-columns: minmax(0, 1fr); }
  .night-counts :is(th, td) { padding-inline: 3px; font-size: 12px; }
}

/* The inspector */
.inspector {
  grid-area: inspector;
  align-self: start;
  max-height: 100%;
  overflow: auto;
  display: grid;
  grid-template-columns: minmax(0, 1fr);
  gap: 6px;
  font-size: 13px;
}
.inspector h2 { font: 600 18px var(--font-heading); }
.inspector .buttons { display: flex; align-items: center; gap: 2px; margin: -6px -8px -6px auto; font-family: var(--font-sans); }
.inspector .buttons button { margin: 0; }
.inspector :is(ul, ol):empty { display: none; }
.doing { font-weight: 600; }
.facts { margin: 0; padding: 0; list-style: none; }
.facts li { margin: 0; }
.finds { margin: 0; padding: 0; list-style: none; font-size: 12px; }
.finds li { display: grid; grid-template-columns: auto 1fr; gap: 8px; margin: 0; padding: 6px 0; border-top: 1px solid #ffffff14; }
.appeal { display: grid; grid-template-columns: 1fr 22px; align-items: center; gap: 6px; line-height: 1.1; text-align: right; }
.appeal i { display: block; height: 4px; border-radius: 2px; background: #ffffff1c; }
.nest { font-weight: 600; }
.nest::before { content: "● "; }
.news { color: #f08a7e; }
.passed-over { color: #ffe9a8; }
.pin { width: 18px; height: 18px; border-radius: 50%; font-size: 11px; line-height: 18px; text-align: center; color: #071016; }
.pin.floating { position: fixed; translate: -50% -50%; box-shadow: 0 0 0 2px #071016; pointer-events: none; }

/* The help */
.help { width: min(560px, 100vw - 24px); max-width: none; }
.help h3 { font-size: 14px; }
.help .shortcuts { columns: 2; column-gap: 32px; display: block; }

/* Small windows */
@media (max-width: 760px), (max-height: 480px) {
  main {
    --edge: 8px;
    --strip-width: 374px;
    /* Notices float outside the grid, so they have to be told where the almanac's strip ends. This
       is as low as it comes, with a touch screen's larger buttons, and the label hangs below it.
       layout.tests checks that a warning clears the strip. */
    --strip-end: 140px;
    --label-end: calc(var(--strip-end) + 16px);
    /* The toasts leave this much above the first of them. */
    --toast-gap: 8px;
  }
  .panel { padding: 8px 10px; }
  .notice { margin: 0; padding-block: 2px; font-size: 12px; line-height: 1.2; }
  .hint { font-size: 12px; }

  /* The almanac shrinks to a strip, and the label of the forest left alone hangs from it. */
  .almanac { grid-template-columns: minmax(0, 1fr) auto; max-width: var(--strip-width); max-height: none; overflow: visible; gap: 4px 6px; }
  .almanac > * { grid-column: 1 / -1; }
  .almanac > section { padding: 0; border: 0; }
  .almanac h1, .almanac .families, .almanac .losses, .almanac .egg-bar, .almanac .eggs h2 { display: none; }
  .almanac .time { grid-area: 1 / 1; font-size: 14px; line-height: 1.1; }
  .time span { margin-left: 0; font-size: 12px; }
  .almanac .kin { grid-area: 1 / 2; align-self: center; }
  .almanac .kin > h2 { gap: 0; margin: 0; font-size: 12px; font-weight: 400; }
  .outcome .verdict { font-size: 12px; line-height: 1.2; }
  .side { position: absolute; grid-column: auto; top: calc(100% + 1px); left: 12px; translate: none; padding: 1px 6px 2px; font-size: 11px; border-radius: 0 0 8px 8px; }
  .egg-counts { display: flex; flex-wrap: wrap; column-gap: 6px; }
  .egg-counts div { flex: auto; flex-direction: column; line-height: 1.25; }
  .egg-counts dt { font-size: 12px; }

  /* A notice that soon goes may cover the strip, but sits right under the label if that shows. */
  main.left-alone .toasts { --toasts-inset: calc(var(--label-end) - var(--toast-gap)) 0 auto; }

  /* A warning stays, so it goes under both, and is no wider than the strip. */
  main .toasts:has([data-kind=warning]) {
    --toasts-inset: var(--strip-end) auto auto var(--edge);
    width: min(var(--strip-room), var(--strip-width));
    margin: 0;
    padding: 0;
  }
  main.left-alone .toasts:has([data-kind=warning]) { --toasts-inset: var(--label-end) auto auto var(--edge); }
  .toast[data-kind=warning] { gap: 4px; padding: 4px 4px 4px 10px; font-size: 12px; line-height: 1.2; }
  .toast[data-kind=warning] button { font-size: 12px; }

  /* The shortest windows haven't room for both a warning and the hint. */
  @media (max-height: 380px) {
    main:has([data-kind=warning]) .hint { visibility: hidden; }
  }

  /* Upright, the inspector sits above the toolbar, and Camera.middle keeps clear of it. */
  @media (orientation: portrait) {
    main {
      --strip-room: calc(100% - 2 * var(--edge));
      /* The hint's row has room for two lines, so that the card stays put from one tool to the next. */
      grid-template:
        "almanac" auto
        "clear" 1fr
        "inspector" minmax(0, 26vh)
        "hint" minmax(51px, auto)
        "toolbar" auto
        / 100%;
    }
    .inspector { align-self: end; gap: 3px; }
  }

  /* On its side, the inspector has the right 40%, beside the strip. */
  @media (orientation: landscape) {
    main {
      --strip-room: calc(60% - 3 * var(--edge));
      grid-template:
        "almanac inspector" auto
        "clear inspector" minmax(0, 1fr)
        "hint hint" auto
        "toolbar toolbar" auto
        / minmax(0, 1fr) min(40vw, 250px);
      column-gap: var(--edge);
    }
    .inspector h2 { flex-wrap: wrap; }

    /* The narrowest card has to keep a name and its buttons on one line. */
    @media (max-width: 600px) {
      .inspector h2 { font-size: 16px; }
      .inspector .buttons .small { padding-inline: 5px; }
      .inspector .buttons .small svg { display: none; }
      .inspector .buttons .icon { width: 32px; min-width: 0; }
    }
  }
}

/* The toolbar, at every size. It comes last, so that its padding wins over a small panel's. */
.toolbar {
  grid-area: toolbar;
  justify-self: center;
  padding: 5px;
  display: flex;
  flex-wrap: wrap;
  justify-content: center;
  gap: 4px 16px;
}
.toolbar > div { display: flex; gap: 2px; }
.toolbar button { padding-inline: 9px; }

/* Its height: the tools' labels go under their icons in a small window, and sooner on a touch
   screen, whose buttons are larger. */
@media (max-width: 760px), (max-height: 480px), (pointer: coarse) and (max-width: 920px) {
  .toolbar { padding: 4px; gap: 0 10px; }
  .toolbar .tool { flex-direction: column; gap: 1px; height: auto; padding-block: 4px; font-size: 11px; }
}

/* Its width: the buttons narrow where they'd only just fit. No width is in both of these bands. */
@media (max-width: 360px) {
  /* The tools have one row, and the other buttons a second. */
  .toolbar button { min-width: 32px; }
  .toolbar button:not(.tool) { font-size: 14px; }
  .toolbar .icon { width: 36px; }
  @media (max-width: 340px) {
    .toolbar .tool { padding-inline: 5px; }
  }
}
@media (min-width: 560px) and (max-width: 600px), (min-width: 761px) and (max-width: 810px) {
  /* The tools share a row with the other buttons. */
  .toolbar .tool { min-width: 32px; padding-inline: 5px; }
}
