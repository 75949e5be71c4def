/* There are five layouts. They go by the window's size in rem, which is 16 pixels for most people.

   Layout    Window                            The wall    The words
   Desktop   from 80 wide and 50 high          is whole    are beside the controls
   Laptop    any other that's over 60 by 30    is whole    are above the controls
   Tablet    up to 60 wide, and over 30 high   may slide   are above the controls
   Phone     up to 44 wide, unless sideways    slides      are above two rows of controls
   Sideways  from 38 wide, and up to 30 high   may slide   are beside the wall, with the controls

   The plain rules are the laptop's, and every query on the window's size is near the end of this
   file. `--words` is the height that's kept for the caption and the line beneath it, or for the
   beats. Each layout makes it enough for its longest words, which test/layout.py checks. */
@import "stet/look";

@palette { color: #ff8a2a; gray: warm }

:root {
  --night: #0b1416;
  --cream: #f1e7cf;
  --lichen: #a3b5a5;
  --edge: #35494a;
  --orange: #ff8a2a;
  --violet: #b85cf5;
  --serif: "Iowan Old Style", "Palatino Linotype", Palatino, Georgia, serif;
}

html, body { background: var(--night); }

/* The wall is twice as wide as it's high, and as large as the window has room for. Its place and
   size depend on the window alone, and not on the words or on whether there's a scrollbar. */
main {
  --words: 3.2rem; /* This is room for two lines, or for the beats and one. */
  --control-rows: 1;
  --footer: calc(var(--words) + var(--control-rows) * (0.6rem + var(--control-height)));
  --width: min(100vw - 2rem, max(2 * (100dvh - 5.5rem - var(--footer)), 50rem));
  display: grid;
  grid-template-columns: minmax(0, 1fr);
  align-content: center;
  gap: 0.7rem;
  width: var(--width);
  min-height: 100dvh;
  margin: 0 0 0 calc(50vw - var(--width) / 2);
  padding-block: 0.5rem;
  background: none;
  color: var(--cream);
}

h1, h2, p { margin: 0; }
h1, h2 { font: 400 1.5rem/1.2 var(--serif); }
hgroup { display: grid; gap: 0; }
hgroup p, .when::after, .aside { color: var(--lichen); font-size: 0.85rem; }
.when { text-align: right; }
h2 { white-space: nowrap; }

/* The longest tally lies unseen under the day's, so that the header is always the same size. */
.when p, .when::after { grid-area: 2 / 1; font-variant-numeric: tabular-nums; }
.when::after { content: attr(data-longest); visibility: hidden; }

header, footer {
  display: flex;
  justify-content: space-between;
  align-items: center;
  gap: 0.6rem 1.5rem;
}

/* It has room for the longest words. Any that outgrew it would push the controls down the page,
   and still wouldn't move the wall. */
footer { flex-wrap: wrap; align-items: start; align-content: start; height: var(--footer); }

.frame { border-radius: 6px; overflow: auto hidden; box-shadow: 0 0 0 1px var(--edge); }
.slide-hint { display: none; margin-block: -0.4rem; color: var(--lichen); font-size: 0.7rem; text-align: center; }

/* Below 672 pixels, a stack's labels would run into each other. */
.wall { position: relative; aspect-ratio: 2; min-width: 672px; container-type: inline-size; }

canvas { display: block; width: 100%; height: 100%; }

/* A song's name can hang over the next song, which still has to take a click. */
.floating-panel { pointer-events: none; }

/* It's as large as a fingertip. */
.shield { position: fixed; width: 48px; height: 48px; translate: -50% -50%; }

.words { display: grid; align-content: start; flex: 1 1 100%; min-height: var(--words); }
.caption { font: italic clamp(0.95rem, 1.3vw, 1.2rem)/1.35 var(--serif); }

.controls, .years { display: flex; flex: 1; align-items: center; gap: 0.5rem; }
.controls button { border: 1px solid var(--edge); background: none; color: inherit; }
.controls button:hover { border-color: var(--lichen); }
.controls button[aria-pressed="true"] { border-color: var(--orange); color: var(--orange); }
.years { margin-inline: 0.3rem; color: var(--lichen); font-size: 0.8rem; white-space: nowrap; }

.controls .whistle-it { border-color: var(--violet); }
.controls button[aria-disabled="true"] { opacity: 0.5; }

.tune { gap: 0.15rem; }
.choices { scroll-margin-bottom: 0.3rem; }
.beats { display: grid; grid-template-columns: repeat(12, minmax(0, 2.4rem)); gap: 2px; }

/* Each beat is given the color of its tile on the wall. */
.beat {
  --height: 1.75rem;
  height: var(--height);
  min-width: 0;
  min-height: 0;
  padding: 0;
  border: 1px solid var(--edge);
  border-radius: 4px;
  font-size: 0.75rem;
  text-align: center;
  cursor: pointer;
  touch-action: manipulation;
}

.beat:is(.middle, .high) { color: var(--night); }

/* The slider is a row of tiles that turns from orange to green. It stretches to fill its row. */
.years input {
  appearance: none;
  flex: 1;
  width: 4rem;
  height: 2rem;
  cursor: pointer;
  background:
    repeating-linear-gradient(90deg, transparent 0 9px, var(--night) 9px 11px),
    linear-gradient(90deg, #ff7d14, #c9b23c 40%, #3fe07c 75%, #17b56e) center / 100% 9px no-repeat;
}

.years input:focus-visible { outline: 2px solid var(--orange); outline-offset: 1px; border-radius: 4px; }
.years input::-webkit-slider-runnable-track { height: 22px; background: none; }
.years input::-moz-range-track { background: none; }

.years input::-webkit-slider-thumb {
  appearance: none;
  width: 16px;
  height: 22px;
  margin: 0;
  outline: none;
  box-shadow: none;
  border: 2px solid var(--night);
  border-radius: 4px;
  background: var(--cream);
}

.years input::-moz-range-thumb {
  width: 12px;
  height: 18px;
  border: 2px solid var(--night);
  border-radius: 4px;
  background: var(--cream);
}

/* The other layouts. Each block changes the laptop's rules above, and undoes no other block. */

/* Desktop. The words have room for a caption on two lines, and one line beneath it. */
@media (width >= 80rem) and (height >= 50rem) {
  main { --words: 4.5rem; --footer: var(--words); }
  footer { flex-wrap: nowrap; }
  .words { flex-basis: 0%; }
  .controls, .years, .years input { flex: initial; }
  .controls { min-height: 3rem; }
  .years input { width: clamp(7rem, 17vw, 20rem); }
}

/* Tablet, phone and sideways. The wall stays large enough to touch, and slides. From 360 pixels
   wide, at least half of it is in the frame, which is room for a day's songs and singers, or for a
   stack. There's no margin for a scrollbar to come and go in, so it's always there. */
@media (width <= 60rem), (height <= 30rem) {
  html { overflow-y: scroll; }
  main { width: 100%; margin: 0; }
  .wall { min-width: clamp(672px, min(198%, 200svh), 58rem); }

  /* The frame meets the window's edge. */
  @media (width <= 60rem) {
    .frame { border-radius: 0; }
  }
}

/* Tablet and phone. */
@media (width <= 60rem) and (height > 30rem), (width < 38rem) {
  header { flex-wrap: wrap; }
  header, footer { padding-inline: 0.8rem; }
}

/* Phone. The words have room for four lines, or for the beats and two. */
@media (width <= 44rem) and (height > 30rem), (width < 38rem) {
  main { --words: 5.2rem; --control-rows: 2; }
  .when { flex-basis: 100%; text-align: left; }
  h2 { font-size: 1.1rem; }
  .controls { flex-wrap: wrap; }
  .controls button:not(.icon) { flex: 1 0 auto; padding-inline: 0.4rem; }
  .years { flex-basis: calc(100% - 4rem); }
  .beats { grid-template-columns: repeat(12, 1fr); }

  /* "sung 3 times" would run out of the frame. */
  .what small { display: none; }

  /* Held upright, it has height to spare. */
  @media (height > 30rem) {
    .slide-hint { display: block; }
    .beat { --height: 2.6rem; }
  }

  /* Otherwise the beats have to be straight beneath the wall. */
  @media (height <= 30rem) {
    header:has(~ footer .beats) { display: none; }
  }

  /* With large text it's fewer rem wide, so the words have room for five lines, or for seven. */
  @media (width < 22rem) {
    main { --words: 6.4rem; --control-rows: 3; }
  }

  @media (width < 18rem) {
    main { --words: 8.8rem; }
  }
}

/* Sideways, and a phone that's as short. There's no room for anything above the wall. */
@media (height <= 30rem) {
  main { align-content: start; padding-block: 0; }
  .frame { order: -1; }
  .tune { min-height: 0; }
}

/* Sideways. The words have room for six lines of smaller type. */
@media (width >= 38rem) and (height <= 30rem) {
  main {
    --words: 6.3rem;
    grid-template: auto 1fr / minmax(0, max(672px, 200svh)) 15.5rem;
    justify-content: center;
    gap: 0;
  }

  .frame { grid-row: span 2; align-self: center; }
  header, footer { flex-flow: column; align-items: stretch; gap: 0.3rem; padding: 0.4rem 0.7rem; }
  footer { contain: size; height: auto; }
  h1, h2 { font-size: 1.1rem; }
  hgroup p, .when::after, .aside { font-size: 0.75rem; line-height: 1.25; }
  .caption { font-size: 0.95rem; line-height: 1.2; }
  .when, .words, .controls { flex: none; text-align: left; }
  .controls { flex-wrap: wrap; gap: 0.3rem; }
  .controls button:not(.icon) { flex: 1 0 auto; gap: 0.15rem; padding-inline: 0.2rem; font-size: 0.875rem; }
  .years { flex-basis: calc(100% - 4rem); }
  .beats { grid-template-columns: repeat(6, 1fr); }
  .choices { display: grid; grid-template-columns: 1fr 1fr; }

  /* The column takes 15.5rem, which leaves too narrow a frame for "sung 3 times". */
  @media (width <= 50rem) {
    .what small { display: none; }
  }
}

/* High contrast drops our colors, so a note stands on a bar that's as tall as it's high, a rest has
   a broken edge, and a switch that's on is filled in. */
@media (forced-colors: active) {
  .beat { line-height: 1; }
  .beat.rest { border-style: dashed; }
  .beat.low { border-bottom-width: calc(var(--height) / 6); }
  .beat.middle { border-bottom-width: calc(var(--height) / 3); }
  .beat.high { border-bottom-width: calc(var(--height) / 2); }

  .controls button[aria-pressed="true"] {
    border-color: Highlight;
    background: Highlight;
    color: HighlightText;
  }

  .years input {
    --night: Canvas;
    --cream: CanvasText;
    --orange: Highlight;
    forced-color-adjust: none;
    background:
      repeating-linear-gradient(90deg, CanvasText 0 9px, Canvas 9px 11px) center / 100% 9px no-repeat;
  }
}

@media (prefers-reduced-motion: no-preference) {
  .frame { scroll-behavior: smooth; }
}
