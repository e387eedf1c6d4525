@import "stet/look";

@palette { color: #c8402f; gray: warm }

:root {
  color-scheme: light;
  --ink: #2d2438;
  --paper: #f7eeda;
  --cream: #fffaf0;
  --faint: #6c6072;
  --red: #de4a36;
  --yellow: #ffcf3f;
  --agree: #23794d;
  --object: #b8367a;
  --ask: #2a69c0;
  --outline: 3px solid var(--ink);
  --font-sans: ui-rounded, "Trebuchet MS", "Liberation Sans", system-ui, sans-serif;
  --font-heading: Rockwell, "Roboto Slab", "DejaVu Serif", Georgia, serif;
}

html, body, .page { background: var(--paper); color: var(--ink); }

.reply-agree { --tone: var(--agree); }
.reply-object { --tone: var(--object); }
.reply-ask { --tone: var(--ask); }

/* The page narrows on a short window, so that the yard and the button fit on it together. */
.page {
  --page-width: clamp(54rem, (100dvh - 24rem) * 2.6, 76rem);
  --page-padding: 1rem;
  max-width: var(--page-width);
  margin: 0 auto;
  padding: 0 var(--page-padding) 1rem;
  outline: none;
  isolation: isolate;
}

/* A click in the margin lands on this, so that the page keeps the focus. */
.page::before { content: ""; position: fixed; inset: 0; z-index: -1; }

.masthead { display: flex; align-items: center; gap: 0.25rem; height: 3.25rem; }
.masthead hgroup { display: flex; flex: 1; flex-flow: row wrap; align-items: baseline; gap: 0 1rem; }
.progress { margin: 0; color: var(--faint); font-size: clamp(0.75rem, 2vw, 0.9rem); }
h1 { margin: 0; font-size: clamp(1rem, 4vw, 1.5rem); font-weight: 800; line-height: 1.1; }

/* A warning is over the title, and the progress keeps clear of it. */
h1.covered { width: 18rem; max-width: 100%; height: 2rem; opacity: 0; }

main { display: grid; grid-template-columns: minmax(0, 1fr) 13.5rem; gap: 0 1rem; }
.stage, .coaching { grid-column: 1 / -1; }
.stage { overflow: hidden; border: var(--outline); border-radius: 1.2rem; background: var(--ink); }
.yard { display: block; width: 100%; aspect-ratio: 1000 / 320; user-select: none; }
.inked { stroke: var(--ink); stroke-width: 3; stroke-linecap: round; stroke-linejoin: round; }

.coaching {
  display: grid;
  place-content: center;
  min-height: 2.75rem;
  margin: 0;
  font-size: 1.05rem;
  font-weight: 700;
  line-height: 1.2;
  text-align: center;
}

.panel {
  min-height: 13.75rem;
  padding: 0.4rem;
  border: var(--outline);
  border-radius: 1.2rem;
  background: var(--cream);
}

.practicing { display: grid; grid-template: auto 1fr / minmax(0, 1fr); gap: 0.2rem; }

dialog { border: var(--outline); border-radius: 1.2rem; background: var(--cream); color: var(--ink); }

@media (max-width: 640px) {
  .page { --page-padding: 0.5rem; }
  .masthead { gap: 0; }
  .masthead > button { width: 2.5rem; padding-inline: 0; }
  main { grid-template-columns: minmax(0, 1fr); }
  .yard { aspect-ratio: 660 / 320; max-height: max(32vw, 100dvh - 30.5rem); }
  .coaching { font-size: 0.92rem; }
  .panel { min-height: 12.75rem; margin-bottom: 0.75rem; padding: 0.25rem; }
}

/* A phone on its side has the yard next to the grid. */
@media (max-height: 520px) and (min-width: 641px) {
  .page { --page-width: 100%; }
  main { grid-template: 1fr auto / repeat(2, minmax(0, 1fr)); gap: 0.4rem 0.75rem; }
  .stage { display: grid; grid-area: 1 / 1; grid-template-rows: 1fr auto; }
  .yard { height: 100%; }
  .coaching { grid-area: 2 / 1; font-size: 0.92rem; }
  .panel { grid-area: 1 / 2; min-height: 12.75rem; padding: 0.25rem; }
}

@keyframes pop {
  from { scale: 1.5; }
}

@keyframes rise {
  from { opacity: 0; translate: 0 0.4rem; }
}

@media (prefers-reduced-motion: reduce) {
  * { animation: none !important; }
}
