@import "stet/look";

@palette { color: #c8402f; gray: warm }

:root {
  color-scheme: light;
  --ink: #2d2438;
  --paper: #f7eeda;
  --cream: #fffaf0;
  --faint: #6c6072;
  --red: #de4a36;
  --yellow: #ffcf3f;
  --agree: #23794d;
  --object: #b8367a;
  --ask: #2a69c0;
  --outline: 3px solid var(--ink);
  --font-sans: ui-rounded, "Trebuchet MS", "Liberation Sans", system-ui, sans-serif;
  --font-heading: Rockwell, "Roboto Slab", "DejaVu Serif", Georgia, serif;
}

body { background: var(--paper); color: var(--ink); }

@keyframes rise {
  from { opacity: 0; translate: 0 0.4rem; }
}

@media (prefers-reduced-motion: reduce) {
  * { animation: none !important; }
}
