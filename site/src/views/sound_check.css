.check { display: grid; grid-template-rows: auto 1fr; gap: 0.5rem; height: 100%; padding: 0.4rem 1rem 1.6rem; }
p { margin: 0; color: var(--faint); font-size: 0.9rem; text-align: center; }

/* Practice takes some of the panel, so the words make room for the plot. */
:global(.practicing) .check { padding: 0 0.3rem 1.6rem; }
:global(.practicing) p { font-size: 0.8rem; line-height: 1.2; }

.plot { position: relative; border-bottom: var(--outline); }
.plot > span { position: absolute; translate: -50%; }
.mark { top: 100%; padding-top: 0.45rem; font-size: 0.78rem; white-space: nowrap; }
.mark::before { content: ""; position: absolute; top: 0; left: 50%; height: 0.5rem; border-left: 2px solid; }
.measured { inset-block: 0; width: 2.4rem; border-radius: 0.6rem 0.6rem 0 0; background: #23794d40; }

.tap {
  width: 1.1rem;
  aspect-ratio: 1;
  border: 2px solid var(--ink);
  border-radius: 50%;
  background: var(--yellow);
  animation: pop 0.15s ease-out;
}
