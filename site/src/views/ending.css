.ending { display: flex; align-items: center; gap: 1.5rem; height: 100%; padding: 0.5rem 1.5rem; animation: rise 0.4s; }
.emoji { font-size: 5.5rem; line-height: 1; }
h2 { margin: 0; font-size: 1.5rem; font-weight: 800; }
.epilogue { margin: 0.5rem 0 0.8rem; font-size: 1.15rem; line-height: 1.35; }
ul { display: flex; flex-wrap: wrap; gap: 0.3rem; margin: 0; padding: 0; list-style: none; }
li { margin: 0; padding: 0.1rem 0.65rem; border-radius: 1rem; background: var(--paper); font-size: 0.85rem; }

@media (max-width: 860px), (max-height: 520px) {
  .ending { padding: 0.5rem 0.7rem; }
  .emoji { display: none; }
  h2 { font-size: 1.15rem; }
  .epilogue { font-size: 0.98rem; }
}
