.slap {
  --rubber: var(--yellow);
  display: grid;
  place-content: center;
  gap: 0.2rem;
  width: 100%;
  height: auto;
  min-height: 5rem;
  margin-bottom: 8px;
  border: var(--outline);
  border-radius: 1.6rem;
  background: var(--rubber);
  box-shadow: inset 0 -0.7rem #0002, inset 0 0.4rem #fff6, 0 8px var(--ink);
  color: var(--ink);
  text-align: center;
  cursor: pointer;
  touch-action: none;
  user-select: none;
  -webkit-user-select: none;
  -webkit-tap-highlight-color: transparent;
  transition: background 0.15s;
}

.slap.idle { --rubber: #e4d9bf; }
.slap.idle small { visibility: hidden; }
.slap.hot { --rubber: #ff9d2e; }

.slap:active {
  translate: 0 6px;
  box-shadow: inset 0 -0.3rem #0002, 0 2px var(--ink);
}

strong { font-size: 1.9rem; font-weight: 900; line-height: 1.1; }
small { color: inherit; font-size: 0.85rem; }

@media (hover: none) {
  small { display: none; }
}
