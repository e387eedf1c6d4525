.board { display: grid; grid-auto-rows: 1fr; gap: 2px; height: 100%; }

/* Practice has a low row of numbers, and no notes. */
.try { grid-template-rows: auto; }
.try .steps, .try .track { grid-column: 2 / -1; }
.try .note { display: none; }

.lane {
  display: grid;
  grid-template-columns: 13.5rem 1fr 4rem;
  align-items: center;
  padding: 2px 0.5rem;
  border-radius: 0.7rem;
}

.lane > p { display: flex; align-items: center; gap: 0.4rem; margin: 0; color: var(--tone); white-space: nowrap; }
.lane small { color: var(--faint); font-size: 0.82rem; }
.hers { --tone: var(--red); }
.yours { --tone: var(--yellow); }
.hers > p, .yours > p { color: var(--ink); font-size: 1.1rem; }

.picked {
  background: color-mix(in srgb, var(--tone) 14%, transparent);
  box-shadow: inset 0 0 0 2px var(--tone);
}

.note { color: var(--faint); font-size: 0.85rem; text-align: right; white-space: nowrap; }
.picked .note { color: var(--tone); font-weight: 700; }
.aside { align-self: center; margin: 0; color: var(--faint); font-size: 0.9rem; line-height: 1.2; text-align: center; }

.steps { display: grid; grid-template-columns: repeat(8, 1fr); }
.numbers { color: var(--faint); font-size: 0.75rem; line-height: 1; text-align: center; }
.step { display: grid; place-items: center; height: 2.1rem; border-radius: 0.5rem; }

/* The steps that fall on a beat are shaded. */
.step:nth-child(odd) { background: #2d24380f; }
.step.lit { background: #ffb84db0; }

.step::before {
  content: "";
  width: 0.35rem;
  aspect-ratio: 1;
  border-radius: 50%;
  background: #2d243840;
}

.slapped::before { width: 1.05rem; background: var(--tone); animation: pop 0.15s ease-out; }
:is(.hers, .yours) .slapped::before { width: min(1.6rem, 85%); border: var(--outline); }

.track { position: relative; }
.tick { position: absolute; bottom: -4px; width: 3px; height: 7px; translate: -50%; border-radius: 2px; background: var(--ink); }

/* The count sits on the first step, which is where you come in. */
.count {
  position: absolute;
  inset: 0 87.5% 0 0;
  display: grid;
  place-content: center;
  border-radius: 0.5rem;
  background: var(--ink);
  color: var(--yellow);
  font-size: 1.4rem;
  font-weight: 900;
  animation: pop 0.15s ease-out;
}

@media (max-width: 860px), (max-height: 520px) {
  .lane { grid-template-columns: 6rem 1fr 2.9rem; padding: 2px 0.3rem; }
  .lane > p { flex-wrap: wrap; gap: 0 0.25rem; font-size: 0.85rem; line-height: 1.1; }
  .lane small, .note { font-size: 0.72rem; }
  .lane small { width: 100%; }
  .step { height: 1.9rem; }
}
