section { display: grid; gap: 0.3rem; }
h3 { display: flex; align-items: center; gap: 0.4rem; margin: 0; color: var(--tone); font-size: 1rem; }
h3 small { color: var(--faint); font-family: var(--font-sans); font-size: 0.82rem; font-weight: 400; }
.rehearsal, .own { --tone: var(--red); }
.choices { display: grid; grid-auto-columns: minmax(0, 1fr); grid-auto-flow: column; gap: 0.3rem; }

.lesson {
  display: grid;
  place-content: center;
  min-height: 3.3rem;
  padding: 0;
  border: 2px solid var(--tone);
  border-radius: 0.6rem;
  font-size: 0.82rem;
  line-height: 1.25;
  text-align: center;
  white-space: nowrap;
  cursor: pointer;
}

.lesson b { display: flex; align-items: center; justify-content: center; font-size: 1.15rem; }
.lesson small { color: inherit; font: inherit; }
.lesson.earned { background: #ffe48f; }
.lesson:hover { background: color-mix(in srgb, var(--tone) 14%, transparent); }

.switches { display: grid; grid-template-columns: repeat(8, minmax(0, 1fr)); gap: 2px; }

.switch {
  display: grid;
  grid-template-rows: auto 1.6rem;
  place-items: center;
  padding: 0.2rem 0;
  border: 2px solid var(--tone);
  border-radius: 0.6rem;
  font-size: 0.82rem;
  cursor: pointer;
  touch-action: manipulation;
}

/* As on the board, the steps that fall on a beat are shaded, and a slap is a big dot. */
.switch:nth-child(odd) { background: #2d24380f; }
.switch::after { content: ""; width: 0.35rem; aspect-ratio: 1; border-radius: 50%; background: #2d243840; }
.switch[aria-pressed="true"]::after { width: 1.3rem; border: var(--outline); background: var(--tone); }

/* A refusal takes the room of the advice, so that no button moves from under a finger. */
.advice { min-height: 2.5em; margin: 0; color: var(--faint); font-size: 0.82rem; line-height: 1.25; }
.refusal { color: var(--ink); font-weight: 700; }
