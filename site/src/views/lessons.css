section { display: grid; gap: 0.3rem; }
h3 { display: flex; align-items: center; gap: 0.4rem; margin: 0; color: var(--tone); font-size: 1rem; }
h3 small { color: var(--faint); font-family: var(--font-sans); font-size: 0.82rem; font-weight: 400; }
.rehearsal { --tone: var(--red); }
.choices { display: grid; grid-auto-columns: minmax(0, 1fr); grid-auto-flow: column; gap: 0.3rem; }

.lesson {
  display: grid;
  place-content: center;
  min-height: 3.3rem;
  padding: 0;
  border: 2px solid var(--tone);
  border-radius: 0.6rem;
  font-size: 0.82rem;
  line-height: 1.25;
  text-align: center;
  white-space: nowrap;
  cursor: pointer;
}

.lesson b { display: flex; align-items: center; justify-content: center; font-size: 1.15rem; }
.lesson small { color: inherit; font: inherit; }
.lesson.earned { background: #ffe48f; }
.lesson:hover { background: color-mix(in srgb, var(--tone) 14%, transparent); }
