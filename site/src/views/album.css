.story { display: grid; grid-template-columns: 1fr auto; align-items: center; gap: 0.4rem; }
h3 { margin: 0; font-size: 1rem; }
ol { display: grid; grid-column: 1 / -1; grid-template-columns: repeat(6, 1fr); gap: 0.4rem; margin: 0; padding: 0; }

li {
  display: grid;
  place-content: center;
  height: 3.3rem;
  margin: 0;
  border: 2px dashed #2d243850;
  border-radius: 0.6rem;
  color: var(--faint);
  font-size: 1.2rem;
}

.found { place-content: stretch; border: 2px solid; background: #ffe48f; color: var(--ink); font-size: 1.7rem; }
.found button { padding: 0; border-radius: 0.45rem; font: inherit; text-align: center; cursor: pointer; }
.found [aria-expanded="true"] { background: #ff9d2e; }
.words { grid-column: 1 / -1; }
.words p { margin: 0; }
