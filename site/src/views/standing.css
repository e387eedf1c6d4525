.standing {
  display: flex;
  align-items: center;
  justify-content: space-between;
  gap: 0.25rem;
  padding: 0.1rem 0.1rem 0.3rem 0.5rem;
  border-bottom: 2px solid #2d243820;
}

p { display: grid; margin: 0; line-height: 1.2; }
span { color: var(--faint); }

@media (max-width: 860px), (max-height: 520px) {
  .standing { padding-left: 0.3rem; }
  p { font-size: 0.85rem; }
  button { padding-inline: 0.5rem; font-size: 0.8rem; }
}
