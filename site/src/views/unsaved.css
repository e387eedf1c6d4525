.unsaved {
  position: fixed;
  inset: 1px auto auto max(var(--page-padding), 50% - var(--page-width) / 2 + var(--page-padding));
  display: grid;
  align-content: center;
  width: min(18rem, 100% - 8.5rem);
  min-height: 2rem;
  margin: 0;
  padding: 0.1rem 0.4rem;
  border: 0;
  border-radius: 0.5rem;
  background: #a82a1a;
  color: white;
  font-size: 0.78rem;
  font-weight: 400;
  line-height: 1.2;
}
