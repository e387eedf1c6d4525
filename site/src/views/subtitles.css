.subtitles {
  display: grid;
  place-content: center;
  min-height: 4.5rem;
  padding: 0.3rem 0.8rem;
  background: var(--ink);
  color: white;
  font-size: clamp(0.95rem, 3vmin, 1.35rem);
  line-height: 1.3;
  text-align: center;
}

p { margin: 0; animation: rise 0.25s ease-out; }
.yours { color: var(--yellow); }
.hers b { color: #ff9c8c; }
