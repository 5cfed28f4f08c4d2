.clue {
  position: absolute;
  top: 0.2rem;
  right: 0.25rem;
  display: flex;
  align-items: center;
  gap: 0.15rem;
}

.clue button { color: var(--faded); }

.wish:only-child { margin: 0.3rem 0.35rem; }

.wish {
  color: var(--pencil);
  font: 700 0.85rem var(--font-sans);
  letter-spacing: 0.06em;
}
