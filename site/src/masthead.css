.masthead {
  display: flex;
  flex-wrap: wrap;
  align-items: center;
  justify-content: space-between;
  gap: 0.1rem 1rem;
  padding: 0.75rem 0;
}

h1 {
  margin: 0;
  font: 700 1.9rem/1.15 var(--font-heading);
  letter-spacing: -0.01em;
}

h1 em { color: var(--red); }

.tools, .calendar { display: flex; align-items: center; }
.calendar { margin-right: 0.75rem; }
.date { min-width: 6.2rem; font: 700 1rem var(--font-heading); text-align: center; }
button.ghost { color: var(--writing); }
button.ghost:hover:enabled { background: rgb(90 60 10 / 0.1); }

.booklet { width: min(52rem, 100vw - 1rem); max-width: none; background: var(--cream); }
.booklet > header { display: flex; align-items: center; justify-content: space-between; }
.booklet h2 { margin: 0; font: 700 1.5rem var(--font-heading); }

@media (max-width: 62rem) {
  .masthead { justify-content: center; padding: 0.5rem 0 0.35rem; }
  h1 { font-size: 1.55rem; }
  .calendar { margin-right: 0; }
}

@media (max-width: 22rem) {
  h1 { font-size: 1.4rem; }
  .date { min-width: 0; font-size: 0.9rem; }
}
